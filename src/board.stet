// What a session sees of the rest of the group, and whose choice wins a clash.
import ./clocks { HourClock, Misfit }
import ./lineup { Lineup }
import ./plays { Gaps, Play, breaks_song_gap, clash }
import ./songs { Song }

// Sessions are numbered in the order that they open, so a lower number is an older session.
pub type SessionNumber = Size

// A live session's provisional choices. Each of its plays is a hold.
pub data Holds { session: SessionNumber, lineup: Lineup }

pub spec fn Holds.preserves(self, posted: Holds) -> Bool {
  @session == posted.session and @lineup.preserves(posted.lineup)
}

pub data Board {
  session: SessionNumber,  // the one that's looking
  gaps: Gaps,
  clock: HourClock? = none,  // of that session's hour
  committed: List<Lineup>,
  others: List<Holds>,
}

pub type Standing = committed | older_hold(SessionNumber) | own_hour | younger_hold(SessionNumber)

pub type GapRule = song_gap | artist_gap

// Why a play was ruled out: `station` had chosen `rival`.
pub data Block { wanted: Play, rival: Play, station: Text, standing: Standing, rule: GapRule }

pub spec fn is_clear_of(play: Play, lineup: Lineup, gaps: Gaps) -> Bool {
  every other in lineup.plays { not clash(play, other, gaps) }
}

// Whether the play may go in an hour that has the plays `own`, which may include this one.
pub spec fn Board.allows(self, play: Play, own: [Play]) -> Bool {
  (every lineup in @committed { is_clear_of(play, lineup, @gaps) })
    and (every holds in @others {
      if holds.session < @session { is_clear_of(play, holds.lineup, @gaps) }
    })
    and (every other in own { other.start == play.start or not clash(play, other, @gaps) })
}

pub spec fn Board.allows_all(self, lineup: Lineup) -> Bool {
  every play in lineup.plays { @allows(play, lineup.plays) }
}

// With no clock, any song fits anywhere.
pub spec fn Board.fits(self, song: Song, position: Size) -> Bool {
  if @clock is some(clock) { clock.fits(song, position) }
}

pub spec fn Board.fits_all(self, lineup: Lineup) -> Bool {
  every position, play in lineup.plays { @fits(play.song, position) }
}

// Whether the block names a real choice of that station's, which really clashes.
pub spec fn Board.bears_out(self, block: Block, station: Str, own: [Play]) -> Bool {
  clash(block.wanted, block.rival, @gaps)
    and (block.rule is :song_gap) == breaks_song_gap(block.wanted, block.rival, @gaps)
    and match block.standing {
      :committed => any lineup in @committed {
        lineup.station == block.station and lineup.plays.has(block.rival)
      }
      :older_hold(session) | :younger_hold(session) => any holds in @others {
        holds.session == session
          and (session < @session) == (block.standing is :older_hold(_))
          and holds.lineup.station == block.station
          and holds.lineup.plays.has(block.rival)
      }
      :own_hour => block.station == station and own.has(block.rival)
    }
}

// Returns a choice that rules this play out, if there's one. `own` are the plays of the same hour.
pub fn Board.find_block(self, play: Play, station: Str, own: [Play]) -> Block? {
  claim (result is none) == @allows(play, own)
  claim if result is some(block) { block.wanted == play and @bears_out(block, station, own) }

  for lineup in @committed {
    if @find_clash(play, lineup, :committed) is some(block) { return block }
  }

  for holds in @others {
    if holds.session >= @session { continue }
    if @find_clash(play, holds.lineup, :older_hold(holds.session)) is some(block) { return block }
  }

  rival = try own.first_where(other => other.start != play.start and clash(play, other, @gaps))
  @block(play, rival, station, :own_hour)
}

// Returns a younger session's hold that this play would override, if there's one.
pub fn Board.find_younger_hold(self, play: Play) -> Block? {
  claim if result is some(block) { block.wanted == play and @bears_out(block, "", []) }

  for holds in @others {
    if holds.session <= @session { continue }
    if @find_clash(play, holds.lineup, :younger_hold(holds.session)) is some(block) { return block }
  }

  none
}

// Returns a block for each of the hour's tracks that has to change before it can be committed.
pub fn Board.objections(self, lineup: Lineup) -> List<Block> {
  claim result.is_empty() == @allows_all(lineup)
  claim every block in result { @bears_out(block, lineup.station, lineup.plays) }
  claim every play in lineup.plays {
    @allows(play, lineup.plays) or any block in result { block.wanted == play }
  }

  lineup.plays.filter_map(play => @find_block(play, lineup.station, lineup.plays))
}

pub fn Board.misfits(self, lineup: Lineup) -> List<Misfit> {
  claim result.is_empty() == @fits_all(lineup)
  claim every misfit in result {
    lineup.plays.get(misfit.position) == misfit.play
      and not @fits(misfit.play.song, misfit.position)
  }

  claim every position, play in lineup.plays {
    @fits(play.song, position) or any misfit in result { misfit.position == position }
  }

  clock = @clock else return []
  var found = List<Misfit>()
  for position, play in lineup.plays {
    if not clock.fits(play.song, position) {
      found.push(Misfit { play, position, slot: clock.slot(position) })
    }
  }

  found
}

// Returns every choice of the rest of the group's that clashes with this play.
pub fn Board.all_clashes(self, play: Play) -> List<Block> {
  claim every block in result { block.wanted == play and @bears_out(block, "", []) }

  claim result.is_empty()
    == ((every lineup in @committed { is_clear_of(play, lineup, @gaps) })
      and every holds in @others { is_clear_of(play, holds.lineup, @gaps) })

  var found = List<Block>()
  for lineup in @committed { found += @clashes_in(play, lineup, :committed) }
  for holds in @others {
    found += @clashes_in(play, holds.lineup, @standing_of(holds))
  }

  found
}

// Brings an earlier reason up to date. If the choice that it names has changed or gone, this
// returns whatever rules the play out now.
pub fn Board.recheck(self, earlier: Block, own: Lineup) -> Block? {
  claim if result is some(block) {
    block.wanted == earlier.wanted and @bears_out(block, own.station, own.plays)
  }

  claim if @bears_out(earlier, own.station, own.plays) { result == earlier }
  claim if result is none { @allows(earlier.wanted, own.plays) }

  still_stands = clash(earlier.wanted, earlier.rival, @gaps)
    and earlier.rule == @broken_rule(earlier.wanted, earlier.rival)
    and @has_rival(earlier, own)
  if still_stands { earlier } else { @find_block(earlier.wanted, own.station, own.plays) }
}

fn Board.has_rival(self, block: Block, own: Lineup) -> Bool {
  match block.standing {
    :committed => @committed.any(lineup => block.blames(lineup))
    :older_hold(_) | :younger_hold(_) =>
      @others.any(holds => @standing_of(holds) == block.standing and block.blames(holds.lineup))
    :own_hour => block.blames(own)
  }
}

fn Block.blames(self, lineup: Lineup) -> Bool {
  lineup.station == @station and lineup.plays.has(@rival)
}

fn Board.standing_of(self, holds: Holds) -> Standing {
  if holds.session < @session { :older_hold(holds.session) } else { :younger_hold(holds.session) }
}

fn Board.clashes_in(self, play: Play, lineup: Lineup, standing: Standing) -> List<Block> {
  rivals = lineup.plays.filter(other => clash(play, other, @gaps))
  rivals.map(rival => @block(play, rival, lineup.station, standing))
}

fn Board.find_clash(self, play: Play, lineup: Lineup, standing: Standing) -> Block? {
  rival = try lineup.plays.first_where(other => clash(play, other, @gaps))
  @block(play, rival, lineup.station, standing)
}

fn Board.block(self, wanted: Play, rival: Play, station: Str, standing: Standing) -> Block {
  Block { wanted, rival, station, standing, rule: @broken_rule(wanted, rival) }
}

fn Board.broken_rule(self, wanted: Play, rival: Play) -> GapRule {
  if breaks_song_gap(wanted, rival, @gaps) { :song_gap } else { :artist_gap }
}
