// An index of the board, for trying many songs against it.
import ./board { Board, is_clear_of }
import ./lineup { Lineup }
import ./plays { Gaps, Play, clash }

// The rest of the group's plays: those that block this session, and those that it may override.
pub type Rivals {
  pub readonly gaps: Gaps,
  blocking: PlayIndex = PlayIndex {},
  younger: PlayIndex = PlayIndex {},
}

// Whether the index has every play that blocks the board's session.
pub spec fn Rivals.covers(self, board: Board) -> Bool {
  @gaps == board.gaps
    and (every lineup in board.committed { @blocking.has_all(lineup) })
    and every holds in board.others {
      if holds.session < board.session { @blocking.has_all(holds.lineup) }
    }
}

pub spec fn Rivals.allow(self, play: Play, own: Lineup) -> Bool {
  is_clear_of(play, own, @gaps) and @leave_clear(play)
}

pub spec fn Rivals.leave_clear(self, play: Play) -> Bool {
  every other in @blocking.plays { not clash(play, other, @gaps) }
}

pub fn Rivals.new(board: Board) -> Rivals {
  claim result.covers(board)

  var rivals = Rivals { gaps: board.gaps }
  for lineup in board.committed { rivals.blocking.add(lineup) }
  for holds in board.others {
    if holds.session < board.session { rivals.blocking.add(holds.lineup) }
    if holds.session > board.session { rivals.younger.add(holds.lineup) }
  }

  rivals
}

pub fn Rivals.has_younger(self) -> Bool { not @younger.plays.is_empty() }

pub fn Rivals.overrides(self, play: Play) -> Bool { @younger.has_clash(play, @gaps) }

pub fn Rivals.leave_free(self, play: Play, own: Lineup, spares_younger: Bool) -> Bool {
  not own.plays.any(other => clash(play, other, @gaps))
    and not @blocking.has_clash(play, @gaps)
    and not (spares_younger and @overrides(play))
}

// Plays that clash share an id or an artist, so those are all that a song is compared with.
type PlayIndex {
  plays: List<Play> = [],
  by_id: Map<Text, List<Size>> = Map(),
  by_artist: Map<Text, List<Size>> = Map(),
}
  claim every at, play in @plays { is_listed(@by_id, play.song.id, at) }
  claim every at, play in @plays {
    every artist in play.song.artists { is_listed(@by_artist, artist.match_key, at) }
  }

spec fn is_listed(index: Map<Text, List<Size>>, key: Str, at: Size) -> Bool {
  index.get(key) is some(positions) and positions.has(at)
}

spec fn PlayIndex.has_all(self, lineup: Lineup) -> Bool {
  every play in lineup.plays { @plays.has(play) }
}

fn PlayIndex.add(edit self, lineup: Lineup) {
  claim @plays == old @plays + lineup.plays

  for play in lineup.plays {
    list_under(edit @by_id, play.song.id, @plays.size)
    for artist in play.song.artists { list_under(edit @by_artist, artist.match_key, @plays.size) }
    @plays.push(play)
  }
}

fn list_under(edit index: Map<Text, List<Size>>, key: Str, at: Size) {
  claim is_listed(index, key, at)
  claim every other: Text {
    every position: Size {
      if is_listed(old index, other, position) { is_listed(index, other, position) }
    }
  }

  index.get_or_insert(key, []).push(at)
}

fn PlayIndex.has_clash(self, play: Play, gaps: Gaps) -> Bool {
  claim result == any other in @plays { clash(play, other, gaps) }

  if @by_id.get(play.song.id) is some(found) and @clashes_with(found, play, gaps) { return true }
  play.song.artists.any(artist => {
    @by_artist.get(artist.match_key) is some(found) and @clashes_with(found, play, gaps)
  })
}

fn PlayIndex.clashes_with(self, positions: [Size], play: Play, gaps: Gaps) -> Bool {
  positions.any(at => clash(play, @plays[at], gaps))
}
