// One scheduler's work on one hour of one station. Each step takes a turn, looks at the rest of the
// group afresh, decides, and posts its holds or its playlist before the turn ends.
import ./board { Block, Board, Holds, SessionNumber, is_clear_of }
import ./clock_filler
import ./clocks { Misfit }
import ./edits { Edit }
import ./filler
import ./filling { Filled }
import ./folder { Folder, Playlist, Seat, Turn }
import ./hours { Hour }
import ./library { Library }
import ./lineup { Lineup, tracks_are_in_order }
import ./plays { Gaps, Play, clash }
import ./rotation { hours_remembered }
import ./saved_credits
import ./songs { shares_artist }

pub type Session {
  folder: Folder,
  seat: Seat,
  pub readonly lineup: Lineup,
  blocked: Map<Text, Block> = Map(),  // the latest reason for each song, by its id
}
  // So the others read its holds and its playlist just as it checked them.
  claim @lineup.has_one_reading()

pub type Problem =
  | unknown_station
  | already_committed
  | already_open(SessionNumber)
  | holds_are_gone
  | not_full(seconds_left: Int)
  | misfit(List<Misfit>)
  | would_clash(List<Block>)
  | tracks_lost(List<Block>)  // the same, of tracks that the session holds

pub fn check_station(folder: Folder, station: Str) {
  if not folder.read_group().stations.any(name => name == station) { fail Problem.unknown_station }
}

pub fn Session.open(folder: Folder, station: Str, hour: Hour) -> Session {
  claim if succeeds {
    result.lineup.station == station
      and result.lineup.hour == hour
      and last Turn.list_sessions returned earlier
      and every other in earlier { other < result.seat.session }
  }

  check_station(folder, station)

  lineup = Lineup(station, hour)
  turn = folder.take_turn()
  if turn.find_playlist(station, hour) is not none { fail Problem.already_committed }
  for holds in turn.read_holds() {
    if is_same_station_hour(holds.lineup, lineup) { fail Problem.already_open(holds.session) }
  }

  Session { folder, seat: turn.take_seat(lineup), lineup }
}

pub fn Session.number(self) -> SessionNumber { @seat.session }

// Fills the hour, in place of any tracks that were lost. Returns the board that it went by.
pub fn Session.fill(edit self, library: Library) -> Board {
  claim if fails { @lineup == old @lineup and Turn.post_holds never returned _ }
  claim before Turn.post_holds(_, _, posted) {
    last Session.read_board returned board
      and may_commit(posted, board)
      and posted.has_one_reading()
  }

  claim if succeeds {
    Turn.post_holds(_, _, @lineup) returned _ and may_commit(@lineup, result)
  }

  claim if succeeds and result.allows_all(old @lineup) and result.fits_all(old @lineup) {
    (old @lineup).plays.is_prefix_of(@lineup.plays)
  }

  // Each track stays or gets a reason, and no song's reason is forgotten. A clock can also remove a
  // track that clashed with nothing, so there only a lost track is sure to get one.
  claim if succeeds and result.clock is not none {
    every play in (old @lineup).plays {
      result.allows(play, (old @lineup).plays) or @blocked.has(play.song.id)
    }
  }

  claim if succeeds and result.clock is none {
    every play in (old @lineup).plays {
      @lineup.plays.any(kept => kept.song == play.song) or @blocked.has(play.song.id)
    }
  }

  claim every id, _ in old @blocked { @blocked.has(id) }

  turn = @folder.take_turn()
  board = @read_board(turn)
  filled = @choose_songs(library, board, turn)
  turn.post_holds(@seat, filled.lineup)
  @remember(filled.passed_over)

  // Under a clock, a lost track isn't tried again in its slot.
  if board.clock is not none { @remember(board.objections(@lineup)) }
  @lineup = filled.lineup
  board
}

fn Session.choose_songs(self, library: Library, board: Board, turn: Turn) -> Filled {
  claim if succeeds {
    may_commit(result.lineup, board)
      and result.lineup.has_one_reading()
      and is_same_station_hour(result.lineup, @lineup)
  }

  claim if succeeds and board.allows_all(@lineup) and board.fits_all(@lineup) {
    @lineup.plays.is_prefix_of(result.lineup.plays)
  }

  claim if succeeds and board.clock is none {
    every play in @lineup.plays { result.accounts_for(play.song) }
  }

  clock = board.clock else return filler.fill(@lineup, library.songs, board)

  // A damaged playlist that could clash has already stopped the board from being read.
  var history = turn.read_history(@lineup.station, @lineup.hour, hours_remembered)
  for edit lineup in history { lineup.find_guests() }
  clock_filler.fill(@lineup, clock, library.songs, history, board)
}

// Makes the edit if every track that it moves is still allowed. Returns the board that it went by.
pub fn Session.change(edit self, change: Edit) -> Board {
  proved require change.has_one_reading()
  claim if fails { @lineup == old @lineup and Turn.post_holds never returned _ }
  claim before Turn.post_holds(_, _, posted) { edits.apply returned posted }
  claim before edits.apply(asked, lineup, board) {
    asked == change and lineup == old @lineup and last Session.read_board returned board
  }

  claim if fails edits.Refusal(refusal) {
    any edits.apply failed reason { reason == refusal }
  }

  claim after edits.apply returned _ { succeeds or Turn.post_holds failed _ }
  claim if succeeds { Turn.post_holds(_, _, @lineup) returned _ }
  claim if succeeds {
    edits.asked_for(change, old @lineup) is some(asked) and @lineup.lays_out(asked)
  }

  claim if succeeds {
    every play in @lineup.plays {
      (old @lineup).plays.has(play) or result.allows(play, @lineup.plays)
    }
  }

  // Each song that was lost or refused gets a reason, and no song's reason is forgotten.
  claim if succeeds {
    every play in (old @lineup).plays {
      result.allows(play, (old @lineup).plays) or @blocked.has(play.song.id)
    }
  }

  claim if fails edits.Refusal.blocked(blocks) {
    every block in blocks { @blocked.has(block.wanted.song.id) }
  }

  claim every id, _ in old @blocked { @blocked.has(id) }

  turn = @folder.take_turn()
  board = @read_board(turn)
  edited = edits.apply(change, @lineup, board) catch refusal {
    if refusal is :blocked(blocks) { @remember(blocks) }
    fail refusal
  }

  turn.post_holds(@seat, edited)

  // The edit may be replacing a track that was lost.
  @remember(board.objections(@lineup))
  @lineup = edited
  board
}

pub fn Session.look(self) -> Board { @read_board(@folder.take_turn()) }

// What has to be true of every hour when it's saved, whether a session held it or it's a repeat.
pub spec fn may_commit(lineup: Lineup, board: Board) -> Bool {
  lineup.is_full() and board.allows_all(lineup) and board.fits_all(lineup)
}

// The rule from the other side: what a commit can never do to the group.
pub proof fn a_commit_harms_nobody(lineup: Lineup, board: Board) {
  require may_commit(lineup, board) and lineup.has_one_reading()
  claim every ours in lineup.plays {
    every other in board.committed {
      every theirs in other.plays { not clash(theirs, ours, board.gaps) }
    }
  }

  claim every ours in lineup.plays {
    every holds in board.others {
      holds.session >= board.session
        or every theirs in holds.lineup.plays { not clash(theirs, ours, board.gaps) }
    }
  }

  claim every i, ours in lineup.plays {
    every j, another in lineup.plays { i == j or not clash(ours, another, board.gaps) }
  }

  // Nor will anyone who reads the saved hour find a clash in it.
  claim every i, ours in lineup.plays {
    every j, another in lineup.plays {
      if saved_credits.read_back(ours.song) returns a
          and saved_credits.read_back(another.song) returns b {
        i == j or not clash(Play { ..ours, song: a }, Play { ..another, song: b }, board.gaps)
      }
    }
  }

  // The board tells an hour's tracks apart by their starts, and no two of them share one.
  prove every j in 0..lineup.plays.size {
    every i in 0..j { lineup.plays[i].end <= lineup.plays[j].start }
  } by {
    // Each track starts where the one before it ends.
    tracks_are_in_order(lineup, i, j)
  }
}

// The gaps, in terms of just the ids, artists and times that another hour has in its file.
pub spec fn keeps_apart(lineup: Lineup, saved: Lineup, gaps: Gaps) -> Bool {
  opaque
  every ours in lineup.plays {
    every theirs in saved.plays {
      distance = max(ours.start - theirs.end, theirs.start - ours.end)
      (ours.song.id != theirs.song.id or distance >= gaps.song)
        and (not shares_artist(ours.song, theirs.song) or distance >= gaps.artist)
    }
  }
}

// Guests only add to what an hour blocks.
proof fn clear_means_apart(lineup: Lineup, seen: Lineup, saved: Lineup, gaps: Gaps) {
  about keeps_apart(lineup, saved, gaps), seen.preserves(saved)
  claim if seen.preserves(saved) and every play in lineup.plays { is_clear_of(play, seen, gaps) } {
    keeps_apart(lineup, saved, gaps)
  }
}

// So main's rules about the gaps hold of a repeat as it's saved, though it's checked with its
// guests.
proof fn apart_without_guests(lineup: Lineup, heard: Lineup, other: Lineup, gaps: Gaps) {
  about keeps_apart(lineup, other, gaps), heard.preserves(lineup)
  claim if heard.preserves(lineup) and keeps_apart(heard, other, gaps) {
    keeps_apart(lineup, other, gaps)
  }
}

// Commits the hour that this session holds.
pub fn Session.commit(self) -> Playlist {
  // It takes no turn and makes no check of its own.
  claim Session.check_and_save.calls.size == 1 and Folder.take_turn.calls.size <= 1
  claim before Session.check_and_save(work, lineup) { identical(work, self) and lineup == @lineup }
  claim if succeeds {
    Session.check_and_save returned result
  } else {
    Session.check_and_save failed _
  }

  claim if fails Problem.tracks_lost(lost) {
    last Session.read_board returned board
      and every block in lost { board.bears_out(block, @lineup.station, @lineup.plays) }
  }

  claim if fails Problem.misfit(_) {
    last Session.read_board returned board and not board.fits_all(@lineup)
  }

  @check_and_save(@lineup) catch Problem.would_clash(blocks) { fail Problem.tracks_lost(blocks) }
}

// Commits another of the station's hours with the tracks of a saved one, in a session that holds
// nothing.
pub fn repeat(folder: Folder, original: Lineup, hour: Hour) -> Playlist {
  // It only saves the repeat, and nothing fails once it has.
  claim before Turn.save_playlist(_, saved) {
    saved.lineup.hour == hour and saved.lineup.repeats(original) and saved.blocked.is_empty()
  }

  claim if succeeds { Turn.save_playlist(_, result) returned _ }
  claim if fails { Turn.save_playlist never returned _ }

  // Its categories are the library's.
  claim before Turn.save_playlist(_, saved) {
    last Folder.read_library returned library
      and last Lineup.with_categories(_, library) returned tagged
      and saved.lineup == tagged
  }

  // One turn opens the session, and the other commits. It has no checks of its own.
  claim Folder.take_turn.calls.size <= 2
  claim if fails {
    Session.open failed _ or Folder.read_library failed _ or Session.check_and_save failed _
  }

  work = Session.open(folder, original.station, hour)
  work.check_and_save(original.moved_to(hour).with_categories(folder.read_library()))
}

// Every playlist is saved here. The claims at the top of main.stet say what it has passed by then.
fn Session.check_and_save(self, lineup: Lineup) -> Playlist {
  proved require is_same_station_hour(lineup, @lineup)

  // The check and the save share one turn, so nothing can come between them.
  claim Folder.take_turn.calls.size <= 1
  claim if succeeds {
    result.lineup == lineup and Turn.save_playlist(_, result) returned _
  }

  // Only the disk can stop an hour that passes, so a younger session's hold never does.
  claim succeeds
    or Turn.save_playlist failed _
    or not (last Session.read_board returned board and may_commit(lineup.with_guests(), board))

  // A song that's left out keeps its reason, if that's still true.
  claim if succeeds {
    last Session.read_board returned board and every block in @blocked.values() {
      lineup.plays.any(play => play.song.id == block.wanted.song.id)
        or not board.bears_out(block, lineup.station, lineup.plays)
        or result.blocked.has(block)
    }
  }

  // A repeat may have a credit that an earlier release left in a title or a name. That's saved
  // again as it was, but is checked as the others will read it.
  heard = lineup.with_guests()

  turn = @folder.take_turn()
  board = @read_board(turn)
  check_commit(heard, board)

  // main's rule about older sessions follows from this, by `clear_means_apart`.
  prove every holds in board.others {
    if holds.session < board.session {
      every play in heard.plays { is_clear_of(play, holds.lineup, board.gaps) }
    }
  }

  // The choices that blocked a song may have changed since it was tried.
  blocked = @blocked.values()
    .filter(block => not lineup.plays.any(play => play.song.id == block.wanted.song.id))
    .filter_map(block => board.recheck(block, lineup))
    .sorted_by(block => block.wanted.start)
  playlist = Playlist { lineup, blocked }
  turn.save_playlist(playlist)
  playlist
}

fn check_commit(lineup: Lineup, board: Board) {
  claim succeeds == may_commit(lineup, board)

  misfits = board.misfits(lineup)
  if not misfits.is_empty() { fail Problem.misfit(misfits) }
  objections = board.objections(lineup)
  if not objections.is_empty() { fail Problem.would_clash(objections) }
  if not lineup.is_full() { fail Problem.not_full(lineup.seconds_left()) }
}

// The gaps and the clock are read each time, so that a session that was left open can't commit by
// old ones.
fn Session.read_board(self, turn: Turn) -> Board {
  claim if succeeds {
    result.session == @seat.session
      and last Folder.read_group returned group
      and result.gaps == group.gaps()
      and result.clock == group.clock(@lineup.station, @lineup.hour)
  }

  // It has the committed hours that are in reach, and no others. This hour isn't one of them yet.
  claim if succeeds {
    last Turn.read_committed(_, @lineup.hour, result.gaps) returned saved
      and result.committed.size == saved.size
      and every i, lineup in saved {
        result.committed[i].preserves(lineup)
          and not is_same_station_hour(lineup, @lineup)
          and if lineup.has_one_reading() { result.committed[i] == lineup }
      }
  }

  // It has the holds of every other live session, and of no dead one.
  claim if succeeds {
    last Turn.read_holds returned live and every posted in live {
      posted.session == @seat.session or any holds in result.others { holds.preserves(posted) }
    }
  }

  claim if succeeds {
    last Turn.read_holds returned live and every holds in result.others {
      any posted in live { holds.preserves(posted) }
    }
  }

  settings = @folder.read_group()
  (gaps, clock) = (settings.gaps(), settings.clock(@lineup.station, @lineup.hour))
  var committed = turn.read_committed(@lineup.hour, gaps)
  if committed.any(lineup => is_same_station_hour(lineup, @lineup)) {
    fail Problem.already_committed
  }

  // If someone has emptied sessions/, this session's number may now be another's.
  var others = turn.read_holds()
  own = others.find(Holds { session: @number(), lineup: @lineup.without_categories() })
    else fail Problem.holds_are_gone
  _ = others.remove(own)

  for edit lineup in committed { lineup.find_guests() }
  for edit holds in others { holds.lineup.find_guests() }
  Board { session: @number(), gaps, clock, committed, others }
}

fn Session.remember(edit self, blocks: [Block]) {
  for block in blocks { @blocked[block.wanted.song.id] = block }
}

fn is_same_station_hour(a: Lineup, b: Lineup) -> Bool {
  a.station == b.station and a.hour == b.hour
}
