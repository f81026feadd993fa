// Chooses songs for an hour that has a clock. A commit checks every track again, on a newer board.
import ./board { Block, Board }
import ./clocks { HourClock }
import ./filling { Filled, Stuck, examples_when_stuck, find_reason, longest_fade_seconds }
import ./lineup { Lineup }
import ./plays { Play }
import ./rivals { Rivals }
import ./rotation { Order, Rotation, Walk }
import ./saved_credits { has_one_reading }
import ./search { Goal, Keeper, Givens, Search }
import ./songs { Song }

// Only this many tracks at the end of the hour may leave the rotation for the sake of its ending.
const closing_tracks = 4

// Keeps the tracks of `draft` that can stay in their slots, and fills the others by rotation.
// `history` is the station's earlier hours, oldest first.
pub fn fill(
  draft: Lineup,
  clock: HourClock,
  songs: [Song],
  history: [Lineup],
  board: Board,
) -> Filled {
  proved require board.clock == clock
  claim if succeeds {
    result.lineup.is_full()
      and result.lineup.station == draft.station
      and result.lineup.hour == draft.hour
      and board.allows_all(result.lineup)
      and board.fits_all(result.lineup)
  }

  claim if succeeds and draft.has_one_reading() and every song in songs { has_one_reading(song) } {
    result.lineup.has_one_reading()
  }

  // Each reason names a real choice, which really clashes.
  claim if succeeds {
    every block in result.passed_over { board.bears_out(block, draft.station, result.lineup.plays) }
  }

  claim if fails Stuck { examples, .. } {
    any tried: Lineup {
      every block in examples { board.bears_out(block, tried.station, tried.plays) }
    }
  }

  // A draft that still fits and is allowed keeps all of its tracks, whatever younger sessions hold.
  claim if succeeds and board.allows_all(draft) and board.fits_all(draft) {
    draft.plays.is_prefix_of(result.lineup.plays)
  }

  start = intact_part(draft, clock, board)
  givens = Givens {
    clock,
    songs,
    rivals: Rivals(board),
    keepers: find_keepers(draft, clock, board),
  }

  var search = Search(Rotation(draft.station, draft.hour, clock, songs, history), start)
  by_rest = find_hour(:by_rest, edit search, start, givens)

  // If few artists are free, it may take the longest song of each to fill the hour. If that fails
  // too, the dead end that's reported is the rotation's.
  furthest = copy search.furthest
  found = by_rest
    else find_hour(:by_length, edit search, start, givens)
    else fail dead_end(furthest, edit search.rotation, givens, board)
  lineup = find_better_ending(found.lineup, edit search, start, givens) else found.lineup
  Filled { passed_over: explain(lineup, found, edit search.rotation, givens, board), lineup }
}

// A full hour, before its ending is mended, and the order that its tracks were chosen in.
data Found { lineup: Lineup, order: Order }

// A track that was put in for a better ending is always chosen by rest.
fn Found.order_of(self, play: Play) -> Order {
  if @lineup.plays.has(play) { @order } else { :by_rest }
}

// Returns the tracks before the first that has to change.
fn intact_part(draft: Lineup, clock: HourClock, board: Board) -> Lineup {
  claim result.station == draft.station and result.hour == draft.hour
  claim result.plays.is_prefix_of(draft.plays)
  claim board.allows_all(result)
  claim every position, play in result.plays { clock.fits(play.song, position) }
  claim if board.clock == clock and board.allows_all(draft) and board.fits_all(draft) {
    result.plays == draft.plays
  }

  var lineup = Lineup(draft.station, draft.hour)
  for position, play in draft.plays {
    if not clock.fits(play.song, position) { break }
    if board.find_block(play, lineup.station, lineup.plays) is not none { break }
    lineup.push(play.song)
  }

  lineup
}

fn find_keepers(draft: Lineup, clock: HourClock, board: Board) -> List<Keeper> {
  claim if draft.has_one_reading() {
    every keeper in result { has_one_reading(keeper.song) }
  }

  var keepers = List<Keeper>(), staying = List<Play>()
  for position, play in draft.plays {
    if clock.fits(play.song, position) and board.find_block(play, draft.station, staying) is none {
      keepers.push(Keeper { position, song: play.song })
      staying.push(play)
    }
  }

  keepers
}

// Returns an hour that drops as few keepers as it can.
fn find_hour(order: Order, edit search: Search, start: Lineup, givens: Givens) -> Found? {
  claim if result is some(found) {
    found.lineup.is_full() and givens.lead_to(start, found.lineup)
  }

  if givens.keepers.size > start.plays.size {
    if find_dropping(0, order, edit search, start, givens) is some(lineup) {
      return Found { lineup, order }
    }
  }

  var best = try find_dropping(givens.keepers.size, order, edit search, start, givens)
  while givens.count_dropped(best) > 1 {
    best =
      find_dropping(givens.count_dropped(best) - 1, order, edit search, start, givens) else break
  }

  Found { lineup: best, order }
}

// Younger sessions' holds are spared if they can be, but never cost this one a track.
fn find_dropping(
  keepers_to_drop: Size,
  order: Order,
  edit search: Search,
  start: Lineup,
  givens: Givens,
) -> Lineup? {
  if givens.rivals.has_younger() {
    if search.find(order, start, givens, Goal { keepers_to_drop, spares_younger: true })
        is some(found) {
      return found
    }
  }

  search.find(order, start, givens, Goal { keepers_to_drop, spares_younger: false })
}

// If the last track has a long fade, this chooses as few of the last tracks again as will mend
// that.
fn find_better_ending(
  found: Lineup,
  edit search: Search,
  start: Lineup,
  givens: Givens,
) -> Lineup? {
  proved require givens.lead_to(start, found)
  claim if result is some(better) { better.is_full() and givens.lead_to(start, better) }

  last = try found.plays.last()
  if last.start + last.song.seconds - last.end <= longest_fade_seconds { return none }

  keepers_to_drop = givens.count_dropped(found)
  var opening = copy found
  for _ in 0..closing_tracks {
    if opening.plays.size <= start.plays.size { break }
    opening.truncate(opening.plays.size - 1)
    ends_well_within = opening.plays.size + closing_tracks
    goal = Goal { keepers_to_drop, spares_younger: true, ends_well_within }
    if search.run(:by_time, opening, givens, goal) is some(better) { return better }
  }

  none
}

// Returns a reason for each keeper that was replaced, and the first for each song that was ahead of
// a chosen one and was blocked. `lineup` is the hour that was found, perhaps with a better ending.
fn explain(
  lineup: Lineup,
  found: Found,
  edit rotation: Rotation,
  givens: Givens,
  board: Board,
) -> List<Block> {
  claim every block in result { board.bears_out(block, lineup.station, lineup.plays) }

  kept = givens.keepers
    .filter(keeper => lineup.has_at(keeper.position, keeper.song))
    .map(keeper => lineup.plays[keeper.position])

  // So a reason that names a kept track names one of the hour's own.
  prove every play in kept { lineup.plays.has(play) }

  var blocks = List<Block>(), displaced = List<Block>(), explained = Set<Size>()
  rotation.start_from(Lineup(lineup.station, lineup.hour))
  for position, chosen in lineup.plays {
    if not kept.has(chosen) {
      if givens.keeper_at(position) is some(keeper)
          and find_reason(keeper.song, position, lineup, kept, board) is some(block) {
        displaced.push(block)
      }

      var walk = Walk(givens.clock.slot(position), found.order_of(chosen))
      while rotation.next(edit walk) is some(index) and givens.songs[index].id != chosen.song.id {
        if explained.has(index) { continue }
        blocks.push(find_reason(givens.songs[index], position, lineup, kept, board) else continue)
        explained.add(index)
      }
    }

    rotation.add(chosen)
  }

  // A session keeps each song's last reason, which for a keeper should be about its own slot.
  blocks + displaced
}

fn dead_end(furthest: Lineup, edit rotation: Rotation, givens: Givens, board: Board) -> Stuck {
  claim every block in result.examples { board.bears_out(block, furthest.station, furthest.plays) }

  slot = givens.clock.slot(furthest.plays.size)
  rotation.start_from(furthest)

  var walk = Walk(slot), examples = List<Block>()
  for _ in 0..examples_when_stuck {
    play = furthest.next_play(givens.songs[rotation.next(edit walk) else break])
    if board.find_block(play, furthest.station, furthest.plays) is some(block) {
      examples.push(block)
    }
  }

  Stuck { at: furthest.end(), slot, examples }
}
