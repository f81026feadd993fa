// Chooses songs for an hour that has a clock. A commit checks every track again, on a newer board.
import ./board { Block, Board }
import ./clocks { HourClock }
import ./filler { Filled, Stuck, examples_when_stuck }
import ./lineup { Lineup }
import ./rivals { Rivals }
import ./rotation { Rotation, Walk }
import ./search { Goal, Rules, Search }
import ./songs { Song }

// Keeps the tracks of `draft` up to the first that has to change, and chooses the rest by rotation.
// `history` is the station's earlier hours, oldest first.
pub fn fill(
  draft: Lineup,
  clock: HourClock,
  songs: [Song],
  history: [Lineup],
  board: Board,
) -> Filled {
  start = intact_part(draft, clock, board)
  rules = Rules { clock, songs, rivals: Rivals(board) }
  var search = Search(Rotation(draft.station, draft.hour, clock, songs, history), start)
  lineup = find_hour(edit search, start, rules)
    else fail dead_end(copy search.furthest, edit search.rotation, rules, board)
  Filled { passed_over: explain(lineup, start, edit search.rotation, rules, board), lineup }
}

fn intact_part(draft: Lineup, clock: HourClock, board: Board) -> Lineup {
  var lineup = Lineup(draft.station, draft.hour)
  for position, play in draft.plays {
    if not clock.fits(play.song, position) { break }
    if board.find_block(play, lineup.station, lineup.plays) is not none { break }
    lineup.push(play.song)
  }

  lineup
}

// Younger sessions' holds are spared if they can be, but never cost this one its hour.
fn find_hour(edit search: Search, start: Lineup, rules: Rules) -> Lineup? {
  if rules.rivals.has_younger() {
    if search.find(start, rules, Goal { spares_younger: true }) is some(found) { return found }
  }

  search.find(start, rules, Goal { spares_younger: false })
}

// Returns the first reason for each song that was ahead of a chosen one, and was blocked.
fn explain(
  lineup: Lineup,
  start: Lineup,
  edit rotation: Rotation,
  rules: Rules,
  board: Board,
) -> List<Block> {
  var blocks = List<Block>(), explained = Set<Size>()
  rotation.start_from(start)
  for position in start.plays.size..lineup.plays.size {
    chosen = lineup.plays[position]
    var walk = Walk(rules.clock.slot(position))
    while rotation.next(edit walk) is some(index) and rules.songs[index].id != chosen.song.id {
      if explained.has(index) { continue }
      blocks.push(filler.find_reason(rules.songs[index], position, lineup, board) else continue)
      explained.add(index)
    }

    rotation.add(chosen)
  }

  blocks
}

fn dead_end(furthest: Lineup, edit rotation: Rotation, rules: Rules, board: Board) -> Stuck {
  slot = rules.clock.slot(furthest.plays.size)
  rotation.start_from(furthest)

  var walk = Walk(slot), examples = List<Block>()
  for _ in 0..examples_when_stuck {
    play = furthest.next_play(rules.songs[rotation.next(edit walk) else break])
    if board.find_block(play, furthest.station, furthest.plays) is some(block) {
      examples.push(block)
    }
  }

  Stuck { at: furthest.end(), slot, examples }
}
