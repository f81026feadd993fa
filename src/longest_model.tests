// Compares `fill` with a plain model, which takes the longest free song at each point. The cases
// have few artists, and so many short songs that a search is unlikely to come upon an hour.
import random
import ./board { Board, Holds }
import ./clock_filler
import ./filler
import ./filling { Filled, Stuck }
import ./lineup { Lineup }
import ./plays { Gaps, Play }
import ./rivals { Rivals }
import ./rotation { Rotation }
import ./samples { at, clock_of, tagged }
import ./search { Goal, Keeper, Givens, Search }
import ./songs { Song }

data Case { songs: List<Song>, draft: Lineup, board: Board }

const artists = 16

// Lengths often tie, and a long song may be a duet.
fn draw_case(seed: u64, slots: Str) -> Case {
  var rng = random.new(seed), songs = List<Song>()
  for i in 0..artists * 80 {
    is_long = i < artists * 2
    guest = if is_long and rng.below(12) == 0 { ";A{rng.below(artists)}" } else { "" }
    categories = ["hit", "gold", "hit;gold", "hit;gold"][rng.below(4)]
    seconds = if is_long { 270 + 10 * rng.below(2) } else { 60 + rng.below(200) }
    songs.push(Song { ..tagged("s{i}", "A{i % artists}{guest}", 1, categories), seconds })
  }

  board = Board {
    session: 5,
    gaps: Gaps { song: 7200, artist: [3000, 3600][rng.below(2)] },
    clock: if slots == "" { none } else { clock_of(slots) },
    committed: [draw_hour(edit rng, "pop", 8, songs, 6)],
    others: [
      Holds { session: 1, lineup: draw_hour(edit rng, "jazz", 9, songs, 1) },
      Holds { session: 9, lineup: draw_hour(edit rng, "folk", 9, songs, 6) },
    ],
  }

  draft = draw_hour(edit rng, "rock", 9, songs, 4)
  rng.shuffle(edit songs)
  Case { songs, draft, board }
}

// Draws up to `limit` of the long songs.
fn draw_hour(edit rng: random.Rng, station: Str, hour: Int, songs: [Song], limit: Int) -> Lineup {
  Lineup(
    station,
    at(hour),
    List.filled_by(rng.below(limit + 1), _ => songs[rng.below(artists * 2)]),
  )
}

fn Case.may_add(self, song: Song, own: Lineup) -> Bool {
  (if @board.clock is some(clock) { clock.fits(song, own.plays.size) } else { true })
    and @board.find_block(own.next_play(song), "rock", own.plays) is none
}

// The song that each position has to keep, if it's free. With no clock, the hour closes up.
fn Case.kept(self) -> List<Song?> {
  clock = @board.clock else {
    var own = Lineup("rock", at(9))
    for song in @draft.songs() {
      if @may_add(song, own) { own.push(song) }
    }

    return own.plays.map(play => some(play.song))
  }

  var kept = List<Song?>(), earlier = List<Play>()
  for position, play in @draft.plays {
    stays = clock.fits(play.song, position) and @board.find_block(play, "rock", earlier) is none
    kept.push(if stays { play.song } else { none })
    if stays { earlier.push(play) }
  }

  kept
}

fn Case.longest_hour(self) -> Lineup? {
  kept = @kept()
  var own = Lineup("rock", at(9))
  while not own.is_full() {
    if kept.get(own.plays.size) is some(some(song)) and @may_add(song, own) {
      own.push(song)
    } else {
      free = @songs.filter(song => @may_add(song, own))
      longest = free.map(song => song.seconds).max() else return none
      own.push(free.filter(song => song.seconds == longest)[0])
    }
  }

  own
}

fn Case.fill(self) -> Filled {
  clock = @board.clock else return filler.fill(@draft, @songs, @board)
  clock_filler.fill(@draft, clock, @songs, [], @board)
}

fn expect_hour_if_longest_would_fill(case: Case) {
  if case.longest_hour() is none { return }

  filled = case.fill().lineup
  expect filled.is_full()
  expect case.board.objections(filled).is_empty() and case.board.misfits(filled).is_empty()
  for position, kept in case.kept() {
    own = Lineup("rock", at(9), filled.songs().first_items(position))
    if kept is some(song) and case.may_add(song, own) { expect filled.has_at(position, song) }
  }
}

test "with no clock, fill never refuses an hour that the longest free songs would fill" (
  seed: u64,
) {
  set_time_limit(300s)
  expect_hour_if_longest_would_fill(draw_case(seed, ""))
}

// The search is slow to give up, so this tries fewer cases.
test "under a clock, fill never refuses an hour that the longest free songs would fill" {
  set_time_limit(300s)
  expect_hour_if_longest_would_fill(draw_case(u64(each(0..6)), each("hit", "hit gold")))
}

// Another sweep usually finds an hour before this one is needed.
test "the last sweep takes just the model's songs" (seed: u64, has_two_slots: Bool) {
  case = draw_case(seed, if has_two_slots { "hit gold" } else { "hit" })
  clock = case.board.clock else panic("the case has slots")
  var keepers = List<Keeper>()
  for position, kept in case.kept() {
    if kept is some(song) { keepers.push(Keeper { position, song }) }
  }

  start = Lineup("rock", at(9))
  givens = Givens { clock, songs: case.songs, rivals: Rivals(case.board), keepers }
  var search = Search(Rotation("rock", at(9), clock, case.songs, []), start)
  goal = Goal { keepers_to_drop: keepers.size, spares_younger: false }
  expect search.run(:longest, start, givens, goal) == case.longest_hour()
}
