import ./board { Holds }
import ./plays { Gaps }
import ./samples { at, board_with, song }

// Songs that each have an artist of their own.
fn solos(count: Int, minutes: Int) -> List<Song> {
  List.filled_by(count, i => song("s{i}", "Artist {i}", minutes))
}

fn ids(lineup: Lineup) -> List<Text> { lineup.plays.map(play => play.song.id) }
fn empty_hour() -> Lineup { Lineup("rock", at(9)) }

test "an hour is filled around another station's songs, which are explained" {
  songs = solos(8, 15)
  board = board_with(committed: [Lineup("pop", at(9), songs[..4])])
  filled = fill(empty_hour(), songs, board)
  expect ids(filled.lineup).sorted() == ["s4", "s5", "s6", "s7"]
  expect not filled.passed_over.is_empty()
  expect filled.passed_over.all(block => block.station == "pop" and block.standing == :committed)
}

test "a younger session's songs are taken only when nothing else is left" {
  songs = solos(7, 15)
  board = board_with(others: [Holds { session: 9, lineup: Lineup("pop", at(9), songs[..4]) }])
  expect ids(fill(empty_hour(), songs, board).lineup)[..3].sorted() == ["s4", "s5", "s6"]
}

test "a second fill replaces only what an older session has taken" {
  songs = solos(6, 15)
  board =
    board_with(others: [Holds { session: 1, lineup: Lineup("pop", at(9), [songs[1], songs[5]]) }])
  filled = fill(Lineup("rock", at(9), songs[..4]), songs, board)
  expect ids(filled.lineup) == ["s0", "s2", "s3", "s4"]
  expect filled.passed_over[0].wanted.song.id == "s1"
}

test "a dead end leads to another try" {
  // Only Ada, Bo, Ada keeps her two songs apart.
  songs = [song("a1", "Ada", 20), song("b", "Bo", 20), song("a2", "Ada", 20)]
  expect ids(fill(Lineup("rock", at(each(0..24))), songs, board_with()).lineup)[1] == "b"
}

// Only the second can fill an hour, since nothing can follow the first.
fn short_and_long(minutes: Int) -> List<Song> { [song("a", "Ada", 30), song("b", "Ada", minutes)] }

test "a younger session's song is taken if sparing it leads to a dead end" {
  songs = short_and_long(60)
  board = board_with(others: [Holds { session: 9, lineup: Lineup("pop", at(11), songs[1..]) }])
  expect ids(fill(empty_hour(), songs, board).lineup) == ["b"]
}

// With an artist gap of an hour, it takes a long solo by each of the four artists to fill one.
fn few_long_songs() -> List<Song> {
  solos(4, 15)
    + List.filled_by(4, i => song("live{i}", "Artist {i}", 15))
    + List.filled_by(4, i => song("duet{i}", "Artist {i};Artist {(i + 1) % 4}", 15))
    + List.filled_by(400, i => song("short{i}", "Artist {i % 4}", 3))
}

test "at a dead end, the longest songs go by their rows, and spare a younger session if they can" {
  songs = few_long_songs()
  (held, expected) = each((0, "s0 s1 s2 s3"), (2, "s2 s3 live0 live1"), (8, "s0 s1 s2 s3"))
  board = Board {
    ..board_with(others: List.filled_by(held, i => {
      Holds { session: 6 + i, lineup: Lineup("pop{i}", at(11), [songs[i]]) }
    })),
    gaps: Gaps { song: 7200, artist: 3600 },
  }

  expect ids(fill(empty_hour(), songs, board).lineup).join(" ") == expected
}

test "a long fade is better than no hour" {
  expect ids(fill(empty_hour(), short_and_long(70), board_with()).lineup) == ["b"]
}

test "a library that's too small says where it ran out, and why" {
  expect fill(empty_hour(), solos(3, 15), board_with()) fails Stuck { at: stuck_at, examples, .. }
    and stuck_at == at(9).start() + 45 * 60
    and examples.size == 3
  expect fill(empty_hour(), [], board_with()) fails Stuck { examples: [], .. }
}

test "with no gaps, every song gets a turn before one is repeated" {
  board = Board { ..board_with(), gaps: Gaps { song: 0, artist: 0 } }
  expect ids(fill(empty_hour(), solos(6, 5), board).lineup)[..6].sorted()
    == solos(6, 5).map(s => s.id)
}

test "with songs to choose from, the last is hardly faded" {
  songs = List.filled_by(400, i => Song { ..song("s{i}", "Artist {i}", 3), seconds: 170 + i % 200 })
  last = fill(Lineup("rock", at(each(0..24))), songs, board_with()).lineup.plays.last()
    else panic("it's full")
  expect last.song.seconds - (last.end - last.start) <= 20
}

type Few = Int where 0 <= it < 12
type Minutes = Int where 3 <= it <= 25
data Sample { id: Few, artist: Few, guest: Few?, minutes: Minutes }

fn from_samples(samples: [Sample]) -> List<Song> {
  samples.map(sample => {
    guest = if sample.guest is some(number) { ";A{number}" } else { "" }
    song("s{sample.id}", "A{sample.artist}{guest}", sample.minutes)
  })
}

test "the board has no objection to a filled hour" (
  extra: List<Sample>,
  draft: List<Sample>,
  before: List<Sample>,
  older: List<Sample>,
  younger: List<Sample>,
) {
  board = board_with(committed: [Lineup("pop", at(8), from_samples(before))], others: [
    Holds { session: 1, lineup: Lineup("jazz", at(9), from_samples(older)) },
    Holds { session: 9, lineup: Lineup("folk", at(10), from_samples(younger)) },
  ])

  // Nobody else has the last four songs, so the hour can always be filled.
  songs = from_samples(extra) + List.filled_by(4, i => song("spare{i}", "Spare {i}", 15))
  filled = fill(Lineup("rock", at(9), from_samples(draft)), songs, board)
  expect filled.lineup.is_full() and board.objections(filled.lineup).is_empty()
}

type Tens = Int where 2 <= it <= 7
type Singer = ada | bo
data Scarce { singer: Singer, tens_of_minutes: Tens, is_held: Bool }

// Tries every song in every place.
fn can_be_filled(lineup: Lineup, songs: [Song], board: Board) -> Bool {
  if not board.objections(lineup).is_empty() { return false }
  lineup.is_full() or songs.any(next => {
    can_be_filled(Lineup(lineup.station, lineup.hour, lineup.songs() + [next]), songs, board)
  })
}

// Three songs are few enough for fill to try each of their orders.
test "an hour is found if there's one, whatever its ending and whatever younger sessions hold" (
  drawn: [Scarce; 3],
) {
  var songs = List<Song>(), younger = List<Holds>()
  for i, one in drawn {
    songs.push(song("s{i}", one.singer.name, one.tens_of_minutes * 10))
    if one.is_held {
      younger.push(Holds { session: 6 + i, lineup: Lineup("pop{i}", at(11), [songs[i]]) })
    }
  }

  if can_be_filled(empty_hour(), songs, board_with()) {
    expect fill(empty_hour(), songs, board_with(others: younger)) succeeds
  } else {
    expect fill(empty_hour(), songs, board_with(others: younger)) fails Stuck { .. }
  }
}
