import ./board { Holds }
import ./plays { Gaps }
import ./samples { at, board_with, clock_of, song, tagged }

// Songs that each have an artist of their own, and are named for their category.
fn category(name: Str, count: Int, minutes: Int) -> List<Song> {
  List.filled_by(count, i => tagged("{name}{i}", "Artist {name}{i}", minutes, name))
}

fn ids(filled: Filled) -> Text { filled.lineup.plays.map(play => play.song.id).join(" ") }

fn reasons(filled: Filled) -> Text {
  filled.passed_over.map(block => "{block.wanted.song.id}:{block.station}").join(" ")
}

// Fills rock's 09:00 as if each song has rested longer than those after it in the library.
fn fill_in_order(
  slots: Str,
  songs: [Song],
  board: Board = board_with(),
  draft: [Song] = [],
) -> Filled {
  clock = clock_of(slots)
  history = [Lineup("rock", at(0), songs.map(one => Song { ..one, seconds: 1 }))]
  fill(Lineup("rock", at(9), draft), clock, songs, history, Board { ..board, clock })
}

fn held(session: Int, hour: Int, songs: [Song]) -> Board {
  board_with(others: [Holds { session, lineup: Lineup("pop", at(hour), songs) }])
}

test "each slot takes its longest rested song, and borrows from no other category" {
  songs = category("soul", 9, 12) + category("gold", 3, 12) + category("hit", 4, 12)
  filled = fill_in_order("hit gold", songs)
  expect ids(filled) == "hit0 gold0 hit1 gold1 hit2" and reasons(filled) == ""
}

test "with no gaps, a small category goes round within the hour" {
  board = Board { ..board_with(), gaps: Gaps { song: 0, artist: 0 } }
  expect ids(fill_in_order("hit", category("hit", 2, 12), board)) == "hit0 hit1 hit0 hit1 hit0"
}

test "only longer rested songs that fit and were blocked are passed over" {
  songs = category("soul", 1, 10) + category("hit", 5, 30)
  taken = [Song { ..songs[1], seconds: 60 }, songs[0], songs[3], songs[5]]
  filled = fill_in_order("hit", songs, each(held(1, 9, taken), held(9, 9, taken)))
  expect ids(filled) == "hit1 hit3" and reasons(filled) == "hit0:pop hit2:pop"
}

test "a younger session's song is only taken where nothing else will do" {
  songs = category("hit", 3, 20) + category("gold", 1, 20)
  expect ids(fill_in_order("hit gold", songs, held(9, 9, [songs[0], songs[3]])))
    == "hit1 gold0 hit2"
}

test "an earlier track gives way, if that spares a younger session's song" {
  songs = [
    tagged("h0", "Ada", 30, "hit"),
    tagged("h1", "Bo", 30, "hit"),
    tagged("g0", "Cy", 30, "gold"),
    tagged("g1", "Ada", 30, "gold"),
  ]
  expect ids(fill_in_order("hit gold", songs, held(9, 9, [songs[2]]))) == "h1 g1"
}

test "a dead end is escaped though its causes lie far back, and nothing else changes" {
  board = Board { ..board_with(), gaps: Gaps { song: 7200, artist: 7200 } }
  (by_ada, by_bo) = each((1, 0), (100, 0), (2, 1))
  songs = List.filled_by(by_ada, i => tagged("ada{i}", "Ada", 6, "hit"))
    + List.filled_by(by_bo, i => tagged("bo{i}", "Bo", 6, "new"))
    + category("hit", 9, 6)
    + category("new", 9, 6)
    + category("gold", 300, 6)
    + [tagged("duet", "Ada;Bo", 6, "soul")]
  filled = fill_in_order("hit gold new gold gold gold gold gold gold soul", songs, board)
  expect ids(filled) == "hit0 gold0 new0 gold1 gold2 gold3 gold4 gold5 gold6 duet"
  expect reasons(filled) == ""
}

test "longer songs are chosen if the hour has to end before an empty slot" {
  songs = List.filled_by(400, i => {
    Song { ..tagged("s{i}", "Artist {i}", 3, "gold"), seconds: 150 + i * 7 % 171 }
  })

  expect fill_in_order("{"gold ".repeat(12)}soul", songs).lineup.plays.size == 12
}

// Twelve artists have a song of each length from 2:30 to 5:00, so it takes the last twelve songs to
// fill an hour in which each of them plays once.
fn every_length() -> List<Song> {
  List.filled_by(12 * 151, i => {
    Song { ..tagged("s{i}", "Artist {i % 12}", 5, "hit"), seconds: 150 + i / 12 }
  })
}

const once_an_hour = Gaps { song: 7200, artist: 3600 }

test "an hour of the longest songs only passes over those that were tried before them" {
  set_time_limit(120s)
  songs = every_length()
  filled = fill_in_order("hit", songs, Board { ..board_with(), gaps: once_an_hour })
  expect filled.lineup.songs() == songs.last_items(12)
  expect filled.passed_over.map(block => block.wanted.song) == songs.last_items(12)[..11]
}

test "an hour of the longest songs keeps a later track, and spares a younger session's song" {
  set_time_limit(120s)
  longest: List<Song> = copy every_length().last_items(12)
  other = tagged("other", "Artist 1", 5, "hit")
  board = Board { ..held(9, 11, [longest[1]]), gaps: once_an_hour }
  filled =
    fill_in_order("hit", every_length() + [other], board, [song("old", "Ada", 5), longest[0]])
  expect filled.lineup.songs() == [longest[2], longest[0]][..] + longest[3..] + [other]
}

test "a fill that's stuck names the slot, and only that category's songs" {
  songs = category("hit", 30, 30) + List.filled_by(12, i => tagged("g{i}", "Ada", 30, "gold"))
  board = board_with(committed: [Lineup("pop", at(9), [song("x", "Ada", 60)])])
  expect fill_in_order("hit Gold", songs, board) fails Stuck { at: stuck_at, slot, examples }
    and stuck_at == at(9).start() + 1800
    and slot?.as_typed() == "Gold"
    and examples.map(block => block.wanted.song) == songs[30..40]
  expect fill_in_order("soul", songs) fails Stuck { examples: [], .. }
}

test "a lost or misfitting track is replaced in its slot, by a song that isn't a later track" {
  songs = category("hit", 5, 12) + category("gold", 2, 12)
  (first, board) =
    each((songs[0], held(1, 9, [songs[0]])), (song("x", "Xi", 12), held(9, 9, [songs[0]])))
  filled = fill_in_order("hit gold", songs, board, [first, songs[6], songs[1], songs[5], songs[2]])
  expect ids(filled) == "hit3 gold1 hit1 gold0 hit2"
  expect reasons(filled) == "hit0:pop hit1:rock hit2:rock"
}

// Pop has Cy until 09:10 and from 09:50, so c can only be on from 09:20 to 09:40.
fn cy_at_both_ends() -> Board {
  held(1, 9, [song("x", "Cy", 10), song("y", "Yo", 40), song("z", "Cy", 10)])
}

test "a replacement lets the later tracks stay, though it's the last of its category" {
  (c, d) = (tagged("c", "Cy", 20, "gold"), tagged("d", "Di", 20, "soul"))
  songs = category("hit", 300, each(19, 21, 45, 60))
    + [tagged("fits", "Ed", 20, "hit"), c, d]
    + category("gold", 2, 20)
  draft = [song("old", "Ada", 20), c, d]
  expect ids(fill_in_order("hit gold soul", songs, cy_at_both_ends(), draft)) == "fits c d"
}

test "a track that can't stay is replaced too, and as many as possible are kept" {
  (c, d) = (tagged("c", "Cy", 20, "gold"), tagged("d", "Di", 20, "soul"))
  songs = [tagged("long", "Ed", 45, "hit"), tagged("short", "Flo", 25, "hit"), c, d][..]
    + category("gold", 1, 20)
  filled = fill_in_order("hit gold soul", songs, cy_at_both_ends(), [song("old", "Ada", 20), c, d])
  expect ids(filled) == "short gold0 d"
  expect filled.passed_over.last() is some(block)
    and block.wanted.song == c
    and block.wanted.start == at(9).start() + 25 * 60
}

test "a track that's pushed past the hour is dropped" {
  songs = category("hit", 1, 45) + category("gold", 2, 20)
  filled =
    fill_in_order("hit gold gold", songs, draft: [song("old", "Ada", 20), songs[2], songs[1]])
  expect ids(filled) == "hit0 gold1" and reasons(filled) == ""
}

test "a younger session's song is taken if only that lets a later track stay" {
  songs = [
    tagged("long", "Ed", 60, "hit"),
    tagged("theirs", "Flo", 30, "hit"),
    tagged("g", "Gus", 30, "gold"),
  ]
  draft = [song("old", "Ada", 30), songs[2]]
  expect ids(fill_in_order("hit gold", songs, held(9, 9, [songs[1]]), draft)) == "theirs g"
}

test "every other track is replaced, when the longest rested songs are those that stay" {
  songs = category("hit", 60, 4)
  draft = List.filled_by(15, i => if i % 2 == 0 {
    song("old{i}", "Old {i}", 4)
  } else {
    songs[7 - i / 2]
  })

  expect ids(fill_in_order("hit", songs, draft: draft))
    == "hit0 hit7 hit8 hit6 hit9 hit5 hit10 hit4 hit11 hit3 hit12 hit2 hit13 hit1 hit14"
}

test "the last tracks leave the rotation to end well, but no more of them than have to" {
  (extra, ending) = each(
    (tagged("e", "Ed", 5, "hit"), "hit3 hit4 e"),
    (tagged("e", "Ed", 16, "hit"), "hit3 e"),
    (tagged("e", "Ed", 27, "hit"), "e"),
    (tagged("e", "Ed", 12, "hit"), "hit3 hit4 hit5"),
  )
  filled = fill_in_order("hit", category("hit", 9, 11) + [extra])
  expect ids(filled) == "hit0 hit1 hit2 {ending}" and reasons(filled) == ""
}

test "a fade of 20 seconds is a good ending" {
  (seconds, chosen) = each((3620, "a"), (3621, "b"))
  songs = [Song { ..tagged("a", "Ada", 60, "hit"), seconds }, tagged("b", "Bo", 60, "hit")]
  expect ids(fill_in_order("hit", songs)) == chosen
}

test "a good ending isn't worth an early track, one that can stay or a younger session's song" {
  songs = category("hit", 9, 11) + [tagged("e", "Ed", 5, "hit;new"), tagged("f", "Flo", 11, "new")]
  plain = "hit0 hit1 hit2 hit3 hit4 hit5"
  expect ids(fill_in_order("hit", songs, held(9, 9, [songs[9]]))) == plain
  expect ids(fill_in_order("hit", songs, draft: songs[..6])) == plain

  first_slot = [songs[10], tagged("g", "Gus", 5, "new")][..] + category("hit", 9, 11)
  expect ids(fill_in_order("new hit hit hit hit hit", first_slot)) == "f hit0 hit1 hit2 hit3 hit4"
}
