import ./board { Holds }
import ./samples { at, board_with, song }

// a is on at 09:00, b at 09:10 and c at 09:20.
fn three_tracks() -> Lineup {
  Lineup("rock", at(9), [song("a", "Ada", 10), song("b", "Bo", 10), song("c", "Cy", 10)])
}

// Another station has Cy on at 09:40, which is exactly the artist gap after c ends.
fn cy_later() -> Lineup {
  Lineup("pop", at(9), [song("x", "Xi", 40), song("y", "Cy", 5)])
}

fn starts(lineup: Lineup) -> Text {
  lineup.plays.map(play => "{play.song.id}@{(play.start - at(9).start()) / 60}").join(" ")
}

test "an edit shifts every later start" {
  edited = apply(:swap(0, song("d", "Di", 7)), three_tracks(), board_with())
  expect starts(edited) == "d@0 b@7 c@17"
  expect starts(apply(:drop(1), edited, board_with())) == "d@0 c@7"
  expect starts(apply(:add(song("e", "Ed", 3)), edited, board_with())) == "d@0 b@7 c@17 e@27"
}

test "a swap is refused if it pushes a later track into a clash" {
  board = each(
    board_with(committed: [cy_later()]),
    board_with(others: [Holds { session: 1, lineup: cy_later() }]),
  )
  expect starts(apply(:swap(0, song("d", "Di", 10)), three_tracks(), board)) == "d@0 b@10 c@20"
  expect apply(:swap(0, song("d", "Di", 11)), three_tracks(), board) fails :blocked([block])
    and block.wanted.song.id == "c"
    and block.station == "pop"
}

test "an older session may swap into a younger one's holds" {
  board = board_with(others: [Holds { session: 9, lineup: cy_later() }])
  expect starts(apply(:swap(0, song("x", "Xi", 11)), three_tracks(), board)) == "x@0 b@11 c@21"
}

test "a drop is refused if it brings an artist's two tracks together" {
  lineup = Lineup("rock", at(9), [song("a", "Ada", 5), song("b", "Bo", 10), song("c", "Ada", 5)])
  expect apply(:drop(1), lineup, board_with()) fails :blocked([block])
    and block.standing == :own_hour
}

test "a track that was already lost doesn't stop a swap that leaves it where it is" {
  board = board_with(committed: [Lineup("pop", at(9), [song("a", "Ada", 10)])])
  expect starts(apply(:swap(1, song("d", "Di", 4)), three_tracks(), board)) == "a@0 d@10 c@14"
}

test "a long song pushes tracks out of the hour, which then has no room" {
  full = apply(:swap(0, song("d", "Di", 55)), three_tracks(), board_with())
  expect starts(full) == "d@0 b@55"
  expect apply(:add(song("e", "Ed", 3)), full, board_with()) fails :hour_is_full
}

test "the track has to exist" {
  change = each(Edit.drop(3), Edit.swap(3, song("d", "Di", 3)))
  expect apply(change, three_tracks(), board_with()) fails :no_such_track
}
