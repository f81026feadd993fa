import ./samples { at, board_with, song }

fn rain_on(station: Str, hour: Int) -> Lineup {
  Lineup(station, at(hour), [song("rain", "Ada", 4)])
}

fn objectors(board: Board, lineup: Lineup) -> List<(Text, Standing, GapRule)> {
  board.objections(lineup).map(block => (block.station, block.standing, block.rule))
}

test "a committed hour blocks a song, whether it's earlier or later" {
  board = board_with(committed: [rain_on("pop", each(7, 9, 11))])
  expect objectors(board, rain_on("rock", 9)) == [("pop", :committed, :song_gap)]
  expect objectors(board, rain_on("rock", 14)) == []
}

test "an older session's hold blocks a song" {
  board = board_with(others: [Holds { session: 4, lineup: rain_on("pop", 9) }])
  expect objectors(board, rain_on("rock", 9)) == [("pop", :older_hold(4), :song_gap)]
  expect board.find_younger_hold(rain_on("rock", 9).plays[0]) is none
}

test "a younger session's hold doesn't, but it can be found" {
  board = board_with(others: [Holds { session: 6, lineup: rain_on("pop", 9) }])
  expect objectors(board, rain_on("rock", 9)) == []
  expect board.find_younger_hold(rain_on("rock", 9).plays[0])?.standing == :younger_hold(6)
}

test "a duet that ends one hour blocks its guest at the start of the next" {
  before = Lineup("pop", at(8), [song("long", "Cy", 56), song("duet", "Bo;Ada", 4)])
  expect objectors(board_with(committed: [before]), rain_on("rock", 9))
    == [("pop", :committed, :artist_gap)]
}

test "an hour's own tracks have to keep apart too" {
  lineup = Lineup("rock", at(9), [song("a", "Ada", 4), song("b", "Bo", 9), song("c", "Ada", 4)])
  expect board_with().objections(lineup).map(block => block.rival.song.id) == ["c", "a"]
}
