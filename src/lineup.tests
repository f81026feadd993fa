import ./samples { at, song }

fn minutes_on_air(lengths: [Int]) -> List<(Int, Int)> {
  lineup = Lineup("rock", at(9), lengths.map(minutes => song("s", "Ada", minutes)))
  lineup.plays.map(play => ((play.start - at(9).start()) / 60, (play.end - at(9).start()) / 60))
}

test "each track starts when the one before it ends" {
  expect minutes_on_air([4, 3, 5]) == [(0, 4), (4, 7), (7, 12)]
}

test "the end of the hour fades one track, and drops the rest" {
  expect minutes_on_air([50, 20, 5]) == [(0, 50), (50, 60)]
  expect minutes_on_air([50, 10, 5]) == [(0, 50), (50, 60)]
  expect minutes_on_air([90]) == [(0, 60)]
}

test "an hour is full only when no silence is left" {
  var lineup = Lineup("rock", at(9))
  lineup.push(song("long", "Ada", 59))
  expect not lineup.is_full() and lineup.seconds_left() == 60

  lineup.push(song("short", "Bo", 1))
  expect lineup.is_full()
}
