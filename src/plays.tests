import ./samples { at, song }

const gaps = Gaps { song: 3600, artist: 600 }

fn play(take what: Song, start: Second) -> Play {
  Play { start, end: start + what.seconds, song: what }
}

test "a song may come back exactly one gap after it ends, and no sooner" {
  rain = song("rain", "Ada", 3)
  expect clash(play(rain, 0), play(rain, 180 + 3599), gaps)
  expect not clash(play(rain, 0), play(rain, 180 + 3600), gaps)
}

test "each artist of a duet is kept apart" {
  duet = play(song("duet", "Ada;Bo", 3), 0)
  solo = song("solo", each("Ada", "bo", "Cy;Bo"), 3)
  expect clash(duet, play(solo, 180 + 599), gaps) and not clash(duet, play(solo, 180 + 600), gaps)
  expect not clash(duet, play(song("other", "Cy", 3), 0), gaps)
}

test "with no gaps, a song still can't be on two stations at once" {
  rain = song("rain", "Ada", 3)
  expect clash(play(rain, 0), play(rain, 179), Gaps { song: 0, artist: 0 })
  expect not clash(play(rain, 0), play(rain, 180), Gaps { song: 0, artist: 0 })
}

test "the longer gap decides which hours are in reach" {
  wide = each(Gaps { song: 3601, artist: 0 }, Gaps { song: 0, artist: 7200 })
  expect List.filled_by(24, hour => hour).filter(hour => is_in_reach(at(9), at(hour), wide))
    == [7, 8, 9, 10, 11]
}
