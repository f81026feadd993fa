import ./samples { at, clock_of, song, tagged }

fn order(take rotation: Rotation, slot: Str, walked: Order = :by_rest) -> Text {
  var walk = Walk(Name(slot), walked), ids = List<Text>()
  while rotation.next(edit walk) is some(index) { ids.push(rotation.songs[index].id) }
  ids.join(" ")
}

fn hits(ids: Str) -> List<Song> { ids.words().map(id => tagged(id, "Artist {id}", 10, "hit")) }

test "unplayed songs come first, and then the rest by their last play" {
  songs = hits("a b c d") + [tagged("e", "Ed", 10, "gold"), tagged("f", "Flo", 10, "gold;HIT;hit")]
  history = [Lineup("rock", at(2), hits("a c b")), Lineup("rock", at(5), [songs[5], songs[0]])]
  rotation = Rotation("rock", at(9), clock_of("hit gold soul"), songs, history)
  expect order(rotation, "hit") == "d c b f a"
  expect order(rotation, "gold") == "e f"
  expect order(rotation, "soul") == ""
}

test "a play counts under another id or an earlier title, but a cover doesn't" {
  songs = hits("a b c d")
  history = [
    Lineup("rock", at(2), [
      songs[2],
      songs[3],
      Song { ..song("A", "Bo;ARTIST A", 10), id: "edit" },
      Song { ..song("Old Title", "Cy", 10), id: "c" },
      Song { ..song("b", "Cy", 10), id: "cover" },
    ]),
  ]
  expect order(Rotation("rock", at(9), clock_of("hit"), songs, history), "hit") == "b d a c"
}

test "the hour's own tracks go to the back, until they're taken back" {
  songs = hits("a b c d")
  var rotation = Rotation("rock", at(9), clock_of("hit"), songs, [Lineup("rock", at(2), songs)])
  own = Lineup("rock", at(9), [Song { ..songs[1], id: "edit" }, songs[0], songs[1]])
  for play in own.plays { rotation.add(play) }
  expect order(rotation, "hit") == "c d a b"

  rotation.take_back(songs[1])
  expect order(rotation, "hit") == "c d b a"
}

test "the order of unplayed songs varies by hour" {
  songs = hits("a b c d e f g h i j k l")
  orders = List.filled_by(24, hour => {
    order(Rotation("rock", at(hour), clock_of("hit"), songs, []), "hit")
  })

  expect Set.of(orders).size == 24
}

test "a new rotation can be walked by length, with the earlier row first on a tie" {
  songs = hits("a b") + [tagged("c", "Cy", 11, "hit"), tagged("d", "Di", 9, "hit")]
  rotation = Rotation("rock", at(9), clock_of("hit"), songs, [Lineup("rock", at(2), songs[2..])])
  expect order(rotation, "hit", :by_length) == "c a b d"
}
