import system { FakeDisk }
import tasks
import ./samples { at, song }

with Fs, Disk, FileInfo, FileControl = FakeDisk.new()

const two_hours = Gaps { song: 7200, artist: 0 }

fn new_folder() -> Folder {
  io.make_folders("g")
  Folder("g")
}

fn playlist(station: Str, hour: Int) -> Playlist {
  Playlist { lineup: Lineup(station, at(hour), [song("a", "Ada;Bo", 70)]), blocked: [] }
}

test "a playlist reads back, and is never replaced" {
  folder = new_folder()
  expect folder.read_playlist("rock", at(9)) is none

  turn = folder.take_turn()
  turn.save_playlist(playlist("rock", 9))
  expect folder.read_playlist("rock", at(9)) == playlist("rock", 9)
  expect turn.save_playlist(playlist("rock", 9)) fails io.Error { reason: :exists, .. }
}

test "every station's hours that are in reach are read, and nothing else" {
  turn = new_folder().take_turn()
  for hour in 6..=12 {
    turn.save_playlist(playlist(if hour % 2 == 0 { "pop" } else { "rock" }, hour))
  }

  io.save("g/playlists/README", "hello")
  io.save("g/playlists/2027-03-01T09/.half-saved.json", "\{")
  expect turn.read_committed(at(9), two_hours).map(lineup => lineup.hour)
    == [at(7), at(8), at(9), at(10), at(11)]
}

test "a playlist that's damaged or misplaced is an error, and not an empty hour" {
  turn = new_folder().take_turn()
  turn.save_playlist(playlist("rock", 9))
  saved = io.read_text("g/playlists/2027-03-01T09/rock.json")
  mistimed = saved.replace("{at(9).start()}", "{at(9).start() + 1}")
  io.save("g/playlists/2027-03-01T09/rock.json", each("", mistimed, saved.replace("rock", "pop")))
  expect turn.read_committed(at(8), two_hours) fails BadFile { .. }
}

test "a station's history is its own hours just before, without any that are damaged" {
  turn = new_folder().take_turn()
  for hour in [3, 4, 6, 8, 9, 10] { turn.save_playlist(playlist("rock", hour)) }
  turn.save_playlist(playlist("pop", 7))
  io.save("g/playlists/2027-03-01T07/rock.json", "\{")
  io.make_folders("g/playlists/2027-03-01T05/rock.json")
  expect turn.read_history("rock", at(9), 5).map(lineup => lineup.hour) == [at(4), at(6), at(8)]
  expect turn.read_history("rock", Hour { number: 0 }, 24) == []
}

test "only one process has a turn at a time" {
  set_time_limit(120s)
  folder = new_folder()
  turn = folder.take_turn()
  expect tasks.limit_waits(1h, () => folder.take_turn()) fails io.Error { reason: :canceled, .. }
  _ = take turn
  _ = folder.take_turn()
}

test "a session's holds last as long as its seat does" {
  turn = new_folder().take_turn()
  rock = turn.take_seat(Lineup("rock", at(9)))
  pop = turn.take_seat(Lineup("pop", at(9)))
  turn.post_holds(rock, playlist("rock", 9).lineup)
  expect turn.read_holds() == [
    Holds { session: rock.session, lineup: playlist("rock", 9).lineup },
    Holds { session: pop.session, lineup: Lineup("pop", at(9)) },
  ]

  _ = take rock
  expect turn.read_holds().map(holds => holds.session) == [pop.session]
}

test "a new session is younger than any before it, and clears away the dead" {
  turn = new_folder().take_turn()
  oldest = turn.take_seat(Lineup("rock", at(9)))
  for number in 2..=11 {
    expect turn.take_seat(Lineup("pop", at(9))).session == number
  }

  expect oldest.session == 1 and io.list_names("g/sessions") == ["1", "11"]
}

test "what a dead session left can be damaged, or impossible to remove" {
  turn = new_folder().take_turn()
  _ = turn.take_seat(Lineup("rock", at(9)))
  io.save("g/sessions/1/holds.json", "rubbish")
  Fs.denied = ["g/sessions/1/holds.json"]
  pop = turn.take_seat(Lineup("pop", at(9)))
  expect turn.read_holds().map(holds => holds.session) == [pop.session]
}

test "a live session's damaged holds are an error, and not an empty hour" {
  turn = new_folder().take_turn()
  _rock = turn.take_seat(Lineup("rock", at(9)))
  io.save("g/sessions/1/holds.json", "rubbish")
  expect turn.read_holds() fails BadFile { .. }
}

test "a stray name among the sessions is neither counted nor removed" {
  turn = new_folder().take_turn()
  stray = each("007", "+7", "-1", "notes", "99999999999999999999")
  io.make_folders("g/sessions/{stray}")
  expect turn.take_seat(Lineup("rock", at(9))).session == 1 and io.exists("g/sessions/{stray}")
}

test "a playlist outlasts a power cut, though a killed run made its folders" {
  folder = new_folder()
  io.make_folders("g/playlists/2027-03-01T09", durable: false)
  folder.take_turn().save_playlist(playlist("rock", 9))
  Disk.restart(each(0..10))
  expect folder.read_playlist("rock", at(9)) == playlist("rock", 9)
}

test "a large library is read again after any edit, wherever it falls" {
  folder = new_folder()
  padding = "x".repeat(100_000)
  text = "id,title,artists,length\na,One{padding},Ada{padding},3:00\nb,Two,Bo,3:00\n"
  io.save("g/library.csv", text)
  var library = folder.read_library()

  edited = each(
    text,
    text.replace("One", "Six"),
    text.replace("Ada", "Ida"),
    text.replace("Bo,3:00", "Bo,3:01"),
    text.replace("b,Two,Bo,3:00\n", ""),
    text + "c,Ten,Cy,3:00\n",
  )
  io.save("g/library.csv", edited)
  folder.refresh_library(edit library)
  expect library.songs == Library.parse(edited).songs
}
