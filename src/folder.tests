import system { FakeDisk }
import ./samples { at, song }

with Fs, Disk, FileInfo, FileControl = FakeDisk.new()

const two_hours = Gaps { song: 7200, artist: 0 }

fn new_folder() -> Folder {
  io.make_folders("g")
  Folder("g")
}

fn playlist(station: Str, hour: Int) -> Playlist {
  Playlist { lineup: Lineup(station, at(hour), [song("a", "Ada;Bo", 70)]), blocked: [] }
}

test "a playlist reads back, and is never replaced" {
  folder = new_folder()
  expect folder.read_playlist("rock", at(9)) is none

  turn = folder.take_turn()
  turn.save_playlist(playlist("rock", 9))
  expect folder.read_playlist("rock", at(9)) == playlist("rock", 9)
  expect turn.save_playlist(playlist("rock", 9)) fails io.Error { reason: :exists, .. }
}

test "every station's hours that are in reach are read, and nothing else" {
  turn = new_folder().take_turn()
  for hour in 6..=12 {
    turn.save_playlist(playlist(if hour % 2 == 0 { "pop" } else { "rock" }, hour))
  }

  io.save("g/playlists/README", "hello")
  io.save("g/playlists/2027-03-01T09/.half-saved.json", "\{")
  expect turn.read_committed(at(9), two_hours).map(lineup => lineup.hour)
    == [at(7), at(8), at(9), at(10), at(11)]
}

test "a playlist that's damaged or misplaced is an error, and not an empty hour" {
  turn = new_folder().take_turn()
  turn.save_playlist(playlist("rock", 9))
  saved = io.read_text("g/playlists/2027-03-01T09/rock.json")
  mistimed = saved.replace("{at(9).start()}", "{at(9).start() + 1}")
  io.save("g/playlists/2027-03-01T09/rock.json", each("", mistimed, saved.replace("rock", "pop")))
  expect turn.read_committed(at(8), two_hours) fails BadFile { .. }
}

test "only one process has a turn at a time" {
  folder = new_folder()
  turn = folder.take_turn()
  expect folder.take_turn() fails io.Error { reason: :busy, .. }
  _ = take turn
  _ = folder.take_turn()
}
