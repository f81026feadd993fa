import io
import system { FakeDisk }
import ./samples { at }

with Fs, Disk, FileInfo, FileControl = FakeDisk.new()

fn set_song_gap(minutes: Int) {
  gaps = `"song_gap_minutes":` + "{minutes}" + `,"artist_gap_minutes":10`
  io.save("g/group.json", `{"stations":["rock","pop"],` + gaps + "}")
}

// The library has two songs, which together fill an hour.
fn new_folder() -> Folder {
  io.make_folders("g")
  io.save("g/library.csv", "id,title,artists,length\na,A,Ada,30:00\nb,B,Bo,30:00\n")
  set_song_gap(60)
  Folder("g")
}

fn filled(folder: Folder, station: Str, hour: Int) -> Session {
  var session = Session.open(folder, station, at(hour))
  _ = session.fill(folder.read_library())
  session
}

test "an hour has one session, and is committed once" {
  folder = new_folder()
  expect Session.open(folder, each("jazz", "../rock", ""), at(9)) fails :unknown_station

  rock = filled(folder, "rock", 9)
  expect Session.open(folder, "rock", at(9)) fails :already_open(1)
  playlist = rock.commit()
  expect folder.take_turn().find_playlist("rock", at(9)) == playlist
  expect rock.commit() fails :already_committed
  expect Session.open(folder, "rock", at(9)) fails :already_committed
}

test "an hour with silence in it isn't committed" {
  expect Session.open(new_folder(), "rock", at(9)).commit() fails :not_full(3600)
}

test "the older session wins, even if the younger chose first" {
  folder = new_folder()
  var older = Session.open(folder, "rock", at(9))
  younger = filled(folder, "pop", 9)
  _ = older.fill(folder.read_library())

  expect younger.commit() fails :tracks_lost(blocks)
    and blocks.all(block => block.station == "rock" and block.standing == :older_hold(1))
  _ = older.commit()
}

test "the younger gets its songs back if the older ends without committing" {
  folder = new_folder()
  var older = Session.open(folder, "rock", at(9))
  younger = filled(folder, "pop", 9)
  _ = older.fill(folder.read_library())
  _ = take older
  _ = younger.commit()
}

test "a committed hour wins over an older session" {
  folder = new_folder()
  var older = Session.open(folder, "rock", at(9))
  _ = filled(folder, "pop", 9).commit()
  expect older.fill(folder.read_library()) fails filler.Stuck { .. }
}

test "a commit goes by the gaps as they are now" {
  folder = new_folder()
  _ = filled(folder, "rock", 9).commit()
  later = filled(folder, "pop", 12)
  set_song_gap(240)
  expect later.commit() fails :tracks_lost(_)
}

test "a session whose folder was removed doesn't write over its successor's holds" {
  folder = new_folder()
  var first = Session.open(folder, "rock", at(9))
  io.remove_tree("g/sessions")
  second = filled(folder, "pop", 15)
  expect first.fill(folder.read_library()) fails :holds_are_gone
  _ = second.commit()
}
