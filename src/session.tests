import io
import system { FakeDisk }
import ./duets { Duet }
import ./folder { BadFile }
import ./samples { at, song }
import ./setup { Setup }
import ./songs { Name, Song }

with Fs, Disk, FileInfo, FileControl = FakeDisk.new()

// Together the songs fill an hour.
const two_songs = Setup { ..Setup("a,A,Ada,30:00\nb,B,Bo,30:00\n"), stations: ["rock", "pop"] }

fn filled(folder: Folder, station: Str, hour: Int) -> Session {
  var session = Session.open(folder, station, at(hour))
  _ = session.fill(folder.read_library())
  session
}

test "an hour has one session, and is committed once" {
  folder = two_songs.save()
  expect Session.open(folder, each("jazz", "../rock", ""), at(9)) fails :unknown_station

  rock = filled(folder, "rock", 9)
  expect Session.open(folder, "rock", at(9)) fails :already_open(1)
  playlist = rock.commit()
  expect folder.take_turn().find_playlist("rock", at(9)) == playlist
  expect rock.commit() fails :already_committed
  expect Session.open(folder, "rock", at(9)) fails :already_committed
}

test "an hour with silence in it isn't committed" {
  expect Session.open(two_songs.save(), "rock", at(9)).commit() fails :not_full(3600)
}

test "the older session wins, even if the younger chose first" {
  folder = two_songs.save()
  var older = Session.open(folder, "rock", at(9))
  younger = filled(folder, "pop", 9)
  _ = older.fill(folder.read_library())

  expect younger.commit() fails :tracks_lost(blocks)
    and blocks.all(block => block.station == "rock" and block.standing == :older_hold(1))
  _ = older.commit()
}

test "the younger gets its songs back if the older ends without committing" {
  folder = two_songs.save()
  var older = Session.open(folder, "rock", at(9))
  younger = filled(folder, "pop", 9)
  _ = older.fill(folder.read_library())
  _ = take older
  _ = younger.commit()
}

test "a committed hour wins over an older session" {
  folder = two_songs.save()
  var older = Session.open(folder, "rock", at(9))
  _ = filled(folder, "pop", 9).commit()
  expect older.fill(folder.read_library()) fails filling.Stuck { .. }
}

test "a commit goes by the gaps as they are now" {
  folder = two_songs.save()
  _ = filled(folder, "rock", 9).commit()
  later = filled(folder, "pop", 12)
  _ = Setup { ..two_songs, song_gap_minutes: 240 }.save()
  expect later.commit() fails :tracks_lost(_)
}

test "a session whose folder was removed doesn't write over its successor's holds" {
  folder = two_songs.save()
  var first = Session.open(folder, "rock", at(9))
  io.remove_tree("g/sessions")
  second = filled(folder, "pop", 15)
  expect first.fill(folder.read_library()) fails :holds_are_gone
  _ = second.commit()
}

test "a stray folder with the last session number is reported" {
  folder = two_songs.save()
  stray = "g/sessions/72057594037927936"
  Fs.write_file("{stray}/notes", "")
  expect Session.open(folder, "rock", at(9)) fails BadFile { path, .. } and path == stray
}

// The first release saved the title whole, and only split the artists at a marker between spaces.
fn as_first_saved(duet: Duet) -> Song {
  column = duet.artists_column()
  words: List<Str> = column.words().map(word => {
    if word.lower_ascii() is "feat." | "ft." | "featuring" { ";" } else { word }
  })

  artists = words.join(" ").split(';').map(name => Name(name.trim()))
  Song { ..duet.song(), title: Name(duet.title_column()), artists }
}

test "a saved duet blocks its song and each of its artists, and nobody else" (
  duet: Duet,
  is_from_first_release: Bool,
  is_committed: Bool,
) {
  folder = two_songs.save()
  saved = if is_from_first_release { as_first_saved(duet) } else { duet.song() }
  lineup = Lineup("rock", at(9), [saved])
  seat = folder.take_turn().take_seat(Lineup("rock", at(9)))
  if is_committed {
    folder.take_turn().save_playlist(Playlist { lineup, blocked: [] })
  } else {
    folder.take_turn().post_holds(seat, lineup)
  }

  var pop = Session.open(folder, "pop", at(10))
  for artist in duet.song().artists {
    expect pop.change(:add(song("solo", "{artist}", 3))) fails :blocked([block])
      and block.rule == :artist_gap
  }

  expect pop.change(:add(Song { ..duet.song(), id: "edit" })) fails :blocked([block])
    and block.rule == :song_gap
  expect pop.change(:add(song("solo", "Ada;Bo;Elm;Salt;Band;Little;Nobody", 3))) succeeds
}

fn expect_commit_to_last(folder: Folder, hour: Int) {
  var pop = Session.open(folder, "pop", at(hour))
  _ = pop.change(:add(song("c", "Cy", 60)))
  playlist = pop.commit()
  _ = take pop
  Disk.restart(each(0..3))
  expect folder.take_turn().find_playlist("pop", at(hour)) == playlist
}

test "a commit outlasts a power cut, wherever an earlier run was killed" {
  folder = two_songs.save()
  Fs.snapshot_at = each(0..30)
  _ = filled(folder, "rock", 9).commit()
  with Fs, Disk, FileInfo, FileControl = Fs.at_snapshot() {
    expect_commit_to_last(folder, each(9, 10))
  }
}

test "a commit that fails at any call saves nothing, and the next outlasts a power cut" {
  folder = two_songs.save()
  rock = filled(folder, "rock", 9)
  Fs.failing_calls = [each(0..60)]
  playlist: Playlist? = rock.commit() catch io.Error(_) { none }
  Fs.failing_calls = []
  expect folder.take_turn().find_playlist("rock", at(9)) == playlist

  _ = take rock
  expect_commit_to_last(folder, each(9, 10))
}
