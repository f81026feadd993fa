// These tests run the real main on a simulated machine. The helpers that several subjects share
// come first.
import json
import sim
import tasks
import server/scenarios {
  CommandResult, HostProcess, becomes_true, check_all_or_nothing, run_command, start_command,
  write_file,
}
import ./samples { at }
import ./setup { Setup, header }
import ./songs { Name, Song }

pub const long_songs = "a,Rain,Ada,60:00\nb,Sun,Bo,60:00\nc,Wind,Cy,60:00\n"
pub const only_hits = `{"station":"rock","slots":["hit"]}`

pub fn with_group(setup: Setup, scene: fn()) {
  scenarios.run(main, autostart: false, () => {
    write_file("g/group.json", setup.group_json())
    write_file("g/library.csv", setup.library)
    scene()
  })
}

// Changes the clocks of a group that began as a `Setup.clocked`.
pub fn set_clocks(clocks: Str) {
  write_file("g/group.json", Setup.clocked(clocks).group_json())
}

// Each track is an id, a title, artists that semicolons separate, and minutes.
pub fn write_playlist(station: Str, hour: Hour, tracks: [(Str, Str, Str, Int)]) {
  songs = tracks.map(((id, title, artists, minutes)) => {
    Song {
      id,
      title: Name(title),
      artists: artists.split(';').map(Name.new),
      seconds: minutes * 60,
    }
  })

  playlist = Playlist { lineup: Lineup(station, hour, songs), blocked: [] }
  write_file("g/playlists/{"{hour}"}/{station}.json", json.encode(playlist))
}

pub fn output(arguments: Str) -> Text {
  result = run_command(arguments)
  expect result.exit_code == 0 and result.stderr == ""
  result.stdout
}

pub fn committed_ids(station: Str, hour: Str) -> List<Text> {
  result = run_command("g playlist {station} 2027-03-01T{hour} --csv")
  result.stdout.lines()
    .filter_map(row => row.split(',').get(3))
    .filter(id => id != "id")
    .map(id => "{id}")
}

// Returns why the repeat was refused, once it has checked that nothing was printed, saved or held.
pub fn refused_repeat(station: Str, from: Int, to: Int) -> Text {
  path = "g/playlists/{"{at(to)}"}/{station}.json"
  (saved, holds) = (scenarios.read_file(path), output("g holds"))
  result = run_command("g repeat {station} {at(from)} {at(to)}")
  expect result.exit_code == 1 and result.stdout == ""
  expect scenarios.read_file(path) == saved and output("g holds") == holds
  result.stderr
}

// Fills rock's hour, and expects that to leave none of `songs` for pop. If `rock_chooses_from` is
// given, the library has only those rows until rock has committed.
pub fn expect_rock_to_block_pop(songs: Str, rock_chooses_from: Str? = none) {
  with_group(Setup(rock_chooses_from else songs), () => {
    _ = output("g fill rock 2027-03-01T09")
    write_file("g/library.csv", header + songs)
    refused = run_command("g fill pop 2027-03-01T09")
    expect refused.exit_code == 1 and refused.stdout == "" and refused.stderr.contains("rock")
  })
}

// Suspends a fill before each of its file operations in turn. The second result is none if
// the fill had ended by then. `file_operations` is more than the fill makes.
pub fn suspend_fill<T>(
  slot: Str,
  meanwhile: concurrent fn() -> T,
  file_operations: Int = 130,
) -> (CommandResult, T?) {
  operation = each(1..=file_operations)
  (filled, seen) =
    sim.pause_at_file_operation(operation, 1h, () => run_command("g fill {slot}"), _ => meanwhile())
  if operation == file_operations { expect seen is none }
  (filled, seen)
}

pub fn open_session(station: Str, hour: Str = "09") -> HostProcess {
  process = start_command("g schedule {station} 2027-03-01T{hour}")
  expect becomes_true(5s, () => process.stdout().contains("session"))
  process
}

// Types one command, and returns its reply.
pub fn say(process: HostProcess, command: Str) -> Text {
  seen = process.stdout().size
  process.type_text("{command}\n")
  expect becomes_true(5s, () => process.stdout().size > seen)
  copy process.stdout()[seen..]
}

pub fn add_all(process: HostProcess, ids: Str) {
  for id in ids.words() { expect not say(process, "add {id}").starts_with("Not done") }
}

// Enough for two stations' hours, and no more.
const four_songs = "a,Rain,Ada,30:00\nb,Sun,Bo,30:00\nc,Wind,Cy,30:00\nd,Snow,Di,30:00\n"

test "an hour that can't be filled is explained, and leaves nothing behind" with scenarios {
  with_group(Setup("a,Rain,Ada,60:00\n"), () => {
    _ = output("g fill rock 2027-03-01T23")
    expect run_command("g fill pop 2027-03-02T00") == CommandResult {
      exit_code: 1,
      stderr: """
        sisters: pop 2027-03-02T00: no song in the library was free at 00:00:00
        For example:
          a "Rain" by Ada at 00:00:00: rock plays it at 2027-03-01 23:00:00-00:00:00 (committed)

        """,
    }

    expect run_command("g playlist pop 2027-03-02T00").exit_code == 1
    expect output("g holds") == "No session is open.\n"
  })
}

test "several hours are filled around one that's already committed" with scenarios {
  with_group(Setup(four_songs + "e,Hail,Ed,30:00\nf,Fog,Flo,30:00\n"), () => {
    committed = output("g fill rock 2027-03-01T10")
    report = output("g fill rock 2027-03-01T09 --hours 3")
    expect report.contains("rock 2027-03-01T10 is already committed\nrock 2027-03-01T11, committed")
    expect output("g playlist rock 2027-03-01T10") == committed
  })
}

test "stations that fill at the same time never share a song" with scenarios {
  with_group(Setup(four_songs + "e,Hail,Ed,30:00\nf,Fog,Flo,30:00\n"), () => {
    stations: [Str] = ["rock", "pop", "jazz"]
    results = simulate(only: [], () => {
      tasks.map_index(3, i => run_command("g fill {stations[i]} 2027-03-01T09"))
    })

    expect results.all(result => result.exit_code == 0)
    expect stations.flat_map(station => committed_ids(station, "09")).sorted()
      == ["a", "b", "c", "d", "e", "f"]
  })
}

test "two runs for the same hour commit it once" with scenarios {
  with_group(Setup(four_songs), () => {
    results =
      simulate(only: [], () => tasks.map_index(2, _ => run_command("g fill rock 2027-03-01T09")))
    expect results.count(result => result.stdout.contains("T09, committed")) == 1
  })
}

test "whatever fails, an hour is committed whole or not at all" with scenarios {
  with_group(Setup(four_songs), () => {
    _ = output("g fill pop 2027-03-01T09")
    reads: List<Text> = ["g playlist rock 2027-03-01T09", "g playlist pop 2027-03-01T09", "g holds"]

    // What dead sessions leave isn't synced, and is never read.
    leftovers = List.filled_by(4, i => "g/sessions/{i + 1}/holds.json")
    check_all_or_nothing("g fill rock 2027-03-01T09", reads: reads, ignored_files: leftovers)
  })
}

test "a run that dies at any point blocks nobody, unless it had committed" with scenarios {
  with_group(Setup("a,Rain,Ada,30:00\nb,Sun,Bo,30:00\n"), () => {
    _ = simulate(() => run_command("g fill rock 2027-03-01T09"))
    rock_has_committed = not committed_ids("rock", "09").is_empty()
    expect run_command("g fill pop 2027-03-01T09").exit_code
      == if rock_has_committed { 1 } else { 0 }
  })
}

// Fifteen artists, who each have a song of every one of these lengths. Each can play once an hour.
fn few_artists(clocks: Str, lengths: [Int]) -> Setup {
  var songs = ""
  for artist in 0..15 {
    for seconds in lengths {
      songs += "s{artist}-{seconds},Song {seconds},Artist {artist},{hours.show_length(seconds)},hit\n"
    }
  }

  Setup {
    ..Setup.clocked(clocks, songs),
    stations: ["rock"],
    song_gap_minutes: 120,
    artist_gap_minutes: 60,
  }
}

test "fill finds an hour that takes each artist's longer songs, and ends it well" with scenarios {
  set_time_limit(120s)
  (clocks, count, step) = each((only_hits, 151, 1), ("", 20, 6))
  with_group(few_artists(clocks, List.filled_by(count, i => 150 + i * step)), () => {
    _ = output("g fill rock 2027-03-01T09")
    seconds = committed_ids("rock", "09")
      .sum(id => id.cut('-').1?.to_int() else panic("an id ends with its length"))
    expect 3600 <= seconds <= 3620
  })
}

test "fill finds the only hour, when each artist is free just in time" with scenarios {
  var songs = ""
  for (letter, artist) in [("a", "Ada"), ("b", "Bo"), ("c", "Cy"), ("d", "Di")] {
    for n in 1..=5 {
      songs += "{letter}{n},Song {n},{artist},{if n == 1 { 15 } else { 3 }}:00\n"
    }
  }

  with_group(Setup { ..Setup(songs), artist_gap_minutes: 60 }, () => {
    write_playlist("pop", at(8), [
      ("p1", "Early", "Bo", 15),
      ("p2", "Early", "Cy", 15),
      ("p3", "Early", "Di", 15),
      ("p4", "Early", "Ed", 15),
    ])
    expect say(open_session("rock"), "fill") == """
      1  09:00:00  15:00  a1  Song 1  Ada
      2  09:15:00  15:00  b1  Song 1  Bo
      3  09:30:00  15:00  c1  Song 1  Cy
      4  09:45:00  15:00  d1  Song 1  Di

      """
  })
}
