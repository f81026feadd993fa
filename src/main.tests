// Runs the real main on a simulated machine, for the tests in commands/, which has a file for each
// subject. A helper that only one subject needs is in that subject's file.
import json
import sim
import server/scenarios {
  CommandResult, HostProcess, becomes_true, run_command, start_command, write_file,
}
import ./samples { at }
import ./setup { Setup, header }
import ./songs { Name, Song }

pub const long_songs = "a,Rain,Ada,60:00\nb,Sun,Bo,60:00\nc,Wind,Cy,60:00\n"
pub const only_hits = `{"station":"rock","slots":["hit"]}`

pub fn with_group(setup: Setup, scene: fn()) {
  scenarios.run(main, autostart: false, () => {
    write_file("g/group.json", setup.group_json())
    write_file("g/library.csv", setup.library)
    scene()
  })
}

// Changes the clocks of a group that began as a `Setup.clocked`.
pub fn set_clocks(clocks: Str) {
  write_file("g/group.json", Setup.clocked(clocks).group_json())
}

// Each track is an id, a title, artists that semicolons separate, and minutes.
pub fn write_playlist(station: Str, hour: Hour, tracks: [(Str, Str, Str, Int)]) {
  songs = tracks.map(((id, title, artists, minutes)) => {
    Song {
      id,
      title: Name(title),
      artists: artists.split(';').map(Name.new),
      seconds: minutes * 60,
    }
  })

  playlist = Playlist { lineup: Lineup(station, hour, songs), blocked: [] }
  write_file("g/playlists/{"{hour}"}/{station}.json", json.encode(playlist))
}

pub fn output(arguments: Str) -> Text {
  result = run_command(arguments)
  expect result.exit_code == 0 and result.stderr == ""
  result.stdout
}

pub fn committed_ids(station: Str, hour: Str) -> List<Text> {
  result = run_command("g playlist {station} 2027-03-01T{hour} --csv")
  result.stdout.lines()
    .filter_map(row => row.split(',').get(3))
    .filter(id => id != "id")
    .map(id => "{id}")
}

// Returns why the repeat was refused, once it has checked that nothing was printed, saved or held.
pub fn refused_repeat(station: Str, from: Int, to: Int) -> Text {
  path = "g/playlists/{"{at(to)}"}/{station}.json"
  (saved, holds) = (scenarios.read_file(path), output("g holds"))
  result = run_command("g repeat {station} {at(from)} {at(to)}")
  expect result.exit_code == 1 and result.stdout == ""
  expect scenarios.read_file(path) == saved and output("g holds") == holds
  result.stderr
}

// Fills rock's hour, and expects that to leave none of `songs` for pop. If `rock_chooses_from` is
// given, the library has only those rows until rock has committed.
pub fn expect_rock_to_block_pop(songs: Str, rock_chooses_from: Str? = none) {
  with_group(Setup(rock_chooses_from else songs), () => {
    _ = output("g fill rock 2027-03-01T09")
    write_file("g/library.csv", header + songs)
    refused = run_command("g fill pop 2027-03-01T09")
    expect refused.exit_code == 1 and refused.stdout == "" and refused.stderr.contains("rock")
  })
}

// Suspends a fill before each of its file operations in turn. The second result is none if
// the fill had ended by then. `file_operations` is more than the fill makes.
pub fn suspend_fill<T>(
  station_hour: Str,
  meanwhile: concurrent fn() -> T,
  file_operations: Int = 130,
) -> (CommandResult, T?) {
  operation = each(1..=file_operations)
  (filled, seen) = sim.pause_at_file_operation(
    operation,
    1h,
    () => run_command("g fill {station_hour}"),
    _ => meanwhile(),
  )
  if operation == file_operations { expect seen is none }
  (filled, seen)
}

pub fn open_session(station: Str, hour: Str = "09") -> HostProcess {
  process = start_command("g schedule {station} 2027-03-01T{hour}")
  expect becomes_true(5s, () => process.stdout().contains("session"))
  process
}

// Types one command, and returns its reply.
pub fn say(process: HostProcess, command: Str) -> Text {
  seen = process.stdout().size
  process.type_text("{command}\n")
  expect becomes_true(5s, () => process.stdout().size > seen)
  copy process.stdout()[seen..]
}

pub fn add_all(process: HostProcess, ids: Str) {
  for id in ids.words() { expect not say(process, "add {id}").starts_with("Not done") }
}
