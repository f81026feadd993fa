// Filling hours with few songs to choose from, beside other runs, and through failures.
import tasks
import server/scenarios { CommandResult, check_all_or_nothing, run_command }
import ../hours
import ../main { committed_ids, only_hits, open_session, output, say, with_group, write_playlist }
import ../samples { at }
import ../setup { Setup }

// Enough for two stations' hours, and no more.
const four_songs = "a,Rain,Ada,30:00\nb,Sun,Bo,30:00\nc,Wind,Cy,30:00\nd,Snow,Di,30:00\n"

// Fifteen artists, who each have a song of every one of these lengths. Each can play once an hour.
fn few_artists(clocks: Str, lengths: [Int]) -> Setup {
  var songs = ""
  for artist in 0..15 {
    for seconds in lengths {
      songs += "s{artist}-{seconds},Song {seconds},Artist {artist},{hours.show_length(seconds)},hit\n"
    }
  }

  Setup {
    ..Setup.clocked(clocks, songs),
    stations: ["rock"],
    song_gap_minutes: 120,
    artist_gap_minutes: 60,
  }
}

test "several hours are filled around one that's already committed" with scenarios {
  with_group(Setup(four_songs + "e,Hail,Ed,30:00\nf,Fog,Flo,30:00\n"), () => {
    committed = output("g fill rock 2027-03-01T10")
    report = output("g fill rock 2027-03-01T09 --hours 3")
    expect report.contains("rock 2027-03-01T10 is already committed\nrock 2027-03-01T11, committed")
    expect output("g playlist rock 2027-03-01T10") == committed
  })
}

test "an hour that can't be filled is explained, and leaves nothing behind" with scenarios {
  with_group(Setup("a,Rain,Ada,60:00\n"), () => {
    _ = output("g fill rock 2027-03-01T23")
    expect run_command("g fill pop 2027-03-02T00") == CommandResult {
      exit_code: 1,
      stderr: """
        sisters: pop 2027-03-02T00: no song in the library was free at 00:00:00
        For example:
          a "Rain" by Ada at 00:00:00: rock plays it at 2027-03-01 23:00:00-00:00:00 (committed)

        """,
    }

    expect run_command("g playlist pop 2027-03-02T00").exit_code == 1
    expect output("g holds") == "No session is open.\n"
  })
}

test "fill finds an hour that takes each artist's longer songs, and ends it well" with scenarios {
  set_time_limit(120s)
  (clocks, count, step) = each((only_hits, 151, 1), ("", 20, 6))
  with_group(few_artists(clocks, List.filled_by(count, i => 150 + i * step)), () => {
    _ = output("g fill rock 2027-03-01T09")
    seconds = committed_ids("rock", "09")
      .sum(id => id.cut('-').1?.to_int() else panic("an id ends with its length"))
    expect 3600 <= seconds <= 3620
  })
}

test "fill finds the only hour, when each artist is free just in time" with scenarios {
  var songs = ""
  for (letter, artist) in [("a", "Ada"), ("b", "Bo"), ("c", "Cy"), ("d", "Di")] {
    for n in 1..=5 {
      songs += "{letter}{n},Song {n},{artist},{if n == 1 { 15 } else { 3 }}:00\n"
    }
  }

  with_group(Setup { ..Setup(songs), artist_gap_minutes: 60 }, () => {
    write_playlist("pop", at(8), [
      ("p1", "Early", "Bo", 15),
      ("p2", "Early", "Cy", 15),
      ("p3", "Early", "Di", 15),
      ("p4", "Early", "Ed", 15),
    ])
    expect say(open_session("rock"), "fill") == """
      1  09:00:00  15:00  a1  Song 1  Ada
      2  09:15:00  15:00  b1  Song 1  Bo
      3  09:30:00  15:00  c1  Song 1  Cy
      4  09:45:00  15:00  d1  Song 1  Di

      """
  })
}

test "stations that fill at the same time never share a song" with scenarios {
  with_group(Setup(four_songs + "e,Hail,Ed,30:00\nf,Fog,Flo,30:00\n"), () => {
    stations: [Str] = ["rock", "pop", "jazz"]
    results = simulate(only: [], () => {
      tasks.map_index(3, i => run_command("g fill {stations[i]} 2027-03-01T09"))
    })

    expect results.all(result => result.exit_code == 0)
    expect stations.flat_map(station => committed_ids(station, "09")).sorted()
      == ["a", "b", "c", "d", "e", "f"]
  })
}

test "two runs for the same hour commit it once" with scenarios {
  with_group(Setup(four_songs), () => {
    results =
      simulate(only: [], () => tasks.map_index(2, _ => run_command("g fill rock 2027-03-01T09")))
    expect results.count(result => result.stdout.contains("T09, committed")) == 1
  })
}

test "whatever fails, an hour is committed whole or not at all" with scenarios {
  with_group(Setup(four_songs), () => {
    _ = output("g fill pop 2027-03-01T09")
    reads: List<Text> = ["g playlist rock 2027-03-01T09", "g playlist pop 2027-03-01T09", "g holds"]

    // What dead sessions leave isn't synced, and is never read.
    leftovers = List.filled_by(4, i => "g/sessions/{i + 1}/holds.json")
    check_all_or_nothing("g fill rock 2027-03-01T09", reads: reads, ignored_files: leftovers)
  })
}

test "a run that dies at any point blocks nobody, unless it had committed" with scenarios {
  with_group(Setup("a,Rain,Ada,30:00\nb,Sun,Bo,30:00\n"), () => {
    _ = simulate(() => run_command("g fill rock 2027-03-01T09"))
    rock_has_committed = not committed_ids("rock", "09").is_empty()
    expect run_command("g fill pop 2027-03-01T09").exit_code
      == if rock_has_committed { 1 } else { 0 }
  })
}
