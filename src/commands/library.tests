// Listing the library, and when an edit to it takes effect.
import io
import server/scenarios {
  CommandResult, HostProcess, becomes_true, run_command, start_command, write_file,
}
import ../folder { Folder }
import ../main { committed_ids, long_songs, only_hits, output, set_clocks, with_group }
import ../setup { Setup, header, header_with_categories }

const a_and_b_are_hits = "a,One,Ada,60:00,hit\nb,Two,Bo,60:00,hit\nc,Six,Cy,60:00,ban\n"

// Fills rock's 09:00 and 10:00, and does something while the first of those waits to be saved.
fn during_long_fill(meanwhile: fn()) -> HostProcess {
  lock_path: Path = "g/playlists/2027-03-01T09/.locks/rock/"
  io.make_folders(lock_path)
  lock = io.lock(lock_path)
  process = start_command("g fill rock 2027-03-01T09 --hours 2")
  expect process.wait_for_exit(5s) is none

  meanwhile()
  _ = take lock
  expect process.wait_for_exit(1m) is not none
  process
}

test "the library is listed, or its mistake is" with scenarios {
  with_group(Setup("s1,Rain,Ada;Bo,3:05\n"), () => {
    expect output("g library") == "s1  3:05  Rain  Ada; Bo\n"

    write_file("g/library.csv", header + "s1,,Ada,3:05\n")
    expect run_command("g library") == CommandResult {
      exit_code: 2,
      stderr: "sisters: g/library.csv: line 2: the title is blank\n",
    }
  })
}

test "the library lists categories, and a playlist doesn't save them" with scenarios {
  songs = "a,One,Ada,3:00,hit;gold\nb,Two,Bo,3:00,\nc,Six,Cy,3:00, Rock Gold ;;\n"
  with_group(Setup { library: header_with_categories + songs }, () => {
    expect output("g library") == """
      a  3:00  One  Ada  [hit; gold]
      b  3:00  Two  Bo
      c  3:00  Six  Cy   [Rock Gold]

      """

    write_file("g/library.csv", header_with_categories + "a,One,Ada,60:00,hit\n")
    _ = output("g fill rock 2027-03-01T09")
    expect scenarios.read_file("g/playlists/2027-03-01T09/rock.json")
      == `{"lineup":{"station":"rock","hour":"2027-03-01T09","plays":[{"song":{"id":"a",`
        + `"title":"One","artists":["Ada"],"seconds":3600},`
        + `"start":1803891600,"end":1803895200}]},"blocked":[]}`
  })
}

test "a long fill stops playing a song once it's withdrawn" with scenarios {
  with_group(Setup.clocked(only_hits, a_and_b_are_hits), () => {
    process = during_long_fill(() => {
      // The file keeps its size.
      songs = "a,One,Ada,60:00,ban\nb,Two,Bo,60:00,ban\nc,Six,Cy,60:00,hit\n"
      write_file("g/library.csv", header_with_categories + songs)
    })

    expect process.exit_code() == 0
    expect committed_ids("rock", "09") is ["a" | "b"] and committed_ids("rock", "10") == ["c"]
  })
}

test "a long fill goes on after a category is renamed in both files" with scenarios {
  with_group(Setup.clocked(only_hits, a_and_b_are_hits), () => {
    process = during_long_fill(() => {
      write_file("g/library.csv", header_with_categories + a_and_b_are_hits.replace("hit", "new"))
      set_clocks(only_hits.replace("hit", "new"))
    })

    expect process.exit_code() == 0 and process.stderr() == ""
    expect (committed_ids("rock", "09") + committed_ids("rock", "10")).sorted() == ["a", "b"]
  })
}

test "a long fill ends as a new one would, once the library is missing or bad" with scenarios {
  with_group(Setup(long_songs), () => {
    process = during_long_fill(() => {
      match each("missing", "bad row", "not text") {
        "missing" => io.remove("g/library.csv")
        "bad row" => write_file("g/library.csv", header + long_songs + "d,,Di,3:00\n")
        else => io.save("g/library.csv", [0xff])
      }
    })

    expect process.exit_code() == 2 and process.stdout() == output("g playlist rock 2027-03-01T09")
    expect run_command("g fill rock 2027-03-01T10")
      == CommandResult { exit_code: 2, stderr: process.stderr() }
    expect committed_ids("rock", "10") == [] and output("g holds") == "No session is open.\n"
  })
}

test "a session goes by the library as it opens, however long it waited, and then keeps it"
    with scenarios {
  with_group(Setup("a,Rain,Ada,60:00\n"), () => {
    turn = Folder("g").take_turn()
    process = start_command("g {each("fill", "schedule")} rock 2027-03-01T09")
    expect process.wait_for_exit(5s) is none

    write_file("g/library.csv", header + "b,Rain,Ada,60:00\n")
    _ = take turn
    expect becomes_true(5s, () => process.stdout() != "")

    write_file("g/library.csv", header + "c,Rain,Ada,60:00\n")
    process.type_text("fill\ncommit\n")
    expect process.wait_for_exit(1m) == 0 and committed_ids("rock", "09") == ["b"]
  })
}
