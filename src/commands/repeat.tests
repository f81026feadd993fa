// Repeating a committed hour.
import tasks
import server/scenarios { check_all_or_nothing, run_command, start_command, write_file }
import ../main {
  add_all, committed_ids, long_songs, only_hits, open_session, output, refused_repeat, set_clocks,
  suspend_fill, with_group, write_playlist,
}
import ../samples { at }
import ../setup { Setup, header_with_categories }

const original_path = "g/playlists/2027-03-01T09/rock.json"
const repeat_overnight = "g repeat rock 2027-03-01T09 2027-03-02T02"

// Rock has committed 09:00. Since then, a's row has changed and c's has gone. Whatever the scene
// does, that hour's file has to stay as it was.
fn with_original(scene: fn()) {
  with_group(Setup.clocked("", "a,Uno,Al,19:00,hit\nb,Two,Bo; Di,20:00,gold\n"), () => {
    write_playlist("rock", at(9), [
      ("a", "One", "Ada", 20),
      ("b", "Two", "Bo;Di", 20),
      ("c", "Six", "Cy", 25),
    ])
    saved = scenarios.read_file(original_path)
    scene()
    expect scenarios.read_file(original_path) == saved
  })
}

fn repeated_at(date: Str, hour: Str) -> Text {
  """
    rock {date}T{hour}, committed
    1  {hour}:00:00  20:00  a  One  Ada
    2  {hour}:20:00  20:00  b  Two  Bo; Di
    3  {hour}:40:00  20:00  c  Six  Cy      (faded from 25:00)

    """
}

test "a repeat has the tracks that were saved, and can be repeated at any hour" with scenarios {
  with_original(() => {
    expect output(repeat_overnight) == repeated_at("2027-03-02", "02")
    expect output("g playlist rock 2027-03-02T02") == repeated_at("2027-03-02", "02")
    expect output("g playlist rock 2027-03-02T02 --csv") == """
      station,start,end,id,title,artists
      rock,2027-03-02T02:00:00Z,2027-03-02T02:20:00Z,a,One,Ada
      rock,2027-03-02T02:20:00Z,2027-03-02T02:40:00Z,b,Two,Bo; Di
      rock,2027-03-02T02:40:00Z,2027-03-02T03:00:00Z,c,Six,Cy

      """

    (date, hour) = each(("2027-02-28", "23"), ("1970-01-01", "00"), ("9999-12-31", "23"))
    expect output("g repeat rock 2027-03-02T02 {date}T{hour}") == repeated_at(date, hour)
    expect output("g holds") == "No session is open.\n"
  })
}

test "a repeat is refused for its station, then for FROM, and then for TO" with scenarios {
  with_original(() => {
    write_playlist("folk", at(3), [("x", "Sky", "Flo", 60)])
    _rock = open_session("rock", "20")
    expect refused_repeat("folk", each(3, 15), 20)
      == "sisters: folk 2027-03-01T20: group.json has no such station\n"
    for to in [9, 15, 20] {
      expect refused_repeat("rock", 15, to)
        == "sisters: rock 2027-03-01T15: the hour isn't committed\n"
    }

    expect refused_repeat("rock", 9, 20)
      == "sisters: rock 2027-03-01T20: session 1 is working on the hour\n"

    _ = output("g repeat rock 2027-03-01T09 2027-03-01T12")
    for to in [9, 12] {
      expect refused_repeat("rock", 9, to)
        == "sisters: rock {at(to)}: the hour is already committed\n"
    }
  })
}

test "a damaged file stops a repeat" with scenarios {
  with_group(Setup(long_songs), () => {
    _ = output("g fill rock 2027-03-01T09")
    path =
      each(original_path, "g/playlists/2027-03-02T01/pop.json", "g/library.csv", "g/group.json")
    write_file(path, "rubbish\nrubbish\n")
    result = run_command(repeat_overnight)
    expect result.exit_code == 2 and result.stdout == "" and result.stderr.contains(path)
    expect run_command("g playlist rock 2027-03-02T02").exit_code == 1
  })
}

test "repeat is in the help, and needs two hours" with scenarios {
  with_original(() => {
    expect output("--help").contains("repeat")
    expect run_command("g repeat rock 2027-03-01T09 {each("", "2am")}").exit_code == 2
  })
}

test "a repeat passes nothing over, and counts in the rotation" with scenarios {
  with_group(Setup.clocked(only_hits, "a,One,Ada,60:00,hit\nb,Two,Bo,60:00,hit\n"), () => {
    write_playlist("pop", at(9), [("b", "Two", "Bo", 60)])
    write_playlist("rock", at(20), [("b", "Two", "Bo", 60)])
    expect run_command("g schedule rock 2027-03-01T09", input: "add b\nadd a\ncommit\n").stdout
      .contains("Passed over:")
    expect output(repeat_overnight)
      == "rock 2027-03-02T02, committed\n1  02:00:00  60:00  a  One  Ada\n"
    expect output("g fill rock 2027-03-02T06")
      == "rock 2027-03-02T06, committed\n1  06:00:00  60:00  b  Two  Bo\n"
  })
}

test "a repeat keeps the gaps from its original, and from other stations" with scenarios {
  with_original(() => {
    expect refused_repeat("rock", 9, 10) == """
      sisters: rock 2027-03-01T10: these tracks would clash:
        a "One" by Ada at 10:00:00: rock plays it at 09:00:00-09:20:00 (committed)
        b "Two" by Bo; Di at 10:20:00: rock plays it at 09:20:00-09:40:00 (committed)
        c "Six" by Cy at 10:40:00: rock plays it at 09:40:00-10:00:00 (committed)

      """

    write_playlist("pop", at(16), [("x", "Sky", "Flo", 14), ("y", "Sea", "Cy", 46)])
    expect refused_repeat("rock", 9, 15) == """
      sisters: rock 2027-03-01T15: these tracks would clash:
        c "Six" by Cy at 15:40:00: pop plays Cy in y "Sea" at 16:14:00-17:00:00 (committed)

      """

    write_playlist("pop", at(16), [("x", "Sky", "Flo", 15), ("y", "Sea", "Cy", 45)])
    expect output("g repeat rock 2027-03-01T09 2027-03-01T15") == repeated_at("2027-03-01", "15")
  })
}

test "a repeat gives way to an open session's hold, and not to a dead one's" with scenarios {
  with_original(() => {
    pop = open_session("pop", "15")
    add_all(pop, "b")
    expect refused_repeat("rock", 9, 15)
      .ends_with("at 15:20:00: pop plays it at 15:00:00-15:20:00 (held by older session 1)\n")

    pop.signal(:kill)
    _ = pop.wait_for_exit(1s)
    expect output("g repeat rock 2027-03-01T09 2027-03-01T15") == repeated_at("2027-03-01", "15")
  })
}

test "a repeat has to fit TO's clock, by the categories that its ids have now" with scenarios {
  with_original(() => {
    set_clocks(
      `{"station":"rock","hours":[9],"slots":["soul"]},`
        + `{"station":"rock","hours":[15],"slots":["hit","gold"]}`
    )
    songs = header_with_categories + "a,Uno,Al,19:00,hit\nb,Two,Bo; Di,20:00,gold\n"
    write_file("g/library.csv", songs + each("", "c,Six,Cy,25:00,gold\n", "x,Six,Cy,25:00,hit\n"))
    expect refused_repeat("rock", 9, 15) == """
      sisters: rock 2027-03-01T15: these tracks don't fit the clock:
        c "Six" by Cy at 15:40:00: track 3 needs hit

      """
    expect output(repeat_overnight) == repeated_at("2027-03-02", "02")

    write_file("g/library.csv", songs + "c,Six,Cy,25:00,hit\n")
    expect output("g repeat rock 2027-03-01T09 2027-03-01T15") == repeated_at("2027-03-01", "15")
  })
}

test "a repeat saves a credit as it was, and keeps its guest apart" with scenarios {
  (title, artist) = each(("Two (feat. Bo)", "Ada"), ("Two", "Ada (feat. Bo)"))
  with_group(Setup(long_songs), () => {
    write_playlist("rock", at(9), [("x", title, artist, 60)])
    write_playlist("pop", at(15), [("b", "Sun", "Bo", 60)])
    expect refused_repeat("rock", 9, 15)
      .ends_with("pop plays Bo in b \"Sun\" at 15:00:00-16:00:00 (committed)\n")

    expected = "rock 2027-03-02T02, committed\n1  02:00:00  60:00  x  {title}  {artist}\n"
    expect output(repeat_overnight) == expected
    expect output("g playlist rock 2027-03-02T02") == expected
  })
}

test "an hour that clashes with itself, or ends in silence, isn't repeated" with scenarios {
  with_group(Setup(long_songs), () => {
    write_playlist("rock", at(9), [("x", "Two (feat. Bo)", "Ada", 30), ("b", "Sun", "Bo", 30)])
    expect refused_repeat("rock", 9, 15)
      .ends_with("rock plays Bo in x \"Two\" at 15:00:00-15:30:00 (in this hour)\n")

    write_playlist("rock", at(9), [("b", "Sun", "Bo", 59)])
    expect refused_repeat("rock", 9, 15)
      == "sisters: rock 2027-03-01T15: 1:00 of the hour is still empty\n"
  })
}

test "whatever fails, a repeat is committed whole or not at all" with scenarios {
  with_original(() => {
    reads: List<Text> = [
      "g playlist rock 2027-03-02T02",
      "g playlist rock 2027-03-01T09",
      "g holds",
    ]
    leftovers = List.filled_by(4, i => "g/sessions/{i + 1}/holds.json")
    check_all_or_nothing(repeat_overnight, reads: reads, ignored_files: leftovers)
  })
}

test "a repeat that the disk fails at any call prints, saves and holds nothing" with scenarios {
  with_original(() => {
    last_call = 200  // more than a repeat makes
    call = each(0..=last_call)
    scenarios.main_host().edit_disk(disk => { disk.failing_calls = [call] })
    result = run_command(repeat_overnight)
    scenarios.main_host().edit_disk(disk => { disk.failing_calls = [] })

    if call == 0 or call == last_call { expect (result.exit_code == 0) == (call == last_call) }
    shown = run_command("g playlist rock 2027-03-02T02")
    if result.exit_code == 0 {
      expect result.stdout == repeated_at("2027-03-02", "02") and shown == result
    } else {
      expect result.exit_code == 2 and result.stdout == "" and shown.exit_code == 1
    }

    expect output("g holds") == "No session is open.\n"
  })
}

test "of a repeat and another run that want the same song at once, just one gets it"
    with scenarios {
  with_group(Setup("a,Rain,Ada,60:00\n"), () => {
    _ = output("g fill rock 2027-03-01T09")
    repeat = "g repeat rock 2027-03-01T09"
    rival = each("{repeat} 2027-03-01T15", "{repeat} 2027-03-01T16", "g fill pop 2027-03-01T15")
    (ours, theirs) = simulate(only: [], () => {
      tasks.all(() => run_command("{repeat} 2027-03-01T15"), () => run_command(rival))
    })

    expect [ours.exit_code, theirs.exit_code].sorted() == [0, 1]
    expect committed_ids("rock", "15") + committed_ids("rock", "16") + committed_ids("pop", "15")
      == ["a"]
  })
}

test "an hour whose commit then fails is never repeated" with scenarios {
  with_group(Setup(long_songs), () => {
    (filled, started) = suspend_fill("rock 2027-03-01T09", () => {
      process = start_command(repeat_overnight)
      _ = process.wait_for_exit(1s)
      scenarios.main_host().edit_disk(disk => { disk.failing_syncs = 1 })
      process
    })

    repeater = started else return
    expect repeater.wait_for_exit(1m) is not none
    expect filled.exit_code == 0 or run_command("g playlist rock 2027-03-02T02").exit_code == 1
  })
}
