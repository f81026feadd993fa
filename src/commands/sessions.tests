// Working on an hour by hand, and whose holds win.
import sim
import tasks
import server/scenarios { CommandResult, run_command, set_disk_fault, write_file }
import ../main {
  add_all, committed_ids, long_songs, open_session, output, say, with_group, write_playlist,
}
import ../samples { at }
import ../setup { Setup }

const solos = """
  a,Rain,Ada,10:00
  b,Sun,Bo,10:00
  c,Wind,Cy,10:00
  d,Snow,Di,11:00
  e,Hail,Ed,40:00
  f,Fog,Flo,40:00
  g,Duet,Gus;Cy,20:00

  """

test "a swap that would push a later track into a clash changes nothing" with scenarios {
  with_group(Setup(solos), () => {
    add_all(open_session("pop"), "e g")
    rock = open_session("rock")
    add_all(rock, "a b c")
    (hour, holds) = (say(rock, "show"), output("g holds"))
    expect say(rock, "swap 1 d") == """
      Not done: these tracks would clash:
        c "Wind" by Cy at 09:21:00: pop plays Cy in g "Duet" at 09:40:00-10:00:00 (held by older session 1)

      """
    expect say(rock, "show") == hour and output("g holds") == holds
    expect say(rock, "why c") == """
      c "Wind" by Cy:
        ruled out 09:30:00-10:00:00: pop plays Cy in g "Duet" at 09:40:00-10:00:00 (held by older session 1)

      """
  })
}

test "one second too many stops a swap, and a shorter song or a drop moves the rest up"
    with scenarios {
  songs = "a,One,Ada,10:00\nb,Two,Bo,10:00\nc,Six,Cy,10:00\nd,Ten,Di,10:01\ne,Sun,Ed,9:00\n"
  with_group(Setup { ..Setup(songs), artist_gap_minutes: 15 }, () => {
    write_playlist("pop", at(9), [("x", "Sky", "Flo", 45), ("y", "Sea", "Gus;Cy", 15)])
    rock = open_session("rock")
    add_all(rock, "a b c")
    expect say(rock, "swap 1 d") + say(rock, "show") == """
      Not done: these tracks would clash:
        c "Six" by Cy at 09:20:01: pop plays Cy in y "Sea" at 09:45:00-10:00:00 (committed)
      1  09:00:00  10:00  a  One  Ada
      2  09:10:00  10:00  b  Two  Bo
      3  09:20:00  10:00  c  Six  Cy
      30:00 is still empty.

      """
    expect say(rock, "swap 1 e") + say(rock, "drop 2") == """
      1  09:00:00   9:00  e  Sun  Ed
      2  09:09:00  10:00  b  Two  Bo
      3  09:19:00  10:00  c  Six  Cy
      31:00 is still empty.
      1  09:00:00   9:00  e  Sun  Ed
      2  09:09:00  10:00  c  Six  Cy
      41:00 is still empty.

      """
  })
}

test "an hour is full at its last second, and not before" with scenarios {
  with_group(Setup("a,One,Ada,59:59\nb,Two,Bo,60:00\n"), () => {
    rock = open_session("rock")
    expect say(rock, "swap 1 a") == "Not done: the hour has no such track\n"
    expect say(rock, "add a") == "1  09:00:00  59:59  a  One  Ada\n0:01 is still empty.\n"
    expect say(rock, "commit") == "Not done: 0:01 of the hour is still empty\n"

    expect say(rock, "swap 1 b") == "1  09:00:00  60:00  b  Two  Bo\n"
    expect say(rock, "add a") == "Not done: the hour is full\n"
  })
}

test "a swap that can't be saved changes nothing, and the session goes on" with scenarios {
  with_group(Setup(solos), () => {
    rock = open_session("rock")
    add_all(rock, "a b e")
    (hour, holds) = (say(rock, "show"), output("g holds"))
    set_disk_fault(:full)
    expect say(rock, "swap 1 d").starts_with("Not done")
      and say(rock, "commit").starts_with("Not done")

    set_disk_fault(:ok)
    expect say(rock, "show") == hour and output("g holds") == holds
    expect say(rock, "commit").contains("committed") and rock.wait_for_exit(1s) == 0
  })
}

test "the older session takes a song, and the younger is told and fills its place" with scenarios {
  with_group(Setup(solos), () => {
    (rock, pop) = (open_session("rock"), open_session("pop"))
    add_all(pop, "a b e")
    expect say(rock, "add b") == """
      1  09:00:00  10:00  b  Sun  Bo
      These override younger sessions' holds:
        b "Sun" by Bo at 09:00:00: pop plays it at 09:10:00-09:20:00 (held by younger session 2)
      50:00 is still empty.

      """

    lost = `b "Sun" by Bo at 09:10:00: rock plays it at 09:00:00-09:10:00 (held by older session 1)`
    expect say(pop, "show").ends_with("These can't stay:\n  {lost}\n")
    expect say(pop, "commit") == "Not done: these tracks have to change first:\n  {lost}\n"
    expect not say(pop, "fill").contains("can't stay")
    expect say(pop, "commit").contains("Passed over:\n  {lost}\n")
    expect committed_ids("pop", "09")[..2] == ["a", "e"]
  })
}

// If rock asks between fill's holds and its commit, fill has to choose again.
test "an older session may ask for fill's song at any moment" with scenarios {
  with_group(Setup(long_songs), () => {
    rock = open_session("rock")
    (filled, _) = simulate(only: [], () => {
      sim.set_max_delay(4s)
      tasks.all(
        () => run_command("g fill pop 2027-03-01T09"),
        () => {
          _ = tasks.sleep(Duration.from_ms(Sim.below(2000)))
          rock.type_text("add a\n")
        },
      )
    })

    expect filled.exit_code == 0
    rock.type_text("commit\nquit\n")
    expect rock.wait_for_exit(1m) == 0

    // Left alone, pop chooses a. Rock only goes without if that was already committed.
    if rock.stdout().contains("pop plays it at 09:00:00-10:00:00 (committed)") {
      expect committed_ids("pop", "09") == ["a"] and committed_ids("rock", "09") == []
    } else {
      expect committed_ids("rock", "09") == ["a"]
      expect committed_ids("pop", "09") is [other] and other != "a"
    }
  })
}

test "a session's holds end with it, however it ends" with scenarios {
  with_group(Setup(solos), () => {
    (rock, pop) = (open_session("rock"), open_session("pop"))
    add_all(rock, "a")
    expect say(pop, "add a").starts_with("Not done")

    how = each("kill", "term", "quit", "close")
    match how {
      "kill" => rock.signal(:kill)
      "term" => rock.signal(:term)
      "quit" => rock.type_text("quit\n")
      else => rock.close_input()
    }

    expect (rock.wait_for_exit(1s) == 0) == (how == "quit")
    add_all(pop, "a")
    _ = open_session("rock")
  })
}

test "holds that a dead session left block nobody, and the next session is younger" with scenarios {
  holds = `{"station":"rock","hour":"2027-03-01T09","plays":[{"song":{"id":"a","title":"One",`
    + `"artists":["Ada"],"seconds":3600},"start":1803891600,"end":1803895200}]}`
  with_group(Setup("a,One,Ada,60:00\n"), () => {
    write_file("g/sessions/7/holds.json", holds)
    expect output("g holds") == "No session is open.\n"

    pop = open_session("pop")
    expect pop.stdout() == "pop 2027-03-01T09, session 8\n"
    add_all(pop, "a")
    expect say(pop, "commit") == "pop 2027-03-01T09, committed\n1  09:00:00  60:00  a  One  Ada\n"
  })
}

test "a mistyped command is explained" with scenarios {
  with_group(Setup(solos), () => {
    input = "dance\n\nadd z\ndrop 0\ndrop 1\nwhy a\ncommit\n"
    expect run_command("g schedule rock 2027-03-01T09", input: input) == CommandResult {
      exit_code: 1,
      stdout: """
        rock 2027-03-01T09, session 1
        Not done: that isn't a command, and help lists them
        Not done: the library has no song with the id z
        Not done: tracks are numbered from 1
        Not done: the hour has no such track
        No other hour's choice blocks a "Rain" by Ada.
        Not done: 60:00 of the hour is still empty

        """,
      stderr: "sisters: rock 2027-03-01T09: the input ended, and the hour wasn't committed\n",
    }
  })
}
