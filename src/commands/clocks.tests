// Editing, filling and committing an hour that has a clock.
import server/scenarios { CommandResult, run_command }
import ../main {
  add_all, committed_ids, only_hits, open_session, output, refused_repeat, say, set_clocks,
  suspend_fill, with_group, write_playlist,
}
import ../samples { at }
import ../setup { Setup }

const hit_and_gold = `{"station":"rock","slots":["hit","gold"]}`

const hits_and_golds = """
  a,One,Ada,20:00,hit
  b,Two,Bo,20:00,gold
  c,Six,Cy,25:00,hit
  d,Ten,Ada,20:00,gold

  """

test "two clocks for one hour are an error in group.json" with scenarios {
  clocks = `{"station":"rock","hours":[6,7],"slots":["hit"]},`
    + `{"station":"rock","hours":[7,8],"slots":["gold"]}`
  with_group(Setup.clocked(clocks, "a,One,Ada,60:00,hit\n"), () => {
    expect run_command("g fill rock 2027-03-01T09") == CommandResult {
      exit_code: 2,
      stderr: "sisters: g/group.json: rock has two clocks for hour 7\n",
    }
  })
}

test "a session shows each track's slot, and refuses an edit that doesn't fit" with scenarios {
  with_group(Setup.clocked(hit_and_gold, hits_and_golds), () => {
    input = "add b\nadd a\nadd d\nadd b\nadd c\ndrop 1\nswap 2 a\ncommit\n"
    expect run_command("g schedule rock 2027-03-01T09", input: input) == CommandResult {
      exit_code: 0,
      stdout: """
        rock 2027-03-01T09, session 1
        Not done: these tracks don't fit the clock:
          b "Two" by Bo at 09:00:00: track 1 needs hit
        1  09:00:00  20:00  a  One  Ada  [hit]
        40:00 is still empty.
        Not done: these tracks would clash:
          d "Ten" by Ada at 09:20:00: rock plays Ada in a "One" at 09:00:00-09:20:00 (in this hour)
        1  09:00:00  20:00  a  One  Ada  [hit]
        2  09:20:00  20:00  b  Two  Bo   [gold]
        20:00 is still empty.
        1  09:00:00  20:00  a  One  Ada  [hit]
        2  09:20:00  20:00  b  Two  Bo   [gold]
        3  09:40:00  20:00  c  Six  Cy   [hit]   (faded from 25:00)
        Not done: these tracks don't fit the clock:
          b "Two" by Bo at 09:00:00: track 1 needs hit
          c "Six" by Cy at 09:20:00: track 2 needs gold
        Not done: these tracks don't fit the clock:
          a "One" by Ada at 09:20:00: track 2 needs gold
        rock 2027-03-01T09, committed
        1  09:00:00  20:00  a  One  Ada
        2  09:20:00  20:00  b  Two  Bo
        3  09:40:00  20:00  c  Six  Cy   (faded from 25:00)
        Passed over:
          d "Ten" by Ada at 09:20:00: rock plays Ada in a "One" at 09:00:00-09:20:00 (in this hour)

        """,
    }
  })
}

test "an hour that no clock covers takes any song, and shows no slots" with scenarios {
  clocks = `{"station":"rock","hours":[6],"slots":["hit"]},{"station":"pop","slots":["hit"]}`
  with_group(Setup.clocked(clocks, "a,One,Ada,20:00,hit\nb,Two,Bo,20:00,\n"), () => {
    expect say(open_session("rock"), "add b")
      == "1  09:00:00  20:00  b  Two  Bo\n40:00 is still empty.\n"
  })
}

test "an edit that the clock refuses changes nothing" with scenarios {
  with_group(Setup.clocked(hit_and_gold, hits_and_golds), () => {
    rock = open_session("rock")
    add_all(rock, "a b")
    (hour, holds) = (say(rock, "show"), output("g holds"))
    expect holds.ends_with("1  09:00:00  20:00  a  One  Ada\n2  09:20:00  20:00  b  Two  Bo\n")
    expect say(rock, each("add d", "swap 2 c", "drop 1"))
      .starts_with("Not done: these tracks don't fit the clock:\n")
    expect say(rock, "show") == hour and output("g holds") == holds
  })
}

test "tracks that a new clock doesn't fit are still held, but aren't committed" with scenarios {
  songs = hits_and_golds + "e,Sun,Ed,21:00,hit\nf,Sky,Flo,20:00,soul\n"
  with_group(Setup.clocked(hit_and_gold, songs), () => {
    (pop, rock) = (open_session("pop"), open_session("rock"))
    add_all(rock, "a b c")
    add_all(pop, "a")
    holds = output("g holds")
    set_clocks(`{"station":"rock","slots":["hit","SOUL"]}`)
    expect say(rock, "show") == """
      1  09:00:00  20:00  a  One  Ada  [hit]
      2  09:20:00  20:00  b  Two  Bo   [SOUL]
      3  09:40:00  20:00  c  Six  Cy   [hit]   (faded from 25:00)
      These don't fit the clock:
        b "Two" by Bo at 09:20:00: track 2 needs SOUL
      These can't stay:
        a "One" by Ada at 09:00:00: pop plays it at 09:00:00-09:20:00 (held by older session 1)

      """
    expect say(rock, "commit") == """
      Not done: these tracks don't fit the clock:
        b "Two" by Bo at 09:20:00: track 2 needs SOUL

      """
    expect output("g holds") == holds

    // Track 2 starts later, but keeps its number.
    expect say(rock, "swap 1 e").ends_with("at 09:21:00: track 2 needs SOUL\n")
    _ = say(rock, "swap 2 f")
    committed = say(rock, "commit")
    expect committed_ids("rock", "09") == ["e", "f", "c"]

    set_clocks(hit_and_gold)
    expect output("g playlist rock 2027-03-01T09") == committed
  })
}

test "each hour is filled by its own clock" with scenarios {
  songs = """
    a,One,Ada,30:00,hit
    b,Two,Bo,30:00,gold
    c,Six,Cy,30:00,soul
    d,Ten,Di,30:00,blues; jazz
    e,Sun,Ed,30:00,

    """
  clocks = hit_and_gold + `,{"station":"rock","hours":[7,8],"slots":["JAZZ","soul"]}`
  with_group(Setup.clocked(clocks, songs), () => {
    expect output("g fill rock 2027-03-01T06 --hours 2") == """
      rock 2027-03-01T06, committed
      1  06:00:00  30:00  a  One  Ada
      2  06:30:00  30:00  b  Two  Bo
      rock 2027-03-01T07, committed
      1  07:00:00  30:00  d  Ten  Di
      2  07:30:00  30:00  c  Six  Cy

      """
  })
}

test "the clock changes at midnight, and an hour that doesn't fit stays but isn't repeated"
    with scenarios {
  clocks = only_hits + `,{"station":"rock","hours":[0],"slots":["calm"]}`
  with_group(Setup.clocked(clocks, "a,One,Ada,60:00,hit\nb,Two,Bo,60:20,calm\n"), () => {
    write_playlist("rock", at(23), [("x", "Sky", "Flo", 60)])
    expect output("g fill rock 2027-03-01T22 --hours 3") == """
      rock 2027-03-01T22, committed
      1  22:00:00  60:00  a  One  Ada
      rock 2027-03-01T23 is already committed
      rock 2027-03-02T00, committed
      1  00:00:00  60:00  b  Two  Bo  (faded from 60:20)

      """
    expect refused_repeat("rock", 22, 21)
      .contains(`a "One" by Ada at 21:00:00: rock plays it at 22:00:00-23:00:00 (committed)`)
    expect refused_repeat("rock", 23, 9).contains("track 1 needs hit")
  })
}

test "a fill that the clock refuses says which slot, and changes nothing" with scenarios {
  songs = "a,One,Ada,30:00,hit\nb,Two,Ada,30:00,gold\nc,Six,Cy,30:00,jazz\n"
  with_group(Setup.clocked(hit_and_gold, songs), () => {
    reason = """
      no gold song was free at 09:30:00
      For example:
        b "Two" by Ada at 09:30:00: rock plays Ada in a "One" at 09:00:00-09:30:00 (in this hour)

      """
    expect run_command("g fill rock 2027-03-01T09")
      == CommandResult { exit_code: 1, stderr: "sisters: rock 2027-03-01T09: {reason}" }

    rock = open_session("rock")
    if each(false, true) { add_all(rock, "a") }
    (hour, holds) = (say(rock, "show"), output("g holds"))
    expect say(rock, "fill") == "Not done: {reason}"
    expect say(rock, "show") == hour and output("g holds") == holds
  })
}

test "fill chooses again if the clock changes once it has chosen" with scenarios {
  with_group(Setup.clocked(only_hits, "a,One,Ada,60:00,hit\nb,Two,Bo,60:00,gold\n"), () => {
    (filled, had_posted) = suspend_fill("rock 2027-03-01T09", () => {
      set_clocks(`{"station":"rock","slots":["gold"]}`)
      scenarios.read_file("g/sessions/1/holds.json") is some(holds) and holds.contains("Ada")
    }, file_operations: 160)

    expect filled.exit_code == 0
    if had_posted == false { expect committed_ids("rock", "09") == ["b"] }
  })
}

test "fill replaces a lost track and a misfit in their slots, and only explains the lost one"
    with scenarios {
  songs = hits_and_golds + "e,Sun,Ed,20:00,hit\nf,Sky,Flo,20:00,soul\n"
  with_group(Setup.clocked(hit_and_gold, songs), () => {
    (pop, rock) = (open_session("pop"), open_session("rock"))
    add_all(rock, "a b c")
    add_all(pop, "a")
    set_clocks(`{"station":"rock","slots":["hit","soul"]}`)
    expect say(rock, "fill") == """
      1  09:00:00  20:00  e  Sun  Ed   [hit]
      2  09:20:00  20:00  f  Sky  Flo  [soul]
      3  09:40:00  20:00  c  Six  Cy   [hit]   (faded from 25:00)

      """
    expect say(rock, "commit").ends_with("""
      (faded from 25:00)
      Passed over:
        a "One" by Ada at 09:00:00: pop plays it at 09:00:00-09:20:00 (held by older session 1)
      A hold is provisional, so its station may have chosen another song since.

      """)
  })
}
