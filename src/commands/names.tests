// How titles and names match and are shown, whatever their spaces, quotes and invisible marks.
import server/scenarios { CommandResult, run_command, write_file }
import ../main {
  add_all, expect_rock_to_block_pop, long_songs, only_hits, open_session, output, refused_repeat,
  say, set_clocks, with_group, write_playlist,
}
import ../samples { at }
import ../setup { Setup, header }

test "an artist isn't on two stations at once for how the name was typed" with scenarios {
  (first, second) = each(
    ("Ada Marsh", "Ada\u{a0}Marsh"),
    ("Ada Marsh", "Ada Marsh\u{200e}"),
    ("S\u{131}la", "SILA"),
  )
  expect_rock_to_block_pop("a,One,{first},60:00\nb,Two,{second},60:00\n")
}

test "a doubled space doesn't make another song, and is listed as it was typed" with scenarios {
  with_group(Setup("a,Rain Again,Ada,20:00\nb,Rain  Again,Ada,20:00\nc,Sun,Bo,20:00\n"), () => {
    rock = open_session("rock")
    add_all(rock, "a c")
    expect say(rock, "add b").contains(`"Rain  Again" by Ada at 09:40:00: rock plays it as a`)
  })
}

test "a curly apostrophe doesn't put a band on two stations at once" with scenarios {
  expect_rock_to_block_pop("a,One,Guns N' Roses,60:00\nb,Two,Guns N\u{2019} Roses,60:00\n")
}

test "another quote or dash makes no other song or artist, and is shown as typed" with scenarios {
  songs = """
    a,Don't Go,Guns N' Roses,20:00
    b,Sun,Jay-Z,20:00
    c,Don\u{2019}t Go,Guns N\u{b4} Roses,3:00
    d,Sky,Jay\u{2013}Z,3:00

    """
  with_group(Setup(songs), () => {
    rock = open_session("rock")
    add_all(rock, "a b")
    expect say(rock, "add c") + say(rock, "add d") == """
      Not done: these tracks would clash:
        c "Don\u{2019}t Go" by Guns N\u{b4} Roses at 09:40:00: rock plays it as a at 09:00:00-09:20:00 (in this hour)
      Not done: these tracks would clash:
        d "Sky" by Jay\u{2013}Z at 09:40:00: rock plays Jay-Z in b "Sun" at 09:20:00-09:40:00 (in this hour)

      """
  })
}

test "an invisible mark beside a marker hides no guest" with scenarios {
  songs = """
    a,Two (\u{200e}feat. Bo),Ada,60:00
    b,Six,Bo,60:00
    c,Ten,Cy \u{200e}feat. Di,60:00
    d,One,Ed featuring\u{200f} Flo,60:00
    e,Sun,Ada \u{200b}feat. Bo,60:00

    """
  with_group(Setup(songs), () => {
    expect output("g library") == """
      a  60:00  Two  Ada; Bo
      b  60:00  Six  Bo
      c  60:00  Ten  Cy; Di
      d  60:00  One  Ed; Flo
      e  60:00  Sun  Ada; Bo

      """

    (id, title) = each(("a", "Two"), ("e", "Sun"))
    rock = open_session("rock")
    track = "1  09:00:00  60:00  {id}  {title}  Ada; Bo\n"
    expect say(rock, "add {id}") == track
    expect say(rock, "commit") == "rock 2027-03-01T09, committed\n{track}"
    expect say(open_session("pop"), "add b") == """
      Not done: these tracks would clash:
        b "Six" by Bo at 09:00:00: rock plays Bo in {id} "{title}" at 09:00:00-10:00:00 (committed)

      """
  })
}

test "an invisible mark hides no guest in an hour that's already saved" with scenarios {
  (title, artists) = each(("Two (\u{200e}feat. Bo)", "Ada"), ("Two", "Ada \u{200b}feat. Bo"))
  with_group(Setup("b,Six,Bo,60:00\n"), () => {
    write_playlist("rock", at(9), [("a", title, artists, 60)])
    expect say(open_session("pop"), "add b") == """
      Not done: these tracks would clash:
        b "Six" by Bo at 09:00:00: rock plays Bo in a "Two" at 09:00:00-10:00:00 (committed)

      """
  })
}

test "a title, an artist, a category or a slot of invisible marks is blank" with scenarios {
  blank = each("\u{200b}", "\u{200e} \u{ad}")
  with_group(Setup.clocked("", "a,One,Ada,60:00,{blank};hit\n"), () => {
    expect output("g library") == "a  60:00  One  Ada  [hit]\n"

    (columns, reason) = each(("Six,{blank}", "an artist's name"), ("{blank},Bo", "the title"))
    write_file("g/library.csv", header + "a,One,Ada,60:00\nb,{columns},60:00\n")
    expect run_command("g library") == CommandResult {
      exit_code: 2,
      stderr: "sisters: g/library.csv: line 3: {reason} is blank\n",
    }

    write_file("g/library.csv", header + long_songs)
    set_clocks(only_hits.replace("hit", blank))
    refused = run_command("g fill rock 2027-03-01T09")
    expect refused.exit_code == 2 and refused.stderr.contains("can't have a blank slot")
  })
}

test "marks within a title or a name are saved and exported as typed" with scenarios {
  (title, lead, guest) =
    ("\u{200f} T\u{ad}wo\u{200f}", "A\u{200d}da\u{200e}", "\u{200e}Bo \u{200b}")
  with_group(Setup("a,{title} (ft. Cy),{lead} feat. {guest},60:00\n"), () => {
    _ = output("g fill rock 2027-03-01T09")
    expect output("g playlist rock 2027-03-01T09 --csv")
      .ends_with(",a,{title},{lead}; {guest}; Cy\n")
  })
}

test "explanations show titles, names and slots as the library does" with scenarios {
  (typed, shown) = each(
    ("\u{200f}", ""),
    ("\u{200e}", ""),
    ("\u{61c}", ""),
    ("\u{200b}", "\u{200b}"),
    ("\u{202e}", "\u{fffd}"),
  )
  songs = "a,One{typed},Ada{typed},60:00,hit\nb,Six,Ada,60:00,hit\nc,Ten{typed},Cy,60:00,\n"
  with_group(Setup.clocked(`{"station":"pop","slots":["hit` + typed + `"]}`, songs), () => {
    (one, ada) = ("\"One{shown}\"", "Ada{shown}")
    expect output("g library").starts_with("a  60:00  One{shown}  {ada}  [hit]\n")

    write_playlist("rock", at(9), [("a", "One{typed}", "Ada{typed}", 60)])
    when = "at 09:00:00-10:00:00 (committed)"
    input = "why a\nwhy c\nadd b\nadd c\nquit\n"
    expect run_command("g schedule pop 2027-03-01T09", input: input).stdout == """
      pop 2027-03-01T09, session 1
      a {one} by {ada}:
        ruled out 09:00:00-10:00:00: rock plays it {when}
      No other hour's choice blocks c "Ten{shown}" by Cy.
      Not done: these tracks would clash:
        b "Six" by Ada at 09:00:00: rock plays {ada} in a {one} {when}
      Not done: these tracks don't fit the clock:
        c "Ten{shown}" by Cy at 09:00:00: track 1 needs hit{shown}

      """

    reason = "  a {one} by {ada} at 09:00:00: rock plays it {when}\n"
    stuck = run_command("g fill pop 2027-03-01T09").stderr
    expect stuck.contains("no hit{shown} song was free") and stuck.contains(reason)
    expect refused_repeat("rock", 9, 10).contains("a {one} by {ada} at 10:00:00")

    set_clocks("")
    expect run_command("g schedule pop 2027-03-01T09", input: "add a\nadd c\ncommit\n").stdout
      .ends_with("Passed over:\n{reason}")
  })
}

test "an id that isn't found shows where it has a direction mark" with scenarios {
  with_group(Setup(long_songs), () => {
    expect say(open_session("rock"), "add a\u{200f}")
      == "Not done: the library has no song with the id a\u{fffd}\n"
  })
}
