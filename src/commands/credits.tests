// Guests' credits: how they're listed, and whom they keep apart, in the library and in saved hours.
import server/scenarios { CommandResult, run_command, write_file }
import ../main { add_all, expect_rock_to_block_pop, open_session, output, say, with_group }
import ../setup { Setup, header }

test "guests are listed as artists, and what only looks like a credit isn't" with scenarios {
  songs = """
    a,One,Ada (feat. Bo),3:00
    b,Two,Ada [FT. Bo; Cy],3:00
    c,Six,"Ada, featuring Bo",3:00
    d,Ten,Ada feat.Bo,3:00
    e,Sun (feat. Bo),Ada,3:00
    f,Sky [Featuring BO],Ada; Bo,3:00
    g,Sea (ft. Elm & Ember),Ada,3:00

    """
  with_group(Setup(songs), () => {
    expect output("g library") == """
      a  3:00  One  Ada; Bo
      b  3:00  Two  Ada; Bo; Cy
      c  3:00  Six  Ada; Bo
      d  3:00  Ten  Ada; Bo
      e  3:00  Sun  Ada; Bo
      f  3:00  Sky  Ada; Bo
      g  3:00  Sea  Ada; Elm & Ember

      """

    look_alikes = "a,Six Ft. Under,The Loft. Band,3:00\nb,Up (Feathers),Ada (UK),3:00\n"
    write_file("g/library.csv", header + look_alikes)
    expect output("g library") == """
      a  3:00  Six Ft. Under  The Loft. Band
      b  3:00  Up (Feathers)  Ada (UK)

      """
  })
}

test "punctuation before a marker belongs to neither name, unless it's in a word" with scenarios {
  songs = """
    a,One,Ada (UK)feat. Bo,3:00
    b,Two,Ada/feat. Bo,3:00
    c,Six,AC/DC / FT. Bo,3:00
    d,Ten,Jay-Z - feat. Bo,3:00
    e,Sun,Ada;feat. Bo,3:00
    f,Sky,Ada; featuring Bo,3:00
    g,Sea (feat. Bo;ft. Cy),Ada,3:00

    """
  look_alikes = """
    a,Up/Ft. Worth Blues,Left-ft. Swing,3:00
    b,Sun (Mix feat. Bo),Little Feat.;Sunn O))),3:00
    c,Sky - feat. Nobody,10 Ft Ganja Plant,3:00

    """
  with_group(Setup(songs), () => {
    expect output("g library") == """
      a  3:00  One  Ada (UK); Bo
      b  3:00  Two  Ada; Bo
      c  3:00  Six  AC/DC; Bo
      d  3:00  Ten  Jay-Z; Bo
      e  3:00  Sun  Ada; Bo
      f  3:00  Sky  Ada; Bo
      g  3:00  Sea  Ada; Bo; Cy

      """

    write_file("g/library.csv", header + look_alikes)
    expect output("g library") == """
      a  3:00  Up/Ft. Worth Blues  Left-ft. Swing
      b  3:00  Sun (Mix feat. Bo)  Little Feat.; Sunn O)))
      c  3:00  Sky - feat. Nobody  10 Ft Ganja Plant

      """
  })
}

test "a guest partway through brackets is listed alike everywhere" with scenarios {
  songs = """
    a,One,Ada (UK feat. Bo),3:00
    b,Two,Ada (UK; Bo),3:00
    c,Six,"Ada [Live, ft. Bo; Cy] Trio",3:00

    """
  with_group(Setup(songs), () => {
    expect output("g library") == """
      a  3:00  One  Ada (UK); Bo
      b  3:00  Two  Ada (UK); Bo
      c  3:00  Six  Ada [Live] Trio; Bo; Cy

      """

    write_file("g/library.csv", header + "a,One,Ada (UK feat. Bo),60:00\nb,Two,Cy;feat. Bo,3:00\n")
    expect output("g fill rock 2027-03-01T09")
      == "rock 2027-03-01T09, committed\n1  09:00:00  60:00  a  One  Ada (UK); Bo\n"
    expect output("g playlist rock 2027-03-01T09 --csv").ends_with(",a,One,Ada (UK); Bo\n")
    expect say(open_session("pop"), "add b") == """
      Not done: these tracks would clash:
        b "Two" by Cy; Bo at 09:00:00: rock plays Bo in a "One" at 09:00:00-10:00:00 (committed)

      """

    add_all(open_session("jazz", "15"), "a")
    expect output("g holds").ends_with("a  One  Ada (UK); Bo\n")
  })
}

test "a credit that's never closed is refused with its line" with scenarios {
  with_group(Setup("a,One,Ada,3:00\nb,Two,Ada (feat. Bo,3:00\n"), () => {
    expect run_command("g library") == CommandResult {
      exit_code: 2,
      stderr: "sisters: g/library.csv: line 3: a guest credit's bracket is never closed\n",
    }
  })
}

test "a row that reads two ways is refused with its line" with scenarios {
  with_group(Setup("a,One,Ada,3:00\nb,Two,\"Ada,;Bo\",3:00\n"), () => {
    command = each("library", "fill rock 2027-03-01T09", "schedule rock 2027-03-01T09")
    expect run_command("g {command}") == CommandResult {
      exit_code: 2,
      stderr: "sisters: g/library.csv: line 3: the title and artists can be read in two ways\n",
    }
  })
}

test "a duet isn't on the air with one of its artists, however it's credited" with scenarios {
  solo = "a,One,{each("Ada Marsh", "Bo Linden")},60:00\n"
  duet = each(
    "Two,Ada Marsh (feat. Bo Linden)",
    `Two,"Ada Marsh, feat. Bo Linden"`,
    "Two,Ada Marsh feat.Bo Linden",
    "Two (feat. Bo Linden),Ada Marsh",
    "Two,Ada Marsh/feat. Bo Linden",
    "Two,Ada Marsh - feat. Bo Linden",
  )
  expect_rock_to_block_pop(solo + "b,{duet},60:00\n", rock_chooses_from: solo)
}

test "a guest who's named partway through brackets isn't on two stations at once" with scenarios {
  (duet, solo) = ("a,One,Ada (UK feat. Bo),60:00\n", "b,Two,{each("Bo", "Ada (UK)")},60:00\n")
  expect_rock_to_block_pop(duet + solo, rock_chooses_from: each(duet, solo))
}

test "a credit in a title counts for the song gap and the artist gap" with scenarios {
  songs = "a,Two,Ada,20:00\nb,Two (feat. Bo),Ada,3:00\nc,Sun,Bo,20:00\nd,Sky (feat. Bo),Cy,3:00\n"
  with_group(Setup(songs), () => {
    rock = open_session("rock")
    add_all(rock, "a c")
    expect say(rock, "add b") == """
      Not done: these tracks would clash:
        b "Two" by Ada; Bo at 09:40:00: rock plays it as a at 09:00:00-09:20:00 (in this hour)

      """
    expect say(rock, "add d") == """
      Not done: these tracks would clash:
        d "Sky" by Cy; Bo at 09:40:00: rock plays Bo in c "Sun" at 09:20:00-09:40:00 (in this hour)

      """
  })
}

test "a credit after punctuation can't take an older session's song" with scenarios {
  (artist, credit) = each(("Bo", "Ada;feat. Bo"), ("Ada", "Ada - feat. Bo"))
  with_group(Setup("a,One,{artist},60:00\nb,Two,{credit},60:00\n"), () => {
    (rock, pop) = (open_session("rock"), open_session("pop"))
    add_all(pop, "b")
    add_all(rock, "a")
    reason = "rock plays {artist} in a \"One\" at 09:00:00-10:00:00 (held by older session 1)\n"
    for command in ["commit", "fill"] {
      reply = say(pop, command)
      expect reply.starts_with("Not done") and reply.contains(reason)
    }

    expect say(pop, "why b").ends_with(reason)
    _ = say(pop, "drop 1")
    expect say(pop, "add b").starts_with("Not done")
    expect say(rock, "commit").starts_with("rock 2027-03-01T09, committed")
  })
}

test "a credit after punctuation keeps its distance in its own hour" with scenarios {
  (artist, credit) =
    each(("Bo", "Ada;feat. Bo"), ("Ada", "Ada - feat. Bo"), ("Cy;ft. Bo", "Ada;feat. Bo"))
  with_group(Setup("a,One,{artist},30:00\nb,Two,{credit},30:00\n"), () => {
    expect run_command("g fill rock 2027-03-01T09").exit_code == 1

    rock = open_session("rock")
    (first, second) = each(("a", "b"), ("b", "a"))
    add_all(rock, first)
    reply = say(rock, "add {second}")
    expect reply.starts_with("Not done") and reply.ends_with("09:00:00-09:30:00 (in this hour)\n")
  })
}

test "an hour that was committed with a credit in a name still opens, and blocks" with scenarios {
  path = "g/playlists/2027-03-01T09/rock.json"
  saved = `{"lineup":{"station":"rock","hour":"2027-03-01T09","plays":[{"song":{"id":"b",`
    + `"title":"Two","artists":["Ada Marsh (feat. Bo Linden)"],"seconds":3600},`
    + `"start":1803891600,"end":1803895200}]},"blocked":[]}`
  with_group(Setup("c,Sun,Bo Linden,60:00\n"), () => {
    write_file(path, saved)
    refused = run_command("g fill pop 2027-03-01T09")
    expect refused.exit_code == 1 and refused.stdout == ""
    expect refused.stderr.contains(`rock plays Bo Linden in b "Two"`)
    expect output("g playlist rock 2027-03-01T09").ends_with("Two  Ada Marsh (feat. Bo Linden)\n")
    expect scenarios.read_file(path) == saved
  })
}

test "an hour that was committed with two readings prints as it did, and blocks both"
    with scenarios {
  path = "g/playlists/2027-03-01T09/rock.json"
  saved = `{"lineup":{"station":"rock","hour":"2027-03-01T09","plays":[{"song":{"id":"x",`
    + `"title":"Two","artists":["Ada (UK","Cy)","feat. Bo","O\u2019Day"],"seconds":3600},`
    + `"start":1803891600,"end":1803895200}]},"blocked":[]}`
  songs = "b,Sun,Bo,3:00\nc,Sky,Cy,3:00\nd,Sea,O'Day,3:00\ne,Six,ODay,3:00\nf,Ten,Ada (UK),3:00\n"
  with_group(Setup(songs), () => {
    write_file(path, saved)
    pop = open_session("pop")
    for (id, artist) in [("b", "Bo"), ("c", "Cy"), ("d", "O\u{2019}Day"), ("f", "Ada (UK)")] {
      expect say(pop, "add {id}")
        .ends_with("rock plays {artist} in x \"Two\" at 09:00:00-10:00:00 (committed)\n")
    }

    add_all(pop, "e")
    expect output("g playlist rock 2027-03-01T09")
      .ends_with("x  Two  Ada (UK; Cy); feat. Bo; O\u{2019}Day\n")
    expect scenarios.read_file(path) == saved
  })
}
