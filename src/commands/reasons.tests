// Whose choice a playlist or `why` says has blocked a song.
import server/scenarios { HostProcess, run_command, write_file }
import ../main { add_all, long_songs, open_session, output, say, with_group, write_playlist }
import ../samples { at }
import ../setup { Setup, header }

const pop_playlist = "pop 2027-03-01T09, committed\n1  09:00:00  60:00  b  Sun  Bo\n"
const rain_passed_over = "Passed over:\n  a \"Rain\" by Ada at 09:00:00:"

// Rock holds a, so pop is refused it, and holds b.
fn rock_and_pop_want_rain() -> (HostProcess, HostProcess) {
  (rock, pop) = (open_session("rock"), open_session("pop"))
  add_all(rock, "a")
  expect say(pop, "add a").contains("held by older session 1")
  add_all(pop, "b")
  (rock, pop)
}

test "a playlist says which station blocked a song" with scenarios {
  with_group(Setup("a,Rain,Ada;Bo,70:00\n"), () => {
    expect output("g fill rock 2027-03-01T09") == """
      rock 2027-03-01T09, committed
      1  09:00:00  60:00  a  Rain  Ada; Bo  (faded from 70:00)

      """

    write_file("g/library.csv", header + "a,Rain,Ada;Bo,70:00\nb,Sun,Bo,60:00\nc,Wind,Cy,75:00\n")
    filled = output("g fill pop 2027-03-01T10")
    expect filled == """
      pop 2027-03-01T10, committed
      1  10:00:00  60:00  c  Wind  Cy  (faded from 75:00)
      Passed over:
        b "Sun" by Bo at 10:00:00: rock plays Bo in a "Rain" at 09:00:00-10:00:00 (committed)
        a "Rain" by Ada; Bo at 10:00:00: rock plays it at 09:00:00-10:00:00 (committed)

      """
    expect output("g playlist pop 2027-03-01T10") == filled
    expect output("g playlist rock 2027-03-01T09 --csv") == """
      station,start,end,id,title,artists
      rock,2027-03-01T09:00:00Z,2027-03-01T10:00:00Z,a,Rain,Ada; Bo

      """
  })
}

test "a playlist doesn't blame a hold that was given up" with scenarios {
  with_group(Setup(long_songs), () => {
    (rock, pop) = rock_and_pop_want_rain()
    if each("swap", "kill") == "swap" {
      _ = say(rock, "swap 1 c")
      expect say(rock, "commit").contains("committed")
    } else {
      rock.signal(:kill)
      _ = rock.wait_for_exit(1s)
    }

    expect say(pop, "commit") == pop_playlist
    expect output("g playlist pop 2027-03-01T09") == pop_playlist
  })
}

test "a playlist names the station that has committed the song since" with scenarios {
  with_group(Setup(long_songs), () => {
    (rock, pop) = rock_and_pop_want_rain()
    station = each("rock", "jazz")
    if station == "rock" {
      _ = say(rock, "commit")
    } else {
      _ = say(rock, "swap 1 c")
      _ = output("g fill jazz 2027-03-01T09")
    }

    expect say(pop, "commit")
      == "{pop_playlist}{rain_passed_over} {station} plays it at 09:00:00-10:00:00 (committed)\n"
  })
}

test "a playlist that names a hold says that it may not have lasted" with scenarios {
  with_group(Setup(long_songs), () => {
    (rock, pop) = rock_and_pop_want_rain()
    expected = pop_playlist
      + "{rain_passed_over} rock plays it at 09:00:00-10:00:00 (held by older session 1)\n"
      + "A hold is provisional, so its station may have chosen another song since.\n"
    expect say(pop, "commit") == expected

    _ = say(rock, "swap 1 c")
    expect say(rock, "commit").contains("committed")
    expect output("g playlist pop 2027-03-01T09") == expected
  })
}

test "a playlist explains a track that was lost, however it was replaced" with scenarios {
  with_group(Setup("a,Rain,Ada,60:00\nb,Sun,Bo,60:00\n"), () => {
    (rock, pop) = (open_session("rock"), open_session("pop"))
    add_all(pop, "a")
    add_all(rock, "a")
    _ = say(rock, "commit")
    for command in each("fill", "swap 1 b", "drop 1;add b").split(';') { _ = say(pop, command) }
    expect say(pop, "commit")
      == "{pop_playlist}{rain_passed_over} rock plays it at 09:00:00-10:00:00 (committed)\n"
  })
}

test "a playlist doesn't blame a track of its own that was swapped out" with scenarios {
  with_group(Setup("a,Rain,Ada,10:00\nb,Sun,Bo,60:00\nc,Wind,Ada,10:00\n"), () => {
    pop = open_session("pop")
    add_all(pop, "c")
    expect say(pop, "add a").contains("in this hour")
    _ = say(pop, "swap 1 b")
    expect say(pop, "commit") == pop_playlist
  })
}

test "a saved reason gains no name from the matching of quotes, unless it has no other"
    with scenarios {
  (lead, in_session, in_playlist) = each(("Ada", "Ada and O'Day", "Ada"), ("Cy", "O'Day", "O'Day"))
  with_group(Setup("a,Rain,Ada;O'Day,60:00\nb,Sun,Bo,60:00\nc,Wind,{lead};O`Day,60:00\n"), () => {
    _ = run_command("g schedule rock 2027-03-01T09", input: "add a\ncommit\n")
    pop = open_session("pop")
    expect say(pop, "add c").contains("rock plays {in_session} in a")

    add_all(pop, "b")
    committed = say(pop, "commit")
    expect committed.contains("rock plays {in_playlist} in a")
    expect output("g playlist pop 2027-03-01T09") == committed
  })
}

test "why gives the times that a song is ruled out, and never for a younger hold" with scenarios {
  with_group(Setup("a,Rain,Ada,10:00\nb,Sun,Bo,60:00\nc,Wind,Ada,5:00\n"), () => {
    _ = run_command("g schedule jazz 2027-03-01T08", input: "add a\nadd b\ncommit\n")
    (rock, pop) = (open_session("rock"), open_session("pop", "10"))
    add_all(pop, "c")
    expect say(rock, "why a") == """
      a "Rain" by Ada:
        ruled out 09:00:00-09:10:00: jazz plays it at 08:00:00-08:10:00 (committed)
        yours to take 09:50:00-10:00:00: pop plays Ada in c "Wind" at 10:00:00-10:05:00 (held by younger session 3)

      """
  })
}

test "why looks back past midnight, at a song under another id and at its artist" with scenarios {
  songs = "b,ONE,Ada,3:00\nc,One,Cy,3:00\nd,Ten,Ada,3:00\n"
  with_group(Setup { ..Setup(songs), artist_gap_minutes: 15 }, () => {
    write_playlist("pop", at(23), [
      ("x", "Sky", "Flo", 40),
      ("a", "One", "Ada", 10),
      ("y", "Sea", "Gus", 10),
    ])
    input = "why b\nwhy c\nwhy d\nquit\n"
    expect run_command("g schedule rock 2027-03-02T00", input: input).stdout == """
      rock 2027-03-02T00, session 1
      b "ONE" by Ada:
        ruled out 00:00:00-00:50:00: pop plays it as a at 2027-03-01 23:40:00-2027-03-01 23:50:00 (committed)
      No other hour's choice blocks c "One" by Cy.
      d "Ten" by Ada:
        ruled out 00:00:00-00:05:00: pop plays Ada in a "One" at 2027-03-01 23:40:00-2027-03-01 23:50:00 (committed)

      """
  })
}
