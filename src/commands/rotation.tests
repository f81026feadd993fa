// Which of the songs in a category `fill` takes.
import tasks
import server/scenarios { run_command, write_file }
import ../main { committed_ids, only_hits, output, with_group, write_playlist }
import ../samples { at }
import ../setup { Setup }

fn four_hits(minutes: Int) -> Text {
  ["a,One,Ada", "b,Two,Bo", "c,Six,Cy", "d,Ten,Di"].map(row => "{row},{minutes}:00,hit\n").join("")
}

test "rotation goes by the station's own plays, under any id, despite far-off damage"
    with scenarios {
  with_group(Setup.clocked(only_hits, four_hits(20)), () => {
    renamed = each("One", "One (feat. Gus)")
    write_playlist("rock", at(6), [
      ("c", "Six", "Cy", 20),
      ("b", "Two", "Bo", 20),
      ("x", renamed, "Ada", 20),
    ])
    write_playlist("pop", at(7), [("y", "Sky", "Flo", 40), ("d", "Ten", "Di", 20)])
    write_file("g/playlists/2027-03-01T02/rock.json", "\{")
    expect output("g fill rock 2027-03-01T09") == """
      rock 2027-03-01T09, committed
      1  09:00:00  20:00  d  Ten  Di
      2  09:20:00  20:00  c  Six  Cy
      3  09:40:00  20:00  b  Two  Bo

      """

    write_file("g/playlists/2027-03-01T14/rock.json", "\{")
    expect run_command("g fill rock 2027-03-01T15").exit_code == 2
  })
}

test "rotation remembers 24 hours, and no more" with scenarios {
  with_group(Setup.clocked(only_hits, "a,One,Ada,60:00,hit\nb,Two,Bo,60:00,hit\n"), () => {
    tracks: [(Str, Str, Str, Int)] = [("a", "One", "Ada", 60), ("b", "Two", "Bo", 60)]
    fill_after = each(24, 25)

    // Whichever song comes first when neither was played, it's the one that's played here.
    _ = output("g fill rock 2027-03-02T09")
    favorite = if output("g playlist rock 2027-03-02T09").contains("Ada") { 0 } else { 1 }
    scenarios.main_host().edit_disk(disk => {
      _ = disk.files.swap_remove("g/playlists/2027-03-02T09/rock.json")
    })

    write_playlist("rock", at(33 - fill_after), [tracks[favorite]])
    expect output("g fill rock 2027-03-02T09").contains(tracks[favorite].2) == (fill_after == 25)
  })
}

test "a longer rested song that fitted and was blocked is passed over" with scenarios {
  songs = "a,One,Ada,60:00,hit\nb,Two,Bo,60:00,hit\nc,Six,Cy,60:00,hit\nd,Ten,Di,60:00,gold\n"
  with_group(Setup.clocked(only_hits, songs), () => {
    write_playlist("rock", at(4), [("c", "Six", "Cy", 60)])
    write_playlist("rock", at(5), [("b", "Two", "Bo", 60)])
    write_playlist("pop", at(9), [("a", "One", "Ada", 60)])
    write_playlist("pop", at(10), [("d", "Ten", "Di", 60)])
    expect output("g fill rock 2027-03-01T09") == """
      rock 2027-03-01T09, committed
      1  09:00:00  60:00  c  Six  Cy
      Passed over:
        a "One" by Ada at 09:00:00: pop plays it at 09:00:00-10:00:00 (committed)

      """
  })
}

test "stations that share a category never share a song, when they fill at once" with scenarios {
  clocks = only_hits + `,{"station":"pop","slots":["hit"]}`
  songs = four_hits(30) + "e,Sun,Ed,30:00,\n"
  with_group(Setup.clocked(clocks, songs), () => {
    stations: [Str] = ["rock", "pop"]
    results = simulate(only: [], () => {
      tasks.map_index(2, i => run_command("g fill {stations[i]} 2027-03-01T09"))
    })

    expect results.all(result => result.exit_code == 0)
    expect stations.flat_map(station => committed_ids(station, "09")).sorted()
      == ["a", "b", "c", "d"]
  })
}
