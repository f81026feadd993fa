// Who waits for a scheduler that's suspended, and what `playlist` prints meanwhile.
import server/scenarios { start_command }
import ../folder { Folder }
import ../main { long_songs, output, suspend_fill, with_group }
import ../setup { Setup }

test "playlist doesn't wait for another station or hour, wherever that's suspended" with scenarios {
  with_group(Setup(long_songs), () => {
    committed = output("g fill rock 2027-03-01T09")
    (filled, _) = suspend_fill(each("pop 2027-03-01T09", "rock 2027-03-01T10"), () => {
      rock = start_command("g playlist rock 2027-03-01T09")
      jazz = start_command("g playlist jazz 2027-03-01T09")
      expect rock.wait_for_exit(1s) == 0 and rock.stdout() == committed
      expect jazz.wait_for_exit(1s) == 1
    })

    expect filled.exit_code == 0
  })
}

test "playlist never prints an hour whose commit then fails" with scenarios {
  with_group(Setup(long_songs), () => {
    (filled, started) = suspend_fill("rock 2027-03-01T09", () => {
      process = start_command("g playlist rock 2027-03-01T09")
      _ = process.wait_for_exit(1s)
      scenarios.main_host().edit_disk(disk => { disk.failing_syncs = 1 })
      process
    })

    reader = started else return
    expect reader.wait_for_exit(1m) is not none
    expect reader.stdout() == "" or (filled.exit_code == 0 and reader.stdout() == filled.stdout)
  })
}

test "the others wait for a suspended scheduler, and say so once, after 10 seconds" with scenarios {
  with_group(Setup(long_songs), () => {
    notice = "sisters: waiting for another scheduler. If one is suspended, resume it or end it.\n"
    turn = Folder("g").take_turn()
    waiter =
      start_command(each("g holds", "g fill pop 2027-03-01T09", "g schedule pop 2027-03-01T09"))
    waiter.type_text("quit\n")
    expect waiter.wait_for_exit(9s) is none and waiter.stderr() == ""
    expect waiter.wait_for_exit(2s) is none and waiter.stderr() == notice
    expect waiter.wait_for_exit(5m) is none

    _ = take turn
    expect waiter.wait_for_exit(1s) == 0 and waiter.stderr() == notice
  })
}
