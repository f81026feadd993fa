// These tests run the real main on a simulated machine.
import server/scenarios { CommandResult, run_command, write_file }

test "the library is listed, or its mistake is" with scenarios {
  scenarios.run(main, autostart: false, () => {
    write_file("g/library.csv", "id,title,artists,length\ns1,Rain,Ada;Bo,3:05\n")
    expect run_command("g library") == CommandResult { stdout: "s1 \"Rain\" by Ada; Bo\n" }

    write_file("g/library.csv", "id,title,artists,length\ns1,,Ada,3:05\n")
    expect run_command("g library") == CommandResult {
      exit_code: 2,
      stderr: "sisters: g/library.csv: line 2: the title is blank\n",
    }
  })
}
