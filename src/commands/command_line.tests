// The arguments, the group's path and the output, which every command has.
import server/scenarios { CommandResult, run_command, start_command, write_file }
import ../main { long_songs, output, with_group }
import ../setup { Setup }

// Runs each command on a new group, and then on one that's damaged and one that's missing.
fn answers(top: Str) -> List<CommandResult> {
  var results = List<CommandResult>()
  with_group(Setup(long_songs), () => {
    commands: [Str] = [
      "library",
      "holds",
      "playlist rock 2027-03-01T09",
      "fill rock 2027-03-01T09",
      "playlist rock 2027-03-01T09",
      "repeat rock 2027-03-01T09 2027-03-02T02",
    ]
    results.push(run_command("{top} schedule pop 2027-03-01T09", input: "fill\ncommit\n"))
    for command in commands { results.push(run_command("{top} {command}")) }
    write_file("g/library.csv", "rubbish\nrubbish\n")
    for command in commands { results.push(run_command("{top} {command}")) }
    for command in commands {
      results.push(run_command("{top.replace("g", "h")} {command}"))
    }
  })

  results
}

test "a mistake on the command line is refused" with scenarios {
  with_group(Setup(long_songs), () => {
    expect run_command("g fill folk 2027-03-01T09").stderr
      == "sisters: folk 2027-03-01T09: group.json has no such station\n"
    expect run_command("g fill rock 9am").stderr.contains("such as 2027-03-01T09")
    expect run_command("g fill rock 2027-03-01T09 --hours 0").exit_code == 2
    expect run_command("g fill rock 9999-12-31T23 --hours 2").stderr.contains("no hour follows it")
    expect run_command("elsewhere holds").exit_code == 2
    expect run_command("elsewhere playlist rock 2027-03-01T09") == run_command("elsewhere holds")
  })
}

test "a group's path may end in a dot" with scenarios {
  with_group(Setup("a,One,Ada,60:00\n"), () => {
    expect output("g/. fill rock 2027-03-01T09")
      == "rock 2027-03-01T09, committed\n1  09:00:00  60:00  a  One  Ada\n"
  })
}

test "every command gives the same answers, however the group's path ends" with scenarios {
  expect answers(each("g/.", "g/./.")) == answers("g")
}

test "a reader that goes away ends the program quietly" with scenarios {
  with_group(Setup(long_songs), () => {
    process = start_command("g library")
    process.close_output()
    expect process.wait_for_exit(1m) == 141 and process.stderr() == ""
  })
}
