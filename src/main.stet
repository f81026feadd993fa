// sisters GROUP COMMAND
//
// Schedules music for a group of radio stations that share the folder GROUP.
import cli
import io
import system
import ./folder { Folder }

// Fills sister stations' playlists, and keeps songs and artists apart across the group.
data Options {
  group: cli.File,  // the group's shared folder
  command: Command,
}

Options is cli.Cli { group as "GROUP", command as "COMMAND" }

type Command =
  | library  // list the songs

fn list_library(group: Folder) {
  for song in group.read_library().songs { Console.print("{song}") }
}

fn main() -> u8 {
  options = cli.read<Options>("sisters") catch e { return cli.report(e) }
  group = Folder(options.group.path())
  match options.command {
    :library => list_library(group) catch e {
      return io.report(2, "sisters: {system.unquoted_line("{e}")}")
    }
  }

  0
}
