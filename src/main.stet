// sisters GROUP COMMAND
//
// Schedules music for a group of radio stations that share the folder GROUP.
import cli
import io
import ./console
import ./filling { Stuck }
import ./folder { Folder, Playlist }
import ./hours { Hour }
import ./library { Library }
import ./lineup { Lineup }
import ./report
import ./session { Problem, Session }

// Every playlist that's saved is full, and is clear of the board that its own commit has just read.
// Any guests that are credited in a title or a name count among its artists.
claim before folder.Turn.save_playlist(_, playlist) inside Session.check_and_save {
  last Session.read_board returned board
    and last Lineup.with_guests(playlist.lineup) returned heard
    and session.may_commit(heard, board)
}

// The same without the board: it keeps today's gaps from every committed hour in reach, and from
// every older session that's alive.
claim before folder.Turn.save_playlist(_, playlist) inside Session.check_and_save {
  last Folder.read_group returned settings
    and last folder.Turn.read_committed(_, playlist.lineup.hour, settings.gaps()) returned committed
    and every other in committed { session.keeps_apart(playlist.lineup, other, settings.gaps()) }
}

claim before folder.Turn.save_playlist(_, playlist) inside Session.check_and_save {
  last Folder.read_group returned settings
    and last Session.read_board(work, _) returned _
    and last folder.Turn.read_holds returned live
    and every holds in live {
      holds.session >= work.number()
        or session.keeps_apart(playlist.lineup, holds.lineup, settings.gaps())
    }
}

// Each of its tracks has the category of its slot, in the clock that group.json has at that moment.
claim before folder.Turn.save_playlist(_, playlist) inside Session.check_and_save {
  last Folder.read_group returned settings
    and if settings.clock(playlist.lineup.station, playlist.lineup.hour) is some(clock) {
      every position, play in playlist.lineup.plays {
        any category in play.song.categories {
          category.match_key == clock.slots[position % clock.slots.size].match_key
        }
      }
    }
}

// Each reason that's saved names a choice that's on that board or in that hour, and really clashes.
claim before folder.Turn.save_playlist(_, playlist) inside Session.check_and_save {
  last Session.read_board returned board and every block in playlist.blocked {
    board.bears_out(block, playlist.lineup.station, playlist.lineup.plays)
  }
}

// A session posts holds only under its own number and for its own hour. Each one that's new is
// clear of the board that the same command has just read, in the only turn that it takes, and fits
// its clock.
claim before folder.Turn.post_holds(_, seat, posted) inside Session.fill, Session.change {
  Folder.take_turn.calls.size == 1
    and last Session.read_board(work, _) returned board
    and seat.session == board.session
    and posted.station == work.lineup.station
    and posted.hour == work.lineup.hour
    and every play in posted.plays {
      work.lineup.plays.has(play) or board.allows(play, posted.plays)
    }
    and every position, play in posted.plays {
      work.lineup.has_at(position, play.song) or board.fits(play.song, position)
    }
}

// A session starts with no holds, in the same turn that found its hour neither committed nor open.
claim before folder.Turn.take_seat(_, lineup) inside Session.open {
  Folder.take_turn.calls.size == 1
    and lineup.plays.is_empty()
    and last folder.Turn.find_playlist(_, lineup.station, lineup.hour) returned none
    and last folder.Turn.read_holds returned live
    and every holds in live {
      holds.lineup.station != lineup.station or holds.lineup.hour != lineup.hour
    }
}

// A session's songs come from a reading of the library that began once it had opened.
claim before Session.fill(_, library) inside fill_hour, schedule {
  after Session.open returned _ {
    any Folder.refresh_library(_, fresh) returned _ { fresh == library }
  }
}

claim before console.run(_, library) inside schedule {
  after Session.open returned _ {
    any Folder.refresh_library(_, fresh) returned _ { fresh == library }
  }
}

// Nothing else is written but holds and the sessions' own folders.
claim never uses files except [
  files.read,
  Folder.find_playlist,
  Folder.take_turn,
  folder.Turn.find_playlist,
  folder.Turn.read_holds,
  folder.Turn.take_seat,
  folder.Turn.post_holds,
  folder.Turn.save_playlist,
]

// Fills sister stations' playlists, and keeps songs and artists apart across the group.
data Options {
  group: cli.File,  // the group's shared folder
  command: Command,
}

type Command =
  | fill(station: Text, hour: Hour, Fill)  // fill and commit an hour, such as 2027-03-01T09 (UTC)
  | schedule(station: Text, hour: Hour)  // work on an hour by hand, with commands on standard input
  | repeat(station: Text, from: Hour, to: Hour)  // commit hour TO with the tracks of hour FROM
  | playlist(station: Text, hour: Hour, Show)  // print a committed hour
  | holds  // list the live sessions, and what they hold
  | library  // list the songs

data Fill {
  hours: HourCount = 1,  // how many hours in a row
}

data Show {
  csv: Bool,  // print CSV, for a playout system
}

type HourCount = Int where it >= 1

Options is cli.Cli { group as "GROUP", command as "COMMAND" }
Fill is cli.Cli
Show is cli.Cli

// The schedule doesn't allow what was asked. The reason is whole lines.
data Refused { station: Text, hour: Hour, reason: Text }

// Hours that are already committed are left alone, so a run that was cut short can be repeated.
fn fill_hours(group: Folder, station: Str, first: Hour, count: HourCount) {
  var library = group.read_library(), hour = first
  for done in 0..count {
    if done > 0 {
      hour = hour.next() else fail Refused { station, hour, reason: "no hour follows it\n" }
    }

    playlist = fill_hour(group, station, hour, edit library) catch Problem(problem) {
      if problem is not :already_committed {
        fail Refused { station, hour, reason: report.problem(problem, hour) }
      }

      io.write_stdout(report.line("{station} {hour} is already committed"))
      continue
    }

    io.write_stdout(report.playlist(playlist))
  }
}

fn fill_hour(group: Folder, station: Str, hour: Hour, edit library: Library) -> Playlist {
  var work = Session.open(group, station, hour)
  group.refresh_library(edit library)
  loop {
    _ = work.fill(library) catch Stuck(dead_end) {
      fail Refused { station, hour, reason: report.stuck(dead_end, hour) }
    }

    // An older session may have taken some of the songs in between, or the clock may have changed.
    return work.commit() catch Problem(problem) {
      if problem is :tracks_lost(_) | :misfit(_) { continue }
      fail problem
    }
  }
}

fn schedule(group: Folder, station: Str, hour: Hour) {
  var library = group.read_library()
  var work = Session.open(group, station, hour) catch Problem(problem) {
    fail Refused { station, hour, reason: report.problem(problem, hour) }
  }

  // The wait for a turn has no limit.
  group.refresh_library(edit library)
  if console.run(edit work, library) is :input_ended {
    fail Refused { station, hour, reason: "the input ended, and the hour wasn't committed\n" }
  }
}

fn repeat_hour(group: Folder, station: Str, from: Hour, to: Hour) {
  // It only saves TO, with FROM's tracks, and only once it has found that TO isn't committed.
  claim before folder.Turn.save_playlist(_, saved) {
    saved.lineup.station == station
      and saved.lineup.hour == to
      and last folder.Turn.find_playlist(_, station, to) returned none
      and last Folder.find_playlist(_, station, from) returned some(original)
      and saved.lineup.repeats(original.lineup)
  }

  claim folder.Turn.post_holds never called
  claim before io.write_stdout(_) { folder.Turn.save_playlist returned _ }
  claim after folder.Turn.save_playlist returned _ { succeeds or io.write_stdout failed _ }

  playlist = {
    session.check_station(group, station)
    original = committed_playlist(group, station, from)
    session.repeat(group, original.lineup, to)
  } catch Problem(problem) {
    fail Refused { station, hour: to, reason: report.problem(problem, to) }
  }

  io.write_stdout(report.playlist(playlist))
}

fn committed_playlist(group: Folder, station: Str, hour: Hour) -> Playlist {
  group.find_playlist(station, hour)
    else fail Refused { station, hour, reason: report.line("the hour isn't committed") }
}

fn print_playlist(group: Folder, station: Str, hour: Hour, options: Show) {
  // Playout depends on this, and a suspended scheduler can keep the turn for ever.
  claim Folder.take_turn never called

  playlist = committed_playlist(group, station, hour)
  io.write_stdout(
    if options.csv { report.playlist_csv(playlist.lineup) } else { report.playlist(playlist) }
  )
}

fn print_holds(group: Folder) {
  live = group.take_turn().read_holds()
  io.write_stdout(report.sessions(live))
}

fn run(group: Folder, command: Command) {
  match command {
    :fill(station, hour, options) => fill_hours(group, station, hour, options.hours)
    :schedule(station, hour) => schedule(group, station, hour)
    :repeat(station, from, to) => repeat_hour(group, station, from, to)
    :playlist(station, hour, options) => print_playlist(group, station, hour, options)
    :holds => print_holds(group)
    :library => io.write_stdout(report.library(group.read_library().songs))
  }
}

fn main() -> u8 {
  options = cli.read<Options>("sisters") catch e { return cli.report(e) }
  run(Folder(options.group.setting()), options.command) catch e {
    if e is Refused { station, hour, reason } {
      io.print_error("sisters: {station} {hour}: {reason.trim_end()}")
      return 1
    }

    // The reader has had enough, as with `| head`.
    if e is io.Error { reason: :closed, .. } { return 141 }

    io.print_error("sisters: {e}")
    return 2
  }

  0
}
