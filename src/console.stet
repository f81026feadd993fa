// Runs a session by commands on standard input, one to a line, from a person or a script.
import io
import printf
import system
import ./edits { Edit, Refusal }
import ./filling { Stuck }
import ./library { Library }
import ./report
import ./session { Problem, Session }
import ./songs { Song }

const help = """
  fill          fill the rest of the hour, and replace any tracks that can't stay
  add SONG      add the song with this id at the end
  swap N SONG   put a song in place of track N
  drop N        remove track N
  show          show the hour, and check its holds
  why SONG      show the other hours' choices that block a song
  commit        commit the hour, and end the session
  quit          give up the holds, and end the session

  """

type Request = fill | change(Edit) | show | why(Song) | commit | quit | help

type Mistake = unknown_command | bad_track_number | unknown_song(Text)

pub type Ending = committed | quit | input_ended

pub fn run(edit work: Session, library: Library) -> Ending {
  io.write_stdout(report.line("{report.station_hour(work.lineup)}, session {work.number()}"))
  hour = work.lineup.hour
  loop {
    if Terminal.is_terminal(:input) { io.write_stdout("> ") }
    line = io.read_stdin_line(system.no_limit) else return :input_ended
    text = line.utf8_lossy()
    if text.is_blank() { continue }

    // The session outlasts a command that fails, so that a full disk doesn't cost an hour's work.
    (reply, ending) = carry_out(parse(text, library), edit work, library) catch e {
      reason = match e {
        Mistake(mistake) => describe(mistake)
        Refusal(refusal) => report.refusal(refusal, hour)
        Stuck(dead_end) => report.stuck(dead_end, hour)
        Problem(problem) => report.problem(problem, hour)
        else => report.line("{e}")
      }

      ("Not done: {reason}", none)
    }

    io.write_stdout(reply)
    if ending is some(how) { return how }
  }
}

// Returns the reply, and how the session ended if it did.
fn carry_out(request: Request, edit work: Session, library: Library) -> (Text, Ending?) {
  proved require if request is :change(change) { change.has_one_reading() }

  board = match request {
    :fill => work.fill(library)
    :change(change) => work.change(change)
    :show => work.look()
    :why(song) => return (report.rivals(song, work.lineup.hour, work.look()), none)
    :commit => return (report.playlist(work.commit()), :committed)
    :quit => return ("", :quit)
    :help => return (help, none)
  }

  (report.draft(work.lineup, board), none)
}

fn parse(line: Str, library: Library) -> Request {
  match line.words().list() {
    ["fill"] => :fill
    ["add", id] => :change(:add(find_song(id, library)))
    ["swap", track, id] => :change(:swap(parse_position(track), find_song(id, library)))
    ["drop", track] => :change(:drop(parse_position(track)))
    ["show"] => :show
    ["why", id] => :why(find_song(id, library))
    ["commit"] => :commit
    ["quit"] => :quit
    ["help"] => :help
    else => fail Mistake.unknown_command
  }
}

fn parse_position(track: Str) -> Size {
  if track.to_int() is some(number) and number >= 1 and Size.of(number - 1) is some(position) {
    return position
  }

  fail Mistake.bad_track_number
}

fn find_song(id: Str, library: Library) -> Song {
  library.find(id) else fail Mistake.unknown_song(id)
}

fn describe(mistake: Mistake) -> Text {
  report.line(match mistake {
    :unknown_command => "that isn't a command, and help lists them"
    :bad_track_number => "tracks are numbered from 1"
    // A direction mark may be why it wasn't found, so that isn't left out.
    :unknown_song(id) => "the library has no song with the id {printf.replace_control_chars(id)}"
  })
}
