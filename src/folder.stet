// The group's shared folder:
//
//     group.json                       the stations, the gaps and the clocks
//     library.csv                      the songs
//     playlists/HOUR/STATION.json      a committed hour
//     playlists/HOUR/.locks/STATION/   locked while that hour is being saved
//     sessions/NUMBER/holds.json       a session's provisional hour
import io
import json { Json }
import system
import ./board { Block, Holds, SessionNumber }
import ./group { BadGroup, Group }
import ./hours { Hour }
import ./library { BadLibrary, Library }
import ./lineup { Lineup }
import ./plays { Gaps, is_in_reach }

// `top` is as the operator typed it. As a Path, one that ended in "/." couldn't have a slash added.
pub type Folder { top: system.Setting }

// A committed hour, and why it doesn't have the other songs that were tried.
pub data Playlist { lineup: Lineup, blocked: List<Block> }

pub Playlist is Json { is_saved = true }

// A file that can be read, but doesn't hold what it should.
pub data BadFile { path: Text, reason: Text }

pub BadFile is Shown {
  fn text(self) -> Text { "{@path}: {@reason}" }
}

fn bad_file(path: Path, reason: Str) -> BadFile { BadFile { path: "{path.display()}", reason } }

pub fn Folder.new(top: system.Setting) -> Folder { Folder { top } }

pub fn Folder.read_group(self) -> Group {
  path: Path = "{@top}/group.json"
  Group.parse(io.read_text(path)) catch BadGroup { reason } { fail bad_file(path, reason) }
}

pub fn Folder.read_library(self) -> Library {
  claim if succeeds {
    last io.read_text(@library_path(), _) returned text and result.source == text
  }

  path = @library_path()
  Library.parse(io.read_text(path)) catch BadLibrary { reason } { fail bad_file(path, reason) }
}

// A large library is slow to parse, so that's only done if it has changed. An edit may leave the
// file's size and time as they were, so this compares all of its bytes.
pub fn Folder.refresh_library(self, edit library: Library) {
  claim if succeeds {
    last Folder.read_library returned library
      or last has_contents(@library_path(), library.source.bytes) returned true
  }

  if not has_contents(@library_path(), library.source) { library = @read_library() }
}

// Reading a large file whole would take about as long as filling an hour does.
fn has_contents(path: Path, expected: [u8]) -> Bool {
  claim never uses files except [files.read]
  claim every contents: List<u8> {
    if succeeds and io.holds(path.display(), contents) { result == (contents == expected) }
  }

  var input = io.reader(path)
  while input.fill(1) > 0 {
    invariant every contents: List<u8> {
      if io.holds(path.display(), contents) {
        input.position() <= contents.size
          and contents[..input.position()] == expected[..input.position()]
      }
    }

    if not expected[input.position()..].starts_with(input.buffered()) { return false }
    input.skip(input.buffered().size)
  }

  input.position() == expected.size
}

fn Folder.library_path(self) -> Path { "{@top}/library.csv" }

fn Folder.playlists_folder(self) -> Path { "{@top}/playlists" }

fn Folder.hour_folder(self, hour: Hour) -> Path {
  hour_name = "{hour}"
  "{@playlists_folder()}/{hour_name}"
}

fn Folder.playlist_path(self, station: Str, hour: Hour) -> Path {
  "{@hour_folder(hour)}/{station}.json"
}

// It's a folder so that any user who may read the playlist may lock it.
fn Folder.playlist_lock(self, station: Str, hour: Hour) -> Path {
  "{@hour_folder(hour)}/.locks/{station}/"
}

fn Folder.read_playlist(self, station: Str, hour: Hour) -> Playlist? {
  // Only a missing file passes for an hour that isn't committed.
  claim if succeeds and result is none {
    io.read(@playlist_path(station, hour), _) failed io.Error { reason: :missing, .. }
  }

  claim if succeeds and result is some(playlist) {
    playlist.lineup.station == station
      and playlist.lineup.hour == hour
      and any io.read(path, _) returned saved {
        path == @playlist_path(station, hour)
          and json.decode_saved<Playlist>(saved) returned playlist
      }
  }

  path = @playlist_path(station, hour)
  saved = io.read(path) catch io.Error { reason: :missing, .. } { return none }
  playlist = json.decode_saved<Playlist>(saved) catch e { fail bad_file(path, "{e}") }
  if playlist.lineup.station != station or playlist.lineup.hour != hour {
    fail bad_file(path, "it's the playlist of another station or hour")
  }

  playlist
}

// Returns a committed hour without taking a turn. It only waits for a save of that very hour.
pub fn Folder.find_playlist(self, station: Str, hour: Hour) -> Playlist? {
  claim if succeeds { last Folder.read_playlist(_, station, hour) returned result }
  claim before io.lock(path, _, _) { path == @playlist_lock(station, hour) }
  claim never uses files except [files.read, io.lock, io.sync_parent]

  var playlist = @read_playlist(station, hour) else {
    _ = io.open("{@top}/")  // A missing group doesn't pass for an hour that isn't committed.
    return none
  }

  // A save makes the lock before the file. So a file without one, such as an earlier release's,
  // isn't being saved. Any other may be taken back until its lock is free.
  lock: io.Lock? = wait_for_lock(
    @playlist_lock(station, hour),
    is_shared: true,
  ) catch io.Error { reason: :missing, .. } {
    none
  }

  if lock is not none { playlist = try @read_playlist(station, hour) }

  // Its own session may have been killed just before it did this.
  io.sync_parent(@playlist_path(station, hour))
  playlist
}

const notice_after = 10s

// The wait has no limit, since waiters aren't served in order and long runs can keep one out.
// It's made of short ones, since an endless `io.lock` prints a notice of its own.
fn wait_for_lock(path: Path, is_shared: Bool = false) -> io.Lock {
  claim if succeeds {
    any io.lock(locked, _, shared) returned lock {
      locked == path and shared == is_shared and identical(lock, result)
    }
  }

  var has_given_notice = false
  loop {
    return io.lock(path, notice_after, is_shared) catch e {
      if e.reason is not :busy { fail e }
      if not has_given_notice {
        io.print_error(
          "sisters: waiting for another scheduler. If one is suspended, resume it or end it."
        )
      }

      has_given_notice = true
      continue
    }
  }
}

// While a process has a turn, no other has one. Everything that a decision depends on is read and
// written through a turn. Don't print or read input during one, since that can wait for a person.
pub type Turn { folder: Folder, lock: io.Lock }

pub fn Folder.take_turn(self) -> Turn {
  claim if succeeds {
    any io.lock(_, _, is_shared) returned lock { not is_shared and identical(lock, result.lock) }
  }

  Turn { folder: self, lock: wait_for_lock("{@top}/") }
}

// Returns every station's committed hours that could clash with this one, including those of a
// station that has since left the group.
pub fn Turn.read_committed(self, near: Hour, gaps: Gaps) -> List<Lineup> {
  claim if succeeds {
    last Turn.list_hours returned hours and every hour in hours {
      if is_in_reach(near, hour, gaps) { has_all_of(hour, result) }
    }
  }

  claim if succeeds {
    every lineup in result {
      any Turn.read_hour(_, _) returned found { found.has(lineup) }
    }
  }

  var lineups = List<Lineup>()
  for hour in @list_hours() {
    if is_in_reach(near, hour, gaps) { lineups += @read_hour(hour) }
  }

  lineups
}

spec fn has_all_of(hour: Hour, lineups: [Lineup]) -> Bool {
  any Turn.read_hour(_, asked) returned found {
    asked == hour and every lineup in found { lineups.has(lineup) }
  }
}

// Returns what this station has committed in the `count` hours before this one, oldest first. A
// playlist that can't be read is left out, so no check of the gaps may go by this.
pub fn Turn.read_history(self, station: Str, until: Hour, count: Size) -> List<Lineup> {
  var lineups = List<Lineup>()
  for back in reverse 1..count + 1 {
    hour = until.earlier_by(back) else continue
    found = @folder.read_playlist(station, hour) catch _ { continue }
    if found is some(playlist) { lineups.push(playlist.lineup) }
  }

  lineups
}

fn Turn.list_hours(self) -> List<Hour> {
  claim if succeeds {
    last names_in(@folder.playlists_folder()) returned names and every name in names {
      if Hour.read(name) is some(hour) { result.has(hour) }
    }
  }

  names_in(@folder.playlists_folder()).filter_map(name => Hour.read(name))
}

// Returns what each station has committed for this hour.
fn Turn.read_hour(self, hour: Hour) -> List<Lineup> {
  claim if succeeds {
    last names_in(@folder.hour_folder(hour)) returned names and every name in names {
      if name.strip_suffix(".json") is some(station) {
        any Folder.read_playlist(_, whose, asked) returned found {
          whose == station
            and asked == hour
            and if found is some(playlist) { result.has(playlist.lineup) }
        }
      }
    }
  }

  claim if succeeds {
    every lineup in result {
      any Folder.read_playlist(_, _, _) returned some(playlist) { playlist.lineup == lineup }
    }
  }

  var lineups = List<Lineup>()
  for file_name in names_in(@folder.hour_folder(hour)) {
    station = file_name.strip_suffix(".json") else continue
    if @folder.read_playlist(station, hour) is some(playlist) { lineups.push(playlist.lineup) }
  }

  lineups
}

// Returns a playlist that's safe to call committed. It's synced first, in case its own session was
// killed just before it did that.
pub fn Turn.find_playlist(self, station: Str, hour: Hour) -> Playlist? {
  claim if succeeds { Folder.read_playlist(_, station, hour) returned result }

  playlist = try @folder.read_playlist(station, hour)
  io.sync_parent(@folder.playlist_path(station, hour))
  playlist
}

pub fn Turn.save_playlist(self, playlist: Playlist) {
  // It goes where `read_hour` looks, by a save that's whole and replaces nothing.
  claim never uses files except [io.make_folders, io.lock, io.save_new, io.remove]
  claim if succeeds {
    any io.save_new(path, contents, _) returned _ {
      path == @folder.playlist_path(playlist.lineup.station, playlist.lineup.hour)
        and contents == json.encode(playlist).bytes
    }
  }

  // It first takes the lock that `Folder.find_playlist` waits for, and no other hour's.
  claim before io.save_new(_, _, _) { io.lock returned _ }
  claim before io.lock(path, _, is_shared) {
    path == @folder.playlist_lock(playlist.lineup.station, playlist.lineup.hour) and not is_shared
  }

  claim before io.remove(path, _) {
    io.save_new(path, _, _) failed io.Error { reason: :other, .. }
  }

  // Each call only syncs the deepest of any folders that a killed run has already made.
  io.make_folders(@folder.playlists_folder())
  io.make_folders(@folder.hour_folder(playlist.lineup.hour))

  // Readers wait for this, so that none sees a file that's then removed.
  lock_path = @folder.playlist_lock(playlist.lineup.station, playlist.lineup.hour)
  io.make_folders(lock_path, durable: false)
  _lock = wait_for_lock(lock_path)

  path = @folder.playlist_path(playlist.lineup.station, playlist.lineup.hour)
  io.save_new(path, json.encode(playlist)) catch e {
    // After a failed sync the file may be there, and yet be lost in a power cut.
    if e.reason is :other { io.remove(path) }
    fail e
  }
}

// A session's place in the folder. The session is alive for as long as it has this lock, which the
// kernel releases however the process ends. So liveness needs no heartbeat, clock or process id.
pub type Seat { pub readonly session: SessionNumber, lock: io.Lock }

// Starts a session that's younger than all the others, and clears away the dead ones.
pub fn Turn.take_seat(self, lineup: Lineup) -> Seat {
  claim if succeeds {
    last Turn.list_sessions returned earlier and every other in earlier { other < result.session }
  }

  // The seat has the lock that `is_alive` tries, and has it alone.
  claim if succeeds {
    any io.lock(path, _, is_shared) returned lock {
      path == @seat_lock(result.session) and not is_shared and identical(lock, result.lock)
    }
  }

  // Its hour is posted where `read_session` looks, so that no other session opens it.
  claim if succeeds {
    any io.save(path, contents, _) returned _ {
      path == @holds_path(result.session) and contents == json.encode(lineup).bytes
    }
  }

  // Only a dead session's folder is cleared away.
  claim before io.remove_tree(path, _) {
    last Turn.is_alive(_, other) returned false and path == @session_folder(other)
  }

  earlier = @list_sessions()
  youngest = earlier.last() else 0
  session = SessionNumber.of(youngest + 1)
    else fail bad_file(@session_folder(youngest), "no session number follows this one")
  io.make_folders(@session_folder(session), durable: false)
  @save_holds(session, lineup)

  // This comes after the save, so that a live session always has a file of holds.
  seat = Seat { session, lock: io.lock(@seat_lock(session), 0s) }

  for other in earlier {
    if @is_alive(other) { continue }

    // Nobody reads what a dead session left, so it does no harm if it can't be removed.
    io.remove_tree(@session_folder(other), durable: false) catch _ {}
  }

  seat
}

pub fn Turn.post_holds(self, seat: Seat, lineup: Lineup) {
  claim before io.save(path, contents, _) {
    path == @holds_path(seat.session) and contents == json.encode(lineup).bytes
  }

  claim if succeeds { io.save returned _ }

  @save_holds(seat.session, lineup)
}

// Returns the holds of the live sessions, oldest first.
pub fn Turn.read_holds(self) -> List<Holds> {
  // A dead session's file is never even read.
  claim before Turn.read_session(_, session) { last Turn.is_alive(_, session) returned true }

  // Every session is there, unless it was found dead.
  claim if succeeds {
    last Turn.list_sessions returned listed and every session in listed {
      Turn.is_alive(_, session) returned false or any holds in result { holds.session == session }
    }
  }

  claim if succeeds {
    every holds in result {
      Turn.is_alive(_, holds.session) returned true
        and Turn.read_session(_, holds.session) returned holds
    }
  }

  var found = List<Holds>()
  for session in @list_sessions() {
    if @is_alive(session) { found.push(@read_session(session)) }
  }

  found
}

fn Turn.is_alive(self, session: SessionNumber) -> Bool {
  claim before io.lock(path, _, _) { path == @seat_lock(session) }
  claim if succeeds {
    if result { io.lock failed io.Error { reason: :busy, .. } } else { io.lock returned _ }
  }

  _probe = io.lock(@seat_lock(session), 0s, shared: true) catch io.Error { reason: :busy, .. } {
    return true
  }

  false
}

fn Turn.read_session(self, session: SessionNumber) -> Holds {
  claim if succeeds {
    result.session == session and any io.read(path, _) returned saved {
      path == @holds_path(session) and any json.decode_saved<Lineup>(source) returned lineup {
        source == saved and lineup == result.lineup
      }
    }
  }

  path = @holds_path(session)
  lineup = json.decode_saved<Lineup>(io.read(path)) catch json.Error(e) {
    fail bad_file(path, "{e}")
  }

  Holds { session, lineup }
}

// A power cut ends every session, so holds needn't be synced.
fn Turn.save_holds(self, session: SessionNumber, lineup: Lineup) {
  io.save(@holds_path(session), json.encode(lineup), durable: false)
}

fn Turn.list_sessions(self) -> List<SessionNumber> {
  claim if succeeds {
    last names_in(@sessions_folder()) returned names
      and every session: SessionNumber { result.has(session) == names.has("{session}") }
  }

  names_in(@sessions_folder()).filter_map(parse_session_number).sorted()
}

fn parse_session_number(name: Text) -> SessionNumber? {
  claim every session: SessionNumber { (result == session) == (name == "{session}") }

  number = try SessionNumber.of(try name.to_int())
  if name == "{number}" { number } else { none }
}

fn Turn.sessions_folder(self) -> Path { "{@folder.top}/sessions" }
fn Turn.session_folder(self, session: SessionNumber) -> Path { "{@sessions_folder()}/{session}" }
fn Turn.seat_lock(self, session: SessionNumber) -> Path { "{@session_folder(session)}/" }
fn Turn.holds_path(self, session: SessionNumber) -> Path { "{@session_folder(session)}/holds.json" }

// Leaves out hidden names, such as those of saves that a crash cut short.
fn names_in(folder: Path) -> List<Text> {
  // Only a missing folder passes for an empty one.
  claim if succeeds {
    (io.list_names(folder) failed io.Error { reason: :missing, .. } and result.is_empty())
      or (last io.list_names(folder) returned names
        and result == names.filter(name => not name.starts_with(".")))
  }

  names = io.list_names(folder) catch io.Error { reason: :missing, .. } { [] }
  names.filter(name => not name.starts_with("."))
}
