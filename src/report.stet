// What the schedulers read. Each function returns whole lines.
import csv
import time
import unicode
import ./board { Block, Board, Holds, Standing }
import ./clocks { HourClock, Misfit }
import ./edits { Refusal }
import ./filling { Stuck }
import ./folder { Playlist }
import ./hours { Hour, Second, show_length }
import ./lineup { Lineup }
import ./plays { Play }
import ./session { Problem }
import ./songs { Name, Song }

// Titles and names come from other people's files, and mustn't be able to control the terminal. A
// line is a table of one cell, so that it shows them just as the lists of songs and tracks do.
pub fn line(text: Str) -> Text { unicode.format_table([[text]], []) }

pub fn station_hour(lineup: Lineup) -> Text { "{lineup.station} {lineup.hour}" }

pub fn library(songs: [Song]) -> Text {
  rows: List<List<Text>> = songs.map(song => {
    var row: List<Text> = [song.id, show_length(song.seconds), "{song.title}", song.credit()]
    if not song.categories.is_empty() {
      row.push("[{song.categories.map(category => "{category}").join("; ")}]")
    }

    row
  })

  unicode.format_table(rows, [:left, :right])
}

fn tracks(lineup: Lineup, clock: HourClock? = none) -> Text {
  var rows = List<List<Text>>()
  for index, play in lineup.plays {
    start = lineup.hour.show_time(play.start)
    length = show_length(play.end - play.start)
    var row: List<Text> = [
      "{index + 1}",
      start,
      length,
      play.song.id,
      "{play.song.title}",
      play.song.credit(),
    ]
    if clock is some(format) { row.push("[{format.slot(index)}]") }
    if play.end - play.start < play.song.seconds {
      row.push("(faded from {show_length(play.song.seconds)})")
    }

    rows.push(row)
  }

  unicode.format_table(rows, [:right, :left, :right])
}

// An hour that's being worked on, and how it stands with the rest of the group.
pub fn draft(lineup: Lineup, board: Board) -> Text {
  overridden = lineup.plays.filter_map(play => board.find_younger_hold(play))
  var text = tracks(lineup, board.clock)
    + misfits("These don't fit the clock:", board.misfits(lineup), lineup.hour)
    + blocks("These can't stay:", board.objections(lineup), lineup.hour)
    + blocks("These override younger sessions' holds:", overridden, lineup.hour)
  if not lineup.is_full() {
    text += line("{show_length(lineup.seconds_left())} is still empty.")
  }

  text
}

// Lists the other hours' choices that keep a song out of any part of this one, or would give way to
// it.
pub fn rivals(song: Song, hour: Hour, board: Board) -> Text {
  all_hour = Play { song, start: hour.start(), end: hour.end() }
  found = board.all_clashes(all_hour)
  if found.is_empty() { return line("No other hour's choice blocks {song}.") }

  var text = line("{song}:")
  for block in found {
    gap = board.gaps.between(block.wanted.song, block.rival.song)
    from = hour.show_time(max(block.rival.start - gap, hour.start()))
    until = hour.show_time(min(block.rival.end + gap, hour.end()))
    effect = if block.standing is :younger_hold(_) { "yours to take" } else { "ruled out" }
    text += line("  {effect} {from}-{until}: {cause(block, hour)}")
  }

  text
}

pub fn playlist(take committed: Playlist) -> Text {
  for edit reason in committed.blocked { narrow_to_same_quotes(edit reason) }

  var text = line("{station_hour(committed.lineup)}, committed")
    + tracks(committed.lineup)
    + blocks("Passed over:", committed.blocked, committed.lineup.hour)

  // A playlist never changes, so it outlives any hold that it names.
  if committed.blocked.any(block => block.standing is :older_hold(_) | :younger_hold(_)) {
    text += line("A hold is provisional, so its station may have chosen another song since.")
  }

  text
}

// A saved reason names the artists that matched at its commit, when a quote or a dash may still
// have told two names apart. So its rival keeps only those that match in that way too, if any do.
fn narrow_to_same_quotes(edit reason: Block) {
  if reason.rival.song.artists.size < 2 { return }

  alike = shared_artists(reason.rival.song, reason.wanted.song)
    .filter(ours => reason.wanted.song.artists.any(theirs => ours.matches_with_same_quotes(theirs)))
  if not alike.is_empty() { reason.rival.song.artists = alike }
}

// For a playout system.
pub fn playlist_csv(lineup: Lineup) -> Text {
  var out = csv.Writer.for_programs(',', line_ending: :lf)
  out.write_row(["station", "start", "end", "id", "title", "artists"])
  for play in lineup.plays {
    out.write_row([
      lineup.station,
      timestamp(play.start),
      timestamp(play.end),
      play.song.id,
      "{play.song.title}",
      play.song.credit(),
    ])
  }

  out.take_text()
}

fn timestamp(at: Second) -> Text { "{time.Timestamp.of(Moment.from_seconds(at))}" }

pub fn sessions(live: [Holds]) -> Text {
  if live.is_empty() { return line("No session is open.") }
  live
    .map(
      holds => line("{station_hour(holds.lineup)}, session {holds.session}") + tracks(holds.lineup)
    )
    .join("")
}

// Returns nothing, not even the heading, if there are no blocks.
fn blocks(heading: Str, found: [Block], hour: Hour) -> Text {
  if found.is_empty() { return "" }

  var text = line(heading)
  for block in found {
    start = hour.show_time(block.wanted.start)
    text += line("  {block.wanted.song} at {start}: {cause(block, hour)}")
  }

  text
}

// Returns nothing, not even the heading, if every track fits.
fn misfits(heading: Str, found: [Misfit], hour: Hour) -> Text {
  if found.is_empty() { return "" }

  var text = line(heading)
  for misfit in found {
    start = hour.show_time(misfit.play.start)
    text += line("  {misfit.play.song} at {start}: track {misfit.position + 1} needs {misfit.slot}")
  }

  text
}

// Says which station's choice it was, as in "pop plays it at 09:00:00-09:04:00 (committed)".
fn cause(block: Block, hour: Hour) -> Text {
  rival = block.rival.song
  choice = match block.rule {
    :song_gap => if rival.id == block.wanted.song.id { "it" } else { "it as {rival.id}" }
    :artist_gap => {
      names = shared_artists(rival, block.wanted.song).map(name => "{name}").join(" and ")
      "{names} in {rival.id} \"{rival.title}\""
    }
  }

  "{block.station} plays {choice} at {span(block.rival, hour)} ({standing(block.standing)})"
}

fn shared_artists(a: Song, b: Song) -> List<Name> {
  a.artists.filter(ours => b.artists.any(theirs => ours.match_key == theirs.match_key))
}

fn span(play: Play, hour: Hour) -> Text {
  "{hour.show_time(play.start)}-{hour.show_time(play.end)}"
}

fn standing(of: Standing) -> Text {
  match of {
    :committed => "committed"
    :older_hold(session) => "held by older session {session}"
    :own_hour => "in this hour"
    :younger_hold(session) => "held by younger session {session}"
  }
}

pub fn stuck(dead_end: Stuck, hour: Hour) -> Text {
  wanted = if dead_end.slot is some(category) { "{category} song" } else { "song in the library" }
  line("no {wanted} was free at {hour.show_time(dead_end.at)}")
    + blocks("For example:", dead_end.examples, hour)
}

pub fn problem(what: Problem, hour: Hour) -> Text {
  match what {
    :unknown_station => line("group.json has no such station")
    :already_committed => line("the hour is already committed")
    :already_open(session) => line("session {session} is working on the hour")
    :holds_are_gone => line("this session's holds were removed from the folder, so start another")
    :not_full(seconds_left) => line("{show_length(seconds_left)} of the hour is still empty")
    :misfit(found) => refusal(:misfit(found), hour)
    :would_clash(found) => refusal(:blocked(found), hour)
    :tracks_lost(lost) => blocks("these tracks have to change first:", lost, hour)
  }
}

pub fn refusal(why: Refusal, hour: Hour) -> Text {
  match why {
    :hour_is_full => line("the hour is full")
    :no_such_track => line("the hour has no such track")
    :misfit(found) => misfits("these tracks don't fit the clock:", found, hour)
    :blocked(found) => blocks("these tracks would clash:", found, hour)
  }
}
