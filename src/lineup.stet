// One station's tracks for one hour.
import json { Json }
import ./hours { Hour, Second }
import ./library { Library }
import ./plays { Play }
import ./saved_credits
import ./songs { Song }

pub type Lineup {
  pub readonly station: Text,
  pub readonly hour: Hour,
  pub readonly plays: List<Play> = [],
}
  // Tracks run back to back from the top of the hour, and only its end cuts one short.
  claim every i, play in @plays {
    play.start == (if i == 0 { @hour.start() } else { @plays[i - 1].end })
      and play.end == min(play.start + play.song.seconds, @hour.end())
      and play.start >= @hour.start()
  }

pub Lineup is Json

// Lays the songs out in order. Those that would start after the hour has ended are left out.
pub fn Lineup.new(station: Str, hour: Hour, songs: [Song] = []) -> Lineup {
  claim result.station == station and result.hour == hour
  claim result.lays_out(songs)

  var lineup = Lineup { station, hour }
  for song in songs {
    if lineup.is_full() { break }
    lineup.push(song)
  }

  lineup
}

// Whether the hour has just these songs, in order, or else as many of them as fill it.
pub spec fn Lineup.lays_out(self, songs: [Song]) -> Bool {
  (@plays.size == songs.size or (@plays.size < songs.size and @is_full()))
    and every i, play in @plays { play.song == songs[i] }
}

// When the music runs out.
pub fn Lineup.end(self) -> Second { @plays.last()?.end else @hour.start() }

pub fn Lineup.seconds_left(self) -> Int { @hour.end() - @end() }
pub fn Lineup.is_full(self) -> Bool { @end() >= @hour.end() }
pub fn Lineup.songs(self) -> List<Song> { @plays.map(play => play.song) }

pub fn Lineup.has_at(self, position: Size, song: Song) -> Bool {
  position < @plays.size and @plays[position].song == song
}

// Whether this is the hour that was saved, with each track in its place and none of its artists
// lost.
pub spec fn Lineup.preserves(self, saved: Lineup) -> Bool {
  @station == saved.station
    and @hour == saved.hour
    and @plays.size == saved.plays.size
    and every i, play in saved.plays {
      @plays[i].start == play.start
        and @plays[i].end == play.end
        and @plays[i].song.id == play.song.id
        and every artist in play.song.artists { @plays[i].song.artists.has(artist) }
    }
}

pub spec fn Lineup.has_one_reading(self) -> Bool {
  every play in @plays { saved_credits.has_one_reading(play.song) }
}

// Counts any guests that were saved in a title or a name among their songs' artists.
pub fn Lineup.find_guests(edit self) {
  claim @preserves(old self)
  claim if (old self).has_one_reading() { self == old self }

  for edit play in @plays { saved_credits.find_guests(edit play.song) }
}

pub fn Lineup.with_guests(self) -> Lineup {
  claim if @has_one_reading() { result == self }

  var heard = copy self
  heard.find_guests()
  heard
}

// The hour as it reads back from a file.
pub fn Lineup.without_categories(self) -> Lineup {
  var saved = copy self
  for edit play in saved.plays { play.song.categories = [] }
  saved
}

// A saved hour, with the categories that the library has for its ids now.
pub fn Lineup.with_categories(self, library: Library) -> Lineup {
  claim result.hour == @hour and result.repeats(self)
  claim every play in result.plays {
    if library.songs.any(row => row.id == play.song.id) {
      any row in library.songs {
        row.id == play.song.id and row.categories == play.song.categories
      }
    } else {
      play.song.categories.is_empty()
    }
  }

  var tagged = copy self
  for edit play in tagged.plays {
    play.song.categories = library.find(play.song.id)?.categories else []
  }

  tagged
}

// Whether this hour has just the original's tracks, in order and at the same times past the hour.
// Categories aren't saved, so they may differ.
pub spec fn Lineup.repeats(self, original: Lineup) -> Bool {
  @station == original.station
    and @plays.size == original.plays.size
    and every i, play in original.plays {
      @plays[i].song == Song { ..play.song, categories: @plays[i].song.categories }
        and @plays[i].start - @hour.start() == play.start - original.hour.start()
        and @plays[i].end - @hour.start() == play.end - original.hour.start()
    }
}

pub fn Lineup.moved_to(self, hour: Hour) -> Lineup {
  claim result.hour == hour and result.repeats(self)

  shift = hour.start() - @hour.start()
  plays = @plays.map(play => Play { ..play, start: play.start + shift, end: play.end + shift })
  Lineup { station: @station, hour, plays }
}

// How this song would be played if it came next.
pub fn Lineup.next_play(self, song: Song) -> Play {
  require not @is_full()

  Play { song, start: @end(), end: min(@end() + song.seconds, @hour.end()) }
}

pub fn Lineup.push(edit self, song: Song) {
  require not @is_full()

  @plays.push(@next_play(song))
}

// Keeps at most the first `count` tracks.
pub fn Lineup.truncate(edit self, count: Size) { @plays.truncate(count) }

pub proof fn tracks_are_in_order(lineup: Lineup, earlier: Int, later: Int) {
  require 0 <= earlier < later < lineup.plays.size
  claim lineup.plays[earlier].end <= lineup.plays[later].start

  if earlier + 1 < later { tracks_are_in_order(lineup, earlier, later - 1) }
}

// What "full" means to a listener: something is on the air at every second of the hour.
pub proof fn a_full_hour_has_no_silence(lineup: Lineup, second: Second) {
  require lineup.is_full() and lineup.hour.start() <= second < lineup.hour.start() + 3600
  claim any play in lineup.plays { play.start <= second < play.end }

  // It's the first track that hasn't ended yet.
  prove lineup.plays.find_where(play => second < play.end) is some(at)
    and lineup.plays[at].start <= second
}
