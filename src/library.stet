// The music library, which is a CSV file with the columns id, title, artists and length, and
// perhaps categories.
import csv
import unicode
import ./credits { Credits }
import ./saved_credits { has_one_reading, is_ambiguous }
import ./songs { Length, Name, Song }

// `source` is the text that the songs were parsed from.
pub type Library { pub readonly songs: List<Song>, pub readonly source: Text }
  claim every song in @songs { has_one_reading(song) }

pub data BadLibrary { reason: Text }

data Row is csv.Csv { id: Text, title: Text, artists: Text, length: Text, categories: Text = "" }

table Mistake | message: Str {
  bad_id      | "the id has to be one word"
  repeated_id | "an earlier line has the same id"
  no_title    | "the title is blank"
  no_artist   | "an artist's name is blank"
  unclosed    | "a guest credit's bracket is never closed"
  ambiguous   | "the title and artists can be read in two ways"
  bad_length  | "the length has to be minutes and seconds, such as 3:45"
}

pub fn Library.parse(text: Str) -> Library {
  claim if succeeds { result.source == text }

  var songs = List<Song>(), ids = Set<Text>()
  options = csv.RecordOptions { allow_missing: ["categories"] }
  var reader = csv.named_reader(text, ',') catch e { fail BadLibrary { reason: "{e}" } }
  while reader.next() catch e { fail BadLibrary { reason: "{e}" } } {
    row = reader.decode<Row>(options) catch e { fail BadLibrary { reason: "{e}" } }
    song = parse_song(row, ids) catch mistake {
      fail BadLibrary { reason: "line {reader.line}: {mistake.message}" }
    }

    ids.add(song.id)
    songs.push(song)
  }

  Library { songs, source: text }
}

pub fn Library.find(self, id: Str) -> read Song? { @songs.first_where(song => song.id == id) }

fn parse_song(row: Row, used_ids: Set<Text>) -> Song {
  id = unicode.trim(row.id)
  if id.words().count() != 1 { fail Mistake.bad_id }
  if used_ids.has(id) { fail Mistake.repeated_id }

  Credits { title, artists, has_unclosed_credit } = Credits.parse(row.title, row.artists)
  if has_unclosed_credit { fail Mistake.unclosed }
  if artists.any(artist => artist.is_blank()) { fail Mistake.no_artist }
  if title.is_blank() { fail Mistake.no_title }

  seconds = parse_length(row.length.trim()) else fail Mistake.bad_length
  song = Song { id, title, artists, seconds, categories: parse_categories(row.categories) }
  if is_ambiguous(song) { fail Mistake.ambiguous }
  song
}

fn parse_categories(column: Str) -> List<Name> {
  var categories = List<Name>()
  for part in column.split(';') {
    category = Name(unicode.trim(part))
    if not category.is_blank() { categories.push(category) }
  }

  categories
}

fn parse_length(text: Str) -> Length? {
  (minute_digits, some(second_digits)) = text.cut(':') else return none
  minutes = try u32.of(try minute_digits.parse_digits(10))
  seconds = try second_digits.parse_digits(10)
  if second_digits.size != 2 or seconds >= 60 { return none }
  Length.of(Int(minutes) * 60 + Int(seconds))
}
