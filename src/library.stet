// The music library, which is a CSV file with the columns id, title, artists and length.
import csv
import unicode
import ./songs { Length, Name, Song }

pub type Library { pub readonly songs: List<Song> }

pub data BadLibrary { reason: Text }

data Row is csv.Csv { id: Text, title: Text, artists: Text, length: Text }

table Mistake | message: Str {
  bad_id      | "the id has to be one word"
  repeated_id | "an earlier line has the same id"
  no_title    | "the title is blank"
  no_artist   | "an artist's name is blank"
  bad_length  | "the length has to be minutes and seconds, such as 3:45"
}

pub fn Library.parse(text: Str) -> Library {
  var songs = List<Song>(), ids = Set<Text>()
  var reader = csv.named_reader(text, ',') catch e { fail BadLibrary { reason: "{e}" } }
  while reader.next() catch e { fail BadLibrary { reason: "{e}" } } {
    row = reader.decode<Row>() catch e { fail BadLibrary { reason: "{e}" } }
    song = parse_song(row, ids) catch mistake {
      fail BadLibrary { reason: "line {reader.line}: {mistake.message}" }
    }

    ids.add(song.id)
    songs.push(song)
  }

  Library { songs }
}

pub fn Library.find(self, id: Str) -> read Song? { @songs.first_where(song => song.id == id) }

fn parse_song(row: Row, used_ids: Set<Text>) -> Song {
  id = unicode.trim(row.id)
  if id.words().count() != 1 { fail Mistake.bad_id }
  if used_ids.has(id) { fail Mistake.repeated_id }

  var artists = List<Name>()
  for artist in split_credit(row.artists) {
    artists.push(parse_name(artist) else fail Mistake.no_artist)
  }

  title = parse_name(row.title) else fail Mistake.no_title
  seconds = parse_length(row.length.trim()) else fail Mistake.bad_length
  Song { id, title, artists, seconds }
}

// "&" and "," don't separate artists, since they're part of many bands' names.
fn split_credit(credit: Str) -> List<Text> {
  words: List<Str> = credit.words().map(word => {
    if word.lower_ascii() is "feat." | "ft." | "featuring" { ";" } else { word }
  })

  words.join(" ").split(';').map(name => "{name}")
}

fn parse_name(text: Str) -> Name? {
  trimmed = unicode.trim(text)
  if trimmed.is_empty() { none } else { Name(trimmed) }
}

fn parse_length(text: Str) -> Length? {
  (minute_digits, some(second_digits)) = text.cut(':') else return none
  minutes = try u32.of(try minute_digits.parse_digits(10))
  seconds = try second_digits.parse_digits(10)
  if second_digits.size != 2 or seconds >= 60 { return none }
  Length.of(Int(minutes) * 60 + Int(seconds))
}
