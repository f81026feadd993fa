// Invisible marks, put anywhere in titles and names, change nothing that the gaps go by.
import random
import ./duets { Duet }
import ./library { Library }
import ./saved_credits { read_back }
import ./songs { Name, Song }

const marks: [Str] = [
  "\u{ad}",
  "\u{34f}",
  "\u{200b}",
  "\u{200e}",
  "\u{202b}",
  "\u{3164}",
  "\u{e0001}",
]

// Puts marks in a few places, or in nearly all of them.
fn with_marks(text: Str, edit rng: random.Rng) -> Text {
  odds = [2, 3, 10][rng.below(3)]
  var marked = "", rest = text
  loop {
    while rng.below(odds) == 0 { marked += marks[rng.below(marks.size)] }
    marked.push_char(rest.next_char() else return marked)
  }
}

const pieces: [Str] = [
  "(",
  ")",
  "[",
  "]",
  ",",
  ";",
  "/",
  "-",
  " - ",
  " ",
  " ",
  "\u{a0}",
  "ft.",
  " feat. ",
  "Featuring",
  "(ft. ",
  "(ft. Cy)",
  "Ada",
  "Bo",
  "\u{3b1}\u{345}\u{301}",
]

fn jumble(edit rng: random.Rng) -> Text {
  List.filled_by(rng.below(8), _ => pieces[rng.below(pieces.size)]).join("")
}

// The title and the artists, as they're matched.
fn keys(song: Song) -> List<Text> { ([song.title] + song.artists).map(name => name.match_key) }

// Returns the row's keys, or why it's refused.
fn read_row(title: Str, artists: Str) -> List<Text> {
  library = Library.parse("id,title,artists,length\na,\"{title}\",\"{artists}\",3:00\n") catch e {
    return [e.reason]
  }

  keys(library.songs[0])
}

fn read_saved(title: Str, artists: [Text]) -> List<Text> {
  keys(read_back(Song { id: "a", title: Name(title), artists: artists.map(Name.new), seconds: 1 }))
}

test "marks don't change a duet, however it's credited" (duet: Duet, seed: u64) {
  var rng = random.new(seed)
  title = with_marks(duet.title_column(), edit rng)
  artists = with_marks(duet.artists_column(), edit rng)
  expect read_row(title, artists) == keys(duet.song())
}

test "marks don't change how any row is read, or why it's refused" (seed: u64) {
  var rng = random.new(seed)
  for _ in 0..50 {
    (title, artists) = if rng.below(2) == 0 {
      (jumble(edit rng), "Di")
    } else {
      ("Two", jumble(edit rng))
    }

    (marked_title, marked_artists) = (with_marks(title, edit rng), with_marks(artists, edit rng))
    expect read_row(marked_title, marked_artists) == read_row(title, artists)
  }
}

test "marks don't change what any saved song blocks" (seed: u64) {
  var rng = random.new(seed)
  for _ in 0..50 {
    title = jumble(edit rng)
    artists = List.filled_by(1 + rng.below(3), _ => jumble(edit rng))
    marked_title = with_marks(title, edit rng)
    marked_artists = artists.map(artist => with_marks(artist, edit rng))
    expect read_saved(marked_title, marked_artists) == read_saved(title, artists)
  }
}

test "a mark beyond the space at a saved name's end doesn't change how it's mended" {
  (lead, plain) =
    each(("\u{200e} - -", "- -"), ("Ada [UK \u{200e}", "Ada [UK"), ("Ada, \u{200e}", "Ada,"))
  guest: Text = each("Bo", "Bo]")
  expect read_saved("Two", [lead, guest]) == read_saved("Two", [plain, guest])
}
