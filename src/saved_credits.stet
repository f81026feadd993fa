// Recovers the guests that earlier releases left in the titles and names of the hours they saved.
// A name was saved with no space at either end, unless an invisible mark lay beyond that space.
import unicode
import ./credits {
  Bracket, Credits, Grammar, add_unlisted, artist_name, has_marker, is_between_words, parse_by,
  strip_separator,
}
import ./marks { drop_outer_spaces, drop_trailing_spaces, last_visible, split_last_visible }
import ./songs { Name, Song, is_dash }

// An earlier release took no slash, semicolon, dash or closing bracket for the start of a credit,
// and split "Ada (UK; Bo)" into "Ada (UK" and "Bo)". A saved hour still blocks everyone that it
// found.
type Earlier {}

Earlier is Grammar {
  fn starts_word(self, part: Str, lead_in: Str) -> Bool {
    is_between_words(part) and last_visible(lead_in) != ';'
  }

  fn without_separator(self, part: Str) -> Str {
    if split_last_visible(drop_trailing_spaces(part)) is some((name, ',')) { name } else { part }
  }

  fn part_after_bracket(self, _host: Size, current: Size) -> Size { current }
}

// A saved song may have credits left in its title or its names. This adds their guests to its
// artists. The saved names stay too, since one such as "Ada," may be an artist's whole name.
pub fn find_guests(edit saved: Song) {
  claim saved.id == old saved.id and saved.seconds == old saved.seconds
  claim every artist in old saved.artists { saved.artists.has(artist) }
  claim if not may_hold_credit(old saved) and mend_brackets(old saved.artists).is_empty() {
    saved == old saved
  }

  // Each command reads every nearby song while the others wait, and few of those have a credit.
  if may_hold_credit(saved) {
    (title, column) = (saved.title.as_typed(), artists_column(saved.artists))
    (earlier, today) = (parse_by(Earlier {}, title, column), Credits.parse(title, column))
    saved.title = today.title
    add_guests(edit saved.artists, earlier.artists + mend_brackets(earlier.artists))
    add_guests(edit saved.artists, today.artists + mend_brackets(today.artists))
  } else {
    add_guests(edit saved.artists, mend_brackets(saved.artists))
  }
}

// The song as other sessions will read it once it's saved.
pub fn read_back(take song: Song) -> Song {
  find_guests(edit song)
  song
}

// A song by "Ada," and "Bo" has two, for instance, since that's how "Ada, feat. Bo" was once saved.
pub spec fn has_one_reading(song: Song) -> Bool {
  if read_back(song) returns saved { saved == song }
}

pub fn is_ambiguous(song: Song) -> Bool {
  claim result != has_one_reading(song)

  // The first test saves copying most of the library.
  (may_hold_credit(song) or not mend_brackets(song.artists).is_empty()) and read_back(song) != song
}

fn add_guests(edit artists: List<Name>, guests: [Name]) {
  for guest in guests {
    if not guest.is_blank() { add_unlisted(edit artists, guest) }
  }
}

// "Ada (UK feat. Bo)" was saved as "Ada (UK" and "Bo)". For each pair of brackets that's parted
// like that, this returns the names that were meant: "Ada (UK)" and "Bo".
fn mend_brackets(names: [Name]) -> List<Name> {
  if names.size < 2 { return [] }

  var mended = List<Name>(), open = List<(Bracket, Size)>()
  for index, name in names {
    typed = name.as_typed()
    for (at, char) in unicode.char_indices(typed) {
      if Bracket.all.first_where(kind => char == kind.opener) is some(opened) {
        open.push((opened, index))
      } else if open.last() is some((bracket, host)) and char == bracket.closer {
        if host != index {
          mended.push(artist_name(drop_outer_spaces(names[host].as_typed()) + typed[at..]))
          mended.push(artist_name(typed[..at]))
        }

        _ = open.pop()
      }
    }
  }

  mended
}

fn may_hold_credit(saved: Song) -> Bool {
  has_marker(saved.title.as_typed())
    or saved.artists.any(name => has_marker(name.as_typed()) or may_have_lost_marker(name))
}

// For instance, "Ada," and "Bo" were saved for "Ada, feat. Bo". The space after a dash was lost
// too.
fn may_have_lost_marker(saved: Name) -> Bool {
  name = drop_outer_spaces(saved.as_typed())
  last = last_visible(name) else return false
  last is ',' | '/' | '(' | '[' or (is_dash(last) and strip_separator("{name} ") is not none)
}

// The names are read together, since one credit may be spread over several of them.
fn artists_column(saved: [Name]) -> Text {
  var column = ""
  for index, name in saved {
    if index > 0 {
      column += if may_have_lost_marker(saved[index - 1]) { " feat. " } else { "; " }
    }

    column += drop_outer_spaces(name.as_typed())
  }

  column
}
