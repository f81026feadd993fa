// Finds the artists that a song's title and its column of artists name.
import unicode
import ./songs { Name, Song }

// The title and any of the artists may be blank.
pub data Credits { title: Name, artists: List<Name>, has_unclosed_credit: Bool }

pub fn Credits.parse(title: Str, artists: Str) -> Credits {
  in_title = split(title, :title)
  in_artists = split(artists, :artists)

  var names = in_artists.parts.map(part => artist_name(part))
  for part in in_title.parts[1..] { add_unlisted(edit names, artist_name(part)) }

  Credits {
    title: Name(unicode.trim(in_title.parts[0])),
    artists: names,
    has_unclosed_credit: not in_title.open.is_empty() or not in_artists.open.is_empty(),
  }
}

// A saved song may have credits left in its title or its names. This adds their guests to its
// artists. The saved names stay too, since one such as "Ada," may be an artist's whole name.
pub fn find_guests(edit saved: Song) {
  claim saved.id == old saved.id and saved.seconds == old saved.seconds
  claim every artist in old saved.artists { saved.artists.has(artist) }

  // Each command reads every nearby song while the others wait, and few of those have a credit.
  if may_hold_credit(saved.title) or saved.artists.any(may_hold_credit) {
    found = Credits.parse(saved.title.as_typed(), artists_column(saved.artists))
    saved.title = found.title
    add_guests(edit saved.artists, found.artists + mend_brackets(found.artists))
  } else if saved.artists.size > 1 {
    add_guests(edit saved.artists, mend_brackets(saved.artists))
  }
}

fn add_guests(edit artists: List<Name>, guests: [Name]) {
  for guest in guests {
    if not guest.is_blank() { add_unlisted(edit artists, guest) }
  }
}

// "Ada (UK feat. Bo)" is split into "Ada (UK" and "Bo)". For each pair of brackets that's parted
// like that, this returns the names that were meant: "Ada (UK)" and "Bo".
fn mend_brackets(names: [Name]) -> List<Name> {
  var mended = List<Name>(), open = List<(Bracket, Size)>()
  for index, name in names {
    typed = name.as_typed()
    for (at, char) in unicode.char_indices(typed) {
      if Bracket.all.first_where(kind => char == kind.opener) is some(opened) {
        open.push((opened, index))
      } else if open.last() is some((bracket, host)) and char == bracket.closer {
        if host != index {
          mended.push(artist_name(names[host].as_typed() + typed[at..]))
          mended.push(artist_name(typed[..at]))
        }

        _ = open.pop()
      }
    }
  }

  mended
}

fn may_hold_credit(saved: Name) -> Bool {
  for (at, _) in unicode.char_indices(saved.as_typed()) {
    if strip_marker(saved.as_typed()[at..]) is not none { return true }
  }

  may_have_lost_marker(saved)
}

// For instance, "Ada," and "Bo" were saved for "Ada, feat. Bo".
fn may_have_lost_marker(saved: Name) -> Bool {
  last_char(saved.as_typed()) is some(',' | '(' | '[')
}

// The names are read together, since one credit may be spread over several of them.
fn artists_column(saved: [Name]) -> Text {
  var column = ""
  for index, name in saved {
    if index > 0 {
      column += if may_have_lost_marker(saved[index - 1]) { " feat. " } else { "; " }
    }

    column += name.as_typed()
  }

  column
}

fn artist_name(part: Str) -> Name { Name(unicode.trim(part).words().list().join(" ")) }

fn add_unlisted(edit artists: List<Name>, artist: Name) {
  if not artists.any(listed => listed.match_key == artist.match_key) { artists.push(artist) }
}

type Column = title | artists

table Bracket | opener: Char | closer: Char {
  round       | '('          | ')'
  square      | '['          | ']'
}

// A credit whose closing bracket is still to come. The text after it goes on with the part `host`.
// `depth` counts the other brackets of its kind that are open inside it.
data OpenCredit { bracket: Bracket, host: Size, depth: Size = 0 }

// A column, as far as it's been read. Each part is an artist, apart from the first of a title's.
type Splitter {
  column: Column,
  parts: List<Text> = [""],
  current: Size = 0,
  open: List<OpenCredit> = [],
}

fn split(text: Str, column: Column) -> Splitter {
  var splitter = Splitter { column }, rest = text
  loop {
    is_after_semicolon = text[..text.size - rest.size].ends_with(";")
    if strip_marker(rest) is some(guests)
        and not is_after_semicolon
        and splitter.begin_credit(guests) {
      rest = guests
    } else {
      char = rest.next_char() else return splitter
      splitter.read_char(char, rest)
    }
  }
}

fn strip_marker(text: Str) -> Str? {
  if text.get(0) is not some('f' | 'F') { return none }
  for marker in ["feat.", "ft.", "featuring"] {
    if not text.first_bytes(marker.size).equals_no_case_ascii(marker) { continue }
    rest = text[marker.size..]
    is_in_longer_word = not marker.ends_with(".")
      and first_char(rest) is some(next)
      and not (next.is_space() or is_closing_mark(next))
    if not is_in_longer_word { return rest }
  }

  none
}

// Starts the credit that a marker introduces. Returns false if it's part of a name or a title, as
// in "Loft." and "Ada (6 ft.)".
fn Splitter.begin_credit(edit self, guests: Str) -> Bool {
  (before, spaces) = unicode.split_suffix_where(@parts[@current], char => char.is_space())
  previous = last_char(before)
  if Bracket.all.first_where(kind => previous == kind.opener) is some(bracket) {
    @parts[@current].truncate(before.size - 1)
    @open_credit(bracket)
  } else {
    starts_word = previous is none or previous == ',' or not spaces.is_empty()
    ends_name = first_char(guests) is some(next) and is_closing_mark(next)
    if not @is_among_artists() or not starts_word or ends_name { return false }
    @drop_comma()
  }

  @begin_part()
  true
}

// "&" and "," don't separate artists, since they're part of many bands' names.
fn Splitter.read_char(edit self, char: Char, rest: Str) {
  if char == ';' and @is_among_artists() { return @begin_part() }
  if edit @open.last() is some(credit) {
    if char == credit.bracket.opener { credit.depth += 1 }
    if char == credit.bracket.closer {
      if credit.depth == 0 { return @close_credit(rest) }
      credit.depth -= 1
    }
  }

  @parts[@current].push_char(char)
}

fn Splitter.open_credit(edit self, bracket: Bracket) {
  // The bracket was read before its marker, and so was counted as an ordinary one.
  if edit @open.last() is some(outer) and outer.bracket == bracket { outer.depth -= 1 }
  if @is_among_artists() { @drop_comma() }
  @open.push(OpenCredit { bracket, host: @current })
}

// The space before a credit goes with it, unless that would run two words together.
fn Splitter.close_credit(edit self, rest: Str) {
  credit = @open.pop() else panic("a credit is open")
  @current = credit.host
  is_before_word = first_char(rest) is some(next)
    and (unicode.is_letter(next) or unicode.is_digit(next) or next is '(' | '[')
  if not is_before_word { @parts[@current].truncate(trim_end(@parts[@current]).size) }
}

fn Splitter.is_among_artists(self) -> Bool { @column is :artists or not @open.is_empty() }

fn Splitter.begin_part(edit self) {
  @current = @parts.size
  @parts.push("")
}

fn Splitter.drop_comma(edit self) {
  name = trim_end(@parts[@current]).strip_suffix(",") else return
  @parts[@current].truncate(name.size)
}

fn is_closing_mark(char: Char) -> Bool { char is ')' | ']' | ',' | ';' }

fn trim_end(text: Str) -> Str { unicode.split_suffix_where(text, char => char.is_space()).0 }

fn first_char(text: Str) -> Char? {
  var rest = text
  rest.next_char()
}

fn last_char(text: Str) -> Char? {
  var rest = text
  rest.next_back()
}
