// Finds the artists that a song's title and its column of artists name. An invisible mark may be
// anywhere, so text is inspected through marks.stet, which looks past those.
import unicode
import ./marks {
  drop_trailing_spaces, ends_with_space, first_visible, keep_one_leading_space, last_visible,
  split_last_visible, strip_word,
}
import ./songs { Name, is_dash }

// The title and any of the artists may be blank.
pub data Credits { title: Name, artists: List<Name>, has_unclosed_credit: Bool }

pub fn Credits.parse(title: Str, artists: Str) -> Credits { parse_by(Today {}, title, artists) }

// What the punctuation around a credit means. saved_credits.stet has an earlier release's answers.
pub trait Grammar {
  // Whether a marker begins a word. `part` is the name before it, and `lead_in` is all of the
  // column before it.
  starts_word(self, part: Str, lead_in: Str) -> Bool

  // Returns a name without the punctuation between it and the credit that follows it.
  without_separator(self, part: Str) -> Str

  // Which part goes on after a bracket that opened in `host` and closed in `current`.
  part_after_bracket(self, host: Size, current: Size) -> Size
}

type Today {}

Today is Grammar {
  fn starts_word(self, part: Str, lead_in: Str) -> Bool {
    is_between_words(part) or last_visible(lead_in) is some(')' | ']' | '/')
  }

  fn without_separator(self, part: Str) -> Str {
    var name = part
    while strip_separator(name) is some(shorter) { name = shorter }
    name
  }

  // A bracket ends any guests that began within it, and goes on with the name that opened it.
  fn part_after_bracket(self, host: Size, _current: Size) -> Size { host }
}

pub fn parse_by<G: Grammar + Plain>(grammar: G, title: Str, artists: Str) -> Credits {
  in_title = split(title, :title, grammar)
  in_artists = split(artists, :artists, grammar)

  var names = in_artists.artists()
  for guest in in_title.artists() { add_unlisted(edit names, guest) }

  Credits {
    title: Name(unicode.trim(in_title.parts[0])),
    artists: names,
    has_unclosed_credit: not in_title.open.is_empty() or not in_artists.open.is_empty(),
  }
}

pub fn artist_name(part: Str) -> Name {
  name = unicode.trim(part)
  is_tidy = name.bytes.all(byte => byte >= ' ') and not name.contains("  ")
  if is_tidy { Name(name) } else { Name(name.words().list().join(" ")) }
}

pub fn add_unlisted(edit artists: List<Name>, artist: Name) {
  if not artists.any(listed => listed.match_key == artist.match_key) { artists.push(artist) }
}

type Column = title | artists

pub table Bracket | opener: Char | closer: Char {
  round           | '('          | ')'
  square          | '['          | ']'
}

// For each kind of bracket, the parts that have one open, innermost last.
type Hosts = [List<Size>; 2]

// A credit whose closing bracket is still to come. The text after it goes on with the part `host`.
// Nothing within it can close the brackets around it.
data OpenCredit { bracket: Bracket, host: Size, around: Hosts }

// A column, as far as it's been read. Each part is an artist, apart from the first of a title's.
type Splitter<G: Grammar + Plain> {
  column: Column,
  grammar: G,
  parts: List<Text> = [""],
  current: Size = 0,
  open: List<OpenCredit> = [],
  hosts: Hosts = [[], []],          // of the ordinary brackets, within the innermost open credit
  after_semicolon: Size? = none,    // the part that the latest semicolon began
  may_be_blank: Set<Size> = Set(),  // the parts that lie between a semicolon and a credit
}

// The separator, the brackets and the first letter of a marker.
const significant = ascii_set(";()[]fF")

fn split<G: Grammar + Plain>(text: Str, column: Column, grammar: G) -> Splitter<G> {
  var splitter = Splitter { column, grammar }, rest = text
  loop {
    // Every fill reads the whole library, so ordinary text is taken a run at a time.
    run = rest.find_in(significant) else rest.size
    splitter.parts[splitter.current].add(rest[..run])
    rest = rest[run..]

    if strip_marker(rest) is some(guests)
        and splitter.begin_credit(text[..text.size - rest.size], guests) {
      rest = keep_one_leading_space(guests)
    } else {
      char = rest.next_char() else return splitter
      splitter.read_char(char, rest)
    }
  }
}

fn Splitter.artists(self) -> List<Name> {
  var names = List<Name>()
  for index, part in @parts {
    if index == 0 and @column is :title { continue }
    name = artist_name(part)
    if not (name.is_blank() and @may_be_blank.has(index)) { names.push(name) }
  }

  names
}

pub fn has_marker(text: Str) -> Bool {
  for at, byte in text.bytes {
    if byte is 'f' | 'F' and strip_marker(text[at..]) is not none { return true }
  }

  false
}

fn strip_marker(text: Str) -> Str? {
  // Most words can be ruled out by two bytes. An invisible mark's first byte isn't ASCII.
  if text.get(0) is not some('f' | 'F') { return none }
  if text.get(1) is not some('e' | 'E' | 't' | 'T' | 0x80..=0xff) { return none }
  for marker in ["feat.", "ft.", "featuring"] {
    rest = strip_word(text, marker) else continue
    is_in_longer_word = not marker.ends_with(".")
      and first_visible(rest) is some(next)
      and not (next.is_space() or is_closing_mark(next))
    if not is_in_longer_word { return rest }
  }

  none
}

// Starts the credit that a marker introduces. Returns false if it's part of a name or a title, as
// in "Loft." and "Ada (6 ft.)".
fn Splitter.begin_credit(edit self, lead_in: Str, guests: Str) -> Bool {
  before = drop_trailing_spaces(@parts[@current])
  previous = last_visible(before)
  if Bracket.all.first_where(kind => previous == kind.opener) is some(bracket) {
    @trim_part()
    @drop_opening_bracket()
    @open_credit(bracket)
  } else {
    starts_word = @grammar.starts_word(@parts[@current], lead_in)
    ends_name = first_visible(guests) is some(next) and is_closing_mark(next)
    if not @is_among_artists() or not starts_word or ends_name { return false }
    @drop_separator()
    @trim_part()
  }

  @begin_part()
  true
}

// "&" and "," don't separate artists, since they're part of many bands' names.
fn Splitter.read_char(edit self, char: Char, rest: Str) {
  if char == ';' and @is_among_artists() {
    @begin_part()
    @after_semicolon = @current
    return
  }

  for bracket in Bracket.all {
    if char == bracket.opener { @hosts[Int(bracket)].push(@current) }
    if char == bracket.closer {
      if @hosts[Int(bracket)].pop() is some(host) { return @close_bracket(bracket, host) }
      if @open.last()?.bracket == bracket { return @close_credit(rest) }
    }
  }

  @parts[@current].push_char(char)
}

fn Splitter.close_bracket(edit self, bracket: Bracket, host: Size) {
  resumed = @grammar.part_after_bracket(host, @current)
  if resumed != @current {
    @current = resumed
    @trim_part()

    // The brackets held nothing but guests, as in "Ada (, feat. Bo)".
    if last_visible(@parts[@current]) == bracket.opener { return @drop_opening_bracket() }
  }

  @parts[@current].push_char(bracket.closer)
}

fn Splitter.open_credit(edit self, bracket: Bracket) {
  // The bracket was read before its marker, and so was counted as an ordinary one.
  _ = @hosts[Int(bracket)].pop()
  if @is_among_artists() { @drop_separator() }
  around = replace(edit @hosts, [[], []])
  @open.push(OpenCredit { bracket, host: @current, around })
}

// The space before a credit goes with it, unless that would run two words together.
fn Splitter.close_credit(edit self, rest: Str) {
  credit = @open.pop() else panic("a credit is open")
  @current = credit.host
  @hosts = credit.around
  is_before_word = first_visible(rest) is some(next)
    and (unicode.is_letter(next) or unicode.is_digit(next) or next is '(' | '[')
  if not is_before_word { @trim_part() }
}

fn Splitter.trim_part(edit self) {
  @parts[@current].truncate(drop_trailing_spaces(@parts[@current]).size)
}

fn Splitter.drop_opening_bracket(edit self) {
  (before, _) = split_last_visible(@parts[@current]) else panic("the part ends with a bracket")
  @parts[@current].truncate(before.size)
}

fn Splitter.is_among_artists(self) -> Bool { @column is :artists or not @open.is_empty() }

fn Splitter.begin_part(edit self) {
  @current = @parts.size
  @parts.push("")
}

fn Splitter.drop_separator(edit self) {
  name = @grammar.without_separator(@parts[@current])
  is_blank = last_visible(drop_trailing_spaces(name)) is none
  if is_blank and @after_semicolon == @current { @may_be_blank.add(@current) }
  @parts[@current].truncate(name.size)
}

// A dash needs a space on each side, since it's part of names such as "Left-ft. Swing".
pub fn strip_separator(text: Str) -> Str? {
  (name, mark) = try split_last_visible(drop_trailing_spaces(text))
  is_spaced = ends_with_space(text) and ends_with_space(name)
  if mark is ',' | '/' or (is_dash(mark) and is_spaced) { name } else { none }
}

pub fn is_between_words(part: Str) -> Bool {
  last = last_visible(part) else return true
  last == ',' or last.is_space()
}

fn is_closing_mark(char: Char) -> Bool { char is ')' | ']' | ',' | ';' }
