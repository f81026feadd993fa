// Songs, and what makes two songs or two artists the same to a listener.
import json { Json }
import unicode
import ./marks { is_invisible }

// A title, an artist or a category. It's shown as it was typed, and compared by `match_key`.
// Only the typed text is saved, so saved hours are matched by today's rules.
pub type Name { typed: Text, pub readonly match_key: Text }

pub fn Name.new(typed: Str) -> Name { Name { typed, match_key: loosen(straighten(fold(typed))) } }

// Ignores invisible marks and case. The marks go first, since one can change how accents combine.
fn fold(typed: Str) -> Text {
  if typed.is_ascii() { return unicode.name_key(typed) }
  unicode.name_key(unicode.split_where(typed, is_invisible).join(""))
}

// Ignores spacing and the dot on an i.
fn loosen(take key: Text) -> Text {
  // Each command reads every nearby name while the others wait, and most have nothing to loosen.
  if key.bytes.all(byte => byte is ' '..='~') and not key.contains("  ") { return key }

  // In Turkish, I is the capital of a dotless i, and the capital of i has a dot.
  unicode.words(unicode.nfc(key)).join(" ").replace("\u{131}", "i").replace("i\u{307}", "i")
}

// Ignores the kind of each quote and dash.
fn straighten(take key: Text) -> Text {
  if key.chars.all(char => plain_form(char) == char) { return key }

  var straight = ""
  straight.reserve(key.size)
  for char in key.chars { straight.push_char(plain_form(char)) }
  straight
}

pub fn is_dash(char: Char) -> Bool { plain_form(char) == '-' }

table plain_form(char: Char) -> Char {
  '`' or '\u{b4}' or '\u{2bc}' or '\u{2018}' or '\u{2019}' => '\''
  '\u{201c}' or '\u{201d}'              => '"'
  '\u{2010}'..='\u{2015}' or '\u{2212}' => '-'
  else                                  => char
}

pub fn Name.as_typed(self) -> Str { @typed }
pub fn Name.is_blank(self) -> Bool { @match_key.is_empty() }

// Whether the names match, and have the same kinds of quotes and dashes too. The gaps never go
// by this. It's only for wording a playlist's reasons as earlier releases did.
pub fn Name.matches_with_same_quotes(self, other: Name) -> Bool {
  loosen(fold(@typed)) == loosen(fold(other.typed))
}

pub Name is Shown, FromText {
  fn text(self) -> Text { @typed }
  fn read(text: Str) -> Name? { Name(text) }
}

pub type Length = Int where 1 <= it <= 0xffff_ffff

pub data Song {
  id: Text,
  title: Name,
  artists: List<Name>,
  seconds: Length,
  categories: List<Name> = [],
}

// Only a song's own session goes by its categories, and earlier releases refuse an unknown field.
pub Song is Json { skip categories }

pub Song is Shown {
  fn text(self) -> Text { "{@id} \"{@title}\" by {@credit()}" }
}

pub fn Song.credit(self) -> Text { @artists.map(artist => "{artist}").join("; ") }

pub fn Song.has_category(self, wanted: Name) -> Bool {
  @categories.any(category => category.match_key == wanted.match_key)
}

pub fn shares_artist(a: Song, b: Song) -> Bool {
  a.artists.any(ours => b.artists.any(theirs => ours.match_key == theirs.match_key))
}

// A library often lists one song under several ids, such as an album version and a radio edit.
pub fn is_same_song(a: Song, b: Song) -> Bool {
  a.id == b.id or (a.title.match_key == b.title.match_key and shares_artist(a, b))
}
