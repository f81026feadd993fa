// Songs, and what makes two songs or two artists the same to a listener.
import json { Json }
import unicode

// A title or an artist's name. It's shown as it was typed, and compared by `match_key`.
// `key` has to stay as it is, since stet checks that a saved Name reads back with the same fields.
pub type Name {
  typed: Text,
  key: Text,                     // ignores case, outer spaces and the way that an accent was typed
  pub readonly match_key: Text,  // also ignores spacing, invisible marks and the dot on an i
}

pub fn Name.new(typed: Str) -> Name {
  key = unicode.name_key(typed)
  Name { typed, key, match_key: loosen(key) }
}

fn loosen(key: Str) -> Text {
  // Each command reads every nearby name while the others wait, and most have nothing to loosen.
  if key.bytes.all(byte => byte is ' '..='~') and not key.contains("  ") { return key }

  visible = unicode.nfc(unicode.split_where(key, unicode.is_default_ignorable).join(""))

  // In Turkish, I is the capital of a dotless i, and the capital of i has a dot.
  unicode.words(visible).join(" ").replace("\u{131}", "i").replace("i\u{307}", "i")
}

pub fn Name.as_typed(self) -> Str { @typed }
pub fn Name.is_blank(self) -> Bool { unicode.trim(@typed).is_empty() }

pub Name is Shown, FromText {
  fn text(self) -> Text { @typed }
  fn read(text: Str) -> Name? { Name(text) }
}

pub type Length = Int where 1 <= it <= 0xffff_ffff

pub data Song { id: Text, title: Name, artists: List<Name>, seconds: Length }

pub Song is Json

pub Song is Shown {
  fn text(self) -> Text { "{@id} \"{@title}\" by {@credit()}" }
}

pub fn Song.credit(self) -> Text { @artists.map(artist => "{artist}").join("; ") }

pub fn shares_artist(a: Song, b: Song) -> Bool {
  a.artists.any(ours => b.artists.any(theirs => ours.match_key == theirs.match_key))
}

// A library often lists one song under several ids, such as an album version and a radio edit.
pub fn is_same_song(a: Song, b: Song) -> Bool {
  a.id == b.id or (a.title.match_key == b.title.match_key and shares_artist(a, b))
}
