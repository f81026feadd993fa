// Songs, and what makes two songs or two artists the same to a listener.
import json { Json }
import unicode

// A title or an artist's name. It's shown as it was typed and compared by its key, so that case,
// outer spaces and the way that an accent was typed don't matter.
pub type Name { typed: Text, pub readonly key: Text }

pub fn Name.new(typed: Str) -> Name { Name { typed, key: unicode.name_key(typed) } }

pub fn Name.as_typed(self) -> Str { @typed }
pub fn Name.is_blank(self) -> Bool { unicode.trim(@typed).is_empty() }

pub Name is Shown, FromText {
  fn text(self) -> Text { @typed }
  fn read(text: Str) -> Name? { Name(text) }
}

pub type Length = Int where 1 <= it <= 0xffff_ffff

pub data Song { id: Text, title: Name, artists: List<Name>, seconds: Length }

pub Song is Json

pub Song is Shown {
  fn text(self) -> Text { "{@id} \"{@title}\" by {@credit()}" }
}

pub fn Song.credit(self) -> Text { @artists.map(artist => "{artist}").join("; ") }

pub fn shares_artist(a: Song, b: Song) -> Bool {
  a.artists.any(ours => b.artists.any(theirs => ours.key == theirs.key))
}

// A library often lists one song under several ids, such as an album version and a radio edit.
pub fn is_same_song(a: Song, b: Song) -> Bool {
  a.id == b.id or (a.title.key == b.title.key and shares_artist(a, b))
}
