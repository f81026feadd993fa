// Values that several modules' tests share.
import ./hours { Hour }
import ./songs { Name, Song }

// An hour of 1 March 2027.
pub fn at(hour: Int) -> Hour {
  Hour.read("2027-03-01T{hour.zero_pad(2)}") else panic("a day has 24 hours")
}

// A song whose title is its id. Semicolons separate its artists.
pub fn song(id: Str, artists: Str, minutes: Int) -> Song {
  Song { id, title: Name(id), artists: artists.split(';').map(Name.new), seconds: minutes * 60 }
}
