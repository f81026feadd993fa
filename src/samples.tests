// Values that several modules' tests share.
import ./board { Board, Holds }
import ./clocks { HourClock }
import ./hours { Hour }
import ./lineup { Lineup }
import ./plays { Gaps }
import ./songs { Name, Song }

// An hour of 1 March 2027.
pub fn at(hour: Int) -> Hour {
  Hour.read("2027-03-01T{hour.zero_pad(2)}") else panic("a day has 24 hours")
}

// A song whose title is its id. Semicolons separate its artists.
pub fn song(id: Str, artists: Str, minutes: Int) -> Song {
  Song { id, title: Name(id), artists: artists.split(';').map(Name.new), seconds: minutes * 60 }
}

// The same, with categories that semicolons separate.
pub fn tagged(id: Str, artists: Str, minutes: Int, categories: Str) -> Song {
  Song { ..song(id, artists, minutes), categories: categories.split(';').map(Name.new) }
}

// Spaces separate the slots.
pub fn clock_of(slots: Str) -> HourClock { HourClock { slots: slots.words().map(Name.new) } }

// What session 5 sees, when the song gap is two hours and the artist gap is ten minutes.
pub fn board_with(committed: [Lineup] = [], others: [Holds] = []) -> Board {
  Board { session: 5, gaps: Gaps { song: 7200, artist: 600 }, committed, others }
}

pub fn positions(count: Size) -> List<Size> { List.filled_by(count, i => i) }
