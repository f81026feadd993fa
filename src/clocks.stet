// A station's format: which category of song each track of an hour has to have.
import ./plays { Play }
import ./songs { Name, Song }

// Track N takes slot N, and the slots start again when they run out.
pub data HourClock { slots: List<Name> } where slots.size > 0

// A position counts from 0.
pub fn HourClock.slot(self, position: Size) -> read Name { @slots[position % @slots.size] }

pub fn HourClock.fits(self, song: Song, position: Size) -> Bool {
  song.has_category(@slot(position))
}

// A track that doesn't have its slot's category.
pub data Misfit { play: Play, position: Size, slot: Name }

test "the slots start again, and match categories as names do" {
  clock = HourClock { slots: [Name(" Rock  'n' Roll"), Name("GOLD")] }
  categories: List<Name> = [Name("hit"), Name("rock \u{2019}n\u{2019} roll")]
  song = Song { id: "a", title: Name("One"), artists: [Name("Ada")], seconds: 1, categories }
  position = each(0..5)
  expect clock.fits(song, position) == (position % 2 == 0)
}
