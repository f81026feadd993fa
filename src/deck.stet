// The orders in which an hour with no clock tries the library's songs.
import fnv
import random
import ./hours { Hour }
import ./songs { Song }

type Kind = shuffled(seed: u64, rng: random.Rng) | longest_first

// `order` has each song's index in the library, once the deck has been arranged for an attempt.
pub type Deck { pub readonly songs: [Song], pub readonly order: List<Size> = [], kind: Kind }

// The seed gives each hour of each station its own orders, which a second run repeats.
pub fn Deck.shuffled(songs: [Song], station: Str, hour: Hour) -> Deck {
  seed = fnv.hash_64("{station} {hour}")
  Deck { songs, kind: :shuffled(seed, random.new(seed)) }
}

// Of songs that are as long as each other, the earlier in the library comes first.
pub fn Deck.longest_first(songs: [Song]) -> Deck {
  var order: List<Size> = List.filled_by(songs.size, i => i)
  order.sort_by_int(i => -songs[i].seconds)
  Deck { songs, order, kind: :longest_first }
}

// The first choices can leave nothing for later in the hour, so it's worth trying many shuffles.
pub fn Deck.attempts(self) -> Size {
  match @kind {
    :shuffled(_, _) => 30
    :longest_first => 1
  }
}

// Attempts count up from 0, and each time that they start again they get the same orders.
pub fn Deck.arrange(edit self, attempt: Size) {
  if edit @kind is :shuffled(seed, rng) {
    if attempt == 0 {
      rng = random.new(seed)
      @order = List.filled_by(@songs.size, i => i)
    }

    rng.shuffle(edit @order)
  }
}

// Where in `order` to look for the next track, once the song at `chosen` has been taken. Going
// round a shuffled deck gives every song a turn before one is repeated.
pub fn Deck.resume_after(self, chosen: Size) -> Size {
  match @kind {
    :shuffled(_, _) => chosen + 1
    :longest_first => 0
  }
}
