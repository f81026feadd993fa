// Chooses songs for the rest of an hour that has no clock. A commit checks every track again, on a
// newer board.
import ./board { Block, Board }
import ./deck { Deck }
import ./filling { Filled, Stuck, examples_when_stuck, find_reason, longest_fade_seconds }
import ./lineup { Lineup }
import ./rivals { Rivals }
import ./saved_credits { has_one_reading }
import ./songs { Song }

// A good ending leaves at least this much of the hour for its last track.
const shortest_ending_seconds = 180

// What the filler asks of the next song, from the most that it hopes for to the least it accepts.
table Standard | ends_well: Bool | spares_younger: Bool {
  ideal        | true            | true
  friendly     | false           | true
  tidy         | true            | false
  allowed      | false           | false
}

fn Standard.asks_more_than(self, other: Standard) -> Bool {
  (@ends_well and not other.ends_well) or (@spares_younger and not other.spares_younger)
}

// Keeps the tracks of `draft` that are still allowed, and adds songs until the hour is full.
pub fn fill(draft: Lineup, songs: [Song], board: Board) -> Filled {
  claim if succeeds {
    result.lineup.is_full()
      and result.lineup.station == draft.station
      and result.lineup.hour == draft.hour
      and board.allows_all(result.lineup)
  }

  claim if succeeds and draft.has_one_reading() and every song in songs { has_one_reading(song) } {
    result.lineup.has_one_reading()
  }

  // Each reason names a real choice, which really clashes.
  claim if succeeds {
    every block in result.passed_over { board.bears_out(block, draft.station, result.lineup.plays) }
  }

  claim if fails Stuck { examples, .. } {
    any tried: Lineup {
      every block in examples { board.bears_out(block, draft.station, tried.plays) }
    }
  }

  // A draft that's still allowed keeps all of its tracks, whatever younger sessions hold.
  claim if succeeds and board.allows_all(draft) { draft.plays.is_prefix_of(result.lineup.plays) }
  claim if succeeds {
    every play in draft.plays { result.accounts_for(play.song) }
  }

  kept = keep_allowed(draft, board)
  rivals = Rivals(board)
  var shuffled = Deck.shuffled(songs, draft.station, draft.hour)
  usual = best_attempt(kept.lineup, edit shuffled, rivals)
  if usual.lineup.is_full() { return finish(usual, kept.passed_over, songs, board) }

  // If few artists are free, it may take the longest song of each to fill the hour.
  var longest_first = Deck.longest_first(songs)
  by_length = best_attempt(kept.lineup, edit longest_first, rivals)
  if by_length.lineup.is_full() { return finish(by_length, kept.passed_over, songs, board) }

  fail dead_end(usual.lineup, shuffled, board)
}

fn keep_allowed(draft: Lineup, board: Board) -> Filled {
  claim result.lineup.station == draft.station and result.lineup.hour == draft.hour
  claim board.allows_all(result.lineup)
  claim every block in result.passed_over {
    board.bears_out(block, draft.station, result.lineup.plays)
  }

  claim if board.allows_all(draft) { result.lineup.plays == draft.plays }
  claim every play in draft.plays { result.accounts_for(play.song) }
  claim if draft.has_one_reading() { result.lineup.has_one_reading() }

  var lineup = Lineup(draft.station, draft.hour), passed_over = List<Block>()
  for play in draft.plays {
    if board.find_block(lineup.next_play(play.song), lineup.station, lineup.plays) is some(block) {
      passed_over.push(block)
    } else {
      lineup.push(play.song)
    }
  }

  Filled { lineup, passed_over }
}

// A song of the library that was ruled out for a position in the hour.
data Skip { song: Size, position: Size }

data Attempt { lineup: Lineup, skips: List<Skip> = [] }

// Returns the first attempt that fills the hour, or else the one that got furthest.
fn best_attempt(start: Lineup, edit deck: Deck, rivals: Rivals) -> Attempt {
  claim result.lineup.station == start.station and result.lineup.hour == start.hour
  claim start.plays.is_prefix_of(result.lineup.plays)

  // An aim can lead every order to the same dead end, so each lower one gets the same orders too.
  // The last two ignore younger sessions, whose holds therefore never cost this one its hour.
  var best = Attempt { lineup: start }
  for aim in Standard.all {
    if aim.spares_younger and not rivals.has_younger() { continue }

    for attempt in 0..deck.attempts() {
      deck.arrange(attempt)
      var lineup = copy start
      skips = top_up(edit lineup, deck, rivals, aim)
      if lineup.end() > best.lineup.end() { best = Attempt { lineup, skips } }
      if best.lineup.is_full() { return best }
    }
  }

  best
}

// Adds a reason for each skip to those of the draft's tracks that couldn't stay.
fn finish(full: Attempt, lost: [Block], songs: [Song], board: Board) -> Filled {
  reasons = full.skips.map(skip => explain(songs[skip.song], skip.position, full.lineup, board))
  Filled { lineup: full.lineup, passed_over: lost + reasons }
}

fn dead_end(furthest: Lineup, deck: Deck, board: Board) -> Stuck {
  examples = deck.order.first_items(examples_when_stuck).filter_map(song => {
    board.find_block(furthest.next_play(deck.songs[song]), furthest.station, furthest.plays)
  })

  Stuck { at: furthest.end(), examples }
}

// Adds songs until the hour is full or none fits. Returns the first time that each song was ruled
// out.
fn top_up(edit lineup: Lineup, deck: Deck, rivals: Rivals, aim: Standard) -> List<Skip> {
  claim lineup.station == old lineup.station and lineup.hour == old lineup.hour
  claim (old lineup.plays).is_prefix_of(lineup.plays)
  claim every board: Board {
    if rivals.covers(board) and board.allows_all(old lineup) { board.allows_all(lineup) }
  }

  claim if (old lineup).has_one_reading() and every song in deck.songs { has_one_reading(song) } {
    lineup.has_one_reading()
  }

  var skips = List<Skip>(), skipped = Set<Size>(), from = 0
  while not lineup.is_full() {
    (chosen, ruled_out) = choose(aim, lineup, deck, from, rivals) else break
    for song in ruled_out {
      if skipped.add(song) { skips.push(Skip { song, position: lineup.plays.size }) }
    }

    lineup.push(deck.songs[deck.order[chosen]])
    from = deck.resume_after(chosen)
  }

  skips
}

// Returns where the next song is in the deck, and the songs that were ruled out on the way to it.
fn choose(
  aim: Standard,
  lineup: Lineup,
  deck: Deck,
  from: Size,
  rivals: Rivals,
) -> (Size, List<Size>)? {
  require not lineup.is_full()
  claim if result is some((at, _)) {
    at < deck.order.size
      and deck.order[at] < deck.songs.size
      and rivals.allow(lineup.next_play(deck.songs[deck.order[at]]), lineup)
  }

  // At a dead end, this saves going through the library once for each standard.
  last_resort = try first_to_meet(:allowed, lineup, deck, from, rivals)
  for standard in Standard.all {
    if standard is :allowed or standard.asks_more_than(aim) { continue }
    if first_to_meet(standard, lineup, deck, from, rivals) is some(found) { return found }
  }

  last_resort
}

fn first_to_meet(
  standard: Standard,
  lineup: Lineup,
  deck: Deck,
  from: Size,
  rivals: Rivals,
) -> (Size, List<Size>)? {
  require not lineup.is_full()

  var ruled_out = List<Size>()
  for step in 0..deck.order.size {
    at = (from + step) % deck.order.size
    song = deck.songs[deck.order[at]]
    if standard.ends_well and not ends_well(lineup.seconds_left() - song.seconds) { continue }
    if rivals.leave_free(lineup.next_play(song), lineup, standard.spares_younger) {
      return (at, ruled_out)
    }

    ruled_out.push(deck.order[at])
  }

  none
}

fn ends_well(seconds_left: Int) -> Bool {
  seconds_left >= shortest_ending_seconds or -longest_fade_seconds <= seconds_left <= 0
}

fn explain(song: Song, position: Size, lineup: Lineup, board: Board) -> Block {
  find_reason(song, position, lineup, [], board)
    else panic("the index holds only the board's plays")
}
