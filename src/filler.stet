// Chooses songs for the rest of an hour that has no clock. A commit checks every track again, on a
// newer board.
import fnv
import random
import ./board { Block, Board }
import ./credits { has_one_reading }
import ./filling { Filled, Stuck, examples_when_stuck, find_reason, longest_fade_seconds }
import ./lineup { Lineup }
import ./rivals { Rivals }
import ./songs { Song }

// The first choices can leave nothing for later in the hour, so the library is tried in this many
// orders for each standard.
const attempts = 30

// A good ending leaves at least this much of the hour for its last track.
const shortest_slot_seconds = 180

// What the filler asks of the next song, from the most that it hopes for to the least it accepts.
table Standard | ends_well: Bool | spares_younger: Bool {
  ideal        | true            | true
  friendly     | false           | true
  tidy         | true            | false
  allowed      | false           | false
}

fn Standard.asks_more_than(self, other: Standard) -> Bool {
  (@ends_well and not other.ends_well) or (@spares_younger and not other.spares_younger)
}

// Keeps the tracks of `draft` that are still allowed, and adds songs until the hour is full.
pub fn fill(draft: Lineup, songs: [Song], board: Board) -> Filled {
  claim if succeeds {
    result.lineup.is_full()
      and result.lineup.station == draft.station
      and result.lineup.hour == draft.hour
      and board.allows_all(result.lineup)
  }

  claim if succeeds and draft.has_one_reading() and every song in songs { has_one_reading(song) } {
    result.lineup.has_one_reading()
  }

  // Each reason names a real choice, which really clashes.
  claim if succeeds {
    every block in result.passed_over { board.bears_out(block, draft.station, result.lineup.plays) }
  }

  claim if fails Stuck { examples, .. } {
    any tried: Lineup {
      every block in examples { board.bears_out(block, draft.station, tried.plays) }
    }
  }

  // A draft that's still allowed keeps all of its tracks, whatever younger sessions hold.
  claim if succeeds and board.allows_all(draft) { draft.plays.is_prefix_of(result.lineup.plays) }
  claim if succeeds {
    every play in draft.plays { result.accounts_for(play.song) }
  }

  kept = keep_allowed(draft, board)
  rivals = Rivals(board)

  // An aim can lead every order to the same dead end, so each lower one gets the same orders too.
  // The last two ignore younger sessions, whose holds therefore never cost this one its hour.
  var order = List<Size>(), furthest = copy kept.lineup
  for aim in Standard.all {
    if aim.spares_younger and not rivals.has_younger() { continue }

    // The seed gives each hour of each station its own order, which a second run repeats.
    var rng = random.new(fnv.hash_64("{draft.station} {draft.hour}"))
    order = List.filled_by(songs.size, i => i)
    for _ in 0..attempts {
      rng.shuffle(edit order)
      var lineup = copy kept.lineup
      skips = top_up(edit lineup, songs, order, rivals, aim, goes_round: true)
      if lineup.is_full() { return finish(lineup, kept.passed_over, skips, songs, board) }
      if lineup.end() > furthest.end() { furthest = lineup }
    }
  }

  // If few artists are free, it may take the longest song of each to fill the hour.
  var longest_first: List<Size> = List.filled_by(songs.size, i => i)
  longest_first.sort_by_int(i => -songs[i].seconds)
  for aim in Standard.all {
    if aim.spares_younger and not rivals.has_younger() { continue }

    var lineup = copy kept.lineup
    skips = top_up(edit lineup, songs, longest_first, rivals, aim, goes_round: false)
    if lineup.is_full() { return finish(lineup, kept.passed_over, skips, songs, board) }
  }

  examples = order.first_items(examples_when_stuck).filter_map(song => {
    board.find_block(furthest.next_play(songs[song]), draft.station, furthest.plays)
  })

  fail Stuck { at: furthest.end(), examples }
}

fn keep_allowed(draft: Lineup, board: Board) -> Filled {
  claim result.lineup.station == draft.station and result.lineup.hour == draft.hour
  claim board.allows_all(result.lineup)
  claim every block in result.passed_over {
    board.bears_out(block, draft.station, result.lineup.plays)
  }

  claim if board.allows_all(draft) { result.lineup.plays == draft.plays }
  claim every play in draft.plays { result.accounts_for(play.song) }
  claim if draft.has_one_reading() { result.lineup.has_one_reading() }

  var lineup = Lineup(draft.station, draft.hour), passed_over = List<Block>()
  for play in draft.plays {
    if board.find_block(lineup.next_play(play.song), lineup.station, lineup.plays) is some(block) {
      passed_over.push(block)
    } else {
      lineup.push(play.song)
    }
  }

  Filled { lineup, passed_over }
}

// A song of the library that was ruled out for a position in the hour.
data Skip { song: Size, position: Size }

// Adds a reason for each skip to those of the draft's tracks that couldn't stay.
fn finish(lineup: Lineup, lost: [Block], skips: [Skip], songs: [Song], board: Board) -> Filled {
  reasons = skips.map(skip => explain(songs[skip.song], skip.position, lineup, board))
  Filled { lineup, passed_over: lost + reasons }
}

// Adds songs until the hour is full or none fits. It either goes round `order`, or starts from its
// top for each track. Returns the first time that each song was ruled out.
fn top_up(
  edit lineup: Lineup,
  songs: [Song],
  order: [Size],
  rivals: Rivals,
  aim: Standard,
  goes_round: Bool,
) -> List<Skip> {
  claim lineup.station == old lineup.station and lineup.hour == old lineup.hour
  claim (old lineup.plays).is_prefix_of(lineup.plays)
  claim every board: Board {
    if rivals.covers(board) and board.allows_all(old lineup) { board.allows_all(lineup) }
  }

  claim if (old lineup).has_one_reading() and every song in songs { has_one_reading(song) } {
    lineup.has_one_reading()
  }

  var skips = List<Skip>(), skipped = Set<Size>(), from = 0
  while not lineup.is_full() {
    (chosen, ruled_out) = choose(aim, lineup, songs, order, from, rivals) else break
    for song in ruled_out {
      if skipped.add(song) { skips.push(Skip { song, position: lineup.plays.size }) }
    }

    lineup.push(songs[order[chosen]])
    if goes_round { from = chosen + 1 }
  }

  skips
}

// Returns where the next song is in `order`, and the songs that were ruled out on the way to it.
fn choose(
  aim: Standard,
  lineup: Lineup,
  songs: [Song],
  order: [Size],
  from: Size,
  rivals: Rivals,
) -> (Size, List<Size>)? {
  require not lineup.is_full()
  claim if result is some((at, _)) {
    at < order.size
      and order[at] < songs.size
      and rivals.allow(lineup.next_play(songs[order[at]]), lineup)
  }

  // At a dead end, this saves going through the library once for each standard.
  last_resort = try first_to_meet(:allowed, lineup, songs, order, from, rivals)
  for standard in Standard.all {
    if standard is :allowed or standard.asks_more_than(aim) { continue }
    if first_to_meet(standard, lineup, songs, order, from, rivals) is some(found) { return found }
  }

  last_resort
}

fn first_to_meet(
  standard: Standard,
  lineup: Lineup,
  songs: [Song],
  order: [Size],
  from: Size,
  rivals: Rivals,
) -> (Size, List<Size>)? {
  require not lineup.is_full()

  var ruled_out = List<Size>()
  for step in 0..order.size {
    at = (from + step) % order.size
    song = songs[order[at]]
    if standard.ends_well and not ends_well(lineup.seconds_left() - song.seconds) { continue }
    if rivals.leave_free(lineup.next_play(song), lineup, standard.spares_younger) {
      return (at, ruled_out)
    }

    ruled_out.push(order[at])
  }

  none
}

fn ends_well(seconds_left: Int) -> Bool {
  seconds_left >= shortest_slot_seconds or -longest_fade_seconds <= seconds_left <= 0
}

fn explain(song: Song, position: Size, lineup: Lineup, board: Board) -> Block {
  find_reason(song, position, lineup, [], board)
    else panic("the index holds only the board's plays")
}
