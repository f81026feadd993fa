// The order in which a station's songs come round under a clock: the longest rested first.
// At a dead end, they can be tried by length instead.
import fnv
import random
import ./clocks { HourClock }
import ./hours { Hour, Second }
import ./lineup { Lineup }
import ./plays { Play }
import ./songs { Length, Name, Song, shares_artist }

// A song's rest is counted over this many hours before its own.
pub const hours_remembered = 24

// A song of the library. Its length is repeated here, since a search may go through a whole
// category for a length, and reading that many songs out of order is slow.
data Entry { index: Size, seconds: Length, last_start: Second? }

// Of songs that are as long as each other, the earlier in the library comes first.
pub type Order = by_rest | by_length

pub type Rotation {
  songs: [Song],
  // each slot's songs, in the order that they have as the hour starts
  by_rest: Map<Text, List<Entry>>,
  // the same, longest first. Few hours need that, so a slot is sorted by its first walk by length.
  by_length: Map<Text, List<Entry>> = Map(),
  this_hour: Airplay = Airplay {},
}

// `history` is the station's earlier hours, oldest first.
pub fn Rotation.new(
  station: Str,
  hour: Hour,
  clock: HourClock,
  songs: [Song],
  history: [Lineup],
) -> Rotation {
  var earlier = Airplay {}
  for lineup in history {
    for play in lineup.plays { earlier.add(play) }
  }

  var queues = Map.of(clock.slots, slot => (copy slot.match_key, List<Entry>()))
  for index, song in songs {
    for category in song.categories {
      edit queue = queues.get(category.match_key) else continue
      if queue.last()?.index == index { continue }
      queue.push(Entry { index, seconds: song.seconds, last_start: earlier.last_start(song) })
    }
  }

  // The seed gives each hour of each station its own order of unplayed songs.
  var rng = random.new(fnv.hash_64("{station} {hour}"))
  for _, edit queue in queues {
    rng.shuffle(edit queue)
    queue.sort_by_int(entry => if entry.last_start is some(at) { at } else { -1 })
  }

  Rotation { songs, by_rest: queues }
}

// Counts these tracks as the hour's own, in place of any before.
pub fn Rotation.start_from(edit self, lineup: Lineup) {
  @this_hour = Airplay {}
  for play in lineup.plays { @add(play) }
}

// Counts the hour's next track.
pub fn Rotation.add(edit self, play: Play) { @this_hour.add(play) }

// Takes back the track that was added last.
pub fn Rotation.take_back(edit self, song: Song) { @this_hour.take_back(song) }

// How far a caller has gone through one slot's songs.
pub type Walk { slot: Text, order: Order, step: Size = 0, replays: List<Size>? = none }

pub fn Walk.new(slot: Name, order: Order = :by_rest) -> Walk {
  Walk { slot: slot.match_key, order }
}

// Returns the walk's next song, as its index in the library.
pub fn Rotation.next(edit self, edit walk: Walk) -> Size? { @next_where(edit walk, _ => true) }

// The same, of the songs whose length passes a test.
pub fn Rotation.next_where(edit self, edit walk: Walk, is_wanted: fn(Length) -> Bool) -> Size? {
  queue = @by_rest.get(walk.slot) else panic("each of the clock's slots has a queue")
  match walk.order {
    :by_rest => @next_by_rest(edit walk, queue, is_wanted)
    :by_length => {
      edit sorted = @by_length.get_or_insert_by(walk.slot, () => longest_first(queue))
      walk.next_in(sorted, is_wanted)
    }
  }
}

fn longest_first(queue: [Entry]) -> List<Entry> {
  queue.sorted_by(entry => (-entry.seconds, entry.index))
}

fn Walk.next_in(edit self, queue: [Entry], is_wanted: fn(Length) -> Bool) -> Size? {
  while queue.get(@step) is some(entry) {
    @step += 1
    if is_wanted(entry.seconds) { return entry.index }
  }

  none
}

// The hour's own tracks come last. A category can be large, and one of its first few is usually
// taken, so this doesn't sort it for each track.
fn Rotation.next_by_rest(
  self,
  edit walk: Walk,
  queue: [Entry],
  is_wanted: fn(Length) -> Bool,
) -> Size? {
  while walk.next_in(queue, is_wanted) is some(index) {
    if @this_hour.last_start(@songs[index]) is none { return index }
  }

  if walk.replays is none {
    var played = List<(Second, Size)>()
    for entry in queue {
      if not is_wanted(entry.seconds) { continue }
      played.push((@this_hour.last_start(@songs[entry.index]) else continue, entry.index))
    }

    walk.replays = played.sorted().reversed().map(((_, index)) => index)
  }

  edit replays = walk.replays else return none
  replays.pop()
}

// One station's plays, which are added in the order that they're heard.
type Airplay { by_id: Map<Text, List<Second>> = Map(), by_title: Map<Text, List<Play>> = Map() }

fn Airplay.add(edit self, play: Play) {
  @by_id.get_or_insert(play.song.id, []).push(play.start)
  @by_title.get_or_insert(play.song.title.match_key, []).push(play)
}

fn Airplay.take_back(edit self, song: Song) {
  if edit @by_id.get(song.id) is some(starts) { _ = starts.pop() }
  if edit @by_title.get(song.title.match_key) is some(plays) { _ = plays.pop() }
}

// When this song last started, under its own id or any other.
fn Airplay.last_start(self, song: Song) -> Second? {
  by_id = @by_id.get(song.id)?.last()
  namesakes = @by_title.get(song.title.match_key) else return by_id
  twin = namesakes.last_where(play => shares_artist(play.song, song)) else return by_id
  max(twin.start, by_id else twin.start)
}
