// Looks for an hour under a clock. Each slot keeps its track if it can. Otherwise it takes the
// first free song in the sweep's order, and only takes the next if that doesn't lead to the goal.
import ./clocks { HourClock }
import ./filling { longest_fade_seconds }
import ./lineup { Lineup }
import ./plays { clash }
import ./rivals { Rivals }
import ./rotation { Order, Rotation, Walk }
import ./saved_credits { has_one_reading }
import ./songs { Length, Song }

// What stays the same throughout a search.
pub data Givens { clock: HourClock, songs: [Song], rivals: Rivals, keepers: List<Keeper> }

// A track of the draft that could stay, were it not for the tracks before it that have to change.
pub data Keeper { position: Size, song: Song }

pub spec fn Givens.have_one_reading(self) -> Bool {
  (every song in @songs { has_one_reading(song) })
    and every keeper in @keepers { has_one_reading(keeper.song) }
}

// Whether `longer` is `start` and then only tracks that fit and are free.
pub spec fn Givens.lead_to(self, start: Lineup, longer: Lineup) -> Bool {
  longer.station == start.station
    and longer.hour == start.hour
    and start.plays.is_prefix_of(longer.plays)
    and every position in start.plays.size..longer.plays.size {
      play = longer.plays[position]
      @clock.fits(play.song, position)
        and @rivals.leave_clear(play)
        and (every earlier in 0..position { not clash(play, longer.plays[earlier], @rivals.gaps) })
        and if @have_one_reading() { has_one_reading(play.song) }
    }
}

pub data Goal {
  keepers_to_drop: Size,
  spares_younger: Bool,
  ends_well_within: Size? = none,  // this many tracks in all
}

// Whether the goal can still be met if a song of this length comes next.
fn Goal.has_time_for(self, seconds: Length, lineup: Lineup) -> Bool {
  tracks = @ends_well_within else return true
  left = lineup.seconds_left() - seconds
  if left > 0 { lineup.plays.size + 1 < tracks } else { -left <= longest_fade_seconds }
}

// Work is counted in units of about one comparison of two plays.
const work_per_glance = 2
const work_per_check = 50

const unlimited = 1 << 48

// By rest, the first sweep tries every hour, if there are few. If it runs out of work near the dead
// end, the next two reach a cause that lies further back, and the last reaches each time that a
// track could start at. The others wait meanwhile, so each stops turning back once it has done its
// work. The sweeps by length are for when those find nothing. `longest` never turns back, so it
// simply takes the longest free song at each point.
//
// A sweep that `defers_younger` tries a younger session's songs after all the others. If one that
// `tries_all` fails with work to spare, there's no hour for the later sweeps to find.
pub table Sweep | order: Order | departures: Size | songs_per_slot: Size | repeats_times: Bool
    | defers_younger: Bool | tries_all: Bool | work: Int {
  whole     | :by_rest   | unlimited | unlimited | true  | true  | true  | 5_000_000
  one_slot  | :by_rest   | 1         | 500       | true  | true  | false | 5_000_000
  few_slots | :by_rest   | 4         | 3         | true  | true  | false | 5_000_000
  by_time   | :by_rest   | unlimited | unlimited | false | true  | false | 50_000_000
  long      | :by_length | 1         | 500       | true  | true  | false | 5_000_000
  longest   | :by_length | 0         | 1         | true  | false | false | 0
}

pub type Search {
  pub rotation: Rotation,
  pub readonly furthest: Lineup,  // the latest dead end on the way to the last goal
  sweep: Sweep = :whole,
  work_left: Int = 0,
  ends_tried: Set<(Size, Int)> = Set(),  // a position, and when the track there ended
}

pub fn Search.new(take rotation: Rotation, start: Lineup) -> Search {
  Search { rotation, furthest: start }
}

// Returns a full hour that begins with `start`.
pub fn Search.find(edit self, order: Order, start: Lineup, givens: Givens, goal: Goal) -> Lineup? {
  claim if result is some(found) { found.is_full() and givens.lead_to(start, found) }

  @furthest = start
  for sweep in Sweep.all {
    if sweep.order != order { continue }
    if @run(sweep, start, givens, goal) is some(found) { return found }
    if sweep.tries_all and @work_left > 0 { break }
  }

  none
}

pub fn Search.run(edit self, sweep: Sweep, start: Lineup, givens: Givens, goal: Goal) -> Lineup? {
  claim if result is some(found) { found.is_full() and givens.lead_to(start, found) }

  @sweep = sweep

  // Busy stations often can't spare each other, and that costs nobody an hour.
  @work_left = if goal.spares_younger { sweep.work / 20 } else { sweep.work }
  @ends_tried = Set()
  @rotation.start_from(start)

  var lineup = copy start
  if @complete(edit lineup, givens, goal, sweep.departures) { lineup } else { none }
}

// Fills the rest of the hour, or else leaves it as it was and returns false.
fn Search.complete(
  edit self,
  edit lineup: Lineup,
  givens: Givens,
  goal: Goal,
  departures: Size,
) -> Bool {
  claim if result {
    lineup.is_full() and givens.lead_to(old lineup, lineup)
  } else {
    lineup == old lineup
  }

  spare_drops = goal.keepers_to_drop - givens.count_dropped(lineup)
  @work_left -= givens.keepers.size
  if spare_drops < 0 { return false }
  if lineup.is_full() { return true }

  position = lineup.plays.size
  if givens.keeper_at(position) is some(kept) and givens.may_add(kept.song, lineup) {
    return goal.has_time_for(kept.song.seconds, lineup)
      and @complete_after(kept.song, edit lineup, givens, goal, departures)
  }

  minds_younger = givens.rivals.has_younger() and (goal.spares_younger or @sweep.defers_younger)
  var tried = 0
  for overrides in [false, true] {
    if overrides and (goal.spares_younger or not minds_younger) { break }

    var walk = Walk(givens.clock.slot(position), @sweep.order)
    while @next_song(edit walk, lineup, goal) is some(index) {
      if tried > 0 and not @may_depart(tried, departures) { return false }

      song = givens.songs[index]
      @work_left -= work_per_check + position + givens.keepers.size
      if not givens.may_add(song, lineup) { continue }
      if minds_younger and givens.rivals.overrides(lineup.next_play(song)) != overrides { continue }
      if givens.count_doomed(song, lineup) > spare_drops { continue }
      if not @sweep.repeats_times { @ends_tried.add((position, lineup.end() + song.seconds)) }

      left = if tried > 0 { departures - 1 } else { departures }
      if @complete_after(song, edit lineup, givens, goal, left) { return true }
      tried += 1
    }
  }

  if lineup.end() > @furthest.end() { @furthest = lineup }
  false
}

fn Search.complete_after(
  edit self,
  song: Song,
  edit lineup: Lineup,
  givens: Givens,
  goal: Goal,
  departures: Size,
) -> Bool {
  proved require not lineup.is_full()
    and givens.clock.fits(song, lineup.plays.size)
    and givens.rivals.allow(lineup.next_play(song), lineup)
    and if givens.have_one_reading() { has_one_reading(song) }
  claim if result {
    lineup.is_full() and givens.lead_to(old lineup, lineup)
  } else {
    lineup == old lineup
  }

  @rotation.add(lineup.next_play(song))
  lineup.push(song)
  if @complete(edit lineup, givens, goal, departures) { return true }

  lineup.truncate(lineup.plays.size - 1)
  @rotation.take_back(song)
  false
}

fn Search.next_song(edit self, edit walk: Walk, lineup: Lineup, goal: Goal) -> Size? {
  @rotation.next_where(edit walk, seconds => {
    @work_left -= work_per_glance
    goal.has_time_for(seconds, lineup)
      and not @ends_tried.has((lineup.plays.size, lineup.end() + seconds))
  })
}

fn Search.may_depart(self, tried: Int, departures: Size) -> Bool {
  departures > 0 and tried < @sweep.songs_per_slot and @work_left > 0
}

fn Givens.may_add(self, song: Song, lineup: Lineup) -> Bool {
  @clock.fits(song, lineup.plays.size)
    and @rivals.leave_free(lineup.next_play(song), lineup, spares_younger: false)
}

pub fn Givens.keeper_at(self, position: Size) -> read Keeper? {
  @keepers.first_where(keeper => keeper.position == position)
}

// Counts the keepers that have been replaced, or pushed past the end of the hour.
pub fn Givens.count_dropped(self, lineup: Lineup) -> Size {
  @keepers.count(keeper => {
    if lineup.plays.get(keeper.position) is some(play) {
      play.song.id != keeper.song.id
    } else {
      lineup.is_full()
    }
  })
}

// Counts the later keepers that couldn't start anywhere after this song. The longest rested songs
// are often those keepers themselves, and the search would be slow to find that out.
fn Givens.count_doomed(self, song: Song, lineup: Lineup) -> Size {
  time_after = max(lineup.seconds_left() - song.seconds, 0)
  @keepers.count(keeper => {
    keeper.position > lineup.plays.size and @rivals.gaps.between(song, keeper.song) >= time_after
  })
}
