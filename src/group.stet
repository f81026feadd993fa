// The group's settings, which its operator writes in group.json.
import json { Json }
import ./clocks { HourClock }
import ./hours { Hour, HourOfDay }
import ./plays { Gaps }
import ./songs { Name }

// A station's name is also the name of its playlists' files.
type StationName = Text
  where is_station_name(it),
    "can't be blank, begin with a dot, or have a slash or a control character"

type Hours = List<HourOfDay> where it.size > 0, "can't be empty"

type Slots = List<Name>
  where it.size > 0, "can't be empty",
    not it.any(slot => slot.is_blank()), "can't have a blank slot"

// Without `hours`, it covers those that none of the station's other clocks lists.
pub data ClockEntry { station: Text, hours: Hours?, slots: Slots }

pub data Group is Json {
  stations: List<StationName>,
  song_gap_minutes: u32,
  artist_gap_minutes: u32,
  clocks: List<ClockEntry> = [],
}

pub data BadGroup { reason: Text }

pub fn Group.parse(text: Str) -> Group {
  group = json.decode_strict<Group>(text) catch e { fail BadGroup { reason: "{e}" } }
  group.check_clocks()
  group
}

fn Group.check_clocks(self) {
  var listed = Set<(Text, HourOfDay)>(), all_day = Set<Text>()
  for clock in @clocks {
    station = clock.station
    if not @stations.any(name => name == station) {
      fail BadGroup { reason: "there's a clock for {station}, which isn't one of the stations" }
    }

    if clock.hours is some(hours) {
      for hour in Set.of(hours) {
        if not listed.add((station, hour)) {
          fail BadGroup { reason: "{station} has two clocks for hour {hour}" }
        }
      }
    } else if not all_day.add(station) {
      fail BadGroup { reason: "{station} has two clocks without hours" }
    }
  }
}

spec fn ClockEntry.lists(self, station: Str, hour: Hour) -> Bool {
  @station == station
    and @hours is some(hours)
    and any listed in hours { listed * 3600 == hour.start() % 86_400 }
}

spec fn Group.is_in_force(self, entry: ClockEntry, station: Str, hour: Hour) -> Bool {
  entry.lists(station, hour)
    or (entry.station == station
      and entry.hours is none
      and not any other in @clocks { other.lists(station, hour) })
}

pub fn Group.clock(self, station: Str, hour: Hour) -> HourClock? {
  claim (result is none) == not any entry in @clocks { @is_in_force(entry, station, hour) }
  claim if result is some(found) {
    any entry in @clocks {
      @is_in_force(entry, station, hour) and entry.slots == found.slots
    }
  }

  own = @clocks.filter(clock => clock.station == station)
  entry = own.first_where(clock => clock.hours is some(hours) and hours.has(hour.of_day()))
    else try own.first_where(clock => clock.hours is none)
  HourClock { slots: entry.slots }
}

pub fn Group.gaps(self) -> Gaps {
  Gaps { song: Int(@song_gap_minutes) * 60, artist: Int(@artist_gap_minutes) * 60 }
}

fn is_station_name(name: Str) -> Bool {
  not name.is_blank()
    and not name.starts_with(".")
    and name.chars.all(c => c != '/' and not c.is_unsafe_to_print())
}

test "the gaps are in minutes" {
  group = Group.parse(`{"stations":["Rock 101.5"],"song_gap_minutes":180,"artist_gap_minutes":0}`)
  expect group.gaps() == Gaps { song: 10_800, artist: 0 }
}

test "a gap has to be given, and a station's name has to suit a file" {
  text = each(
    `{"stations":["rock"],"song_gap_minutes":180}`,
    `{"stations":["rock"],"song_gap_minutes":-1,"artist_gap_minutes":0}`,
    `{"stations":["a/b"],"song_gap_minutes":1,"artist_gap_minutes":1}`,
    `{"stations":[".."],"song_gap_minutes":1,"artist_gap_minutes":1}`,
  )
  expect Group.parse(text) fails BadGroup { .. }
}
