// The group's settings, which its operator writes in group.json.
import json { Json }
import ./plays { Gaps }

// A station's name is also the name of its playlists' files.
type StationName = Text
  where is_station_name(it),
    "can't be blank, begin with a dot, or have a slash or a control character"

pub data Group is Json {
  stations: List<StationName>,
  song_gap_minutes: u32,
  artist_gap_minutes: u32,
}

pub fn Group.parse(text: Str) -> Group { json.decode_strict<Group>(text) }

pub fn Group.gaps(self) -> Gaps {
  Gaps { song: Int(@song_gap_minutes) * 60, artist: Int(@artist_gap_minutes) * 60 }
}

fn is_station_name(name: Str) -> Bool {
  not name.is_blank()
    and not name.starts_with(".")
    and name.chars.all(c => c != '/' and not c.is_unsafe_to_print())
}

test "the gaps are in minutes" {
  group = Group.parse(`{"stations":["Rock 101.5"],"song_gap_minutes":180,"artist_gap_minutes":0}`)
  expect group.gaps() == Gaps { song: 10_800, artist: 0 }
}

test "a gap has to be given, and a station's name has to suit a file" {
  text = each(
    `{"stations":["rock"],"song_gap_minutes":180}`,
    `{"stations":["rock"],"song_gap_minutes":-1,"artist_gap_minutes":0}`,
    `{"stations":["a/b"],"song_gap_minutes":1,"artist_gap_minutes":1}`,
    `{"stations":[".."],"song_gap_minutes":1,"artist_gap_minutes":1}`,
  )
  expect Group.parse(text) fails json.Error { .. }
}
