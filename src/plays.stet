// The rule that keeps songs and artists apart.
import ./hours { Hour, Second }
import ./songs { Song, is_same_song, shares_artist }

// A song on the air, from `start` until just before `end`.
pub data Play { song: Song, start: Second, end: Second } where start < end

// The least time, in seconds, from the end of one play to the start of the next.
pub data Gaps { song: Size, artist: Size }

// The gap that two songs need, if they're the same or share an artist.
pub fn Gaps.between(self, a: Song, b: Song) -> Size {
  max(if is_same_song(a, b) { @song } else { 0 }, if shares_artist(a, b) { @artist } else { 0 })
}

pub fn is_within(a: Play, b: Play, gap: Size) -> Bool {
  b.start - a.end < gap and a.start - b.end < gap
}

pub fn breaks_song_gap(a: Play, b: Play, gaps: Gaps) -> Bool {
  is_within(a, b, gaps.song) and is_same_song(a.song, b.song)
}

pub fn breaks_artist_gap(a: Play, b: Play, gaps: Gaps) -> Bool {
  is_within(a, b, gaps.artist) and shares_artist(a.song, b.song)
}

pub fn clash(a: Play, b: Play, gaps: Gaps) -> Bool {
  breaks_song_gap(a, b, gaps) or breaks_artist_gap(a, b, gaps)
}

// Whether any play in one of these hours could clash with a play in the other.
pub fn is_in_reach(a: Hour, b: Hour, gaps: Gaps) -> Bool {
  reach = max(gaps.song, gaps.artist)
  b.start() - a.end() < reach and a.start() - b.end() < reach
}

// The rule from the listener's side: whichever second of each play they catch, they don't hear the
// song, or any one of its artists, again within the gap.
pub proof fn no_listener_hears_a_repeat(a: Play, b: Play, gaps: Gaps, first: Second, then: Second) {
  require not clash(a, b, gaps)
  require a.start <= first < a.end and b.start <= then < b.end
  claim if a.song.id == b.song.id { (then - first).abs() > gaps.song }
  claim every ours in a.song.artists {
    every theirs in b.song.artists {
      if ours.match_key == theirs.match_key {
        (then - first).abs() > gaps.artist
          and (a.song.title.match_key != b.song.title.match_key or (then - first).abs() > gaps.song)
      }
    }
  }
}

pub proof fn order_does_not_matter(a: Play, b: Play, gaps: Gaps) {
  claim clash(a, b, gaps) == clash(b, a, gaps)
}

// So a scheduler only has to read the hours that are in reach of its own.
pub proof fn distant_hours_never_clash(a: Play, ours: Hour, b: Play, theirs: Hour, gaps: Gaps) {
  require ours.start() <= a.start and a.end <= ours.end()
  require theirs.start() <= b.start and b.end <= theirs.end()
  claim is_in_reach(ours, theirs, gaps) or not clash(a, b, gaps)
}
