// What filling an hour comes to, with or without a clock. Both of the fillers use this.
import ./board { Block, Board }
import ./hours { Second }
import ./lineup { Lineup }
import ./plays { Play }
import ./songs { Name, Song }

// A good ending fades no more than this from its last track.
pub const longest_fade_seconds = 20

pub const examples_when_stuck = 10

pub data Filled { lineup: Lineup, passed_over: List<Block> }

// Whether the song is in the hour, or there's a reason why not.
pub spec fn Filled.accounts_for(self, song: Song) -> Bool {
  @lineup.plays.any(play => play.song == song)
    or @passed_over.any(block => block.wanted.song.id == song.id)
}

// No song can start at `at`, in the attempt that got furthest. Under a clock, none of `slot`'s can.
pub data Stuck { at: Second, slot: Name? = none, examples: List<Block> }

// Returns a choice that kept this song from that position, once the tracks before it were chosen.
// `kept` are the hour's tracks that were there from the start.
pub fn find_reason(
  song: Song,
  position: Size,
  lineup: Lineup,
  kept: [Play],
  board: Board,
) -> Block? {
  claim if result is some(block) and every play in kept { lineup.plays.has(play) } {
    board.bears_out(block, lineup.station, lineup.plays)
  }

  start = lineup.plays[position].start
  play = Play { song, start, end: min(start + song.seconds, lineup.hour.end()) }
  board.find_block(play, lineup.station, lineup.plays[..position])
    else board.find_younger_hold(play)
    else board.find_block(play, lineup.station, kept)
}
