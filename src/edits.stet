// The changes that a person makes to an hour by hand.
import ./board { Block, Board }
import ./lineup { Lineup }
import ./plays { clash }
import ./songs { Song }

// A position counts from 0.
pub type Edit = add(Song) | swap(position: Size, song: Song) | drop(position: Size)

pub type Refusal = hour_is_full | no_such_track | blocked(List<Block>)

// Returns the hour as it would be after the edit. The tracks after an edit usually start at new
// times, so each of those is checked again.
pub fn apply(change: Edit, lineup: Lineup, board: Board) -> Lineup {
  claim if succeeds {
    result.station == lineup.station
      and result.hour == lineup.hour
      and every play in result.plays { lineup.plays.has(play) or board.allows(play, result.plays) }
  }

  // An edit is only called blocked if something clashes.
  claim if fails Refusal.blocked(blocks) {
    not blocks.is_empty() and every block in blocks { clash(block.wanted, block.rival, board.gaps) }
  }

  var songs = lineup.songs()
  match change {
    :add(song) => {
      if lineup.is_full() { fail Refusal.hour_is_full }
      songs.push(song)
    }
    :swap(position, song) => {
      if position >= songs.size { fail Refusal.no_such_track }
      songs[position] = song
    }
    :drop(position) => {
      if position >= songs.size { fail Refusal.no_such_track }
      _ = songs.remove(position)
    }
  }

  // A track that hasn't moved may have been lost to an older session, but not through this edit.
  edited = Lineup(lineup.station, lineup.hour, songs)
  blocks = edited.plays
    .filter(play => not lineup.plays.has(play))
    .filter_map(play => board.find_block(play, edited.station, edited.plays))
  if not blocks.is_empty() { fail Refusal.blocked(blocks) }

  edited
}
