// The changes that a person makes to an hour by hand.
import ./board { Block, Board }
import ./clocks { Misfit }
import ./lineup { Lineup }
import ./plays { clash }
import ./saved_credits
import ./songs { Song }

// A position counts from 0.
pub type Edit = add(Song) | swap(position: Size, song: Song) | drop(position: Size)

pub spec fn Edit.has_one_reading(self) -> Bool {
  match self {
    :add(song) | :swap(_, song) => saved_credits.has_one_reading(song)
    :drop(_) => true
  }
}

pub type Refusal = hour_is_full | no_such_track | misfit(List<Misfit>) | blocked(List<Block>)

// The songs that the person asked for, in order, if the edit makes sense for this hour.
pub spec fn asked_for(change: Edit, lineup: Lineup) -> [Song]? {
  songs = lineup.plays.map(play => play.song)
  match change {
    :add(song) if not lineup.is_full() => songs + [song]
    :swap(at, song) if at < songs.size => songs[..at] + [song] + songs[at + 1..]
    :drop(at) if at < songs.size => songs[..at] + songs[at + 1..]
    else => none
  }
}

// Returns the hour as it would be after the edit. The tracks after an edit usually start at new
// times, so each of those is checked again.
pub fn apply(change: Edit, lineup: Lineup, board: Board) -> Lineup {
  claim if succeeds {
    result.station == lineup.station
      and result.hour == lineup.hour
      and every play in result.plays { lineup.plays.has(play) or board.allows(play, result.plays) }
  }

  // Each track that's new or has a new number fits the clock.
  claim if succeeds {
    every position, play in result.plays {
      lineup.has_at(position, play.song) or board.fits(play.song, position)
    }
  }

  // The clock only refuses an edit for such a track.
  claim if fails Refusal.misfit(misfits) {
    not misfits.is_empty()
      and asked_for(change, lineup) is some(asked)
      and every misfit in misfits {
        asked.get(misfit.position) == misfit.play.song
          and not lineup.has_at(misfit.position, misfit.play.song)
          and not board.fits(misfit.play.song, misfit.position)
      }
  }

  // An edit is only called blocked if something clashes.
  claim if fails Refusal.blocked(blocks) {
    not blocks.is_empty() and every block in blocks { clash(block.wanted, block.rival, board.gaps) }
  }

  // The right song goes in the right place, and only the end of the hour drops any other.
  claim if succeeds {
    asked_for(change, lineup) is some(asked) and result.lays_out(asked)
  }

  // An edit that makes sense is only refused for a track that it adds or moves, and that can't
  // stay.
  claim (fails Refusal.hour_is_full or fails Refusal.no_such_track)
    == (asked_for(change, lineup) is none)
  claim if fails Refusal.blocked(blocks) {
    asked_for(change, lineup) is some(asked) and any tried: Lineup {
      tried.hour == lineup.hour and tried.lays_out(asked) and every block in blocks {
        tried.plays.has(block.wanted)
          and not lineup.plays.has(block.wanted)
          and not board.allows(block.wanted, tried.plays)
          and board.bears_out(block, lineup.station, tried.plays)
      }
    }
  }

  var songs = lineup.songs()
  match change {
    :add(song) => {
      if lineup.is_full() { fail Refusal.hour_is_full }
      songs.push(song)
    }
    :swap(position, song) => {
      if position >= songs.size { fail Refusal.no_such_track }
      songs[position] = song
    }
    :drop(position) => {
      if position >= songs.size { fail Refusal.no_such_track }
      _ = songs.remove(position)
    }
  }

  // A track that keeps its number may not fit a clock that has changed, but not through this edit.
  edited = Lineup(lineup.station, lineup.hour, songs)
  misfits =
    board.misfits(edited).filter(misfit => not lineup.has_at(misfit.position, misfit.play.song))
  if not misfits.is_empty() { fail Refusal.misfit(misfits) }

  // Likewise, a track that hasn't moved may have been lost to an older session.
  blocks = edited.plays
    .filter(play => not lineup.plays.has(play))
    .filter_map(play => board.find_block(play, edited.station, edited.plays))
  if not blocks.is_empty() { fail Refusal.blocked(blocks) }

  edited
}
