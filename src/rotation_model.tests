// Compares `fill` under a clock with a plain model, which lists every hour that's possible.
import random
import ./board { Board, Holds }
import ./clock_filler { fill }
import ./filling { Stuck }
import ./lineup { Lineup }
import ./plays { Gaps }
import ./samples { at, board_with, clock_of, positions, tagged }
import ./songs { Name, Song, is_same_song }

// The station's plays are in `history`, and then in `own`. An unplayed song gets -1.
fn last_start(song: Song, history: [Lineup], own: Lineup) -> Int {
  aired = history.flat_map(lineup => lineup.plays) + own.plays
  aired.last_where(play => is_same_song(play.song, song))?.start else -1
}

fn is_free(song: Song, own: Lineup, board: Board) -> Bool {
  board.find_block(own.next_play(song), own.station, own.plays) is none
}

fn fits(song: Song, slots: [Text], position: Size) -> Bool {
  song.categories.has(Name(slots[position % slots.size]))
}

data Model {
  songs: List<Song>,
  slots: List<Text>,
  history: List<Lineup>,
  board: Board,
  staying: List<Song?>,
}

// Lists the hours that begin with `own`, the most preferred first.
fn Model.hours(self, own: Lineup) -> List<Lineup> {
  if own.is_full() { return [own] }

  position = own.plays.size
  var choices = @songs
    .filter(song => fits(song, @slots, position) and is_free(song, own, @board))
    .sorted_by(song => {
      (@board.find_younger_hold(own.next_play(song)) is not none, last_start(song, @history, own))
    })

  if @staying.get(position) is some(some(song)) and is_free(song, own, @board) { choices = [song] }
  choices.flat_map(song => @hours(Lineup(own.station, own.hour, own.songs() + [song])))
}

fn Model.stays(self, hour: Lineup, position: Size) -> Bool {
  @staying.get(position) is some(some(song)) and hour.plays.get(position)?.song == song
}

fn Model.kept(self, hour: Lineup) -> Size { positions(@staying.size).count(i => @stays(hour, i)) }

fn Model.spares(self, hour: Lineup) -> Bool {
  positions(hour.plays.size)
    .all(i => @stays(hour, i) or @board.find_younger_hold(hour.plays[i]) is none)
}

fn fade(hour: Lineup) -> Int { hour.plays.sum(play => play.song.seconds) - 3600 }

test "fill takes the hour that the model prefers, unless another ends better" (seed: u64) {
  var rng = random.new(seed)
  songs = List.filled_by(7, i => {
    categories = ["hit", "gold", "hit;gold"][rng.below(3)]
    tagged("s{i}", "A{rng.below(6)}", 15 + 5 * rng.below(5), categories)
  })

  slots = ["hit", "hit gold", "gold gold hit"][rng.below(3)]
  clock = clock_of(slots)
  board = Board {
    session: 5,
    gaps: Gaps { song: [0, 1200, 7200][rng.below(3)], artist: [0, 600][rng.below(2)] },
    clock,
    committed: [],
    others: [1, 9].map(session => {
      Holds {
        session,
        lineup: Lineup("pop{session}", at(8 + rng.below(3)), draw(edit rng, songs, 3)),
      }
    }),
  }

  draft = Lineup("rock", at(9), draw(edit rng, songs, 5))
  var staying = List<Song?>(), earlier = Lineup("rock", at(9)).plays
  for position, play in draft.plays {
    stays = fits(play.song, slots.words().map(slot => "{slot}"), position)
      and board.find_block(play, "rock", earlier) is none
    staying.push(if stays { play.song } else { none })
    if stays { earlier.push(play) }
  }

  // Each song has been played, so that the model needn't know the order of those that haven't.
  history: List<Lineup> = [Lineup("rock", at(0), songs.map(song => Song { ..song, seconds: 1 }))]
  model = Model { songs, slots: slots.words().map(slot => "{slot}"), history, board, staying }
  possible = model.hours(Lineup("rock", at(9)))
  most_kept = possible.map(hour => model.kept(hour)).max() else {
    expect fill(draft, clock, songs, history, board) fails Stuck { .. }
    return
  }

  best = possible.filter(hour => model.kept(hour) == most_kept)
  preferred = best.first_where(hour => model.spares(hour)) else best[0]
  filled = fill(draft, clock, songs, history, board).lineup
  if filled != preferred {
    expect fade(preferred) > 20 and fade(filled) <= 20 and best.has(filled)
    expect model.spares(filled) or not model.spares(preferred)
  }
}

// Draws fewer than `limit` songs.
fn draw(edit rng: random.Rng, songs: [Song], limit: Int) -> List<Song> {
  List.filled_by(rng.below(limit), _ => songs[rng.below(songs.size)])
}

test "a week keeps to the rotation until each hour's last tracks, and seldom has a long fade" {
  set_time_limit(120s)
  var rng = random.new(each(1, 2)), songs = List<Song>()
  for (name, count) in [("hit", 12), ("recent", 40), ("gold", 400)] {
    for i in 0..count {
      song = tagged("{name}{i}", "A{rng.below(150)}", 3, name)
      songs.push(Song { ..song, seconds: 150 + rng.below(171) })
    }
  }

  slots: List<Text> = each(["hit", "recent", "gold"], ["hit", "gold", "hit", "recent"])
  clock = clock_of(slots.join(" "))
  var week = List<Lineup>(), hour = at(0)
  for _ in 0..168 {
    board = Board {
      ..board_with(committed: week.last_items(1)),
      gaps: Gaps { song: 3600, artist: 900 },
      clock,
    }

    history = week.last_items(24)
    filled = fill(Lineup("rock", hour), clock, songs, history, board).lineup
    expect board.objections(filled).is_empty() and board.misfits(filled).is_empty()

    // Checking every hour's rotation like this would be slow.
    if week.size % 20 == 0 {
      for position in 0..filled.plays.size - 4 {
        own = Lineup("rock", hour, filled.songs()[..position])
        free = songs.filter(song => fits(song, slots, position) and is_free(song, own, board))
        expect free.map(song => last_start(song, history, own)).min()
          == last_start(filled.plays[position].song, history, own)
      }
    }

    week.push(filled)
    hour = hour.next() else panic("the year is 2027")
  }

  expect week.count(lineup => fade(lineup) > 20) * 20 <= week.size
}
