// Several sessions take random steps in one folder, beside a plain model that's written from the
// rules in NOTES.md. The model counts whole minutes, and calls none of the program's rules.
import system { FakeDisk }
import ./board { Block }
import ./edits { Edit, Refusal }
import ./filling { Stuck }
import ./folder { Folder, Playlist }
import ./library { Library }
import ./plays { Play }
import ./samples { at, positions }
import ./session { Problem, Session }
import ./setup { Setup }
import ./songs { Song }

with Fs, Disk, FileInfo, FileControl = FakeDisk.new()

const song_gap = 50
const artist_gap = 10

table Tune   | title: Str | artists: Str | minutes: Int | categories: Str {
  rain       | "Rain"     | "Ada"        | 20           | "hit"
  rain_live  | "Rain"     | "Ada"        | 30           | "gold"
  rain_cover | "Rain"     | "Bo"         | 10           | "hit;gold"
  sun        | "Sun"      | "Ada"        | 10           | "gold"
  duet       | "Duet"     | "Bo;Cy"      | 25           | "hit"
  wind       | "Wind"     | "Cy"         | 40           | "hit;gold"
  snow       | "Snow"     | "Di"         | 35           | "gold"
  hail       | "Hail"     | "Ed"         | 9            | "hit"
  fog        | "Fog"      | "Flo;Di"     | 31           | "hit;gold"
  mist       | "Mist"     | "Gus"        | 61           | ""
}

table StationHour | station: Str | hour: Int {
  rock_9          | "rock"       | 9
  pop_9           | "pop"        | 9
  pop_10          | "pop"        | 10
  rock_11         | "rock"       | 11
}

fn StationHour.other_hour(self) -> StationHour {
  StationHour.all.first_where(other => other.station == @station and other != self)
    else panic("each station has two hours")
}

// A station's clock, for all of its hours.
table Format | slots: Str {
  no_clock   | ""
  hits       | "hit"
  gold_first | "gold hit"
}

type Track = Int where 0 <= it <= 2

type Action =
  | add(Tune)
  | swap(Track, Tune)
  | drop(Track)
  | fill
  | commit
  | die
  | set_clock(Format)
  | repeat  // the station's other hour

// A song, and each minute of the day that it's on the air.
data Airing { tune: Tune, minutes: List<Int> }

data Draft { target: StationHour, tunes: List<Tune> }

// `live` is in order of age, oldest first.
data Model {
  live: List<Draft> = [],
  committed: List<Draft> = [],
  formats: Map<Text, Format> = Map(),
}

fn Model.fits(self, draft: Draft, track: Int) -> Bool {
  format = @formats.get(draft.target.station) else :no_clock
  slots = format.slots.words().list()
  slots.is_empty() or draft.tunes[track].categories.split(';').has(slots[track % slots.size])
}

fn airings(draft: Draft) -> List<Airing> {
  var found = List<Airing>(), minute = 0
  for tune in draft.tunes {
    if minute >= 60 { break }
    on_air = List.filled_by(tune.minutes, i => minute + i).filter(one => one < 60)
    found.push(Airing { tune, minutes: on_air.map(one => draft.target.hour * 60 + one) })
    minute += tune.minutes
  }

  found
}

fn is_repeat(a: Airing, b: Airing) -> Bool {
  same_artist = a.tune.artists.split(';').any(name => b.tune.artists.split(';').has(name))
  if not same_artist { return false }
  gap = if a.tune.title == b.tune.title { song_gap } else { artist_gap }
  a.minutes.any(first => b.minutes.any(second => (first - second).abs() <= gap))
}

// Whether a track of `draft` is free to play, when the first `older` live sessions outrank it.
fn Model.is_free(self, airing: Airing, draft: Draft, older: Int) -> Bool {
  rivals = (@committed + @live[..older]).flat_map(other => airings(other))
  own = airings(draft).filter(other => other != airing)
  not (rivals + own).any(other => is_repeat(airing, other))
}

fn Model.may_commit(self, index: Int) -> Bool { @may_air(@live[index], index) }

fn Model.may_air(self, draft: Draft, older: Int) -> Bool {
  draft.tunes.sum(tune => tune.minutes) >= 60
    and positions(draft.tunes.size).all(track => @fits(draft, track))
    and airings(draft).all(airing => @is_free(airing, draft, older))
}

// Returns whether the repeat is committed.
fn Model.repeat(edit self, from: StationHour, to: StationHour) -> Bool {
  original = @committed.first_where(draft => draft.target == from) else return false
  if (@committed + @live).any(draft => draft.target == to) { return false }

  again = Draft { target: to, tunes: original.tunes }
  if not @may_air(again, @live.size) { return false }
  @committed.push(again)
  true
}

// Whether the reason names a choice that the station has now, in the way that it says.
fn Model.is_true_reason(self, block: Block, index: Int) -> Bool {
  drafts = match block.standing {
    :committed => @committed[..]
    :older_hold(_) => @live[..index]
    :own_hour => @live[index..index + 1]
    :younger_hold(_) => @live[index + 1..]
  }

  rival = airing_of(block.rival)
  is_repeat(airing_of(block.wanted), rival)
    and drafts.any(draft => draft.target.station == block.station and airings(draft).has(rival))
}

// Returns whether the change is made.
fn Model.change(edit self, index: Int, action: Action) -> Bool {
  before = airings(@live[index])
  var draft = copy @live[index]
  match action {
    :add(tune) if draft.tunes.sum(one => one.minutes) < 60 => draft.tunes.push(tune)
    :swap(track, tune) if track < draft.tunes.size => draft.tunes[track] = tune
    :drop(track) if track < draft.tunes.size => _ = draft.tunes.remove(track)
    else => return false
  }

  after = airings(draft)
  for track, airing in after {
    if before.get(track)?.tune != airing.tune and not @fits(draft, track) { return false }
  }

  if not after.all(airing => before.has(airing) or @is_free(airing, draft, index)) { return false }
  @live[index].tunes = after.map(airing => airing.tune)
  true
}

fn group_with(formats: Map<Text, Format>) -> Setup {
  var clocks = List<Text>()
  for station, format in formats {
    slots = format.slots.words().map(slot => "\"{slot}\"").join(",")
    if format is not :no_clock {
      clocks.push("\{\"station\":\"{station}\",\"slots\":[{slots}]}")
    }
  }

  rows = Tune.all.map(
    tune => "{tune.name},{tune.title},{tune.artists},{tune.minutes}:00,{tune.categories}\n"
  )
  Setup {
    ..Setup.clocked(clocks.join(","), rows.join("")),
    song_gap_minutes: song_gap,
    artist_gap_minutes: artist_gap,
  }
}

fn tunes_of(songs: [Song]) -> List<Tune> {
  songs.map(song => Tune.from_name(song.id) else panic("every song is a tune"))
}

fn held_tunes(folder: Folder) -> List<List<Tune>> {
  folder.take_turn().read_holds().map(holds => tunes_of(holds.lineup.songs()))
}

fn airing_of(play: Play) -> Airing {
  first = (play.start - at(0).start()) / 60
  minutes = List.filled_by((play.end - play.start) / 60, i => first + i)
  Airing { tune: tunes_of([play.song])[0], minutes }
}

fn try_change(edit work: Session, action: Action, library: Library) -> Bool {
  change: Edit = match action {
    :add(tune) => :add(library.songs[Int(tune)])
    :swap(track, tune) => :swap(track, library.songs[Int(tune)])
    :drop(track) => :drop(track)
    else => panic("that isn't a change")
  }

  _ = work.change(change) catch Refusal(_) { return false }
  true
}

fn try_commit(work: Session) -> Playlist? {
  work.commit() catch Problem(_) { return none }
}

fn try_fill(edit work: Session, library: Library) -> Bool {
  _ = work.fill(library) catch Stuck(_) { return false }
  true
}

fn try_repeat(folder: Folder, from: StationHour, to: StationHour) -> Bool {
  original = folder.find_playlist(from.station, at(from.hour)) else return false
  _ = session.repeat(folder, original.lineup, at(to.hour)) catch Problem(_) { return false }
  true
}

test "sessions agree with the model" (steps: List<(StationHour, Action)>) {
  compare_with_model(steps)
}

// Steps that are wholly random seldom leave an hour to repeat, and another to repeat it in.
test "repeats agree with the model" (from: StationHour, meanwhile: [(StationHour, Action); 3]) {
  var steps: List<(StationHour, Action)> = [(from, :fill), (from, :commit)]
  steps.extend(meanwhile)
  steps.push((from.other_hour(), :repeat))
  compare_with_model(steps)
}

fn compare_with_model(steps: [(StationHour, Action)]) {
  folder = group_with(Map()).save()
  library = folder.read_library()
  var model = Model {}, sessions = List<Session>()
  for (target, action) in steps {
    if action is :repeat {
      expect try_repeat(folder, target.other_hour(), target)
        == model.repeat(target.other_hour(), target)
      expect held_tunes(folder) == model.live.map(draft => draft.tunes)
      continue
    }

    if model.committed.any(draft => draft.target == target) {
      expect Session.open(folder, target.station, at(target.hour)) fails :already_committed
      continue
    }

    if not model.live.any(draft => draft.target == target) {
      sessions.push(Session.open(folder, target.station, at(target.hour)))
      model.live.push(Draft { target, tunes: [] })
    }

    index = model.live.find_where(draft => draft.target == target) else panic("it's open")
    var has_ended = action is :die
    match action {
      :die => {}
      :set_clock(format) => {
        model.formats[target.station] = format
        _ = group_with(model.formats).save()
      }
      :fill => if try_fill(edit sessions[index], library) {
        // The model doesn't say which songs are chosen, only that they have to be fit to commit.
        model.live[index].tunes = tunes_of(sessions[index].lineup.songs())
        expect model.may_commit(index)
      }
      :commit => {
        playlist = try_commit(sessions[index])
        has_ended = playlist is not none
        expect has_ended == model.may_commit(index)
        if playlist is some(saved) {
          expect saved.blocked.all(block => model.is_true_reason(block, index))
          model.committed.push(model.live[index])
        }
      }
      else =>
        expect try_change(edit sessions[index], action, library) == model.change(index, action)
    }

    if has_ended {
      _ = sessions.remove(index)
      _ = model.live.remove(index)
    }

    expect held_tunes(folder) == model.live.map(draft => draft.tunes)
  }

  for draft in model.committed {
    playlist = folder.take_turn().find_playlist(draft.target.station, at(draft.target.hour))
    expect playlist is some(saved) and tunes_of(saved.lineup.songs()) == draft.tunes
  }

  aired = model.committed.flat_map(draft => airings(draft))
  for i, airing in aired { expect not aired[..i].any(other => is_repeat(airing, other)) }
}
