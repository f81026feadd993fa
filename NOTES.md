# Notes

## Rules that must always hold
1. A listener who flips between committed playlists never hears a song again within the song gap, or
   an artist within the artist gap. That counts each artist of a duet, in whichever of README.md's
   ways the credit is written and whichever of its quotes or dashes were typed, and the hours on either side.
2. When holds clash, the older session keeps its choice: a younger one can neither block it nor
   commit over it.
3. A swap that fails leaves my hour, and its holds, exactly as they were.
4. A dead session's holds block nobody, however it died.
5. A committed hour is saved whole or not at all, has no silence, and is never changed.
6. When I'm told that a station's choice blocked a song, that choice really clashes with it. A
   playlist only names choices that still stood when it was committed.
7. A name or a title that has no guest credit is never split or shortened.
8. I can print a committed hour while any scheduler of another station or hour is suspended, and I'm
   never shown an hour whose commit then fails.
9. The artists that `library` lists for a song are exactly those that it's kept apart from, before and
   after it's saved. Playlists, holds and explanations show the same title and list.
10. Every track of a committed hour fits the clock as it stood at that commit.
11. No clock or rotation gets a song past the gaps, or past an older session's hold.
12. An edit or a `fill` that the clock refuses leaves my hour and its holds exactly as they were.
13. A repeat has exactly the tracks of its original, in the same order, and at the same times past the hour.
14. Repeating an hour never changes the original.
15. A repeat that fails prints no playlist, saves none, and leaves nothing held.
16. An hour whose session opens after I change the library goes by the changed library.
17. An invisible mark never gets a song or an artist past the gaps. Wherever it falls in a title or a name,
    in the library or in a saved hour or hold, the song and its artists are what they'd be without it.
18. `fill` never refuses an hour that it could finish by taking the longest free song that fits at each
    point, the earlier row on a tie, around the tracks that it has to keep and whatever younger sessions hold.

## Other rules
- A gap runs from the end of one play to the start of the next, on any station, including the same
  one. A distance of exactly the gap is allowed.
- Tracks run back to back from the top of the hour, and the last is faded out when the hour ends.
  There are no breaks for news or ads, and an hour with silence at its end can't be committed.
- Age only decides between holds. A committed hour is final, so an older session can't take its songs.
- Hours are in UTC, so that none is skipped or repeated when the clocks change.
- Two library rows are the same song if they have the same id, or the same title and an artist in
  common. A cover by someone else is a different song.
- Names and titles match whatever their case, their invisible marks, and the kind or number of spaces
  between their words. Accents count, but not the dot on an i, so that Turkish capitals match.
- Invisible marks are Unicode's default ignorable characters. They're saved and exported as typed, but
  for those that go with a credit's marker, brackets or spaces.
- A title, an artist, a category or a slot that's only invisible marks and spaces is blank.
- README.md's quotes and dashes match in saved hours and holds too. Names are shown as typed, and `ODay`
  isn't `O'Day`.
- Lists and explanations alike leave out the direction marks U+200E, U+200F and U+061C, and show a control
  character or a direction override as U+FFFD.
- A marker is never part of a longer word, as in `Loft.` or `Left-ft. Swing`. Nor, unless it opens a
  bracket, does it count straight before `)`, `]`, `,` or `;`, as in `Ada (6 ft.)`.
- In `artists`, and within a title's credit, a marker counts straight after `)`, `]`, `/` or `;`. A `,`,
  `/` or `;` before a marker or its bracket belongs to neither name, and nor does any kind of dash with
  a space on each side. Nor do several of them, as in `Ada // feat. Bo`.
- Spaces may come between a credit's bracket and its marker, and a credit may hold brackets or another
  credit. What follows it goes on with the name before it: `Ada (feat. Bo) (UK)` is "Ada (UK)" and "Bo".
- A marker or a `;` further into an artist's brackets begins a guest, and the closing bracket and what
  follows it go on with the first name: `Ada [Live, ft. Bo; Cy] Trio` is "Ada [Live] Trio", "Bo" and
  "Cy". Brackets that this leaves empty are dropped.
- A title or a first artist that's nothing but a credit is refused as blank.
- An hour or a hold that was saved with a credit in a title or a name is listed as it was saved, and
  blocks each artist in that credit, even if it was never closed. Where a saved name could be read two
  ways, such as "Ada," or "Ada -" before "Bo", it blocks both that and "Ada". Saved as "Ada (UK" and
  "Bo)", they block "Ada (UK)" and "Bo" too.
- A library row is refused, with its line and exit code 2, if its song would be read in another way once
  it's saved. That's so of `Ada,;Bo`, `Ada/;Bo` and `Ada -;Bo`, and of a last artist who ends with a
  marker, as in `Ada (ft. Little Feat.)`.
- A session's age is the order in which it opened. Each hour of `fill --hours` is a new session.
- A station's hour has one session at a time, and a second is refused.
- A younger session learns that it has lost a track at its next command. It keeps the hold until it
  changes it, and gets the track back if the older session lets go.
- `why` lists younger sessions' holds too, as "yours to take" and not "ruled out".
- A suspended session is alive, and keeps its holds. One that's suspended in the middle of a command
  can make the other schedulers and `holds` wait, with no limit, until it's resumed or killed. Once a
  wait has lasted 10 seconds, they say so on standard error, once for that wait: `sisters: waiting for
  another scheduler. If one is suspended, resume it or end it.`
- `playlist` only waits while the very hour that it was asked for is being saved, with the same notice.
- `fill` adds a younger session's choice only when no other song fits at that point, or it found no
  hour by sparing them (for a clock, see below). It tries to end the hour with a fade of 20 seconds at most, but takes a longer
  one over no hour. The same folder and hour give the same choices.
- `fill` only goes by length once its usual order has found no hour. Even then it tries to spare younger
  holds, to keep later tracks in their slots and to end well.
- With no clock, `fill` closes up after a lost track, and adds songs at the end. With or without one, a
  track that moves may override a younger session's hold, and is passed over if it would clash with
  anything else.
- An edit that pushes tracks past the end of the hour drops them. One that shortens the hour leaves
  it to be filled again before a commit.
- A session reads the library, with its categories, when it opens, and the gaps and the clocks at every
  command. Changing them doesn't change hours that are already committed. So a category that's renamed in
  both files while a session is open can still leave that one hour with no song that fits.
- If the library is missing or bad when one of its hours opens, `fill --hours` exits with 2. The earlier
  hours stay committed.
- A playlist explains the songs that were tried for it and blocked, and the tracks that it lost, but
  not the whole library. A `fill` that fails adds none.
- A commit checks each of those reasons again, for the time that the song was last tried at. If the
  choice that it named has changed or gone, the playlist names what rules the song out now, or leaves
  the song out if nothing does.
- A playlist's reasons stay as they were at its commit. So one that names a hold ends with a line that
  says the station may have chosen another song since.
- If two songs share several artists, a playlist's reason leaves out any whose quotes or dashes differ,
  unless that leaves none. That keeps earlier playlists as they were. A session's replies name them all.
- A damaged playlist stops work on the hours that it could clash with, until it's mended or removed.
- Categories and slots match as names do, and are shown as typed. Playlists and holds don't save them.
- One clock may list an hour twice. A clock may name a category that no song has.
- Under a clock, an edit only has to fit where it leaves another song at a track's number than was
  there. So a track that no longer fits doesn't stop an edit that only changes its start.
- A commit reports tracks that don't fit before clashes, and both before silence.
- Under a clock, `fill` takes the free song that the station has rested longest, under any id. That goes
  by the hour's earlier tracks and the station's 24 hours before, and not by later hours or by holds.
  One of those playlists that's damaged or can't be read is ignored, unless it could clash.
- It departs from that order for these reasons alone, the weightiest first: to escape a dead end, to
  keep as many later tracks in their slots as it can, to spare younger holds, and to end well.
- It only changes the last four tracks to end well, and only if that brings the fade down to 20 seconds.
  It never gives up a track that can stay, or takes a younger session's choice, for that.
- Under a clock, a track that fits and wasn't lost stays in its slot if it's free once the earlier ones
  are chosen, even at a dead end. If two of the hour's own tracks clash, the earlier one stays.
- Under a clock, "Passed over" has the songs that were ahead in the rotation and were blocked, which
  may be by a later track that was kept. Not fitting is never a reason there. For a track that was
  chosen by length, it has the blocked songs that were ahead by length instead.
- A repeat is a new session that holds nothing, so it gives way to every session that's already open.
- A repeat is checked as a commit is, by today's gaps and TO's clock, and is refused with exit code 1 and a
  line that names TO. So is one whose original was cut short by hand, and ends in silence.
- A repeated track has the categories that the library has for its id now, or none if that row has gone.
  With or without a clock, a library that can't be read stops a repeat, as it does a `fill`.
- A repeat saves a credit in a title or a name as its original did, and is kept apart from each artist in
  that credit. A clash that refuses it lists all those artists.
- As with `fill`, an hour that was repeated stays committed if its playlist then can't be printed.
- A symbolic link that leads out of the group's folder is refused, even for library.csv.
