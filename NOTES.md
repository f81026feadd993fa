# Notes

## Rules that must always hold
1. A listener who flips between committed playlists never hears a song again within the song gap, or
   an artist within the artist gap, whatever the clock or the rotation. That counts the hours on either
   side, and each artist of a duet, in whichever of README.md's ways the credit is written and whichever
   of its quotes or dashes were typed.
2. When holds clash, the older session keeps its choice: a younger one can neither block it nor
   commit over it, whatever the clock or the rotation.
3. An edit or a `fill` that fails leaves my hour, and its holds, exactly as they were.
4. A dead session's holds block nobody, however it died.
5. A committed hour is saved whole or not at all, has no silence, and is never changed, even by
   repeating it. Each of its tracks fits the clock as it stood at that commit.
6. When I'm told that a station's choice blocked a song, that choice really clashes with it. A
   playlist only names choices that still stood when it was committed.
7. The artists that `library` lists for a song are exactly those that it's kept apart from, before and
   after it's saved. Playlists, holds and explanations show the same title and list.
8. A name or a title that has no guest credit is never split or shortened.
9. Wherever an invisible mark falls in a title or a name, in the library or in a saved hour or hold, the
   song and its artists are what they'd be without it.
10. I can print a committed hour while any scheduler of another station or hour is suspended, and I'm
    never shown an hour whose commit then fails.
11. A repeat has exactly the tracks of its original, in the same order, and at the same times past the
    hour. One that fails to commit prints no playlist, saves none, and leaves nothing held.
12. An hour whose session opens after I change the library goes by the changed library.
13. `fill` never refuses an hour that it could finish by taking the longest free song that fits at each
    point, the earlier row on a tie, around the tracks that it has to keep and whatever younger sessions hold.

## Other rules

### Names
- Accents count, but not the dot on an i, so that Turkish capitals match. `ODay` isn't `O'Day`.
- Names in saved hours and holds match as the library's do, and so do categories and slots. All of them
  are shown as typed.
- Invisible marks are Unicode's default ignorable characters. They're saved and exported as typed, but
  for those that go with a credit's marker, brackets or spaces.
- A title, an artist, a category or a slot that's only invisible marks and spaces is blank.
- Lists and explanations alike leave out the direction marks U+200E, U+200F and U+061C, and show a control
  character or a direction override as U+FFFD.

### Credits
- A marker is never part of a longer word, as in `Loft.` or `Left-ft. Swing`. Nor, unless it opens a
  bracket, does it count straight before `)`, `]`, `,` or `;`, as in `Ada (6 ft.)`.
- In `artists`, and within a title's credit, a marker counts straight after `)`, `]`, `/` or `;`. A `,`,
  `/` or `;` before a marker or its bracket belongs to neither name, and nor does any kind of dash with
  a space on each side. Nor do several of them, as in `Ada // feat. Bo`.
- Spaces may come between a credit's bracket and its marker, and a credit may hold brackets or another
  credit. What follows it goes on with the name before it: `Ada (feat. Bo) (UK)` is "Ada (UK)" and "Bo".
- An artist's brackets are dropped if they hold nothing but guests, as in `Ada (, feat. Bo)`.
- A title or a first artist that's nothing but a credit is refused as blank.
- The rows that could be read in two ways, and so exit with 2, also include `Ada/;Bo`, `Ada -;Bo` and a
  last artist who ends with a marker, as in `Ada (ft. Little Feat.)`.
- An hour or a hold that was saved with a credit in a title or a name is listed and repeated as it was
  saved, and is kept apart from each artist in that credit, even if it was never closed. A clash that
  refuses its repeat lists all those artists.
- Where a saved name could be read two ways, such as "Ada," or "Ada -" before "Bo", it blocks both that
  and "Ada". Saved as "Ada (UK" and "Bo)", they block "Ada (UK)" and "Bo" too.

### Sessions and commits
- A younger session learns that it has lost a track at its next command. It keeps the hold until it
  changes it, and gets the track back if the older session lets go.
- An edit that pushes tracks past the end of the hour drops them. One that shortens the hour leaves
  it to be filled again before a commit.
- A commit reports tracks that don't fit before clashes, and both before silence. A repeat that fails
  those checks exits with 1 and a line that names TO, as it does if its original was cut short by hand.
- A session reads the gaps and the clocks at every command, but keeps its library. So a category that's
  renamed in both files while a session is open can leave that one hour with no song that fits.
- A library that's missing or bad exits with 2 from a repeat, with or without a clock, and from whichever
  hour of `fill --hours` finds it so. The earlier hours stay committed.
- A damaged playlist stops work on the hours that it could clash with, until it's mended or removed. The
  rotation ignores any other that's damaged or can't be read.
- Each wait of 10 seconds, including `playlist`'s, gets one notice on standard error: `sisters: waiting
  for another scheduler. If one is suspended, resume it or end it.`

### Filling
- The same folder and hour give the same choices.
- With no clock, `fill` adds a younger session's choice only when no other song fits at that point, or it
  found no hour by sparing them. It closes up after a lost track, and adds songs at the end.
- `fill` tries to end the hour with a fade of 20 seconds at most, but takes a longer one over no hour.
- A track that `fill` moves may override a younger session's hold, and is passed over if it would clash
  with anything else.
- Even when it goes by length, `fill` tries to spare younger holds, to keep later tracks in their slots
  and to end well.

### Clocks
- One clock may list an hour twice. A clock may name a category that no song has.
- Playlists and holds don't save categories or slots.
- The rotation doesn't count later hours, or other sessions' holds.
- README.md lists the reasons to depart from the rotation with the weightiest first. So `fill` never gives
  up a track that can stay, or takes a younger session's choice, to end well.
- A track that fits and wasn't lost stays in its slot if it's free once the earlier ones are chosen, even
  at a dead end. If two of the hour's own tracks clash, the earlier one stays.

### Reasons
- `why` lists younger sessions' holds too, as "yours to take" and not "ruled out".
- A playlist explains the songs that were tried for it and blocked, and the tracks that it lost, but
  not the whole library. A `fill` that fails adds none.
- Under a clock, "Passed over" has the songs that were ahead in the rotation and were blocked, which
  may be by a later track that was kept. Not fitting is never a reason there. For a track that was
  chosen by length, it has the blocked songs that were ahead by length instead.
- A commit checks each reason again, for the time that the song was last tried at. If the choice that it
  named has changed or gone, the playlist names what rules the song out now, or leaves the song out if
  nothing does.
- A playlist's reasons stay as they were at its commit. So one that names a hold ends with a line that
  says the station may have chosen another song since.
- If two songs share several artists, a playlist's reason leaves out any whose quotes or dashes differ,
  unless that leaves none. A session's replies name them all.
