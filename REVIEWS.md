# Reviews

## 2027-01-08, at 22c2335

One bug, on rare input. I found none in holds, commits or repeats.

### Bug: an invisible mark before `feat.` hides the guest, and both stations play them at once

group.json is `{"stations":["rock","pop"],"song_gap_minutes":60,"artist_gap_minutes":15}`. The first
title has a left-to-right mark (U+200E) after its bracket, as text can that was pasted from the web, or
that mixes Hebrew or Arabic with English.

    printf 'id,title,artists,length\na,Two (\342\200\216feat. Bo),Ada,60:00\nb,Six,Bo,60:00\n' > g/library.csv
    printf 'add a\ncommit\n' | sisters g schedule rock 2027-03-01T09
    printf 'why b\nadd b\ncommit\n' | sisters g schedule pop 2027-03-01T09

- **Right:** `add b` is refused because rock plays Bo, as it is without the mark, or else the row is
  refused. The row looks just like README.md's `Two (feat. Bo)`. NOTES.md's rule 1 covers that way of
  writing a credit, and its other rules say that names and titles match whatever their invisible marks.
- **Seen:** `why` says `No other hour's choice blocks b "Six" by Bo.` Both hours commit with exit code
  0, so Bo is on both stations at 09:00. `library` prints `Two (feat. Bo)  Ada`, without the mark.
- It's the same in `artists`, for `Ada <U+200E>feat. Bo` and `Ada <U+200B>feat. Bo`. There the lead is
  lost too: with U+200E, the song isn't kept apart from Ada's other songs either.

### For the owner to decide

README.md or NOTES.md names each of these, or the ticket asks for it. I saw each happen.

1. **Common ways of writing a guest are accepted with no warning, and the guest isn't kept apart.** Bo
   played on two stations at once with the titles `Two feat. Bo`, `Two (feat. Bo & Cy)`,
   `Two (Remix feat. Bo)` and `Two (with Bo)`, and with the artists `Ada feat Bo`.
2. **With no clock, `fill` can miss an easy hour among hundreds of free songs.** Take 15 artists, each
   with 20 songs of 2:30, 2:36 … 4:24, gaps of 120 and 60 minutes, and no other playlists. Each artist's
   longest song would make 66 minutes. `fill` failed for ten hours out of ten, as in `no song in the
   library was free at 09:55:12`. With a clock of one slot that every song fits, it filled all ten.
   README.md said that a miss takes "very few free songs".
3. **Under a clock, an hour can't be repeated once one of its library rows has gone,** even under the
   very clock that it was committed by. The reason given is `track 1 needs hit`, which doesn't mention
   the row. The ticket says that a repeat goes by what was saved. This is NOTES.md's open question.
4. **A repeat ignores a guest who has since been added to the library's row.** With the row corrected
   from `Ada` to `Ada; Bo`, a repeat put the song on while pop played Bo.
5. **A repeat whose output can't be written exits with 2, but stays committed** (`> /dev/full`). The
   ticket, and NOTES.md's rule 15, say that a repeat that fails saves nothing.
6. **A scheduler that's suspended in its turn stops all the others, with no limit.** With the folder's
   lock held, `repeat` waited and gave its notice, and `playlist` still answered.

### What I tried

- About 6,400 random runs of real sessions on three stations, with and without clocks, against a model
  of my own. They had edits, fills, `why`, commits, repeats, kills, duets, one song under two ids, and
  gaps of 0. Every acceptance, refusal, hold and saved reason agreed.
- Ten processes filling, repeating and printing at once for 25 s, with about 700 kills. The 59,689 plays
  kept both gaps.
- 31 awkward artists' names in pairs, in ten forms of credit. Only a guest whose own brackets don't
  balance, as in `(feat. Sunn O))))`, is misread or refused. Also case, accents, quotes and odd spaces.
- Libraries with a byte-order mark, CRLF, ragged rows, stray quotes, control characters and no rows. Odd
  station names, the first and last hours, and repeating an hour onto itself and its neighbours.
- A playlist cut short, stray files, links, the folder replaced or sessions/ removed during a session,
  a full or closed output, and the program piped into itself.
- Five stations filled a week in 7 s with a song gap of a day, and in 20 s with one of a week. A dead
  end among 100,000 songs took under 3 s.

### What README.md calls proved

The proved rules match their claims, apart from two:
- A reason that says "in this hour" needn't name one of the hour's tracks. After a failed `fill` it
  names a track of an attempt that was thrown away, even if the hour is empty.
- The claims don't say that another session's holds keep their titles when they're read. So keeping a
  song apart from a hold of it under another id is only tested. It worked in all of my runs.

## 2027-01-08, second review, at f2f1e75

Three bugs, of which only the first can put a wrong song on the air. The code hasn't changed since the
review above, so its bug is still open.

### Bug 1: `fill --hours` ignores a change to the library, and goes on committing a withdrawn song

Here the reader pauses, as `| less` would, so that the edit comes between two hours.

    cp -r demo g
    sisters g fill gold 2027-03-01T00 --hours 168 |
      { sleep 2; sisters g holds; sed -i '/^s2,/s/gold$/banned/' g/library.csv; cat > out; }
    sisters g playlist gold 2027-03-07T19 --csv | grep ,s2,

- **Right:** no hour that's begun after the edit has s2. NOTES.md says that "each hour of `fill --hours`
  is a new session", and that "a session reads the library, with its categories, when it opens".
  README.md says that a commit's slots go "by the library when the session opened".
- **Seen:** at the edit, the last committed hour was 2027-03-03T01, and `holds` said `No session is
  open.` The later hours still played s2 in a gold slot 24 times, with no warning and exit code 0. A
  `schedule` session refuses it, with `track 1 needs gold`.
- **It can break the artist gap.** First fill pop's 72 hours from 2027-03-05T00, and let the edit change
  s2's artists to `Bo Linden; Ada Marsh`. gold then plays s2 at 2027-03-07 18:07:54-18:11:25, and pop
  plays Ada Marsh from 18:09:10. There were five such clashes.
- **It can stop a run with a false reason.** Let the edit rename the category `gold` to `oldies`, in both
  library.csv and the clocks. The run exits with 1 and `no oldies song was free at 02:00:00`. The same
  command, run again, fills every hour.
- It needs no pipe. I removed an artist's rows half a second into an 8-second fill of 720 hours, and
  the later hours played that artist 24 times.

### Bug 2: a group's path that ends in `/.` is refused

- **Input:** `sisters g/. fill gold 2027-03-01T09`, as a script's `"$PWD/$dir"` gives when `dir` is `.`.
- **Right:** it fills the hour, as it does for `g`, `g/./` and `.`.
- **Seen:** exit code 2, and `sisters: "(an invalid path, such as one with a name that's empty, . or ..,
  or contains a slash)": the path or the operation is invalid`. It's the same for `schedule`, `repeat`
  and `holds`, though `library` and `playlist` accept that path.

### Bug 3: an explanation shows an invisible direction mark as U+FFFD

The title ends in a right-to-left mark (U+200F), as Hebrew and Arabic titles can.

    printf 'x,One\342\200\217,Ada,60:00,gold\n' >> g/library.csv
    printf 'why x\nquit\n' | sisters g schedule gold 2027-03-09T09

- **Right:** `"One"`, as `library` and the hour's tracks show it. NOTES.md's rule 9 says that playlists,
  holds and explanations show the same title and artists.
- **Seen:** `No other hour's choice blocks x "One�" by Ada.` A refused edit does the same, to artists'
  names too. Only the printed text is wrong.

### For the owner to decide

These are in addition to the six above. I saw each happen.

7. **A clock doesn't cure gap 2, and a larger library makes it worse.** Take 15 artists, each with a song
   of every length from 2:30 to 5:00 (2,265 songs), gaps of 120 and 60 minutes, and one slot that every
   song fits. Twelve 5:00 songs commit by hand, but `fill` failed for nine hours out of ten, with `no x
   song was free`. With 300 songs it filled all ten. README.md says that `fill` may give up.
8. **Some quotes and dashes still tell two names apart.** NOTES.md's rule 1 says "whichever quotes or
   dashes were typed", but its list of them is shorter. Each of these pairs played on two stations at
   once: `Kamakawiwoʻole` (U+02BB) and `Kamakawiwo'ole`, `„Weird Al“` and `"Weird Al"`, `«Кино»` and
   `"Кино"`, `Guns N′ Roses` (U+2032) and `Guns N' Roses`, and `Jay－Z` (U+FF0D) and `Jay-Z`.
9. **More credits are accepted with no warning, and don't keep Bo apart,** as in gap 1: the titles
   `Two (Featuring: Bo)`, `Two (feat.: Bo)` and `Two（feat. Bo）` (full-width brackets), and the artists
   `Ada；Bo` (a full-width semicolon) and `Ada feat. Bo (Live)`.
10. **A title's `(Ft. …)` is a credit even if it's a place.** `Shakedown Street (Ft. Worth, TX 1978)` by
    Ada goes to playout as "Shakedown Street" by `Ada; Worth, TX 1978`. README.md only warns of this for
    artists' names.
11. **A session outlives its station.** After `rock` was renamed `rock-fm` in group.json, rock's open
    session committed an hour that didn't fit the clock, with exit code 0. That hour belongs to no
    station, and yet blocks rock-fm's songs.
12. **An hour can end with a few seconds of a song.** With the demo's library and no clocks, 54 of 504
    hours faded more than 20 seconds, and one played just 0:07 of a 3:51 song. Under a clock, about
    half of the hours that were filled again after losing tracks had a fade of over 20 seconds.

### What I tried

- Rotation, against a model of my own, in about 4,000 filled hours with repeats, duets, one song under
  two ids, and hours filled out of order. The gaps, slots and "Passed over" lists agreed. Before an hour's
  last four tracks, only 62 choices left the rotation, all in groups so tight that some fills failed. I
  didn't check that each of those 62 was needed.
- 1,500 pairs of real sessions, in which the older took up to three tracks and the younger filled again
  under a clock. Every other track stayed in its slot, and every lost song that was left out got a reason.
- Changing the library, the clocks and the stations during a run or a session.
- A session on a terminal, ended by a hang-up, Ctrl-C and Ctrl-D. Its holds went each time. Nobody had to
  wait for a `fill`, a session or a `holds` whose output was blocked.
- Odd paths for the group, linked and dangling hour folders, a limit on file size, closed standard
  streams, and the modes of new files under a umask of 002. I couldn't try a second user.
- Speed. Beside four long fills, `holds` never took more than 0.6 s. Dead ends with few artists or a
  used-up library took under 5 s. The slowest run was a third station's 720 hours, with a song gap of 30
  days, in 92 s.
