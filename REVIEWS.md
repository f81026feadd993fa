# Reviews

## 2027-01-08, at 22c2335

One bug, on rare input. I found none in holds, commits or repeats.

### Bug: an invisible mark before `feat.` hides the guest, and both stations play them at once

group.json is `{"stations":["rock","pop"],"song_gap_minutes":60,"artist_gap_minutes":15}`. The first
title has a left-to-right mark (U+200E) after its bracket, as text can that was pasted from the web, or
that mixes Hebrew or Arabic with English.

    printf 'id,title,artists,length\na,Two (\342\200\216feat. Bo),Ada,60:00\nb,Six,Bo,60:00\n' > g/library.csv
    printf 'add a\ncommit\n' | sisters g schedule rock 2027-03-01T09
    printf 'why b\nadd b\ncommit\n' | sisters g schedule pop 2027-03-01T09

- **Right:** `add b` is refused because rock plays Bo, as it is without the mark, or else the row is
  refused. The row looks just like README.md's `Two (feat. Bo)`. NOTES.md's rule 1 covers that way of
  writing a credit, and its other rules say that names and titles match whatever their invisible marks.
- **Seen:** `why` says `No other hour's choice blocks b "Six" by Bo.` Both hours commit with exit code
  0, so Bo is on both stations at 09:00. `library` prints `Two (feat. Bo)  Ada`, without the mark.
- It's the same in `artists`, for `Ada <U+200E>feat. Bo` and `Ada <U+200B>feat. Bo`. There the lead is
  lost too: with U+200E, the song isn't kept apart from Ada's other songs either.

### For the owner to decide

README.md or NOTES.md names each of these, or the ticket asks for it. I saw each happen.

1. **Common ways of writing a guest are accepted with no warning, and the guest isn't kept apart.** Bo
   played on two stations at once with the titles `Two feat. Bo`, `Two (feat. Bo & Cy)`,
   `Two (Remix feat. Bo)` and `Two (with Bo)`, and with the artists `Ada feat Bo`.
2. **With no clock, `fill` can miss an easy hour among hundreds of free songs.** Take 15 artists, each
   with 20 songs of 2:30, 2:36 … 4:24, gaps of 120 and 60 minutes, and no other playlists. Each artist's
   longest song would make 66 minutes. `fill` failed for ten hours out of ten, as in `no song in the
   library was free at 09:55:12`. With a clock of one slot that every song fits, it filled all ten.
   README.md said that a miss takes "very few free songs".
3. **Under a clock, an hour can't be repeated once one of its library rows has gone,** even under the
   very clock that it was committed by. The reason given is `track 1 needs hit`, which doesn't mention
   the row. The ticket says that a repeat goes by what was saved. This is NOTES.md's open question.
4. **A repeat ignores a guest who has since been added to the library's row.** With the row corrected
   from `Ada` to `Ada; Bo`, a repeat put the song on while pop played Bo.
5. **A repeat whose output can't be written exits with 2, but stays committed** (`> /dev/full`). The
   ticket, and NOTES.md's rule 15, say that a repeat that fails saves nothing.
6. **A scheduler that's suspended in its turn stops all the others, with no limit.** With the folder's
   lock held, `repeat` waited and gave its notice, and `playlist` still answered.

### What I tried

- About 6,400 random runs of real sessions on three stations, with and without clocks, against a model
  of my own. They had edits, fills, `why`, commits, repeats, kills, duets, one song under two ids, and
  gaps of 0. Every acceptance, refusal, hold and saved reason agreed.
- Ten processes filling, repeating and printing at once for 25 s, with about 700 kills. The 59,689 plays
  kept both gaps.
- 31 awkward artists' names in pairs, in ten forms of credit. Only a guest whose own brackets don't
  balance, as in `(feat. Sunn O))))`, is misread or refused. Also case, accents, quotes and odd spaces.
- Libraries with a byte-order mark, CRLF, ragged rows, stray quotes, control characters and no rows. Odd
  station names, the first and last hours, and repeating an hour onto itself and its neighbours.
- A playlist cut short, stray files, links, the folder replaced or sessions/ removed during a session,
  a full or closed output, and the program piped into itself.
- Five stations filled a week in 7 s with a song gap of a day, and in 20 s with one of a week. A dead
  end among 100,000 songs took under 3 s.

### What README.md calls proved

The proved rules match their claims, apart from two:
- A reason that says "in this hour" needn't name one of the hour's tracks. After a failed `fill` it
  names a track of an attempt that was thrown away, even if the hour is empty.
- The claims don't say that another session's holds keep their titles when they're read. So keeping a
  song apart from a hold of it under another id is only tested. It worked in all of my runs.
