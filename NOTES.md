# Notes

## Open questions about the spec
- **How is a gap measured?** From the end of one play to the start of the next, on any station,
  including the same one. A distance of exactly the gap is allowed.
- **How does an hour end?** Tracks run back to back from the top of the hour, and the last is faded
  out when the hour ends. There are no breaks for news or ads, and an hour with silence at its end
  can't be committed.
- **Can an older session take a song from a committed hour?** No. Age only decides between holds,
  and a committed hour is final.
- **Which time zone?** UTC, so that no hour is skipped or repeated when the clocks change.

## Rules that must always hold
1. A listener who flips between committed playlists never hears a song again within the song gap, or
   an artist within the artist gap. That counts each artist of a duet, and the hours on either side.
2. When holds clash, the older session keeps its choice: a younger one can neither block it nor
   commit over it.
3. A swap that fails leaves my hour, and its holds, exactly as they were.
4. A dead session's holds block nobody, however it died.
5. A committed hour is saved whole or not at all, has no silence, and is never changed.
6. When I'm told that a station's choice blocked a song, that choice really clashes with it.
