#!/bin/sh
# Twelve stations fill twelve hours across midnight, all at once, from 100,000 songs. The first runs
# are killed partway. Four of the stations have clocks. All twelve then repeat their first hour a day
# later, and awk checks the playlists' gaps and slots, with none of the program's code.
set -eu

stations=$(seq -f 'st%g' 12)
mkdir group
names=$(printf '"%s",' $stations)
clocks=$(printf '{"station":"st%s","slots":["c0","c1","c2"]},' 1 2 3 4)
echo "{\"stations\":[${names%,}],\"song_gap_minutes\":480,\"artist_gap_minutes\":45,
  \"clocks\":[${clocks%,}]}" > group/group.json

# Few artists, and a duet in every five songs, so that many choices clash.
awk 'BEGIN {
  srand(1)
  print "id,title,artists,length,categories"
  for (i = 0; i < 100000; i++) {
    artist = int(rand() * 600)
    guest = i % 5 ? "" : ";A" (artist + 1 + int(rand() * 599)) % 600
    printf "s%d,T%d,A%d%s,%d:%02d,c%d\n", i, i, artist, guest, 2 + rand() * 4, rand() * 60, i % 3
  }
}' > group/library.csv

start_all() {
  runs=
  for station in $stations; do
    "$PROGRAM" group fill "$station" 2027-03-01T18 --hours 12 > "$station.out" &
    runs="$runs $!"
  done
}

start_all
sleep 1
kill -KILL $runs 2> /dev/null || true
wait

start_all
for run in $runs; do wait "$run"; done

runs=
for station in $stations; do
  "$PROGRAM" group repeat "$station" 2027-03-01T18 2027-03-02T18 > "$station.out" &
  runs="$runs $!"
done
for run in $runs; do wait "$run"; done

for station in $stations; do
  for hour in $(ls group/playlists); do
    "$PROGRAM" group playlist "$station" "$hour" --csv | tail -n +2
  done
done | sort -t, -k2,2 | awk -F, '
  function seconds(t) {
    return ((substr(t, 9, 2) * 24 + substr(t, 12, 2)) * 60 + substr(t, 15, 2)) * 60 + substr(t, 18, 2)
  }

  function check(key, gap) {
    if (key in ended && start - ended[key] < gap) { print key " comes back too soon: " $0; bad = 1 }
    ended[key] = end
  }

  {
    start = seconds($2); end = seconds($3); total += end - start
    track = tracks[$1, substr($2, 1, 13)]++
    if ($1 ~ /^st[1-4]$/ && substr($4, 2) % 3 != track % 3) { print "wrong slot: " $0; bad = 1 }
    check($4, 480 * 60)
    count = split($6, artists, "; ")
    for (i = 1; i <= count; i++) check(artists[i], 45 * 60)
  }

  END {
    if (total != 12 * 13 * 3600) { print "there are " total " seconds of music"; bad = 1 }
    exit bad
  }'
