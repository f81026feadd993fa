#!/bin/sh
# A real fill is suspended during its turn. Playout goes on, and the others wait and say so.
set -eu

hour=2027-03-01T09
mkdir group
echo '{"stations":["rock","pop"],"song_gap_minutes":0,"artist_gap_minutes":0}' > group/group.json
printf 'id,title,artists,length\na,Rain,Ada,30:00\nb,Sun,Bo,30:00\n' > group/library.csv

fail() { echo "$1"; exit 1; }

"$PROGRAM" group fill rock $hour > /dev/null
"$PROGRAM" group playlist rock $hour --csv > before.csv

"$PROGRAM" group fill pop 2027-03-02T00 --hours 100000 > /dev/null &
pop=$!
trap 'kill -KILL $pop 2> /dev/null || true' EXIT

for _ in $(seq 100); do
  kill -CONT $pop
  sleep 0.05
  kill -STOP $pop
  sleep 0.2
  flock -n group true || break
done
if flock -n group true; then fail 'pop was never caught in its turn'; fi

timeout 9 "$PROGRAM" group playlist rock $hour --csv > after.csv || fail 'playlist waited for pop'
cmp before.csv after.csv

timeout 40 "$PROGRAM" group holds > holds.out 2> holds.err &
holds=$!
for _ in $(seq 300); do
  if [ -s holds.err ]; then break; fi
  sleep 0.1
done
[ ! -s holds.out ] || fail "holds didn't wait for pop"

kill -KILL $pop
trap - EXIT
wait $holds
notice='sisters: waiting for another scheduler. If one is suspended, resume it or end it.'
[ "$(cat holds.err)" = "$notice" ] || fail "holds said: $(cat holds.err)"
