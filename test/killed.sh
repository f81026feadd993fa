#!/bin/sh
# A real session holds its songs while it's suspended, and blocks nobody once it's killed.
set -eu

hour=2027-03-01T09
mkdir group
echo '{"stations":["rock","pop"],"song_gap_minutes":60,"artist_gap_minutes":10}' > group/group.json
printf 'id,title,artists,length\na,Rain,Ada,30:00\nb,Sun,Bo,30:00\n' > group/library.csv

fail() { echo "$1"; exit 1; }

wait_for_text() {
  for _ in $(seq 600); do
    if grep -qF -- "$2" "$1"; then return; fi
    sleep 0.05
  done
  fail "expected '$2' in $1, but got: $(cat "$1")"
}

expect_pop_blocked() {
  code=0
  "$PROGRAM" group fill pop $hour 2> err || code=$?
  [ $code = 1 ] || fail "pop should have been blocked, but exited with $code"
  wait_for_text err 'held by older session 1'
}

# Rock holds both songs, and waits for its next command.
mkfifo commands
: > rock.out
"$PROGRAM" group schedule rock $hour < commands > rock.out &
rock=$!
trap 'kill -KILL $rock 2> /dev/null || true' EXIT
exec 3> commands
echo fill >&3
wait_for_text rock.out Rain
expect_pop_blocked

# A suspended session is still alive.
kill -STOP $rock
expect_pop_blocked

# A killed one had no chance to tidy up, and blocks nobody all the same.
kill -KILL $rock
wait $rock || true
trap - EXIT
grep -q Rain group/sessions/1/holds.json
[ "$("$PROGRAM" group holds)" = 'No session is open.' ] || fail 'a dead session is listed'
"$PROGRAM" group fill pop $hour > pop.out
wait_for_text pop.out "pop $hour, committed"
[ ! -e group/sessions/1 ] || fail "the dead session wasn't cleared away"
