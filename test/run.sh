#!/bin/sh
# Runs the built program, $PROGRAM, in an empty folder.
set -eu

mkdir group
printf 'id,title,artists,length\ns1,Rain,Ada;Bo,3:05\n' > group/library.csv
"$PROGRAM" group library | grep -q Rain
