#!/bin/sh
# A hush changes the sound, but not the score, and it works down a pipe.
set -e
. "$(dirname "$0")/helpers.sh"

exits_with 0 --score score.csv
exits_with 0 --hush 12 --score hushed.csv --out hushed.wav
cmp hushed.csv score.csv
if cmp -s hushed.wav duel.wav; then exit 1; fi
"$PROGRAM" --length 20 --hush 12 --out - | cmp - hushed.wav
