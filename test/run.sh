#!/bin/sh
# Tries the built program, $PROGRAM, in an empty folder.
set -e

"$PROGRAM" --length 30
test "$(wc -c < duel.wav)" -eq $((44 + 30 * 44100 * 4))

# A pipe gets the same bytes as a file.
"$PROGRAM" --length 30 --out - | cmp - duel.wav

# The slowest and fastest tempos, each at its shortest length.
test "$("$PROGRAM" --tempo 1 --length 1505 --out - | wc -c)" -eq $((44 + 1505 * 44100 * 4))
test "$("$PROGRAM" --tempo 1000 --length 20 --out - | wc -c)" -eq $((44 + 20 * 44100 * 4))
