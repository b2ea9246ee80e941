#!/bin/sh
# Tries the built program, $PROGRAM, in an empty folder.
set -e

"$PROGRAM" --length 30
test "$(wc -c < duel.wav)" -eq $((44 + 30 * 44100 * 4))

# A pipe gets the same bytes as a file.
"$PROGRAM" --length 30 --out - | cmp - duel.wav
