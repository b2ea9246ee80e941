#!/bin/sh
# Plays the longest contest that a WAV file can hold, at the fastest tempo. Each run takes minutes.
# Run it with PROGRAM set to the built program.
set -e

size=$("$PROGRAM" --tempo 1000 --length 24347 --stubbornness 10 --out - | wc -c)
test "$size" -eq $((44 + 24347 * 44100 * 4))

# The same over the busiest rhythm, with the deepest hush and the score, which has a line for each
# blow.
folder=$(mktemp -d)
trap 'rm -r "$folder"' EXIT
size=$(
  "$PROGRAM" --tempo 1000 --length 24347 --stubbornness 10 --rhythm "BBBB BBBB BBBB BBBB" \
    --hush 20 --score "$folder/score.csv" --out - 2> "$folder/commentary.txt" | wc -c
)
test "$size" -eq $((44 + 24347 * 44100 * 4))
blows=$(sed -n 's/.*after \(.*\) blows\./\1/p' "$folder/commentary.txt" | tr -d ,)
test "$(wc -l < "$folder/score.csv")" -eq $((blows + 1))
tail -n 1 "$folder/score.csv" | grep -q ',left,belly,slam,71\.000$'
