#!/bin/sh
# Sends the score and the sound to real links and pipes.
set -e
. "$(dirname "$0")/helpers.sh"

# One place, by two names.
ln -s duel.wav link.csv
ln -s . here
exits_with 2 --score link.csv
exits_with 2 --score here/duel.wav
exits_with 2 --score "$PWD/duel.wav"
exits_with 2 --score - --out /dev/stdout
exits_with 2 --score - --out both > both
test ! -e duel.wav
test ! -s both

# Either can go down a pipe.
exits_with 0 --score score.csv
exits_with 2 --score link.csv
"$PROGRAM" --length 20 --score - --out other.wav | cmp - score.csv
"$PROGRAM" --length 20 --score other.csv --out - | cmp - duel.wav
cmp other.wav duel.wav
cmp other.csv score.csv

# What's printed is this very score of 368 blows.
test "$(sha256sum < score.csv | cut -c 1-16)" = 900c7f0949d6d3f6

# Over a rhythm too, asking for the score doesn't change the sound.
exits_with 0 --rhythm "B.s|.sr|.s.|s.r" --tempo 160 --out plain.wav
exits_with 0 --rhythm "B.s|.sr|.s.|s.r" --tempo 160 --out scored.wav --score scored.csv
cmp plain.wav scored.wav
