#!/bin/sh
# Plays the longest contest that a WAV file can hold, at the fastest tempo. It takes a few minutes.
# Run it with PROGRAM set to the built program.
set -e

size=$("$PROGRAM" --tempo 1000 --length 24347 --stubbornness 10 --out - | wc -c)
test "$size" -eq $((44 + 24347 * 44100 * 4))
