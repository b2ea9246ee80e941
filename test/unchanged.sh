#!/bin/sh
# A new option never changes what's written without it. Each sum is of the sound, the commentary and
# any score together.
set -e

same_as_before() {
  expected=$1
  shift
  for hush in "" --hush=0; do
    : > score.csv
    "$PROGRAM" "$@" $hush 2> commentary.txt
    test "$(cat duel.wav commentary.txt score.csv | sha256sum | cut -c 1-16)" = "$expected"
  done
}

# As the program wrote them before it had --rhythm.
same_as_before 53f1b614a0ecb489
same_as_before d91aa21e5715007f -t 60 -l 30 -s 10 --seed 7
same_as_before 69d9a78e6858c7c6 -t 100 -l 20 -s 0 --seed -3
same_as_before 4b875d4211243279 -t 1000 -l 20 -s 8 --seed 2
same_as_before 1b1b5bf44e8c8b05 -t 187.5 -l 120 -s 3 --seed 99

# And before it had --hush.
same_as_before 5dbb51c2c4ac8716 --rhythm "B... .... S... ...." -t 60 -l 90 -s 10 --score score.csv
same_as_before 94e0bf62087b5d8b --rhythm "B.s|.sr|.s.|s.r" -t 900 -l 20 --seed 4 --score score.csv
