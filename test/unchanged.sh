#!/bin/sh
# Without a rhythm, the sound and the commentary never change. Each sum is of the two together, as
# the program wrote them before it had --rhythm.
set -e

same_as_before() {
  expected=$1
  shift
  "$PROGRAM" "$@" 2> commentary.txt
  test "$(cat duel.wav commentary.txt | sha256sum | cut -c 1-16)" = "$expected"
}

same_as_before 53f1b614a0ecb489
same_as_before d91aa21e5715007f -t 60 -l 30 -s 10 --seed 7
same_as_before 69d9a78e6858c7c6 -t 100 -l 20 -s 0 --seed -3
same_as_before 4b875d4211243279 -t 1000 -l 20 -s 8 --seed 2
same_as_before 1b1b5bf44e8c8b05 -t 187.5 -l 120 -s 3 --seed 99
