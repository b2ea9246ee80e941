#!/bin/sh
# Sends the score and the sound to real links, pipes and devices.
set -e

exits_with() {
  expected=$1
  shift
  status=0
  "$PROGRAM" --length 20 "$@" || status=$?
  test "$status" -eq "$expected"
}

# One place, by two names.
ln -s duel.wav link.csv
ln -s . here
exits_with 2 --score link.csv
exits_with 2 --score here/duel.wav
exits_with 2 --score "$PWD/duel.wav"
exits_with 2 --score - --out /dev/stdout
exits_with 2 --score - --out both > both
test ! -e duel.wav
test ! -s both

# Either can go down a pipe.
exits_with 0 --score score.csv
exits_with 2 --score link.csv
"$PROGRAM" --length 20 --score - --out other.wav | cmp - score.csv
"$PROGRAM" --length 20 --score other.csv --out - | cmp - duel.wav
cmp other.wav duel.wav
cmp other.csv score.csv

# If the sound is lost there's no score, and if the score is lost the sound is whole.
exits_with 1 --score lost.csv --out - > /dev/full 2> message
if grep -q saved message; then exit 1; fi
{ exits_with 1 --score lost.csv --out - && touch failed; } | head -c 1 > /dev/null
rm failed
test -z "$(ls -A | grep lost)"
exits_with 1 --score - --out kept.wav > /dev/full 2> message
grep -q 'the sound was saved.*the disk is full' message
test "$(wc -c < kept.wav)" -eq 3528044
cmp kept.wav duel.wav

# This score is longer than a pipe holds.
{ "$PROGRAM" -t 1000 -l 60 --score - --out long.wav 2> message || echo $? > status; } |
  head -c 1 > /dev/null
grep -q 'the sound was saved.*closed' message
test "$(cat status)" -eq 1
test "$(wc -c < long.wav)" -eq $((44 + 60 * 44100 * 4))

# Over a rhythm too, asking for the score doesn't change the sound.
exits_with 0 --rhythm "B.s|.sr|.s.|s.r" --tempo 160 --out plain.wav
exits_with 0 --rhythm "B.s|.sr|.s.|s.r" --tempo 160 --out scored.wav --score scored.csv
cmp plain.wav scored.wav

# A hush changes the sound, but not the score, and it works down a pipe.
exits_with 0 --hush 12 --score hushed.csv --out hushed.wav
cmp hushed.csv score.csv
if cmp -s hushed.wav duel.wav; then exit 1; fi
"$PROGRAM" --length 20 --hush 12 --out - | cmp - hushed.wav

# A bad name for either leaves the old files, a good run replaces both, and none leaves any more.
mkdir pair
cd pair
printf old | tee i.wav > i.csv
for outputs in "i.wav --score nope/i.csv" "nope/i.wav --score i.csv" "- --score nope/i.csv"; do
  { exits_with 1 -o $outputs 2> ../message && touch ../failed; } | cmp - /dev/null
  rm ../failed
  grep -q nope ../message
  if grep -q saved ../message; then exit 1; fi
  test "$(cat i.wav i.csv)" = oldold
  test "$(ls -A | wc -l)" -eq 2
done
exits_with 0 -o i.wav --score i.csv 2> ../message
grep -q 368 ../message
cmp i.wav ../duel.wav
test "$(wc -l < i.csv)" -eq $((1 + 368))
test "$(ls -A | wc -l)" -eq 2
