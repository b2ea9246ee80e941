#!/bin/sh
# Looks at what's left after a full disk, a reader that leaves early or a bad name.
set -e
. "$(dirname "$0")/helpers.sh"

# The whole sound, to compare with.
exits_with 0

# If the sound is lost there's no score, and if the score is lost the sound is whole.
exits_with 1 --score lost.csv --out - > /dev/full 2> message
if grep -q saved message; then exit 1; fi
{ exits_with 1 --score lost.csv --out - && touch failed; } | head -c 1 > /dev/null
rm failed
test -z "$(ls -A | grep lost)"
exits_with 1 --score - --out kept.wav > /dev/full 2> message
grep -q 'the sound was saved.*the disk is full' message
test "$(wc -c < kept.wav)" -eq 3528044
cmp kept.wav duel.wav

# With no score, a reader that leaves early just ends the run quietly, by SIGPIPE.
{ env --default-signal=PIPE "$PROGRAM" --length 20 --out - 2> message || echo $? > status; } |
  head -c 1 > /dev/null
test "$(cat status)" -eq 141
test ! -s message

# This score is longer than a pipe holds.
{ "$PROGRAM" -t 1000 -l 60 --score - --out long.wav 2> message || echo $? > status; } |
  head -c 1 > /dev/null
grep -q 'the sound was saved.*closed' message
test "$(cat status)" -eq 1
test "$(wc -c < long.wav)" -eq $((44 + 60 * 44100 * 4))

# A bad name for either leaves the old files, a good run replaces both, and none leaves any more.
mkdir pair
cd pair
printf old | tee i.wav > i.csv
for outputs in "i.wav --score nope/i.csv" "nope/i.wav --score i.csv" "- --score nope/i.csv"; do
  { exits_with 1 -o $outputs 2> ../message && touch ../failed; } | cmp - /dev/null
  rm ../failed
  grep -q nope ../message
  if grep -q saved ../message; then exit 1; fi
  test "$(cat i.wav i.csv)" = oldold
  test "$(ls -A | wc -l)" -eq 2
done
exits_with 0 -o i.wav --score i.csv 2> ../message
grep -q 368 ../message
cmp i.wav ../duel.wav
test "$(wc -l < i.csv)" -eq $((1 + 368))
test "$(ls -A | wc -l)" -eq 2
