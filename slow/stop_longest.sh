#!/bin/sh
# Stops the longest contest where that takes longest: just as its sound is complete, with an old one
# of 4 GB to replace and the whole score still to write. It takes minutes, and 9 GB of disk.
# Run it with PROGRAM set to the built program.
set -e

folder=$(mktemp -d)
trap 'rm -r "$folder"' EXIT
head -c 4000000000 /dev/zero > "$folder/i.wav"
printf old > "$folder/i.csv"
size=$((44 + 24347 * 44100 * 4))

"$PROGRAM" --tempo 1000 --length 24347 --rhythm "BBBB BBBB BBBB BBBB" \
  --out "$folder/i.wav" --score "$folder/i.csv" &
until ls -lA "$folder" | grep -q " $size "; do
  kill -0 $!
  sleep 0.01
done

start=$(date +%s%3N)
kill $!
status=0
wait $! || status=$?
test $(($(date +%s%3N) - start)) -lt 2000
test "$status" -eq 143
test "$(wc -c < "$folder/i.wav")" -eq "$size"
tail -n 1 "$folder/i.csv" | grep -q ',left,belly,slam,84\.500$'
test "$(ls -A "$folder" | wc -l)" -eq 2
