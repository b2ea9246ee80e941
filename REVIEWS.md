# Reviews

## 2027-01-06, after `--hush` (53e0342)

**No bug found.**

### What I tried

- **The hush, from the built program's files.** I took four contests (tempos 40 to 1000, with and
  without a rhythm) at hushes of 1, 3, 6, 12 and 20, and measured the drone in the left ear against
  a model made from the score. In the rests and at the end it was down by the hush, within 0.1 dB.
  Under the drumming it came down too, and a higher number never made it louder. The length, peak,
  score and commentary didn't change. I measured nothing under the teaspoon, and didn't listen.
- **The hole's note.** In 180 random contests with rhythms, at a hush of 20, it was heard in every
  strike, by the project's own test of that.
- **The contest.** 6,000 contests with random rhythms, and about 3,000 without a rhythm, each at all
  eleven stubbornnesses. None panicked, the phrases copied and topped each other, no dent was a
  token, and more stubbornness always won back more.
- **The longest file at the slowest tempo,** with one triplet note, a score and a hush of 20. It
  took four minutes, and had the right size.
- **Options and files.** Odd numbers, patterns and names; the score and the sound in one place by
  hard links, chains of links and standard streams; named pipes; closed and full outputs; a limit on
  file size; two runs to the same names at once; and runs that were interrupted or killed.

### For the owner to decide

README.md or NOTES.md allows each of these, but a user could be hurt by it.

1. **A deep hush makes the drone pump.** It's let up for each strike, so that its note is heard. In
   `--rhythm "B... .... S... ...." -t 60 -l 90 -s 10 --hush 20` it's down 20 dB in the rests, but
   typically 13 dB under a strike, and as little as 5. In the default contest, 12 and 20 both leave
   it typically 11 dB down under the drumming. Is that low and even enough to go under a voice, or
   should the hush outrank "heard in every strike"?
2. **A new sound can be left beside an old score.** The sound is replaced before the score is
   written. I interrupted `-t 1000 -l 1500 -o i.wav --score i.csv` just after i.wav was replaced,
   and i.csv still listed an earlier contest. The window is short, and the run doesn't exit with 0,
   but nothing says that the two files no longer match. Should they be replaced together?
3. **Ctrl-C leaves a hidden file,** `.NAME.….saving~`, with all that was written so far, which can
   be up to 4 GB. Only another run to the same name removes it. Should an interrupted run tidy up?
