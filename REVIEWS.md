# Reviews

The owner has since settled all six questions below, and NOTES.md has the rules.

## 2027-01-06, after `--hush` (53e0342)

**No bug found.**

### What I tried

- **The hush, from the built program's files.** I took four contests (tempos 40 to 1000, with and
  without a rhythm) at hushes of 1, 3, 6, 12 and 20, and measured the drone in the left ear against
  a model made from the score. In the rests and at the end it was down by the hush, within 0.1 dB.
  Under the drumming it came down too, and a higher number never made it louder. The length, peak,
  score and commentary didn't change. I measured nothing under the teaspoon, and didn't listen.
- **The hole's note.** In 180 random contests with rhythms, at a hush of 20, it was heard in every
  strike, by the project's own test of that.
- **The contest.** 6,000 contests with random rhythms, and about 3,000 without a rhythm, each at all
  eleven stubbornnesses. None panicked, the phrases copied and topped each other, no dent was a
  token, and more stubbornness always won back more.
- **The longest file at the slowest tempo,** with one triplet note, a score and a hush of 20. It
  took four minutes, and had the right size.
- **Options and files.** Odd numbers, patterns and names; the score and the sound in one place by
  hard links, chains of links and standard streams; named pipes; closed and full outputs; a limit on
  file size; two runs to the same names at once; and runs that were interrupted or killed.

### For the owner to decide

README.md or NOTES.md allows each of these, but a user could be hurt by it.

1. **A deep hush makes the drone pump.** It's let up for each strike, so that its note is heard. In
   `--rhythm "B... .... S... ...." -t 60 -l 90 -s 10 --hush 20` it's down 20 dB in the rests, but
   typically 13 dB under a strike, and as little as 5. In the default contest, 12 and 20 both leave
   it typically 11 dB down under the drumming. Is that low and even enough to go under a voice, or
   should the hush outrank "heard in every strike"?
2. **A new sound can be left beside an old score.** The sound is replaced before the score is
   written. I interrupted `-t 1000 -l 1500 -o i.wav --score i.csv` just after i.wav was replaced,
   and i.csv still listed an earlier contest. The window is short, and the run doesn't exit with 0,
   but nothing says that the two files no longer match. Should they be replaced together?
3. **Ctrl-C leaves a hidden file,** `.NAME.….saving~`, with all that was written so far, which can
   be up to 4 GB. Only another run to the same name removes it. Should an interrupted run tidy up?

## 2027-01-06, a second look (95ae8ad)

**No bug found.** I looked where the review above didn't. Its three questions are still open.

### What I tried

- **The hush under the teaspoon, in both ears, and its clicks.** I recovered the drone, sample by
  sample, from the files of 300 contests (tempos 15 to 1000, every hush from 1 to 20). At 20 it was
  down 7 to 20 dB under the teaspoon. The ears agreed within 0.1 dB, the rests were right within
  0.2 dB, and I found no click. Its note was heard in every blow and tap, with 2.6 dB or more to
  spare.
- **Byte for byte as before.** Without a hush, those 300 had the same sound and commentary as a
  build from before `--hush`, and the 128 with no rhythm as one from before `--rhythm`.
- **The sound at extreme settings.** In 803 files, at tempos from 40 to 1000, the last phrase was
  always brighter than the first, and the roll louder than the phrase before it. I measured the ears
  turn by turn too (question 1).
- **Outputs.** Readers that pause or come 150 seconds late, pipes that don't block, a terminal, a
  socket, appending to a log, names of 255 bytes or that aren't UTF-8, and a duel.wav that's a link
  or a folder. A replaced file kept its permissions.

For these I used a scratch copy that composes the same contest, but writes no sound:

- **What the score and the commentary say.** In 4,000 contests, at tempos from 1 to 1000, the turns,
  times, dents and the rhythm's notes followed NOTES.md (but see question 3), and the two agreed.
- **The middle of long contests.** In 66, from ten minutes to the longest at tempo 1000, the shape
  never stuck at either end of the scale, and every dent showed in the score.
- **The shortest length,** at 101 tempos where the beats fit exactly, such as 88.8 with a rhythm.
  It was accepted, and a second less was refused.
- **Each blow against what's still ringing,** in about 200 contests (question 2).

All of this is measurement. I didn't listen.

### For the owner to decide

1. **The roll's ring can outweigh the left drummer's answer.** With
   `-t 94.4 -l 29 -s 7 --seed 956360 --rhythm "S... .... .... ...."`, turn 7 is the left drummer's,
   at 17.025, but its first tenth of a second is 1 dB louder in the right ear. The blow itself is
   clear on the left. Some turn was louder in the other ear in 4 of 420 contests under tempo 200,
   and in 72 of 87 from 700 up, by as much as 7 dB. Is that still "each in their own ear"?
2. **"Every blow is heard" has no measure,** as the hole's note has. Over its first 20 ms, the
   faintest blow of the default contest is 6 dB under what's already sounding in its ear. With
   `-t 1000 -l 20`, the ghost note at 15.402 is 18 dB under, so someone following the score may not
   find it. Is it enough that every blow is sounded?
3. **Without a rhythm, the score can show eight turns from one motif to the next.** With `-l 30`,
   they start at turns 1 and 9, and the roll is turn 8. NOTES.md says "at least every seventh turn".
   The tests leave the roll out on purpose, and that sound mustn't change, so I don't call it a bug.
   Should the rule say that the roll counts only with a rhythm?
