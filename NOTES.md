# Notes

## Open questions about the spec
None.

## Rules that must always hold
These hold with any rhythm or none, and with any hush.

1. The mug always wins.
2. The tone changes only through blows. Every blow dents the thing, the left drummer's toward a mug
   and the right drummer's toward a doughnut, and never by more than a hundredth of the whole way.
   Every blow is heard.
3. The hole's note keeps its pitch, hums throughout, and can be heard in every strike.
4. The drummers take turns, each in their own ear, and each phrase copies and tops the one before.
5. A furious roll pounds the china halfway back, and a teaspoon's lap comes last.
6. The file is a WAV of the contest that I asked for, of exactly that length, and it never clips.
7. A more stubborn doughnut wins back more ground outside the roll, and loses more narrowly.
8. If I give a rhythm, it's in every traded phrase.
9. The score lists exactly the blows that I hear, and asking for it never changes the sound.
10. Without a rhythm or a hush, the sound and the commentary are byte for byte as they were before
    `--rhythm`.
11. `--hush` changes the drone's level, and nothing else about the duel.
12. Without `--hush`, or with 0, every file is byte for byte as it was before `--hush`.
13. A run that I stop leaves no unfinished file, and never a sound and a score from different
    contests.
14. Being ready for a stop changes no byte of a finished run's sound, score or commentary, and makes
    it no slower.

## Other rules

### What the spec's words mean
The owner has settled these.

- A shape runs from 0% (all doughnut) to 100% (all mug), and the mug has won if the drumming ends
  above 70%.
- A teaspoon's tap is a strike, so it carries the hole's note. It isn't a blow, and dents nothing.
- Small steps come before the length, so a length under 20 seconds is refused.
- Whether the hole's note "can be heard" in a strike is judged in the nearer ear, over the strike's
  first tenth of a second. The note has to be at least a tenth as loud as the rest of the sound, and
  for some 40 ms one of its harmonics has to be louder than all else at that pitch. The instant of
  impact may cover it.
- "In their own ear" is about each blow's own sound. What still rings from earlier blows may be
  louder in the other ear.
- "Every blow is heard" means that every blow is sounded, at its time and force. Louder ones may
  cover it.
- The hole's note being heard outranks the hush, even though a deep hush then rises and falls with
  the strikes.
- A phrase needn't be louder to top the last. More notes will do, so the answer to a slammed motif
  can be quieter. And that motif copies only some of the notes before it.
- "Small steps" limits each blow, and not how fast they come. In the shortest contests one phrase
  goes about half of the way, in two seconds or less.
- The roll and the lap last no fixed time. The roll is counted in beats, so it can take 0.4 seconds
  at a tempo of 1000, and 6 minutes at 1. The lap gets what's left after the last whole beat.

### The contest
- A phrase tops the last by playing all of it with more notes, or by picking out some of its notes
  and slamming them harder than any were played. The second way starts a new motif, at least every
  seventh turn. Without a rhythm, the roll isn't counted, though the score numbers it as a turn, and
  the answer to a new motif eases the slams to accents.
- Phrases last four beats before the roll, and two after it. The left drummer plays the first and
  the last, and adds a closing slam.
- There's one roll, however long the contest. It lasts 6 to 9 beats.
- A contest needs room for 25 beats, or 37 with a rhythm, besides half a second of hum and 4.5
  seconds for the teaspoon. A shorter one is refused.
- The stubbornness changes the dents, and not the rhythms.
- When time is short the phrases get busier, and the right drummer's blows dent less.
- The teaspoon taps at its own pace, whatever the tempo, and has 4.5 seconds and up to a beat more.
  It goes once around the rim, from the left, and ends with three taps in the middle.

### With a rhythm
- The first phrase is just the bar, as written, however short the contest.
- Every phrase before the roll has all of its notes, on their steps and spots, and every phrase
  after the roll has those of its first half.
- Each new motif is just those notes, slammed, and the first phrase after the roll is one. No seven
  turns go by without a bare phrase, even counting the roll and the closing slam, as the score does.
- In the other traded phrases its notes have their written forces, and added notes are taps or
  ghosts, which the seed chooses.
- The answer to a bare phrase adds just two notes, or one after the roll, however short the time.
- With 12 steps, every blow falls on a step, or on a half, a quarter (and so on) of one.
- Each stubbornness reaches the same shapes as it does without a rhythm.

### With a hush
- The drone is the hole's note: both its steady hum and its swell after each strike. Its level is
  measured against the thuds and clinks, since the whole file is scaled to keep its peak.
- Before the first blow, and from a quarter of a second after the latest strike, the drone is down
  by the whole hush.
- For each strike's first tenth of a second, the drone comes down only by as many whole decibels as
  leave its note heard with 3 dB to spare. Where strikes overlap, the one that needs the most of it
  decides.
- The drone never comes back up ahead of a strike. It takes up to 14 ms to rise, and 140 ms to sink,
  and both ears get the same hush.
- A higher number never makes it louder anywhere.

### The files
- Every file peaks 1 dB under full scale.
- The commentary goes to standard error.
- The score and the sound can't go to the same place, however it's spelled or linked to.
- If the score's file can't be opened, or the sound can't be written, neither file is replaced. If
  the score fails later, the new sound stays, whole, and the message says that it was saved. It says
  that of a sound that went to `-` too.
- With a score, it's a failure to write if the reader of `-` leaves early, so the exit is 1.

### Stopping
- A stop is Ctrl-C, a plain `kill` or a hangup. The run ends by that signal within two seconds, at
  any stage, and even if a reader has paused. It prints nothing about the stop.
- Until the sound is complete, a stop leaves the old files. After that, it leaves the new ones.
- Rule 13 outranks the two seconds, so a slow disk can make a stop take longer. A second Ctrl-C is
  just another stop, and not a forced kill.
- A signal that the run was started to ignore is no stop, such as a hangup under `nohup`, or Ctrl-C
  after a script's `&`.
- The score comes after the sound, so a stop while it's going down a pipe leaves the new sound.
