# Notes

## Open questions about the spec
None.

## Rules that must always hold
These hold with any rhythm or none, and with any hush.

1. The mug always wins: the drumming ends above 70%, on a scale from 0% (all doughnut) to 100% (all
   mug).
2. The tone changes only through blows. Every blow dents the thing, the left drummer's toward a mug
   and the right drummer's toward a doughnut, and never by more than a hundredth of the whole way.
   Every blow is sounded, at its time and force, though louder ones may cover it.
3. The hole's note keeps its pitch, hums throughout, and can be heard in every strike.
4. The drummers take turns, each in their own ear, and each phrase copies and tops the one before.
5. A furious roll pounds the china halfway back, and a teaspoon's lap comes last.
6. The file is a WAV of the contest that I asked for, of exactly that length, and it never clips.
7. A more stubborn doughnut wins back more ground outside the roll, and loses more narrowly.
8. If I give a rhythm, it's in every traded phrase, on its steps and spots: all of it before the
   roll, and its first half after.
9. The score lists exactly the blows that I hear, and asking for it never changes the sound.
10. `--hush` changes the drone's level, and nothing else about the duel.
11. A run that I stop leaves no unfinished file, and never a sound and a score from different
    contests.

## Other rules

### What the spec's words mean
The owner has settled these.

- A teaspoon's tap is a strike, so it carries the hole's note. It isn't a blow, and dents nothing.
- Whether the hole's note "can be heard" in a strike is judged in the nearer ear, over the strike's
  first tenth of a second. The note has to be at least a tenth as loud as the rest of the sound, and
  for some 40 ms one of its harmonics has to be louder than all else at that pitch. The instant of
  impact may cover it.
- "In their own ear" is about each blow's own sound. What still rings from earlier blows may be
  louder in the other ear.
- A phrase tops the last by playing all of it with more notes, even if that's quieter. Or it picks
  out some of its notes and slams them harder than any were played, which starts a new motif.
- "Small steps" limits each blow, and not how fast they come. In the shortest contests one phrase
  goes about half of the way, in two seconds or less. Small steps come before the length, which is
  why there's a shortest one.

### The contest
- Phrases last four beats before the roll, and two after it. The left drummer plays the first and
  the last, and adds a closing slam.
- A new motif starts at least every seventh turn. With a rhythm, that counts the roll and the
  closing slam, as the score does. Without one it leaves the roll out, so the score can show eight.
- Without a rhythm, the answer to a new motif eases the slams to accents.
- There's one roll, however long the contest. It lasts 6 to 9 beats, so it can take 0.4 seconds at
  a tempo of 1000, and 6 minutes at 1.
- Besides its beats, a contest needs half a second of hum and 4.5 seconds for the teaspoon, which
  also gets what's left after the last whole beat.
- The teaspoon taps at its own pace, whatever the tempo. It goes once around the rim, from the left,
  and ends with three taps in the middle.
- The stubbornness changes the dents, and not the notes. Each one reaches the same shapes with a
  rhythm as without.
- When time is short the phrases get busier, and the right drummer's blows dent less.

### With a rhythm
- Each new motif is just the rhythm's notes, slammed, and the first phrase after the roll is one.
- Outside the motifs and the roll, the rhythm's notes have their written forces.
- However short the time, the first phrase is bare, and the answer to a bare phrase adds just two
  notes, or one after the roll.
- With 12 steps, every blow falls on a step, or on a half, a quarter (and so on) of one.

### With a hush
- The drone is both the hole's steady hum and its swell after each strike. Its level is measured
  against the thuds and clinks, since the whole file is scaled to keep its peak.
- For each strike's first tenth of a second, the drone comes down only by as many whole decibels as
  leave its note heard with 3 dB to spare. Where strikes overlap, the one that needs the most of it
  decides.
- The drone never comes back up ahead of a strike. It takes up to 14 ms to rise, and 140 ms to sink,
  and both ears get the same hush.
- A higher number never makes it louder anywhere.

### The files
- The commentary goes to standard error.
- Two names are the same place for the score and the sound however they're spelled or linked to.
- If the score's file can't be opened, or the sound can't be written, neither file is replaced.
- A sound that went to `-` counts as saved, in the message for a score that fails after it.
- With a score, it's a failure to write if the reader of `-` leaves early, so the exit is 1.

### Stopping
- A stopped run ends by the signal that stopped it, at any stage, and even if a reader has paused.
  It prints nothing about the stop.
- Rule 11 outranks the two seconds that a stop may take, so a slow disk can make it take longer. A
  second Ctrl-C is just another stop, and not a forced kill.
- A signal that the run was started to ignore is no stop, such as a hangup under `nohup`, or Ctrl-C
  after a script's `&`.
- Until the sound is complete, a stop leaves the old files. After that, it leaves the new ones. The
  score comes after the sound, so a stop while it's going down a pipe leaves the new sound.
