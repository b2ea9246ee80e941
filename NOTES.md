# Notes

## Open questions about the spec
- When is it a mug? The spec says that the mug always wins, but not what winning is. Here a shape
  runs from 0% (all doughnut) to 100% (all mug), and the mug has won if the drumming ends above 70%.
  The line is well past the middle so that even the narrowest win rings like china.
- Is a teaspoon's tap a blow? Here it isn't. It's a strike, so it carries the hole's note, but the
  contest is over and it dents nothing.
- What if the length is too short for small steps? Here the steps win, and a length under 20 seconds
  is refused.
- When can the hole's note "be heard" in a strike? Here it's judged in the nearer ear, over the
  strike's first tenth of a second. The note has to be at least a tenth as loud as the rest of the
  sound, and for some 40 ms one of its harmonics has to be louder than all else at that pitch. The
  instant of impact may cover it. To carry through that too, it would have to be about as loud as
  the thuds.
- Must a phrase be louder to top the last? Here more notes will do, so the answer to a slammed motif
  can be some 2 dB quieter. And that motif copies only some of the notes before it. Phrases that
  never fell back would run out of room.
- Does "small steps" also limit how fast they come? Here it only limits each blow. In the shortest
  contests one phrase goes about half of the way, in as little as two seconds. A limit on that would
  mean refusing more lengths.
- Should the roll and the lap last a fixed time? Here the roll is counted in beats, so it can take
  0.4 seconds at a tempo of 1000, and 6 minutes at 1. The lap gets what's left after the last whole
  beat, which at a tempo of 1 can be a minute.

## Rules that must always hold
1. The mug always wins.
2. The tone changes only through blows. Every blow dents the thing, the left drummer's toward a mug
   and the right drummer's toward a doughnut, and never by more than a hundredth of the whole way.
   Every blow is heard.
3. The hole's note keeps its pitch, hums throughout, and can be heard in every strike.
4. The drummers take turns, each in their own ear, and each phrase copies and tops the one before.
5. A furious roll pounds the china halfway back, and a teaspoon's lap comes last.
6. The file is a WAV of the contest that I asked for, of exactly that length, and it never clips.
7. A more stubborn doughnut wins back more ground outside the roll, and loses more narrowly.

## Other rules
- A phrase tops the last by playing all of it with more notes, or by picking out some of its notes
  and slamming them harder than any were played. The second way starts a new motif, at least every
  seventh turn, and the answer to it eases the slams to accents.
- Phrases last four beats before the roll, and two after it. The left drummer plays the first and
  the last, and adds a closing slam.
- There's one roll, however long the contest. It lasts 6 to 9 beats.
- A contest needs room for 25 beats, besides half a second of hum and 4.5 seconds for the teaspoon.
  A shorter one is refused.
- The stubbornness changes the dents, and not the rhythms.
- When time is short the phrases get busier, and the right drummer's blows dent less.
- The teaspoon taps at its own pace, whatever the tempo, and has 4.5 seconds and up to a beat more.
  It goes once around the rim, from the left, and ends with three taps in the middle.
- Every file peaks 1 dB under full scale.
- The commentary goes to standard error.
- A run that's interrupted leaves the old file as it was, and a hidden unfinished one beside it,
  which the next run to that name removes.
