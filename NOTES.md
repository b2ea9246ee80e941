# Notes

## Open questions about the spec
- When is it a mug? The spec says that the mug always wins, but not what winning is. Here a shape
  runs from 0% (all doughnut) to 100% (all mug), and the mug has won if the drumming ends above 70%.
  The line is well past the middle so that even the narrowest win rings like china.
- Is a teaspoon's tap a blow? Here it isn't. It's a strike, so it carries the hole's note, but the
  contest is over and it dents nothing.
- What if the length is too short for small steps? Here the steps win, and a length under 20 seconds
  is refused.
- When can the hole's note "be heard" in a strike? Here it's judged in the nearer ear, over the
  strike's first tenth of a second. The note has to be at least a tenth as loud as the rest of the
  sound, and for some 40 ms one of its harmonics has to be louder than all else at that pitch. The
  instant of impact may cover it.

## Rules that must always hold
1. The mug always wins.
2. The tone changes only through blows. Every blow dents the thing, the left drummer's toward a mug
   and the right drummer's toward a doughnut, and never by more than a hundredth of the whole way.
   Every blow is heard.
3. The hole's note keeps its pitch, hums throughout, and can be heard in every strike.
4. The drummers take turns, each in their own ear, and each phrase copies and tops the one before.
5. A furious roll pounds the china halfway back, and a teaspoon's lap comes last.
6. The file is a WAV of the contest that I asked for, of exactly that length, and it never clips.
7. A more stubborn doughnut wins back more ground outside the roll, and loses more narrowly.

## Other rules
- A phrase tops the last by playing all of it with more notes, or by picking out some of its notes
  and slamming them harder than any were played. The second way starts a new motif, at least every
  seventh turn, and the answer to it eases the slams to accents.
- Phrases last four beats before the roll, and two after it. The left drummer plays the first and
  the last, and adds a closing slam.
- There's one roll, however long the contest. It lasts 6 to 9 beats.
- A contest needs room for 25 beats, besides half a second of hum and 4.5 seconds for the teaspoon.
  A shorter one is refused.
- The stubbornness changes the dents, and not the rhythms.
- When time is short the phrases get busier, and the right drummer's blows dent less.
- The teaspoon keeps its own time, whatever the tempo. It goes once around the rim, from the left,
  and ends with three taps in the middle.
- Every file peaks 1 dB under full scale.
- The commentary goes to standard error.
