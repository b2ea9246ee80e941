# Notes

## Open questions about the spec
- When is it a mug? The spec says that the mug always wins, but not what winning is. Here a shape
  runs from 0% (all doughnut) to 100% (all mug), and the mug has won if the drumming ends above 70%.
  The line is well past the middle so that even the narrowest win rings like china.
- Is a teaspoon's tap a blow? Here it isn't. It's a strike, so it carries the hole's note, but the
  contest is over and it dents nothing.

## Rules that must always hold
1. The mug always wins.
2. The tone changes only through blows. Every blow dents the thing, the left drummer's toward a mug
   and the right drummer's toward a doughnut, and never by more than a hundredth of the whole way.
3. The hole's note keeps its pitch, hums throughout, and can be heard in every strike.
4. The drummers take turns, each in their own ear, and each phrase copies and tops the one before.
5. A furious roll pounds the china halfway back, and a teaspoon's lap comes last.
6. The file is a WAV of exactly the length that I asked for, and it never clips.
