# Doughnut Versus Mug

A percussion synthesizer that writes a drumming duel as a WAV file. Two drummers share one doughnut.
The one in your left ear is beating it into a mug, and the one in your right is beating it back.
Every blow dents it, so thuds slowly turn to clinks over the steady low G of the hole. It's best on
headphones.

## Running it

    stet build
    tmp/main

That writes duel.wav (16-bit stereo at 44.1 kHz), and says what happens in it:

    0:00  The drummers trade bars, from 1% mug to 85%
    0:42  A furious roll from the right, from 85% mug to 43%
    0:45  The left drummer fights back, from 43% mug to 84%
    1:10  The teaspoon's victory lap
    The mug wins, after 648 blows.

For a quick, close fight:

    tmp/main --tempo 160 --length 45 --stubbornness 10 --out close.wav

| Option | Default | Meaning |
|-|-|-|
| `-t`, `--tempo` | 132 | Beats per minute, from 1 to 1000. |
| `-l`, `--length` | 75 | Whole seconds, from 20 to the 24,347 that a WAV can hold. A tempo under 100 needs more than 20, and the command says how many. Under 30 is frantic, since a mug takes hundreds of blows. |
| `-s`, `--stubbornness` | 5 | From 0 to 10. A more stubborn doughnut pushes back harder and loses more narrowly: it ends as 98% mug at 0, and 71% at 10. |
| `--seed` | 1 | Another number gives other rhythms. The same options always give the same file. |
| `-o`, `--out` | duel.wav | The file to write or replace, or `-` for standard output. |

It exits with 2 for a bad option, and with 1 if it can't write the file.

## How it works

`form` shares out the time, `phrase` makes the rhythms, `shape` works out the dents, and `contest`
puts those together as a list of blows. `tone` says how each shape rings, and `instrument` plays the
blows and the `teaspoon` on the `body`, in the `room`, over the `hole`. `recording` makes the `wav`.

## What's proved

These hold for every contest that gets written:

- It starts as a doughnut and ends more than 70% mug, by less when the doughnut is more stubborn.
- Every blow dents it in its drummer's direction, by at most 1%, and nothing else changes the shape.
- The roll starts above 70%, and ends exactly halfway back to the start.
- The synthesizer is given every blow with the shape that it met, and then the teaspoon's taps on
  the finished mug.
- The hole's oscillator goes round once in 450 samples, and a strike doesn't move it. That its
  note comes through in the mix is only tested.
- The sizes in the WAV header are right for the number of samples that it's given.

Of the three ways to top a phrase, it's proved that embellishing keeps all its notes and adds more,
that hammering slams only notes that it had, and that a roll keeps its notes and leaves no gaps.

## What's only tested or checked

It's checked on every run that the plan has enough blows to reach the mug, and that no sample clips.
That those checks pass is tested.

The rest is tested too: that the drummers alternate on the beat, each topping the phrase before;
that the file has the right length; and everything about how it sounds. That includes thuds turning
to clinks, each drummer's ear, the hole's pitch and its level in each strike, and that a dent moves
no resonance by more than 20 cents or 1 dB. The tests measure the sound, and no person has listened.

test/listen.py measures files from the built program. slow/longest.sh writes the longest contest,
which takes about three and a half minutes and 180 MB.
