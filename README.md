# Doughnut Versus Mug

A percussion synthesizer that writes a drumming duel as a WAV file. Two drummers share one doughnut.
The one in your left ear is beating it into a mug, and the one in your right is beating it back.
Every blow dents it, so thuds slowly turn to clinks over the steady low G of the hole. It's best on
headphones.

## Running it

    stet build
    tmp/main

That writes duel.wav (16-bit stereo at 44.1 kHz), and says what happens in it:

    0:00  The drummers trade bars, from 1% mug to 85%
    0:42  A furious roll from the right, from 85% mug to 43%
    0:45  The left drummer fights back, from 43% mug to 84%
    1:10  The teaspoon's victory lap
    The mug wins, after 648 blows.

For a quick, close fight:

    tmp/main --tempo 160 --length 45 --stubbornness 10 --out close.wav

| Option | Default | Meaning |
|-|-|-|
| `-t`, `--tempo` | 132 | Beats per minute, from 1 to 1000. |
| `-l`, `--length` | 75 | Whole seconds, from 20 to the 24,347 that a WAV can hold. A tempo under 100 needs more than 20, and the command says how many. Under 30 is frantic, since a mug takes hundreds of blows. |
| `-s`, `--stubbornness` | 5 | From 0 to 10. A more stubborn doughnut pushes back harder and loses more narrowly: it ends as 98% mug at 0, and 71% at 10. |
| `--seed` | 1 | Another number gives other rhythms. The same options always give the same file. |
| `-o`, `--out` | duel.wav | The file to write or replace, or `-` for standard output. |

It exits with 2 for a bad option, and with 1 if it can't write the file.

## How it works

`form` shares out the time, `phrase` makes the rhythms, `shape` works out the dents, and `contest`
puts those together as a list of blows. `tone` says how each shape rings, and `instrument` plays the
blows and the `teaspoon` on the `body`, in the `room`, over the `hole`. `recording` makes the `wav`.

## What's proved

These hold for every run that doesn't panic.

The contest:

- It's composed from just the tempo, length, stubbornness and seed that the command read, and that
  contest is the one that's handed to the synthesizer. What the tempo and the seed do to the rhythms
  is only tested.
- It starts as a doughnut and ends more than 70% mug, by less when the doughnut is more stubborn.
- Every blow dents it in its drummer's direction, by at most 1%, and nothing else changes the shape.
  That a dent is more than a token is only tested.
- The roll is all the right drummer's. It starts above 70%, and ends exactly halfway back to the
  start. The left drummer slams the last blow.
- Embellishing a phrase keeps all its notes, softens only its slams, to accents, and adds more.
  Hammering slams as many of its notes as were asked for and plays no others, and a roll keeps its
  notes and leaves no gaps. That each turn does one of these to the turn before is only tested.
- A drummer plays just the notes of a phrase, in order, each with its spot and force. Their timing
  is only tested.

The synthesizer:

- It's given every blow, with its time, spot and strength, the shape that it met and its drummer's
  side. Then come the teaspoon's taps, on the rim of the finished mug. No two strikes in a row are
  more than 1% apart in shape.
- Each of those strikes is passed to both the body and the hole, once, in order and on its own
  sample. That they then make a sound is only tested.
- A strike sets every resonance to the pitch and ring time that `tone` gives for its exact shape,
  and nothing changes them until the next strike. That it then rings at that pitch for that long,
  how loud it is, and that `tone` itself moves smoothly, are only tested.
- The hole's oscillator goes round once in 450 samples, from the first to the last, whatever is
  played. That its note comes through in the mix is only tested.
- The sizes in the WAV header are right for the number of samples that it's given. That the file
  then holds those samples is only tested.

## What's checked on every run

The plan has enough blows to reach the mug, the strikes are in order and inside the file, and no
sample clips. If one of these failed, the command would panic. That they pass is tested.

## What's only tested

The proofs stop short of the samples, so everything about how it sounds is only tested. The tests
measure the sound, and no person has listened.

- **Small steps.** At every whole percent, the largest dent changes a strike's sound by less than 8%
  in brightness and half a decibel in loudness. Each tenth of a percent changes the waveform, but
  only a little. At every tenth, the largest dent moves no resonance by more than 20 cents or 1 dB.
- **Every strike is sounded.** In one whole contest, each strike rings as it would alone, and adds
  the hole's note in its own ear. In two, every sample of the file matches a plain mix of all the
  strikes (src/plain.tests), which uses the real body, room and hole.
- **The hole's note is heard.** In five whole contests, at tempos from 40 to 1000, and in the start
  of seven fast ones, it stands out in every strike, as NOTES.md defines that. It also does, with
  3 dB to spare, in generated runs of slams. The thinnest margin that a search of contests found is
  about 6 dB, at a tempo near 600 while the thing is a fifth mug.
- **Stubbornness fights back.** In generated contests and the tightest ones, each step of it makes
  the right drummer's phrases win back more ground.
- **The settings are heard.** The pitch of the last clink gives the right mug for each stubbornness,
  and eight seeds give eight files.
- **The rest:** the drummers alternate on the beat, each in their own ear and each topping the phrase
  before; thuds turn to clinks; the hole keeps its pitch; no length with room for a contest is
  refused; and the file has the right length.

test/listen.py measures files from the built program. slow/longest.sh writes the longest contest,
which takes up to about five minutes, and 180 MB.
