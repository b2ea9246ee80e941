# Doughnut Versus Mug

A percussion synthesizer that writes a drumming duel as a WAV file. Two drummers share one doughnut.
The one in your left ear is beating it into a mug, and the one in your right is beating it back.
Every blow dents it, so thuds slowly turn to clinks over the steady low G of the hole. It's best on
headphones.

## Running it

    stet build
    tmp/main

That writes duel.wav (16-bit stereo at 44.1 kHz), and says what happens in it:

    0:00  The drummers trade bars, from 1% mug to 85%
    0:42  A furious roll from the right, from 85% mug to 43%
    0:45  The left drummer fights back, from 43% mug to 84%
    1:10  The teaspoon's victory lap
    The mug wins, after 648 blows.

For a quick, close fight:

    tmp/main --tempo 160 --length 45 --stubbornness 10 --out close.wav

| Option | Default | Meaning |
|-|-|-|
| `-t`, `--tempo` | 132 | Beats per minute, from 1 to 1000. |
| `-l`, `--length` | 75 | Whole seconds, from 20 to the 24,347 that a WAV can hold. A tempo under 100, or under 148 with a rhythm, needs more than 20, and the command says how many. Under 30 is frantic, since a mug takes hundreds of blows. |
| `-s`, `--stubbornness` | 5 | From 0 to 10. A more stubborn doughnut pushes back harder and loses more narrowly: it ends as 98% mug at 0, and 71% at 10. |
| `--seed` | 1 | Another number gives other rhythms. The same options always give the same file. |
| `--rhythm` | none | A bar for the drummers to fight over. See below. |
| `--hush` | 0 | Whole decibels to turn the low drone down by, from 0 to 20. See below. |
| `-o`, `--out` | duel.wav | The file to write or replace, or `-` for standard output. |
| `--score` | none | A file to list the blows in, or `-` for standard output. See below. |

It exits with 2 for a bad option, and with 1 if it can't write a file. No file is left half written.
If the score fails after the sound was saved, the new sound stays, and the message says so.

### Stopping a run

Ctrl-C, a plain `kill` or a hangup ends a run within two seconds, unless the disk is very slow. The
run removes its unfinished files and leaves the old ones as they were. If the sound was already
complete, it saves that and the score's file instead, so the two are both old or both new. Under
`nohup` it carries on through a hangup. What has gone to `-` or a pipe can't be taken back, and is
just cut short.

A forced kill (`kill -9`, or another signal such as Ctrl-\\) or a power cut may still leave a new
sound beside an old score, or hidden files named `.NAME.….saving~`, of up to 4 GB. You can delete
those, and the next run to the same names does.

### Your own rhythm

Here's a groove to try:

    tmp/main --rhythm "B..s ..B. ..r. S..." --tempo 120 --length 60 --score score.csv

A pattern is one bar of four beats, as 16 equal steps, or 12 for triplets (`"B.s|.sr|.s.|s.r"`).

| Step | Meaning |
|-|-|
| `.` | A rest |
| `b`, `s`, `r` | A tap on the belly, the side or the rim |
| `B`, `S`, `R` | An accent there |

Spaces and `|` are ignored. The bar may begin with a rest, but its first half needs a note.

The left drummer opens with just your bar. It's then in every phrase, among taps and ghost notes
that the seed chooses, and it comes back bare and slammed at least every seventh turn. After the
roll, phrases last two beats and have its first half. The contest needs room for 37 beats in place
of 25.

### Turning the drone down

To lay the duel under a voice or a tune:

    tmp/main --hush 12

The drone is the hole's note. It's down by the whole hush before the first blow, and wherever a
quarter of a second has passed since the latest strike. Under the drumming and the teaspoon it comes
down as far as it can while the note is still heard in every strike. In the default contest that's
at least 5 dB and typically 11 or 12, so higher numbers mostly deepen the rests.

**A deep hush isn't even.** Hearing the note outranks the hush, so the drone rises with each strike
and falls again after it, most plainly in a slow or sparse contest. For a steadier drone, use a
smaller number.

The thuds, the clinks, their echoes, the score and the commentary stay the same. The file still
peaks 1 dB under full scale, so with less drone in it the rest can come out a few decibels louder.
A hush takes about 70% longer to write.

### The score

`--score` works with or without a rhythm, and never changes the sound. It has to go to another place
than the sound does. It's CSV, with a line for each blow, and none for the teaspoon:

    seconds,part,turn,drummer,spot,force,mug
    0.500,climb,1,left,belly,accent,1.908
    0.875,climb,1,left,side,tap,2.700

| Column | Meaning |
|-|-|
| `seconds` | When the blow lands in the sound. |
| `part` | `climb`, `roll` or `comeback`. |
| `turn` | Counted from 1 through the whole duel. The roll is one turn, and the closing slam another. |
| `drummer` | `left` or `right`. |
| `spot` | `belly`, `side` or `rim`. |
| `force` | `ghost`, `tap`, `accent` or `slam`. |
| `mug` | How much of a mug the blow leaves, in percent. |

## How it works

`rhythm` reads your bar, `form` shares out the time, `phrase` makes the phrases, `shape` works out
the dents, and `contest` puts those together as a list of blows. `tone` says how each shape rings,
and `instrument` plays the blows and the `teaspoon` on the `body`, in the `room`, over the `hole`.
For a hush, `headroom` measures how much of the hole's note each strike can spare, and the `fader`
turns it down. `recording` makes the `wav`, `score` lists the blows, and `output` saves the two,
while `stop` holds back Ctrl-C and the like.

## What's proved

These hold for every run that doesn't panic.

The contest:

- It's composed once, from just the tempo, length, stubbornness, seed and rhythm that the command
  read, and that contest is the one that's handed to the synthesizer and to the score. What the
  tempo and the seed do to the phrases is only tested.
- It starts as a doughnut and ends more than 70% mug, by less when the doughnut is more stubborn.
- Every blow dents it in its drummer's direction, by at most 1%, and nothing else changes the shape.
  That a dent is more than a token is only tested.
- The roll is all the right drummer's. It starts above 70%, and ends exactly halfway back to the
  start. The left drummer slams the last blow.
- A line of the score is made for each blow, once and in order. What the lines say, and that they
  reach the file, are only tested.

The phrases, each taken alone:

- A busier answer keeps all the notes of the phrase before, and adds more. Without a rhythm, it
  softens only the slams, to accents. With one, it gives your notes their written forces, and adds
  only taps and ghosts.
- A slammed answer is all slams. It has just some of the notes of the phrase before, or with a
  rhythm, just your notes.
- A roll has a note wherever the phrase before did, on the same spot, and leaves no gaps.
- Every traded phrase has all the notes of your bar that fit in it, on their steps and spots.
  Reading the pattern's letters as notes is only tested.
- A drummer plays just the notes of a phrase, in order, each with its spot and force.

Putting the phrases together is only tested: that each answers the one before, how often your rhythm
comes back bare, and that all their notes reach the contest, at the right times.

The synthesizer:

- It's given every blow, with its time, spot and strength, the shape that it met and its drummer's
  side. Then come the teaspoon's taps, on the rim of the finished mug. No two strikes in a row are
  more than 1% apart in shape.
- Each of those strikes is passed to both the body and the hole, once, in order and on its own
  sample. That they then make a sound is only tested.
- A strike sets every resonance to the pitch and ring time that `tone` gives for its exact shape,
  and nothing changes them until the next strike. That it then rings at that pitch for that long,
  how loud it is, and that `tone` itself moves smoothly, are only tested.
- The hole's note repeats its cycle every 450 samples (98 Hz), from start to end, whatever is
  played. That it's heard in the mix, and at that pitch, is only tested.
- The sizes in the WAV header are right for the number of samples that it's given. That the file
  then holds those samples is only tested.

The hush, which works by moving a fader on the drone, one step for each sample:

- The fader gets just the hush that you gave, and a measurement for each strike of how far the drone
  can come down under it. With a hush of 0 the fader isn't used.
- It's never set louder than with no hush, or further down than the hush.
- It's down by the whole hush until it's told of a strike, and again a quarter of a second after the
  latest, by its own clock.
- A single step moves it by at most a thirtieth of a decibel, and never makes a higher hush the
  louder one. That both hold all through a contest is only tested.

The rest of the hush is only tested: that the measurements are right, that the fader keeps time with
the strikes, and that the drone follows the fader and nothing else does.

## What's checked on every run

The plan has enough blows to reach the mug, the strikes are in order and inside the file, and no
sample clips. If one of these failed, the command would panic. That they pass is tested.

## What's only tested

The proofs stop short of the samples, so everything about how it sounds is only tested. The tests
measure the sound, and no person has listened.

- **Small steps.** At every whole percent, the largest dent changes a strike's sound by less than 8%
  in brightness and half a decibel in loudness. Each tenth of a percent changes the waveform, but
  only a little. At every tenth, the largest dent moves no resonance by more than 20 cents or 1 dB.
- **Every strike is sounded.** In one whole contest, each strike rings as it would alone, and adds
  the hole's note in its own ear. In two, every sample of the file matches a plain mix of all the
  strikes (src/plain.tests), which uses the real body, room and hole.
- **The hole's note is heard.** In five whole contests, at tempos from 40 to 1000, and in the start
  of seven fast ones, it stands out in every strike, as NOTES.md defines that. It also does, with
  3 dB to spare, in generated runs of slams. The thinnest margin that a search of contests found is
  about 6 dB, at a tempo near 600 while the thing is a fifth mug. It stands out over six extreme
  rhythms too, and the thinnest margin in a search of 4,000 contests with rhythms was 5.7 dB, for
  sixteen accents on the side at a tempo near 740.
- **No hush drowns it.** The note stands out in all of those contests with a hush of 20 too, and in
  generated runs of slams with any hush. In a search of 3,000 contests at 20, every strike kept a
  margin of 2.5 dB or more, and its drone still came down by at least 3 dB.
- **A hush moves only the drone.** Two contests' files at a hush of 20 match a plain mix that has
  the real fader on just the hole. In the default contest at 20, the drone is 20 dB down
  at both ends, and over 10 dB down across each part.
- **Stubbornness fights back.** In generated contests and the tightest ones, each step of it makes
  the right drummer's phrases win back more ground, with a rhythm or without.
- **Your rhythm is played as promised.** In generated contests, and the tightest ones from one note
  to sixteen accents, each turn has the right notes, forces and times, and tops the one before.
  Triplets stay on their grid.
- **The score is what you hear.** Its lines match the synthesizer's strikes, and the sound is the
  same with it and without.
- **Without the new options, nothing has changed.** Five contests have the same bytes and commentary
  as before there was a `--rhythm`, and two with rhythms and scores as before there was a `--hush`.
  So do all seven with `--hush 0` (test/unchanged.sh).
- **A stop leaves no mess.** test/stop.py sends each of the three signals at drawn moments, with the
  sound and the score going to files and to pipes that nobody reads. On a simulated disk, repeated
  stops at each step of saving leave both files old or both new.
- **The settings are heard.** The pitch of the last clink gives the right mug for each stubbornness,
  and eight seeds give eight files.
- **The rest:** the drummers alternate on the beat, each in their own ear and each topping the
  phrase before; thuds turn to clinks; the hole keeps its pitch; no length with room for a contest
  is refused; and the file has the right length.

test/listen.py measures files from the built program. slow/longest.sh writes the longest contest,
without a rhythm and then with the busiest one, a score and a hush of 20. The two take about twelve
minutes together, and the second takes 260 MB. slow/stop_longest.sh stops the longest contest just
as it replaces an old file of 4 GB, and that stop takes about a second.
