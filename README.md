# Doughnut Versus Mug

This command is a percussion synthesizer, which writes a drumming duel as a WAV file. Two drummers
share one doughnut. The one in your left ear is beating it into a mug, and the one in your right is
beating it back. Every blow dents it, so thuds slowly turn to clinks over the steady low G of the
hole. It's best on headphones.

## Running it

Build the command, and then run it:

    stet build
    tmp/main

That writes duel.wav, which is 16-bit stereo at 44.1 kHz and peaks 1 dB under full scale. It also
says what happens in the duel:

    0:00  The drummers trade bars, from 1% mug to 85%
    0:42  A furious roll from the right, from 85% mug to 43%
    0:45  The left drummer fights back, from 43% mug to 84%
    1:10  The teaspoon's victory lap
    The mug wins, after 648 blows.

This one is a quick, close fight:

    tmp/main --tempo 160 --length 45 --stubbornness 10 --out close.wav

| Option | Default | Meaning |
|-|-|-|
| `-t`, `--tempo` | 132 | Beats per minute, from 1 to 1000. |
| `-l`, `--length` | 75 | Whole seconds, from 20 to the 24,347 that a WAV can hold. A tempo under 100, or under 148 with a rhythm, needs more than 20, and the command says how many. Under 30 is frantic, since a mug takes hundreds of blows. |
| `-s`, `--stubbornness` | 5 | From 0 to 10. A more stubborn doughnut pushes back harder and loses more narrowly: it ends as 98% mug at 0, and 71% at 10. |
| `--seed` | 1 | Another number gives other phrases. The same options always give the same file. |
| `--rhythm` | none | A bar for the drummers to fight over. See below. |
| `--hush` | 0 | Whole decibels to turn the low drone down by, from 0 to 20. See below. |
| `-o`, `--out` | duel.wav | The file to write or replace, or `-` for standard output. |
| `--score` | none | A file to list the blows in, or `-` for standard output. See below. |

It exits with 2 for a bad option, and with 1 if it can't write a file. No file is left half written.
If the score fails after the sound was saved, the new sound stays, and the message says so.

### Stopping a run

Ctrl-C, a plain `kill` or a hangup ends a run within two seconds, unless the disk is very slow. The
run removes its unfinished files and leaves the old ones as they were. If the sound was already
complete, it saves that and the score's file instead, so the two are both old or both new. Under
`nohup` it carries on through a hangup. What has gone to `-` or a pipe can't be taken back, and is
just cut short.

A stop can be missed if it comes in the few microseconds after a file is saved, or after the score's
name is tried. No file is harmed, but the run carries on until it ends or you stop it again.

**A forced kill can leave a mess.** After `kill -9`, another signal such as Ctrl-\\, or a power cut,
you may find a new sound beside an old score, or hidden files named `.NAME.….saving~`, of up to
4 GB. You can delete those, and the next run to the same names does.

### Your own rhythm

Here's a groove to try:

    tmp/main --rhythm "B..s ..B. ..r. S..." --tempo 120 --length 60 --score score.csv

A pattern is one bar of four beats, as 16 equal steps, or 12 for triplets (`"B.s|.sr|.s.|s.r"`).

| Step | Meaning |
|-|-|
| `.` | A rest |
| `b`, `s`, `r` | A tap on the belly, the side or the rim |
| `B`, `S`, `R` | An accent there |

Spaces and `|` are ignored. The bar may begin with a rest, but its first half needs a note.

The left drummer opens with just your bar. It's then in every phrase, among taps and ghost notes
that the seed chooses, and it comes back bare and slammed at least every seventh turn. After the
roll, phrases last two beats and have its first half. The contest needs room for 37 beats in place
of 25.

### Turning the drone down

A hush helps to lay the duel under a voice or a tune:

    tmp/main --hush 12

The drone is the hole's note. It's down by the whole hush before the first blow, and wherever a
quarter of a second has passed since the latest strike. Under the drumming and the teaspoon it comes
down as far as it can while the note is still heard in every strike. In the default contest that's
at least 5 dB and typically 11 or 12, so higher numbers mostly deepen the rests.

**A deep hush isn't even.** Hearing the note outranks the hush, so the drone rises with each strike
and falls again after it, most plainly in a slow or sparse contest. For a steadier drone, use a
smaller number.

The thuds, the clinks, their echoes, the score and the commentary stay the same. The file still
peaks 1 dB under full scale, so with less drone in it the drumming can come out a few decibels
louder. A hush takes about 70% longer to write.

### The score

`--score` works with or without a rhythm, and never changes the sound. It has to go to another place
than the sound does. It's CSV, with a line for each blow, and none for the teaspoon:

    seconds,part,turn,drummer,spot,force,mug
    0.500,climb,1,left,belly,accent,1.908
    0.875,climb,1,left,side,tap,2.700

| Column | Meaning |
|-|-|
| `seconds` | When the blow lands in the sound. |
| `part` | `climb`, `roll` or `comeback`. |
| `turn` | Counted from 1 through the whole duel. The roll is one turn, and the closing slam another. |
| `drummer` | `left` or `right`. |
| `spot` | `belly`, `side` or `rim`. |
| `force` | `ghost`, `tap`, `accent` or `slam`. |
| `mug` | How much of a mug the blow leaves, in percent. |

## What's proved

The compiler proves these for every run that doesn't panic.

- **The mug always wins.** The thing starts as a doughnut and ends more than 70% mug, by less when
  the doughnut is more stubborn.
- **Only blows change the shape.** Each one dents it in its drummer's direction, by at most 1%.
- **The roll goes exactly halfway back.** It's all the right drummer's, and the left drummer slams
  the last blow of the duel.
- **There's one contest.** It's composed from your settings, and the synthesizer and the score are
  given no other.
- **An answer copies the phrase that it's handed.** A busier one keeps all of its notes and adds
  more, and a roll keeps them and leaves no gaps. A slammed one has some of them, or just your bar.
- **Each phrase that's made for a trade has your bar,** or the half that fits, on its steps and
  spots.
- **No blow is skipped.** The synthesizer passes each one to the body and the hole on its own
  sample, and the score makes a line for it, once and in order. The teaspoon's taps come last.
- **Only a strike retunes the body,** and it tunes it to the shape that it meets.
- **The hole's cycle always takes 450 samples,** which is 98 Hz, whatever is played.
- **The hush's fader stays between 0 and your hush.** A step moves it by at most a thirtieth of a
  decibel, and never makes a higher hush the louder one. By its own clock, it's all the way down a
  quarter of a second after the latest strike.
- **The WAV header has the right sizes** for the number of samples that it's given.

## What's only tested

The proofs stop short of the samples and the files, so everything else is only tested. The tests
measure the sound, and no person has listened.

- **The sound.** Thuds turn to clinks in small steps, and each drummer is in their own ear. The
  hole's note keeps its pitch and is heard in every strike, even at the deepest hush.
- **The duel as a whole.** The drummers take turns at your tempo, each answering the phrase before,
  and the seed chooses their notes. No dent is just a token, and a more stubborn doughnut wins back
  more ground.
- **Your rhythm.** Its letters are read as the right notes, which all reach the contest, at the
  right times. It comes back bare as often as promised.
- **The hush.** It turns down only the drone, keeps time with the strikes, and comes down as far as
  each strike allows.
- **The files.** The sound has the right length, the score says what you hear, and the same options
  give the same bytes.
- **Stops and failures.** They leave the files as this page says.

Every run also checks that there are enough blows to reach the mug, that the strikes are in order
and inside the file, and that no sample clips. The command would panic if one of those failed.

## Working on it

The modules are in src/. `rhythm` reads your bar, `form` shares out the time, `phrase` makes the
phrases, `shape` works out the dents, and `contest` puts those together as a list of blows. `tone`
says how each shape rings, and `instrument` plays the blows and the `teaspoon` on the `body`, in the
`room`, over the `hole`. For a hush, `headroom` measures how much of the hole's note each strike can
spare, and the `fader` turns it down. `recording` makes the `wav`, `score` lists the blows, and
`output` saves the two, while `stop` holds back Ctrl-C and the like. NOTES.md has the finer rules.

`stet prove` runs the proofs. `stet test --scripts` runs the tests in src/, and the scripts in test/
that try the built command. The scripts in slow/ write the longest contests, which takes many
minutes, so run them by hand, with `PROGRAM` set to the built command.
