// Listens to whole contests, strike by strike, in the ear that each strike is nearer to.
import ./composing { contest_of }
import ./contest
import ./fader { Decibels }
import ./grooves
import ./instrument { Instrument }
import ./listening { difference, left_ear, level_at, loudness, multiple_of, right_ear, tapered }
import ./phrase { Spot }
import ./plain
import ./recording
import ./rhythm
import ./shape { Shape, percent }
import ./strike { Strike }
import ./wav { Frame }

// One cycle of 98 Hz, in frames. That's about a hundredth of a second.
const cycle = 450

fn near_ear(frames: [Frame], strike: Strike) -> List<F64> {
  if strike.pan < 0.0 { left_ear(frames) } else { right_ear(frames) }
}

const harmonics = List.filled_by(8, index => 98.0 * F64(index + 1))

// Whether one of the note's harmonics is `margin` times as loud as all else at that pitch, for some
// four cycles. That measures a band of about 40 Hz, which is as finely as the ear sorts low sounds.
// A thud can land right on any one harmonic, but it's soon over.
fn stands_out(drone: [F64], percussion: [F64], margin: F64) -> Bool {
  any start in 0..=drone.size / cycle - 4 {
    heard = tapered(drone[start * cycle..][..4 * cycle])
    over = tapered(percussion[start * cycle..][..4 * cycle])
    harmonics.any(hertz => level_at(heard, hertz) > margin * level_at(over, hertz))
  }
}

// The places of the strikes whose first tenth of a second doesn't let the hole's note be heard.
fn drowning_strikes(strikes: [Strike], margin: F64 = 1.0, hush: Decibels = 0) -> List<Int> {
  end = strikes[strikes.size - 1].frame + 10 * cycle
  hole = plain.hushed_hole(strikes, end, hush)
  body = plain.body_in_room(strikes, end)
  var drowning = List<Int>()
  for at, strike in strikes {
    drone = near_ear(hole[strike.frame..][..10 * cycle], strike)
    percussion = near_ear(body[strike.frame..][..10 * cycle], strike)
    if loudness(drone) < loudness(percussion) / 10.0 or not stands_out(drone, percussion, margin) {
      drowning.push(at)
    }
  }

  drowning
}

test "the hole's note stands out in every strike of a contest" {
  set_time_limit(120s)
  (tempo, seconds) = each((132.0, 75), (132.0, 20), (40.0, 45), (400.0, 30), (1000.0, 20))
  strikes = recording.strikes_of(contest.compose(tempo, seconds, 5, 1))
  expect drowning_strikes(strikes, hush: each(0, 20)) == []
}

// Searches of thousands of contests found these, whose doughy starts cover the note the most.
test "thuds that leave no gap don't drown the hole's note" {
  set_time_limit(120s)
  (tempo, seconds, stubbornness, seed) = each(
    (936.0, 89, 5, 523),
    (902.0, 231, 9, 244),
    (866.0, 180, 0, 119),
    (555.0, 105, 8, 360),
    (852.0, 379, 0, 257),
    (889.0, 317, 8, 657),
    (882.0, 1578, 10, 880),
  )

  strikes = recording.strikes_of(contest.compose(tempo, seconds, stubbornness, seed))
  expect drowning_strikes(strikes[..2000], hush: each(0, 20)) == []
}

test "the hole's note stands out over any rhythm, from one note to sixteen accents" {
  set_time_limit(120s)
  duel = contest_of(each(148.0, 1000.0), 0, pattern: each(grooves.extremes))
  expect drowning_strikes(recording.strikes_of(duel), hush: each(0, 20)) == []
}

// A search of thousands of contests found that these cover the note the most.
test "fast accents on the side don't drown the hole's note" {
  set_time_limit(120s)
  (pattern, tempo, seconds, stubbornness, seed) =
    each(("SSSS SSSS SSSS SSSS", 738.8, 146, 0, 427), ("SSS SSS SSS SSS", 994.3, 103, 6, 619))

  duel = contest.compose(tempo, seconds, stubbornness, seed, rhythm.parse(pattern))
  expect drowning_strikes(recording.strikes_of(duel)[..1500], hush: each(0, 20)) == []
}

// In frames, from the quickest strokes, in triplets at the fastest tempo, to the slowest roll's.
type Gap = Int where 220 <= it <= 3150
type Motif = List<Spot> where 1 <= it.size <= 16

// It lasts a third of a second, which is longer than a thud rings.
fn run_of_slams(shape: Shape, gap: Gap, motif: Motif) -> List<Strike> {
  List.filled_by(14_700 / gap, at => Strike {
    frame: at * gap,
    shape,
    beater: :stick,
    spot: motif[at % motif.size],
    strength: 1.0,
    pan: strike.pan_of(:left),
  })
}

// The phrases that drown the note are too rare to find by drawing contests. So this plays harder
// than any drummer does, and still wants 3 dB to spare.
test "the hole's note clears an unbroken run of slams, on any shape" (gap: Gap, motif: Motif) {
  set_time_limit(120s)
  for step in 0..=25 {
    expect drowning_strikes(run_of_slams(4 * step * percent, gap, motif), margin: 1.42) == []
  }
}

test "no hush drowns the hole's note in a run of slams" (
  shape: Shape,
  gap: Gap,
  motif: Motif,
  hush: Decibels,
) {
  expect drowning_strikes(run_of_slams(shape, gap, motif), hush: hush) == []
}

// What would be heard next, which leaves the instrument as it is.
fn going_on(instrument: Instrument, strikes: [Strike], count: Size) -> List<Frame> {
  var twin = copy instrument
  twin.play(strikes, count).mixed()
}

// Earlier strikes keep the note loud, so a strike's own share only shows when it's taken away.
test "every strike of a contest adds the hole's note, in its own ear" {
  set_time_limit(120s)
  strikes = recording.strikes_of(contest.compose(132.0, 20, 5, 1))
  hum = left_ear(going_on(Instrument(), [], 13 * cycle))
  var instrument = Instrument()
  for at, strike in strikes {
    _ = instrument.play(strikes, strike.frame - instrument.now)
    struck = near_ear(going_on(instrument, strikes[..at + 1], 19 * cycle), strike)
    spared = near_ear(going_on(instrument, strikes[..at], 19 * cycle), strike)

    // The first instant belongs to the impact.
    added = difference(struck, spared)[7 * cycle..]
    expect multiple_of(added, hum[strike.frame % cycle..][..added.size]) > 0.8
  }
}

// What a strike adds to the earlier ones' sound. It's compared with a touch of no strength, which
// retunes whatever is still ringing in the same way.
fn impact(instrument: Instrument, earlier: [Strike], strike: Strike) -> List<F64> {
  touch = Strike { ..strike, strength: 0.0 }
  difference(
    near_ear(going_on(instrument, earlier + [strike], 5 * cycle), strike),
    near_ear(going_on(instrument, earlier + [touch], 5 * cycle), strike),
  )
}

test "every strike of a contest rings as it would alone, whatever is ringing already" {
  set_time_limit(120s)
  strikes = recording.strikes_of(contest.compose(132.0, 20, 5, 1))
  var instrument = Instrument(), unstruck = Instrument()
  for at, strike in strikes {
    _ = instrument.play(strikes, strike.frame - instrument.now)
    _ = unstruck.play([], strike.frame - unstruck.now)
    alone = impact(unstruck, [], strike)
    in_contest = impact(instrument, strikes[..at], strike)

    // Only the noise of the contact differs, since that's random.
    expect loudness(difference(in_contest, alone)) < 0.4 * loudness(alone)
  }
}
