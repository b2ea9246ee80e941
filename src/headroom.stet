// How far the hole's note can be turned down in each strike, and still be heard as NOTES.md defines
// that. Most strikes have 10 dB of room or more, but where thuds happen to pile up on the note's
// harmonics there's very little. Nothing in the score tells which those are, so this listens.
import math { tau }
import ./fader { Allowance, Decibels, fresh_frames, most_decibels }
import ./hole { harmonic_levels, period }
import ./instrument { Instrument, Tracks }
import ./strike { Strike }
import ./wav { Frame }

// What's left of each strike's room. A little of it goes while the fader is still rising.
const spare_decibels = 3.0

// A harmonic has to stand out for about 40 ms.
const glimpse_frames = 4 * period

// For each harmonic, its cosine and sine through a glimpse, eased in and out.
const probes: List<List<(F64, F64)>> = List.filled_by(harmonic_levels.size, index => {
  List.filled_by(glimpse_frames, at => {
    taper = 1.0 - (tau * F64(at) / F64(glimpse_frames)).cos()
    angle = tau * F64((index + 1) * at) / F64(period)
    (taper * angle.cos(), taper * angle.sin())
  })
})

// Plays the strikes with no hush, keeping only the sound in which the next one is fresh. It calls
// `check` as it goes, which can fail to end the work.
pub fn allowances<E>(strikes: [Strike], check: fn() fails E) -> List<Allowance> {
  // Each strike has one, on its own frame.
  claim if succeeds {
    result.map(allowance => allowance.frame) == strikes.map(strike => strike.frame)
  }

  var instrument = Instrument(), fresh = Tracks {}, found = List<Allowance>()
  for strike in strikes {
    end = strike.frame + fresh_frames
    while instrument.now < end {
      check()
      more = instrument.play(strikes, min(fresh_frames, end - instrument.now))
      slide(edit fresh.drone, more.drone)
      slide(edit fresh.percussion, more.percussion)
    }

    decibels = room_for(near_ear(fresh.drone, strike), near_ear(fresh.percussion, strike))
    found.push(Allowance { frame: strike.frame, decibels })
  }

  found
}

fn slide(edit window: List<Frame>, more: [Frame]) {
  window.extend(more)
  if window.size > fresh_frames { window.remove_range(0, window.size - fresh_frames) }
}

fn near_ear(frames: [Frame], strike: Strike) -> List<F64> {
  frames.map(frame => if strike.pan < 0.0 { frame.left } else { frame.right })
}

// The drone has to stay a tenth as loud as the percussion, and for a glimpse one of its harmonics
// has to stay louder than the percussion is at that pitch.
fn room_for(drone: [F64], percussion: [F64]) -> Decibels {
  by_loudness = spendable(10.0 * strength(drone) / strength(percussion))
  var by_pitch: Decibels = 0
  for cycle in reverse 0..=(fresh_frames - glimpse_frames) / period {
    for probe in probes {
      lead = strength_at(drone[cycle * period..], probe)
        / strength_at(percussion[cycle * period..], probe)
      by_pitch = max(by_pitch, spendable(lead))
      if by_pitch >= by_loudness { return by_loudness }
    }
  }

  by_pitch
}

// How much the drone can lose, if it's this many times as loud as it has to be.
fn spendable(lead: F64) -> Decibels {
  (20.0 * lead.log10() - spare_decibels).floor().to_int_clamped(0, most_decibels)
}

fn strength(samples: [F64]) -> F64 { samples.sum(sample => sample * sample).sqrt() }

// The strength of one harmonic, in the first glimpse of the samples.
fn strength_at(samples: [F64], probe: [(F64, F64)]) -> F64 {
  var along = 0.0, across = 0.0
  for at, (cosine, sine) in probe {
    along += samples[at] * cosine
    across += samples[at] * sine
  }

  along.hypot(across)
}
