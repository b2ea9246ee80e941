// The note of the hole. A doughnut and a mug have the same one, so nothing here knows the shape.
import math { tau }
import ./strike { Strike }
import ./wav { Frame }

// One cycle of the note, in frames. That makes it 98 Hz, a low G.
pub const period = 450

// The overtones are strong enough for small speakers, which can't play the note itself. Fast
// thuds can pile up on all of the first four harmonics at once, so there are four more above them.
pub const harmonic_levels = [0.75, 0.9, 0.35, 0.15, 0.15, 0.15, 0.15, 0.15]

const hum = Frame { left: 0.009, right: 0.009 }

// A thud can land right on the note and mask it, so the swell has to outlast the thuds.
const swell_fade = wav.fade_per_frame(0.7)
const onset_fade = wav.fade_per_frame(0.02)

const cycle: List<F64> = List.filled_by(period, at => wave_at(F64(at) / F64(period)))

fn wave_at(phase: F64) -> F64 {
  var level = 0.0
  for index, harmonic_level in harmonic_levels {
    level += harmonic_level * (tau * F64(index + 1) * phase).sin()
  }

  level
}

pub type Phase = Int where 0 <= it < period

// The note runs on from start to end, and a strike only makes it louder. A struck resonator would
// be cancelled by any strike that came out of phase. The note's level is the hum, plus the swell,
// less the onset, which fades first and so lets the swell rise without a click.
pub type Hole { pub readonly phase: Phase = 0, swell: Frame = Frame {}, onset: Frame = Frame {} }

pub fn Hole.new() -> Hole { Hole {} }

pub fn Hole.hit(edit self, strike: Strike) {
  // No strike disturbs the note's cycle.
  claim @phase == old @phase

  // Even the lightest touch gets a clear share. With less, the fastest thuds would drown the note.
  level = strike.panned(0.028 + 0.035 * strike.strength)
  @swell = @swell.plus(level)
  @onset = @onset.plus(level)
}

// Adds the note's next stretch to the frames.
pub fn Hole.sound(edit self, edit frames: [Frame]) {
  // The cycle moves on with time, and always takes 450 frames.
  claim @phase == (old @phase + frames.size) % 450

  for edit frame in frames {
    frame = frame.plus(hum.plus(@swell).plus(@onset.times(-1.0)).times(cycle[@phase]))
    @phase = (@phase + 1) % period
    if not @swell.is_inaudible() { @swell = @swell.times(swell_fade) }
    if not @onset.is_inaudible() { @onset = @onset.times(onset_fade) }
  }
}
