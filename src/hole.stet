// The note of the hole. A doughnut and a mug have the same one, so nothing here knows the shape.
import math { tau }
import ./wav { Frame }

// One cycle of the note, in frames. That makes it 98 Hz, a low G.
const period = 450

// The overtones are strong enough for small speakers, which can't play the note itself.
const harmonic_levels = [0.75, 0.9, 0.35, 0.15]

const hum_level = 0.016

const cycle: List<F64> = List.filled_by(period, at => wave_at(F64(at) / F64(period)))

fn wave_at(phase: F64) -> F64 {
  var level = 0.0
  for index, harmonic_level in harmonic_levels {
    level += harmonic_level * (tau * F64(index + 1) * phase).sin()
  }

  level
}

type Phase = Int where 0 <= it < period

pub type Hole { phase: Phase = 0 }

pub fn Hole.new() -> Hole { Hole {} }

// Adds the note's next stretch to the frames.
pub fn Hole.sound(edit self, edit frames: [Frame]) {
  for edit frame in frames {
    wave = cycle[@phase]
    frame.left += wave * hum_level
    frame.right += wave * hum_level
    @phase = (@phase + 1) % period
  }
}
