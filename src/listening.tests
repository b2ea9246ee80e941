// Measurements of sound, for the other modules' tests.
import math { tau }
import ./wav { Frame, frames_in }

pub fn silence(seconds: F64) -> List<Frame> { List.filled(frames_in(seconds), Frame {}) }

pub fn left_ear(frames: [Frame]) -> List<F64> { frames.map(frame => frame.left) }
pub fn right_ear(frames: [Frame]) -> List<F64> { frames.map(frame => frame.right) }

// The amplitude of one frequency in the samples.
pub fn level_at(samples: [F64], hertz: F64) -> F64 {
  var along = 0.0, across = 0.0
  for at, sample in samples {
    angle = tau * hertz * F64(at) / 44_100.0
    along += sample * angle.cos()
    across += sample * angle.sin()
  }

  2.0 * along.hypot(across) / F64(samples.size)
}
