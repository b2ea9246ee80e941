// Measurements of sound, for the other modules' tests.
import math { tau }
import ./wav { Frame, frames_in }

pub fn silence(seconds: F64) -> List<Frame> { List.filled(frames_in(seconds), Frame {}) }

pub fn left_ear(frames: [Frame]) -> List<F64> { frames.map(frame => frame.left) }
pub fn right_ear(frames: [Frame]) -> List<F64> { frames.map(frame => frame.right) }

// The amplitude of one frequency in the samples.
pub fn level_at(samples: [F64], hertz: F64) -> F64 {
  var along = 0.0, across = 0.0
  for at, sample in samples {
    angle = tau * hertz * F64(at) / 44_100.0
    along += sample * angle.cos()
    across += sample * angle.sin()
  }

  2.0 * along.hypot(across) / F64(samples.size)
}

// The root mean square of the samples.
pub fn loudness(samples: [F64]) -> F64 {
  (samples.sum(sample => sample * sample) / F64(samples.size)).sqrt()
}

// Roughly the middle of the spectrum, in hertz. The higher a sound, the faster its samples change.
pub fn brightness(samples: [F64]) -> F64 {
  changes = List.filled_by(samples.size - 1, at => samples[at + 1] - samples[at])
  loudness(changes) / loudness(samples) * 44_100.0 / tau
}

// What `sound` has that `other` doesn't.
pub fn difference(sound: [F64], other: [F64]) -> List<F64> {
  List.filled_by(sound.size, at => sound[at] - other[at])
}

pub fn decibels(ratio: F64) -> F64 { 20.0 * ratio.log10() }

// Eases the samples in and out, so that a loud sound doesn't leak into the levels far from it.
pub fn tapered(samples: [F64]) -> List<F64> {
  List.filled_by(
    samples.size,
    at => samples[at] * (1.0 - (tau * F64(at) / F64(samples.size)).cos()),
  )
}

// How many times `pattern` is in the samples.
pub fn multiple_of(samples: [F64], pattern: [F64]) -> F64 {
  var along = 0.0
  for at, sample in samples { along += sample * pattern[at] }
  along / pattern.sum(level => level * level)
}
