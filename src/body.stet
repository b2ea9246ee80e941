// The body of the thing, as one bank of resonators that both drummers play.
import math { tau }
import random { Rng }
import ./shape { Shape }
import ./strike { Strike }
import ./tone { Contact, Mode }
import ./wav { Frame, frames_per_second }

// How well a strike wakes the modes of the other spots.
const spill = 0.18

pub type Body { resonators: List<Resonator>, noise: Noise }
  // There's a resonator for each mode.
  claim @resonators.size == tone.mode_count

pub fn Body.new() -> Body {
  Body { resonators: tone.modes(0).map(_ => Resonator {}), noise: Noise { rng: random.new(0) } }
}

// Every resonator has the pitch and the ring that `tone` gives this very shape, and so has the
// noise.
pub spec fn Body.is_tuned_to(self, shape: Shape) -> Bool {
  modes = tone.modes(shape)
  @resonators.size == modes.size
    and every at in 0..modes.size { @resonators[at].is_tuned_to(modes[at]) }
    and @noise.is_tuned_to(tone.contact(shape))
}

pub spec fn Body.has_tuning_of(self, other: Body) -> Bool {
  @resonators.size == other.resonators.size
    and every at in 0..@resonators.size { @resonators[at].has_tuning_of(other.resonators[at]) }
    and identical(@noise.fade, other.noise.fade)
    and identical(@noise.smoothing, other.noise.smoothing)
}

// This is the only place where the body is tuned. What's still ringing carries on in the new shape.
pub fn Body.hit(edit self, strike: Strike) {
  claim @is_tuned_to(strike.shape)

  modes = tone.modes(strike.shape)
  for at, mode in modes {
    invariant every done in 0..at { @resonators[done].is_tuned_to(modes[done]) }

    reach = if mode.spot is none or mode.spot == strike.spot { 1.0 } else { spill }
    @resonators[at].wake(mode, strike.panned(mode.level * reach * strike.drive(mode.hertz)))
  }

  @noise.wake(tone.contact(strike.shape), strike)
}

// Adds the body's next stretch of sound to the frames.
pub fn Body.sound(edit self, edit frames: [Frame]) {
  // Time alone never changes the tone.
  claim @has_tuning_of(old self)

  for edit resonator in @resonators { resonator.sound(edit frames) }
  @noise.sound(edit frames)
}

// A mode is a point that spirals in toward zero, and the sound is its sine part. A strike adds to
// the cosine part, so the sound never jumps. Each ear has a point of its own.
type Resonator {
  turn_cosine: F64 = 0.0,
  turn_sine: F64 = 0.0,
  cosine: Frame = Frame {},
  sine: Frame = Frame {},
}

spec fn Resonator.is_tuned_to(self, mode: Mode) -> Bool {
  angle = tau * mode.hertz / 44_100.0
  fade = wav.fade_per_frame(mode.ring_seconds)
  identical(@turn_cosine, fade * angle.cos()) and identical(@turn_sine, fade * angle.sin())
}

spec fn Resonator.has_tuning_of(self, other: Resonator) -> Bool {
  identical(@turn_cosine, other.turn_cosine) and identical(@turn_sine, other.turn_sine)
}

fn Resonator.wake(edit self, mode: Mode, level: Frame) {
  angle = tau * mode.hertz / F64(frames_per_second)
  fade = wav.fade_per_frame(mode.ring_seconds)
  @turn_cosine = fade * angle.cos()
  @turn_sine = fade * angle.sin()
  @cosine = @cosine.plus(level)
}

fn Resonator.sound(edit self, edit frames: [Frame]) {
  if @cosine.is_inaudible() and @sine.is_inaudible() { return }

  var cosine = @cosine, sine = @sine
  turn_cosine = @turn_cosine
  turn_sine = @turn_sine
  for edit frame in frames {
    frame = frame.plus(sine)
    next_sine = sine.times(turn_cosine).plus(cosine.times(turn_sine))
    cosine = cosine.times(turn_cosine).plus(sine.times(-turn_sine))
    sine = next_sine
  }

  @cosine = cosine
  @sine = sine
}

// A fading burst of noise, smoothed twice over to take off the treble.
type Noise {
  rng: Rng,
  level: Frame = Frame {},
  fade: F64 = 0.0,
  smoothing: F64 = 0.0,
  smoothed_once: F64 = 0.0,
  smoothed_twice: F64 = 0.0,
}

spec fn Noise.is_tuned_to(self, contact: Contact) -> Bool {
  identical(@fade, wav.fade_per_frame(contact.ring_seconds))
    and identical(@smoothing, 1.0 - (-tau * contact.cutoff_hertz / 44_100.0).exp())
}

fn Noise.wake(edit self, contact: Contact, strike: Strike) {
  @fade = wav.fade_per_frame(contact.ring_seconds)
  @smoothing = 1.0 - (-tau * contact.cutoff_hertz / F64(frames_per_second)).exp()

  // Smoothing takes power away with the treble, and this puts it back.
  makeup = 2.0 / @smoothing.sqrt()
  @level = @level.plus(strike.panned(contact.level * makeup * strike.drive(contact.cutoff_hertz)))
}

fn Noise.sound(edit self, edit frames: [Frame]) {
  for edit frame in frames {
    if @level.is_inaudible() { return }
    @smoothed_once += @smoothing * (2.0 * @rng.float() - 1.0 - @smoothed_once)
    @smoothed_twice += @smoothing * (@smoothed_once - @smoothed_twice)
    frame = frame.plus(@level.times(@smoothed_twice))
    @level = @level.times(@fade)
  }
}
