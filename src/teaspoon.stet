// The victory lap. A teaspoon skitters once around the rim, from the winner's side, and then raises
// a toast. It's too light to dent anything.
import math { tau }
import ./shape { Shape }
import ./strike { Strike }
import ./wav { frames_per_second }

// In frames. The last slam has this long to ring before the spoon starts, and the toast after it.
const pause = frames_per_second * 3 / 10
const last_ring = frames_per_second

// How long before the last tap each of the toast's taps comes, and how strong it is.
const toast = [(frames_per_second * 4 / 10, 1.0), (frames_per_second * 2 / 10, 1.0), (0, 1.5)]
const toast_frames = frames_per_second * 8 / 10

const taps_per_second = 14

// The teaspoon's strikes, between two frames.
pub fn victory_lap(mug: Shape, start: Int, end: Int) -> List<Strike> {
  claim result.size >= 3
  claim every tap in result {
    tap.shape == mug and tap.beater is :teaspoon and tap.spot is :rim
  }

  last_tap = end - last_ring
  circuit_frames = last_tap - toast_frames - (start + pause)
  tap_count = circuit_frames * taps_per_second / frames_per_second
  var taps = List<Strike>()
  for index in 0..=tap_count {
    progress = F64(index) / F64(tap_count)
    delay = wav.frames_in(time_to(progress) * F64(circuit_frames) / F64(frames_per_second))
    taps.push(on_circuit(mug, start + pause + delay, progress))
  }

  for (lead, strength) in toast { taps.push(tap_on_rim(mug, last_tap - lead, strength, 0.0)) }
  taps
}

// The share of the circuit's time that it takes to get a share of the way. The spoon gathers speed,
// and eases off as it comes home.
fn time_to(progress: F64) -> F64 { progress + 0.55 * (tau * progress).sin() / tau }

// The spoon passes the near side of the rim on its way to the right, and the far side coming back.
fn on_circuit(mug: Shape, frame: Int, progress: F64) -> Strike {
  angle = tau * progress
  tap_on_rim(mug, frame, 0.7 + 0.25 * angle.sin(), strike.pan_of(:left) * angle.cos())
}

fn tap_on_rim(mug: Shape, frame: Int, strength: F64, pan: F64) -> Strike {
  Strike { frame, shape: mug, beater: :teaspoon, spot: :rim, strength, pan }
}
