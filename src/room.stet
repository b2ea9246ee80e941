// A small kitchen's echoes, which keep the two sides from sounding like separate, dead boxes.
import ./wav { Frame }

// How long each echo takes to come back, in frames. Primes keep them from piling up into a pitch.
const delays = [523, 709, 887, 1103, 1361, 1597]

const ring_seconds = 0.45
const echo_level = 0.06

// The share of each echo that comes back in the other ear.
const crossover = 0.2

pub type Room { echoes: List<Echo> }

// What's on its way back. `at` is the frame that's due next, whose place is then reused.
type Echo { pending: List<Frame>, feedback: F64, at: Int = 0 }

pub fn Room.new() -> Room {
  Room {
    echoes: delays.map(delay => Echo {
      pending: List.filled(delay, Frame {}),
      feedback: wav.fade_per_frame(ring_seconds).powi(delay),
    }),
  }
}

// Adds the echoes of these frames, and of earlier ones, to them.
pub fn Room.sound(edit self, edit frames: [Frame]) {
  for edit frame in frames {
    var returned = Frame {}
    for edit echo in @echoes { returned = returned.plus(echo.next(frame)) }
    frame = frame.plus(returned.times(echo_level))
  }
}

fn Echo.next(edit self, input: Frame) -> Frame {
  due = @pending[@at]
  swapped = Frame { left: due.right, right: due.left }
  output = due.times(1.0 - crossover).plus(swapped.times(crossover))
  @pending[@at] = if output.is_inaudible() { input } else { input.plus(output.times(@feedback)) }
  @at = if @at + 1 == @pending.size { 0 } else { @at + 1 }
  output
}
