// A hand on the volume of the hole's note. It keeps the note down by the whole hush, and lets it up
// for a moment when a strike would drown it.
import ./wav { Frame }

pub const most_decibels = 20

// How far the note is turned down.
pub type Decibels = Int where 0 <= it <= most_decibels

// A strike's frame, and how far the note may be turned down while that strike is fresh.
pub data Allowance { frame: Int, decibels: Decibels }

// How long a strike is fresh: ten cycles of the note, or just over a tenth of a second.
pub const fresh_frames = 4500

// The fader moves in notches, which are too fine to click. It sinks by one each frame, and so is
// all the way down within a quarter of a second of a strike. It rises faster, under the impact.
const notches_per_decibel = 300
const rise_notches = 10

const gains: List<F64> = List.filled_by(
  most_decibels * notches_per_decibel + 1,
  notches => F64.pow(10.0, -F64(notches) / F64(20 * notches_per_decibel)),
)

pub type Fader {
  hush: Decibels,
  notches: Int,
  // For each number of decibels, the frame at which the strikes that allow just that many go stale.
  held_until: [Int; 21] = [0; 21],
  now: Int = 0,
  next_allowance: Int = 0,
}

pub fn Fader.new(hush: Decibels) -> Fader { Fader { hush, notches: hush * notches_per_decibel } }

// Turns the note's next stretch down. Every call has to pass the same allowances, in order of time.
pub fn Fader.turn_down(edit self, edit note: [Frame], allowances: [Allowance]) {
  for edit frame in note {
    while allowances.get(@next_allowance) is some(allowance) and allowance.frame <= @now {
      @hold(allowance.decibels)
      @next_allowance += 1
    }

    @advance()
    frame = frame.times(gains[@notches])
  }
}

fn Fader.hold(edit self, decibels: Decibels) { @held_until[decibels] = @now + fresh_frames }

fn Fader.advance(edit self) {
  goal = @allowed() * notches_per_decibel
  @notches = goal.clamp(@notches - rise_notches, @notches + 1)
  @now += 1
}

// The hush, or less if a fresh strike allows less.
fn Fader.allowed(self) -> Decibels {
  for decibels in 0..@hush {
    if @now < @held_until[decibels] { return decibels }
  }

  @hush
}
