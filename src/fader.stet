// A hand on the volume of the drone, which is the hole's note. It keeps the drone down by the whole
// hush, and lets it up for a moment when a strike would drown it.
import ./hole
import ./wav { Frame }

pub const most_decibels = 20

// How far the drone is turned down.
pub type Decibels = Int where 0 <= it <= most_decibels

// A strike's frame, and how far the drone may be turned down while that strike is fresh.
pub data Allowance { frame: Int, decibels: Decibels }

// How long a strike is fresh, which is just over a tenth of a second.
pub const fresh_frames = 10 * hole.period

// The fader moves in notches, which are too fine to click. It sinks by one each frame, and so is
// all the way down within a quarter of a second of a strike. It rises faster, under the impact.
const notches_per_decibel = 300
const rise_notches = 10

const gains: List<F64> = List.filled_by(
  most_decibels * notches_per_decibel + 1,
  notches => F64.pow(10.0, -F64(notches) / F64(20 * notches_per_decibel)),
)

pub type Fader {
  pub readonly hush: Decibels,
  notches: Int,
  // For each number of decibels, the frame at which the strikes that allow just that many go stale.
  held_until: [Int; most_decibels + 1] = [0; most_decibels + 1],
  now: Int = 0,
  next_allowance: Int = 0,
  // When the latest strike came. Until there's one, that's long ago.
  struck_at: ProofOnly<Int> = proof_only(-44_100),
}
  // The drone is never louder than with no hush, or down by more than the hush.
  claim 0 <= @notches <= 300 * @hush
  // Before the first strike, and a quarter of a second after the latest, it's down by all of it.
  claim if @now - @struck_at >= 44_100 / 4 { @notches == 300 * @hush }
  // That's because every hold ends in time for the fader to sink.
  claim @struck_at <= @now
    and every until in @held_until { until <= @now or until <= @struck_at + fresh_frames }
    and @notches >= min(300 * @hush, @now - @struck_at - fresh_frames)

pub fn Fader.new(hush: Decibels) -> Fader { Fader { hush, notches: hush * notches_per_decibel } }

// Turns the drone's next stretch down. Every call has to pass the same allowances, in order of
// time.
pub fn Fader.turn_down(edit self, edit drone: [Frame], allowances: [Allowance]) {
  for edit frame in drone {
    while allowances.get(@next_allowance) is some(allowance) and allowance.frame <= @now {
      @hold(allowance.decibels)
      @next_allowance += 1
    }

    @advance()
    frame = frame.times(gains[@notches])
  }
}

fn Fader.hold(edit self, decibels: Decibels) {
  @held_until[decibels] = @now + fresh_frames
  @struck_at = proof_only(@now)
}

fn Fader.advance(edit self) {
  // It never jumps by more than a thirtieth of a decibel.
  claim (@notches - old @notches).abs() <= 300 / 30

  // While a strike is fresh, the fader rises at full speed until it's within that one's allowance.
  claim every decibels in 0..=20 {
    if old @now < @held_until[decibels] { @notches <= max(300 * decibels, old @notches - 10) }
  }

  goal = @allowed() * notches_per_decibel
  @notches = goal.clamp(@notches - rise_notches, @notches + 1)
  @now += 1
}

// The hush, or less if a fresh strike allows less.
fn Fader.allowed(self) -> Decibels {
  claim result == @hush or (result < @hush and @now < @held_until[result])
  claim every less in 0..result { @now >= @held_until[less] }

  for decibels in 0..@hush {
    if @now < @held_until[decibels] { return decibels }
  }

  @hush
}

// Over the same strikes, a higher hush starts out no louder, and so by this it stays no louder.
pub proof fn higher_hush_stays_quieter(lighter: Fader, deeper: Fader) {
  require lighter.held_until == deeper.held_until and lighter.now == deeper.now
  require lighter.hush <= deeper.hush and lighter.notches <= deeper.notches

  claim lighter.advanced().notches <= deeper.advanced().notches
}

// This is for the proof above, since a claim can't call a method that edits.
fn Fader.advanced(take self) -> Fader {
  @advance()
  self
}
