// The thing as a whole, played through a list of strikes.
import ./body { Body }
import ./hole { Hole }
import ./room { Room }
import ./strike { Strike }
import ./wav { Frame }

pub type Instrument {
  body: Body,
  hole: Hole,
  room: Room,
  // How many frames have been sounded, and how many strikes.
  pub readonly now: Int = 0,
  pub readonly next_strike: Int = 0,
}
  // Whatever is played, the hole's note is just where a steady 98 Hz would be by now.
  claim @now >= 0 and @hole.phase == @now % 450

// A stretch of sound. The drone is the hole's note, and the percussion is the thuds, the clinks and
// their echoes.
pub data Tracks { drone: List<Frame> = [], percussion: List<Frame> = [] }

pub fn Tracks.mixed(take self) -> List<Frame> {
  for at, edit frame in @percussion { frame = frame.plus(@drone[at]) }
  @percussion
}

pub fn Instrument.new() -> Instrument { Instrument { body: Body(), hole: Hole(), room: Room() } }

// Returns the next `count` frames. Every call has to pass the same strikes, in order of time.
pub fn Instrument.play(edit self, strikes: [Strike], count: Size) -> Tracks {
  claim result.drone.size == count and result.percussion.size == count and @now == old @now + count

  // The strikes land in turn, and none that's due is left out.
  claim before Instrument.hit(_, strike) {
    identical(strike, strikes[old @next_strike + Instrument.hit.calls.size])
  }

  claim @next_strike == old @next_strike + Instrument.hit.calls.size
  claim if old @next_strike <= strikes.size { @next_strike <= strikes.size }
  claim if strikes.get(@next_strike) is some(next) { next.frame >= @now }

  // The tone is the latest strike's, and without a strike it stays as it was.
  claim if @next_strike == old @next_strike {
    @body.has_tuning_of(old @body)
  } else {
    @body.is_tuned_to(strikes[@next_strike - 1].shape)
  }

  start = @now
  var drone = List.filled(count, Frame {}), percussion = List.filled(count, Frame {})
  while strikes.get(@next_strike) is some(strike) and strike.frame < start + count {
    from = @now - start
    to = strike.frame - start
    @sound(edit drone[from..to], edit percussion[from..to])
    @hit(strike)
    @next_strike += 1
  }

  @sound(edit drone[@now - start..], edit percussion[@now - start..])
  Tracks { drone, percussion }
}

fn Instrument.hit(edit self, strike: Strike) {
  // A strike lands on its own frame.
  proved require strike.frame == @now

  // No strike wakes the body without the hole, or the hole without the body.
  claim Body.hit(strike: strike) called and Body.hit.calls.size == 1
  claim Hole.hit(strike: strike) called and Hole.hit.calls.size == 1

  @body.hit(strike)
  @hole.hit(strike)
}

fn Instrument.sound(edit self, edit drone: [Frame], edit percussion: [Frame]) {
  @body.sound(edit percussion)
  @room.sound(edit percussion)

  // The hole stays out of the room, whose echoes could cancel a steady note.
  @hole.sound(edit drone)
  @now += drone.size
}
