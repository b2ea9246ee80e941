// The thing as a whole, played through a list of strikes.
import ./body { Body }
import ./hole { Hole }
import ./room { Room }
import ./strike { Strike }
import ./wav { Frame }

pub type Instrument {
  body: Body,
  hole: Hole,
  room: Room,
  // How many frames have been sounded, and how many strikes.
  pub readonly now: Int = 0,
  pub readonly next_strike: Int = 0,
}
  // Whatever is played, the hole's note is just where a steady 98 Hz would be by now.
  claim @now >= 0 and @hole.phase == @now % 450

pub fn Instrument.new() -> Instrument { Instrument { body: Body(), hole: Hole(), room: Room() } }

// Returns the next `count` frames. Every call has to pass the same strikes, in order of time.
pub fn Instrument.play(edit self, strikes: [Strike], count: Size) -> List<Frame> {
  claim result.size == count and @now == old @now + count

  // The strikes land in turn, and none that's due is left out.
  claim before Instrument.hit(_, strike) {
    identical(strike, strikes[old @next_strike + Instrument.hit.calls.size])
  }

  claim @next_strike == old @next_strike + Instrument.hit.calls.size
  claim if old @next_strike <= strikes.size { @next_strike <= strikes.size }
  claim if strikes.get(@next_strike) is some(next) { next.frame >= @now }

  // The tone is the latest strike's, and without a strike it stays as it was.
  claim if @next_strike == old @next_strike {
    @body.has_tuning_of(old @body)
  } else {
    @body.is_tuned_to(strikes[@next_strike - 1].shape)
  }

  start = @now
  var frames = List.filled(count, Frame {})
  while strikes.get(@next_strike) is some(strike) and strike.frame < start + count {
    @sound(edit frames[@now - start..strike.frame - start])
    @hit(strike)
    @next_strike += 1
  }

  @sound(edit frames[@now - start..])
  frames
}

fn Instrument.hit(edit self, strike: Strike) {
  // A strike lands on its own frame.
  proved require strike.frame == @now

  // No strike wakes the body without the hole, or the hole without the body.
  claim Body.hit(strike: strike) called and Body.hit.calls.size == 1
  claim Hole.hit(strike: strike) called and Hole.hit.calls.size == 1

  @body.hit(strike)
  @hole.hit(strike)
}

fn Instrument.sound(edit self, edit frames: [Frame]) {
  @body.sound(edit frames)
  @room.sound(edit frames)

  // The hole comes after the room, whose echoes could cancel a steady note.
  @hole.sound(edit frames)
  @now += frames.size
}
