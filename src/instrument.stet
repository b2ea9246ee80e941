// The thing as a whole, played through a list of strikes.
import ./body { Body }
import ./hole { Hole }
import ./room { Room }
import ./strike { Strike }
import ./wav { Frame }

pub type Instrument { body: Body, hole: Hole, room: Room, now: Int = 0, next_strike: Int = 0 }

pub fn Instrument.new() -> Instrument { Instrument { body: Body(), hole: Hole(), room: Room() } }

// Returns the next `count` frames. Every call has to pass the same strikes, in order of time.
pub fn Instrument.play(edit self, strikes: [Strike], count: Size) -> List<Frame> {
  claim result.size == count

  var frames = List.filled(count, Frame {}), done = 0
  while strikes.get(@next_strike) is some(strike) and strike.frame < @now + count {
    @sound(edit frames[done..strike.frame - @now])
    done = strike.frame - @now
    @body.hit(strike)
    @hole.hit(strike)
    @next_strike += 1
  }

  @sound(edit frames[done..])
  @now += count
  frames
}

fn Instrument.sound(edit self, edit frames: [Frame]) {
  @body.sound(edit frames)
  @room.sound(edit frames)

  // The hole comes after the room, whose echoes could cancel a steady note.
  @hole.sound(edit frames)
}
