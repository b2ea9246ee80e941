// A model of the sound, made in one piece, with no blocks, no clock and no Instrument, except
// for the one that measures a hush's headroom.
import ./body { Body }
import ./fader { Decibels, Fader }
import ./headroom
import ./hole { Hole }
import ./room { Room }
import ./strike { Strike }
import ./wav { Frame }

pub fn body_in_room(strikes: [Strike], frame_count: Int) -> List<Frame> {
  var frames = List.filled(frame_count, Frame {}), body = Body(), room = Room()
  ends = strikes.map(strike => strike.frame) + [frame_count]
  for at, strike in strikes {
    body.hit(strike)
    body.sound(edit frames[strike.frame..ends[at + 1]])
  }

  room.sound(edit frames)
  frames
}

pub fn hole_alone(strikes: [Strike], frame_count: Int) -> List<Frame> {
  var frames = List.filled(frame_count, Frame {}), hole = Hole()
  ends = strikes.map(strike => strike.frame) + [frame_count]
  hole.sound(edit frames[..ends[0]])
  for at, strike in strikes {
    hole.hit(strike)
    hole.sound(edit frames[strike.frame..ends[at + 1]])
  }

  frames
}

pub fn hushed_hole(strikes: [Strike], frame_count: Int, hush: Decibels) -> List<Frame> {
  var frames = hole_alone(strikes, frame_count), fader = Fader(hush)
  if hush > 0 {
    fader.turn_down(edit frames, headroom.allowances(strikes, () => {}))
  }

  frames
}

pub fn mix(strikes: [Strike], frame_count: Int, hush: Decibels) -> List<Frame> {
  drone = hushed_hole(strikes, frame_count, hush)
  percussion = body_in_room(strikes, frame_count)
  List.filled_by(frame_count, at => drone[at].plus(percussion[at]))
}
