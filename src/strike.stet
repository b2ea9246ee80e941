// A beater meeting the thing: all that the synthesizer knows of the contest.
import math { pi }
import ./phrase { Spot }
import ./shape { Blow, Drummer, Shape }
import ./wav { Frame }

// A beater wakes the modes between its two frequencies best. Both drummers have the same one, so
// that the tone doesn't jump between their turns.
pub table Beater | low_hertz: F64 | high_hertz: F64 {
  stick          | 0.0            | 5000.0
  teaspoon       | 2400.0         | 16000.0
}

pub data Strike {
  frame: Int,
  shape: Shape,
  beater: Beater,
  spot: Spot,
  strength: F64,
  // From -1 in the left ear to 1 in the right.
  pan: F64,
}

// A little of each drummer reaches the far ear, as it would in a room.
pub fn pan_of(drummer: Drummer) -> F64 {
  if drummer is :left { -0.8 } else { 0.8 }
}

// The strike is the blow as it was played, on the shape that it met, in its drummer's ear.
pub spec fn Strike.sounds(self, blow: Blow) -> Bool {
  @frame == blow.stroke.frame
    and @shape == blow.before
    and @beater is :stick
    and @spot == blow.stroke.note.spot
    and @strength == blow.stroke.note.force.strength
    and if blow.stroke.drummer is :left { -1.0 <= @pan < -0.5 } else { 0.5 < @pan <= 1.0 }
}

// A blow sounds the shape that it meets. Its dent is heard in the next one.
pub fn of_blow(blow: Blow) -> Strike {
  claim result.sounds(blow)

  stroke = blow.stroke
  Strike {
    frame: stroke.frame,
    shape: blow.before,
    beater: :stick,
    spot: stroke.note.spot,
    strength: stroke.note.force.strength,
    pan: pan_of(stroke.drummer),
  }
}

// Shares a level between the ears, with the same power wherever the strike is.
pub fn Strike.panned(self, level: F64) -> Frame {
  angle = (@pan + 1.0) * pi / 4.0
  Frame { left: level * angle.cos(), right: level * angle.sin() }
}

// How well the strike wakes a frequency. A harder one is briefer, and so brighter.
pub fn Strike.drive(self, hertz: F64) -> F64 {
  high_hertz = @beater.high_hertz * (0.4 + @strength)
  @strength * hertz / hertz.hypot(@beater.low_hertz) * high_hertz / hertz.hypot(high_hertz)
}
