// The drummers' blows as CSV, for following the duel or cutting pictures to it.
import ./contest { Contest }
import ./shape { Blow, percent }
import ./wav

type Part = climb | roll | comeback

// A long contest has millions of lines, so they're passed on about this many bytes at a time.
const piece_size = 65_536

pub fn write<E>(contest: Contest, add: fn([u8]) fails E) {
  // Every blow gets a line, once and in order, and nothing else does.
  spec blows = contest.blows()
  claim before line(_, blow) { blow == blows[line.calls.size] }
  claim if succeeds { line.calls.size == blows.size }

  var piece = "seconds,part,turn,drummer,spot,force,mug\n"
  for at, blow in contest.blows() {
    piece.add(line(part_of(contest, at), blow))
    if piece.size >= piece_size {
      add(piece)
      piece.clear()
    }
  }

  add(piece)
}

// The part that has the blow at this place in the whole duel.
fn part_of(contest: Contest, at: Int) -> Part {
  into_roll = at - contest.climb.blows.size
  if into_roll < 0 {
    :climb
  } else if into_roll < contest.roll.blows.size {
    :roll
  } else {
    :comeback
  }
}

fn line(part: Part, blow: Blow) -> Text {
  stroke = blow.stroke
  seconds = thousandths(stroke.frame, wav.frames_per_second)
  played = "{stroke.drummer.name},{stroke.note.spot.name},{stroke.note.force.name}"
  "{seconds},{part.name},{stroke.turn},{played},{thousandths(blow.after, percent)}\n"
}

type Thousandths = Decimal(3)

fn thousandths(amount: Int, unit: Int) -> Thousandths {
  Thousandths.from_ratio(amount, unit, :half_up) else panic("times and shapes are small")
}
