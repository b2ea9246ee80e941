// The drummers' blows as CSV, for following the duel or cutting pictures to it.
import ./contest { Contest, Part }
import ./shape { Blow, percent }
import ./wav

// A long contest has millions of lines, so they're passed on about this many bytes at a time.
const piece_size = 65_536

pub fn write<E>(contest: Contest, add: fn([u8]) fails E) {
  // Every blow gets a line, once and in order, and nothing else does.
  spec blows = contest.blows()
  claim before line(_, blow) { blow == blows[line.calls.size] }
  claim if succeeds { line.calls.size == blows.size }

  var piece = "seconds,part,turn,drummer,spot,force,mug\n"
  for at, blow in contest.blows() {
    piece.add(line(contest.part_at(at), blow))
    if piece.size >= piece_size {
      add(piece)
      piece.clear()
    }
  }

  add(piece)
}

fn line(part: Part, blow: Blow) -> Text {
  stroke = blow.stroke
  seconds = thousandths(stroke.frame, wav.frames_per_second)
  played = "{stroke.drummer.name},{stroke.note.spot.name},{stroke.note.force.name}"
  "{seconds},{part.name},{stroke.turn},{played},{thousandths(blow.after, percent)}\n"
}

type Thousandths = Decimal(3)

fn thousandths(amount: Int, unit: Int) -> Thousandths {
  Thousandths.from_ratio(amount, unit, :half_up) else panic("times and shapes are small")
}
