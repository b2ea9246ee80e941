import ./composing { ExtraSeconds, contest_of }
import ./form { Tempo }
import ./recording

// The cells of each line after the first.
pub fn rows_of(duel: Contest) -> List<List<Text>> {
  var bytes = List<u8>()
  write(duel, piece => bytes.extend(piece))
  text = bytes.into_text() else panic("a score is text")
  expect text.starts_with("seconds,part,turn,drummer,spot,force,mug\n") and text.ends_with("\n")
  text.lines()[1..].map(row => row.split(',').map(cell => "{cell}"))
}

fn number_in(cell: Str) -> F64 {
  expect cell.cut('.').1?.size == 3
  cell.to_float() else panic("the cell isn't a number")
}

test "numbers have three decimals, rounded to the nearest" {
  expect "{thousandths(22_050, 44_100)}" == "0.500"
  expect "{thousandths(22, 44_100)}" == "0.000"
  expect "{thousandths(23, 44_100)}" == "0.001"
  expect "{thousandths(24_347 * 44_100 - 1, 44_100)}" == "24347.000"
  expect "{thousandths(71 * percent + percent / 2000, percent)}" == "71.001"
}

test "the default contest's score runs from the opening accent to the closing slam" {
  rows = rows_of(contest.compose(132.0, 75, 5, 1))
  expect rows.size == 648
  expect rows[0][..6].join(",") == "0.500,climb,1,left,belly,accent"
  expect rows[647][1..].join(",") == "comeback,52,left,belly,slam,84.500"
}

fn expect_the_score_to_be_heard(duel: Contest) {
  rows = rows_of(duel)
  strikes = recording.strikes_of(duel)
  expect rows.size == strikes.count(strike => strike.beater is :stick)
  for at, row in rows {
    [seconds, _, _, drummer, spot, force, mug] = row else panic("a line has seven cells")
    strike = strikes[at]
    expect number_in(seconds).is_near(F64(strike.frame) / 44_100.0, 0.0005001)
    expect drummer == if strike.pan < 0.0 { "left" } else { "right" }
    expect spot == strike.spot.name
    expect strike.strength == match force[..] {
      "ghost" => 0.3
      "tap" => 0.5
      "accent" => 0.8
      "slam" => 1.0
      else => panic("there are four forces")
    }

    // A dent is heard in the next strike.
    expect number_in(mug).is_near(F64(strikes[at + 1].shape) / F64(percent), 0.0005001)
  }
}

test "the score lists just the strikes of the sticks" (
  tempo: Tempo,
  extra: ExtraSeconds,
  seed: Int,
) {
  expect_the_score_to_be_heard(contest_of(tempo, extra, seed: seed))
}

test "a score of many pieces loses no line" {
  expect_the_score_to_be_heard(contest.compose(1000.0, 120, 5, 1))
}

test "a turn ends when the other drummer plays, and the closing slam has its own" (
  tempo: Tempo,
  extra: ExtraSeconds,
) {
  rows = rows_of(contest_of(tempo, extra))
  var turn = 1
  for at, row in rows {
    if at > 0 and (row[3] != rows[at - 1][3] or at == rows.size - 1) { turn += 1 }
    expect row[2] == "{turn}"
  }

  parts = rows.chunks_by(row => row[1]).list()
  expect parts.map(part => part[0][1]) == ["climb", "roll", "comeback"]
  expect parts[1] == rows.filter(row => row[2] == parts[1][0][2])[..]
  expect parts[0].last()?.last() == "85.000" and parts[1].last()?.last() == "43.000"
}
