import ./composing { ExtraSeconds, contest_of }
import ./form { Tempo }
import ./gathering { rows_in, score_of }
import ./recording

fn number_in(cell: Str) -> F64 {
  expect cell.cut('.').1?.size == 3
  cell.to_float() else panic("the cell isn't a number")
}

test "numbers have three decimals, rounded to the nearest" {
  expect "{thousandths(22_050, 44_100)}" == "0.500"
  expect "{thousandths(22, 44_100)}" == "0.000"
  expect "{thousandths(23, 44_100)}" == "0.001"
  expect "{thousandths(24_347 * 44_100 - 1, 44_100)}" == "24347.000"
  expect "{thousandths(71 * percent + percent / 2000, percent)}" == "71.001"
}

test "the default contest's score runs from the opening accent to the closing slam" {
  rows = rows_in(score_of(contest.compose(132.0, 75, 5, 1)))
  expect rows.size == 648
  expect rows[0].without_mug() == "0.500,climb,1,left,belly,accent"
  expect rows[647].without_mug().ends_with(",comeback,52,left,belly,slam")
    and rows[647].mug == "84.500"
}

fn expect_the_score_to_be_heard(duel: Contest) {
  rows = rows_in(score_of(duel))
  strikes = recording.strikes_of(duel)
  expect rows.size == strikes.count(strike => strike.beater is :stick)
  for at, row in rows {
    strike = strikes[at]
    expect number_in(row.seconds).is_near(F64(strike.frame) / 44_100.0, 0.0005001)
    expect row.drummer == if strike.pan < 0.0 { "left" } else { "right" }
    expect row.spot == strike.spot.name
    expect strike.strength == match row.force[..] {
      "ghost" => 0.3
      "tap" => 0.5
      "accent" => 0.8
      "slam" => 1.0
      else => panic("there are four forces")
    }

    // A dent is heard in the next strike.
    expect number_in(row.mug).is_near(F64(strikes[at + 1].shape) / F64(percent), 0.0005001)
  }
}

test "the score lists just the strikes of the sticks" (
  tempo: Tempo,
  extra: ExtraSeconds,
  seed: Int,
) {
  expect_the_score_to_be_heard(contest_of(tempo, extra, seed: seed))
}

test "a score of many pieces loses no line" {
  expect_the_score_to_be_heard(contest.compose(1000.0, 120, 5, 1))
}

test "a turn ends when the other drummer plays, and the closing slam has its own" (
  tempo: Tempo,
  extra: ExtraSeconds,
) {
  rows = rows_in(score_of(contest_of(tempo, extra)))
  var turn = 1
  for at, row in rows {
    if at > 0 and (row.drummer != rows[at - 1].drummer or at == rows.size - 1) { turn += 1 }
    expect row.turn == "{turn}"
  }

  parts = rows.chunks_by(row => row.part).list()
  expect parts.map(part => part[0].part) == ["climb", "roll", "comeback"]
  expect parts[1] == rows.filter(row => row.turn == parts[1][0].turn)[..]
  expect parts[0].last()?.mug == "85.000" and parts[1].last()?.mug == "43.000"
}
