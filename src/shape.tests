import ./phrase { Force }

fn strokes(drummer: Drummer, force: Force, count: Int) -> List<Stroke> {
  List.filled(count, Stroke { frame: 0, turn: 1, drummer, note: Note { spot: :side, force } })
}

// In hundredths of a percent.
fn dents(chain: Chain) -> List<Int> {
  chain.blows.map(
    blow => (blow.after - blow.before).mul_div(100, percent, :half_even)
      else panic("a dent is small")
  )
}

test "harder blows dent more" {
  chain = strike_all(strokes(:left, :tap, 2) + strokes(:left, :slam, 1), percent, 2 * percent, 0)
  expect dents(chain) == [25, 25, 50]
}

test "the attacker makes up for what the defender wins back" {
  played = strokes(:left, :tap, 2) + strokes(:right, :tap, 2) + strokes(:left, :tap, 2)
  expect dents(strike_all(played, 10 * percent, 12 * percent, percent / 5))
    == [60, 60, -20, -20, 60, 60]
  expect dents(strike_all(played, 10 * percent, 12 * percent, percent))
    == [90, 90, -80, -80, 90, 90]
}

test "the right drummer can attack too" {
  expect dents(strike_all(strokes(:right, :tap, 4), 50 * percent, 48 * percent, 0))
    == [-50, -50, -50, -50]
}

test "with no blow to spare, even ghost notes dent as much as they may" {
  played = strokes(:left, :ghost, 2) + strokes(:left, :slam, 1)
  expect dents(strike_all(played, percent, 4 * percent, 0)) == [100, 100, 100]
}

test "a doughnut can't be beaten to the end of the scale" {
  played = strokes(:right, :slam, 5) + strokes(:left, :tap, 20)
  chain = strike_all(played, percent, 2 * percent, percent)
  expect dents(chain)[..5] == [-10, -9, -8, -7, -7]
  expect chain.end == 2 * percent
}
