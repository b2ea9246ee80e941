test clock {
  0              => "0:00"
  65 * 44_100    => "1:05"
  3_600 * 44_100 => "60:00"
}

test "the verdict follows the doughnut's stubbornness" {
  expect describe(contest.compose(132.0, 75, 0, 1)).contains("The mug wins easily, after")
  expect describe(contest.compose(132.0, 75, 5, 1)).contains("The mug wins, after")
  expect describe(contest.compose(132.0, 75, 10, 1)).contains("The mug wins by a crumb, after")
}
