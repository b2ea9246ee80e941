test clock {
  0              => "0:00"
  65 * 44_100    => "1:05"
  3_600 * 44_100 => "60:00"
}

test "the default contest is described as in README.md" {
  expect describe(contest.compose(132.0, 75, 5, 1)).lines() == [
    "0:00  The drummers trade bars, from 1% mug to 85%",
    "0:42  A furious roll from the right, from 85% mug to 43%",
    "0:45  The left drummer fights back, from 43% mug to 84%",
    "1:10  The teaspoon's victory lap",
    "The mug wins, after 648 blows.",
  ]
}

test "the verdict follows the doughnut's stubbornness" {
  expect describe(contest.compose(132.0, 75, 0, 1)).contains("The mug wins easily, after")
  expect describe(contest.compose(132.0, 75, 5, 1)).contains("The mug wins, after")
  expect describe(contest.compose(132.0, 75, 10, 1)).contains("The mug wins by a crumb, after")
}
