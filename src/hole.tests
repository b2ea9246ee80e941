import ./listening { left_ear, level_at, right_ear, silence }

test "the hole hums a low G in both ears" {
  var hole = Hole(), frames = silence(1.0)
  hole.sound(edit frames)
  samples = left_ear(frames)
  expect samples == right_ear(frames)
  expect level_at(samples, 98.0).is_near(0.00675, 1e-9)
  expect level_at(samples, each(97.0, 99.0)) < 1e-9
}
