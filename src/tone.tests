fn is_within(a: F64, b: F64, ratio: F64) -> Bool { a <= b * ratio and b <= a * ratio }

fn energy(mode: Mode) -> F64 { mode.level * mode.level * mode.ring_seconds }

fn brightness(shape: Shape) -> F64 {
  modes(shape).sum(mode => energy(mode) * mode.hertz) / modes(shape).sum(energy)
}

fn strongest(shape: Shape) -> Mode { modes(shape).max_by(energy) else panic("there are modes") }

test "the largest dent moves no mode by more than 20 cents, 1 dB or 4% of its ring" {
  for tenths in 0..=990 {
    shape = tenths * (percent / 10)
    after = modes(shape + percent)
    for at, before in modes(shape) {
      expect is_within(before.hertz, after[at].hertz, 1.0116)
      expect is_within(before.level, after[at].level, 1.122)
      expect is_within(before.ring_seconds, after[at].ring_seconds, 1.04)
      expect before.spot == after[at].spot
    }

    expect is_within(contact(shape).cutoff_hertz, contact(shape + percent).cutoff_hertz, 1.04)
  }
}

test "every step toward a mug is a little brighter" {
  for step in 0..100 {
    before = brightness(step * percent)
    expect before < brightness((step + 1) * percent) < before * 1.08
  }
}

test "a doughnut thuds" {
  expect brightness(percent) < 200.0
  expect strongest(percent).ring_seconds < 0.25
}

test "even the narrowest winner rings like china" {
  expect brightness(70 * percent) > 1000.0
  expect strongest(70 * percent).hertz > 800.0 and strongest(70 * percent).ring_seconds > 0.4
}

test "a hollow opens on the way" {
  expect energy(hollow_mode(50 * percent)) > 100.0 * energy(hollow_mode(0))
}

test "every mode is one that the file can hold" (shape: Shape) {
  expect modes(shape).all(mode => 20.0 < mode.hertz < 20_000.0)
}
