import ./listening { decibels }

// In frames, from a tie to well over a quarter of a second.
type Gap = Int where 0 <= it <= 14_000
type Script = List<(Gap, Decibels)> where it.size <= 12

fn allowances_of(script: Script) -> List<Allowance> {
  var frame = 0, allowances = List<Allowance>()
  for (gap, allowed) in script {
    frame += gap
    allowances.push(Allowance { frame, decibels: allowed })
  }

  allowances
}

// How many decibels the drone is down at each frame, until a third of a second after the strikes.
fn cuts(hush: Decibels, allowances: [Allowance], block_size: Int = 2048) -> List<F64> {
  count = (allowances.last()?.frame else 0) + 14_700
  var fader = Fader(hush), drone = List.filled(count, Frame { left: 1.0, right: -0.5 })
  for start in 0..count by block_size {
    fader.turn_down(edit drone[start..min(start + block_size, count)], allowances)
  }

  expect drone.all(frame => frame.right == -0.5 * frame.left)
  drone.map(frame => -decibels(frame.left))
}

test "with no hush, the drone is left exactly as it is" (script: Script) {
  expect cuts(0, allowances_of(script)).all(cut => cut == 0.0)
}

test "away from the strikes, the drone is down by the whole hush" (hush: Decibels, script: Script) {
  allowances = allowances_of(script)
  for frame, cut in cuts(hush, allowances) {
    if not allowances.any(struck => struck.frame <= frame < struck.frame + 44_100 / 4) {
      expect cut.is_near(F64(hush), 1e-9)
    }
  }
}

test "a fresh strike gets its allowance within 14 ms" (hush: Decibels, script: Script) {
  allowances = allowances_of(script)
  heard = cuts(hush, allowances)
  for allowance in allowances {
    expect heard[allowance.frame..][617..4410].all(cut => cut < F64(allowance.decibels) + 1e-9)
  }
}

test "the drone comes up no further than a strike needs" (hush: Decibels, script: Script) {
  allowances = allowances_of(script)
  for frame, cut in cuts(hush, allowances) {
    var least = hush
    for struck in allowances {
      if struck.frame <= frame < struck.frame + 44_100 / 4 { least = min(least, struck.decibels) }
    }

    expect F64(least) - 1e-9 < cut < F64(hush) + 1e-9
  }
}

test "a higher hush is never louder" (one: Decibels, other: Decibels, script: Script) {
  lighter = cuts(min(one, other), allowances_of(script))
  deeper = cuts(max(one, other), allowances_of(script))
  expect every frame in 0..deeper.size { deeper[frame] >= lighter[frame] }
}

test "the level never jumps" (hush: Decibels, script: Script) {
  heard = cuts(hush, allowances_of(script))
  expect every frame in 1..heard.size { heard[frame].is_near(heard[frame - 1], 0.034) }
}

test "the size of the blocks makes no difference" (hush: Decibels, script: Script) {
  expect cuts(hush, allowances_of(script), block_size: 1) == cuts(hush, allowances_of(script))
}
