import ./listening { left_ear, level_at, loudness }
import ./phrase { Force, Spot }
import ./plain
import ./shape { Shape, percent }
import ./strike { Beater }
import ./wav { frames_in }

fn heard(strikes: [Strike], count: Size) -> List<F64> {
  var instrument = Instrument()
  left_ear(instrument.play(strikes, count).mixed())
}

fn stick(frame: Int, shape: Shape) -> Strike {
  Strike { frame, shape, beater: :stick, spot: :rim, strength: 0.8, pan: -0.8 }
}

test "a strike sounds from its own frame on" {
  struck = heard([stick(1000, percent)], 1100)
  hum = heard([], 1100)
  expect struck[..1000] == hum[..1000]
  expect struck[1001] != hum[1001]
}

test "the size of the blocks makes no difference" {
  strikes = [0, 999, 1000, 1001, 2500].map(frame => stick(frame, 60 * percent))
  var instrument = Instrument(), pieces = List<F64>()
  for _ in 0..4 {
    pieces.append(left_ear(instrument.play(strikes, 1000).mixed()))
  }

  for at, sample in heard(strikes, 4000) { expect sample.is_near(pieces[at], 1e-8) }
}

test "the drone is just the hole's note, and the percussion is all else" {
  strikes = [stick(100, percent), stick(900, 60 * percent)]
  var instrument = Instrument()
  tracks = instrument.play(strikes, 3000)
  expect tracks.drone == plain.hole_alone(strikes, 3000)
  expect tracks.percussion == plain.body_in_room(strikes, 3000)
}

// Taking the weaker of the note's first two harmonics keeps a thud from passing for the hole.
fn hole_level(samples: [F64]) -> F64 { min(level_at(samples, 98.0), level_at(samples, 196.0)) }

test "the hole's note can be heard in every strike" {
  beater = each(Beater.all)
  spot = each(Spot.all)
  force = each(Force.all)
  window = 450 * 12
  hum = hole_level(heard([], window))
  for step in 0..=50 {
    // Each strike also meets the note at a different point in its cycle.
    frame = 41 * step
    strike = Strike { ..stick(frame, 2 * step * percent), beater, spot, strength: force.strength }

    // The first instant belongs to the impact, which can add to one harmonic or take from it.
    after_impact = frame + frames_in(0.07)
    samples = heard([strike], after_impact + window)[after_impact..]
    expect hole_level(samples) > 1.5 * hum
    expect hole_level(samples) > loudness(samples) / 10.0
  }
}

test "the hole's note keeps its pitch while a doughnut is beaten into a mug" {
  strikes = List.filled_by(100, step => stick(1733 * step, step * percent))
  for second in heard(strikes, frames_in(4.0)).chunks(frames_in(1.0)) {
    expect level_at(second, 196.0) > 5.0 * max(level_at(second, 195.0), level_at(second, 197.0))
  }
}
