import ./listening { brightness, left_ear, level_at, loudness, right_ear, silence }
import ./phrase { Spot }
import ./shape { Shape, percent }
import ./wav { frames_in }

fn stick(shape: Shape, spot: Spot = :side, strength: F64 = 0.8, pan: F64 = -0.8) -> Strike {
  Strike { frame: 0, shape, beater: :stick, spot, strength, pan }
}

fn sound_of(strike: Strike) -> List<Frame> {
  var body = Body(), frames = silence(0.5)
  body.hit(strike)
  body.sound(edit frames)
  frames
}

test "the body is silent until it's struck" {
  var body = Body(), frames = silence(0.1)
  body.sound(edit frames)
  expect frames == silence(0.1)
}

test "a doughnut thuds and stops, and a mug clinks and rings on" {
  spot = each(Spot.all)
  thud = left_ear(sound_of(stick(percent, spot)))
  clink = left_ear(sound_of(stick(71 * percent, spot)))
  expect brightness(thud) < 400.0 and brightness(clink) > 1000.0

  late = frames_in(0.2)
  expect loudness(clink[late..]) > 10.0 * loudness(thud[late..])
}

test "a mode sounds at its own frequency" {
  samples = left_ear(sound_of(stick(100 * percent)))
  expect level_at(samples, 1568.0) > 10.0 * level_at(samples, each(1500.0, 1640.0))
}

test "harder strikes are louder and brighter" {
  soft = left_ear(sound_of(stick(80 * percent, strength: 0.3)))
  hard = left_ear(sound_of(stick(80 * percent, strength: 1.0)))
  expect loudness(hard) > 3.0 * loudness(soft) and brightness(hard) > brightness(soft)
}

test "a strike is heard on its own side" {
  on_left = sound_of(stick(50 * percent, pan: strike.pan_of(:left)))
  on_right = sound_of(stick(50 * percent, pan: strike.pan_of(:right)))
  expect loudness(left_ear(on_left)) > 5.0 * loudness(right_ear(on_left))
  expect loudness(right_ear(on_right)) > 5.0 * loudness(left_ear(on_right))
}

test "time alone doesn't change the tone" {
  var body = Body(), wait = silence(2.0), frames = silence(0.5)
  body.sound(edit wait)
  body.hit(stick(50 * percent))
  body.sound(edit frames)
  expect frames == sound_of(stick(50 * percent))
}
