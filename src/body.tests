import ./listening {
  brightness, decibels, difference, left_ear, level_at, loudness, right_ear, silence,
}
import ./phrase { Spot }
import ./shape { Shape, percent }
import ./wav { frames_in }

fn stick(shape: Shape, spot: Spot = :side, strength: F64 = 0.8, pan: F64 = -0.8) -> Strike {
  Strike { frame: 0, shape, beater: :stick, spot, strength, pan }
}

fn sound_of(strike: Strike, seconds: F64 = 0.5) -> List<Frame> {
  var body = Body(), frames = silence(seconds)
  body.hit(strike)
  body.sound(edit frames)
  frames
}

test "the body is silent until it's struck" {
  var body = Body(), frames = silence(0.1)
  body.sound(edit frames)
  expect frames == silence(0.1)
}

test "a doughnut thuds and stops, and a mug clinks and rings on" {
  spot = each(Spot.all)
  thud = left_ear(sound_of(stick(percent, spot)))
  clink = left_ear(sound_of(stick(71 * percent, spot)))
  expect brightness(thud) < 400.0 and brightness(clink) > 1000.0

  late = frames_in(0.2)
  expect loudness(clink[late..]) > 10.0 * loudness(thud[late..])
}

test "a mode sounds at its own frequency" {
  samples = left_ear(sound_of(stick(100 * percent)))
  expect level_at(samples, 1568.0) > 10.0 * level_at(samples, each(1500.0, 1640.0))
}

test "harder strikes are louder and brighter" {
  soft = left_ear(sound_of(stick(80 * percent, strength: 0.3)))
  hard = left_ear(sound_of(stick(80 * percent, strength: 1.0)))
  expect loudness(hard) > 3.0 * loudness(soft) and brightness(hard) > brightness(soft)
}

test "a teaspoon rings brighter than a stick" {
  with_stick = stick(each(71, 98) * percent, :rim)
  with_spoon = Strike { ..with_stick, beater: :teaspoon }
  expect brightness(left_ear(sound_of(with_spoon)))
    > 1.2 * brightness(left_ear(sound_of(with_stick)))
}

test "a strike is heard on its own side" {
  on_left = sound_of(stick(50 * percent, pan: strike.pan_of(:left)))
  on_right = sound_of(stick(50 * percent, pan: strike.pan_of(:right)))
  expect loudness(left_ear(on_left)) > 5.0 * loudness(right_ear(on_left))
  expect loudness(right_ear(on_right)) > 5.0 * loudness(left_ear(on_right))
}

test "time alone doesn't change the tone" {
  var body = Body(), wait = silence(2.0), frames = silence(0.5)
  body.sound(edit wait)
  body.hit(stick(50 * percent))
  body.sound(edit frames)
  expect frames == sound_of(stick(50 * percent))
}

test "the largest dent leaves the sound about as bright, as loud and as long" {
  spot = each(Spot.all)
  late = frames_in(0.1)
  sounds = List.filled_by(101, step => left_ear(sound_of(stick(step * percent, spot), 0.2)))
  for step in 1..sounds.size {
    before = sounds[step - 1]
    after = sounds[step]
    expect 0.99 < brightness(after) / brightness(before) < 1.08
    expect decibels(loudness(after) / loudness(before)).abs() < 0.5
    expect decibels(loudness(after[late..]) / loudness(before[late..])).abs() < 1.5
  }

  // One dent needn't brighten it. The hollow's mode crosses a clink at 26%, and briefly adds to it.
  for step in 2..sounds.size {
    expect brightness(sounds[step]) > brightness(sounds[step - 2])
  }
}

// A tone that moved in stairs would stand still on some of these steps, and jump on others.
test "a small dent changes the waveform, but only a little" {
  spot = each(Spot.all)
  dent = percent / 10
  sounds = List.filled_by(1001, step => left_ear(sound_of(stick(step * dent, spot), 0.005)))
  for step in 1..sounds.size {
    change = loudness(difference(sounds[step], sounds[step - 1])) / loudness(sounds[step])
    expect 0.001 < change < 0.06
  }
}

test "a resonator rings at its mode's pitch and level, for its mode's time" {
  mode = Mode { hertz: each(76.0, 1000.0, 9600.0), ring_seconds: 0.4, level: 0.5, spot: none }
  var resonator = Resonator {}, frames = silence(0.4)
  resonator.wake(mode, Frame { left: mode.level })
  resonator.sound(edit frames)
  for at, frame in frames {
    time = F64(at) / 44_100.0
    wave = 0.5 * F64.pow(0.001, time / 0.4) * (tau * mode.hertz * time).sin()
    expect frame.left.is_near(wave, 1e-9) and frame.right == 0.0
  }
}

test "a body that has been struck before sounds the shape of the latest strike" {
  var body = Body(), wait = silence(6.0), frames = silence(0.5)
  body.hit(stick(each(0, 49, 51, 100) * percent))
  body.sound(edit wait)
  body.hit(stick(50 * percent))
  body.sound(edit frames)

  // The noise of the contact is never the same twice, and has gone by then.
  late = frames_in(0.1)
  fresh = left_ear(sound_of(stick(50 * percent)))[late..]
  expect loudness(difference(left_ear(frames)[late..], fresh)) < loudness(fresh) / 1e6
}
