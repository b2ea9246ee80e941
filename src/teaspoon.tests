import ./shape { percent }

// The lap gets 4.5 seconds, and up to a beat more, which is a minute at the slowest tempo.
type LapFrames = Int where 198_450 <= it <= 198_450 + 60 * 44_100

test "the taps are in order, and leave the last one time to ring" (frame_count: LapFrames) {
  taps = victory_lap(80 * percent, 1000, 1000 + frame_count)
  expect taps[0].frame > 1000
  expect taps.last()?.frame == 1000 + frame_count - 44_100
  for at in 1..taps.size { expect taps[at].frame > taps[at - 1].frame }
}

test "the spoon goes along the rim from the left ear to the right, and back" {
  taps = victory_lap(80 * percent, 0, 198_450)
  expect taps.all(tap => tap.spot is :rim)

  pans = taps[..taps.size - 3].map(tap => tap.pan)
  turn = pans.find_max_by(pan => pan) else panic("there are taps")
  expect pans[0] < -0.75 and pans[turn] > 0.75 and pans[pans.size - 1] < -0.75
  for at in 1..pans.size {
    step = if at <= turn { pans[at] - pans[at - 1] } else { pans[at - 1] - pans[at] }
    expect 0.0 <= step < 0.2
  }
}

test "the lap ends with three taps in the middle" (frame_count: LapFrames) {
  toasted = victory_lap(80 * percent, 0, frame_count).last_items(4).map(tap => tap.pan == 0.0)
  expect toasted == [false, true, true, true]
}

test "no tap is too light to hear" (frame_count: LapFrames) {
  expect victory_lap(80 * percent, 0, frame_count).all(tap => tap.strength >= 0.3)
}
