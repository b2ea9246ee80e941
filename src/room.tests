import ./listening { left_ear, loudness, right_ear, silence }
import ./wav { frames_in }

fn after_a_click_on_the_left() -> List<Frame> {
  var room = Room(), frames = silence(2.0)
  frames[0].left = 1.0
  room.sound(edit frames)
  frames
}

test "the echoes reach both ears, and are much softer than the sound" {
  frames = after_a_click_on_the_left()
  expect frames[0] == Frame { left: 1.0 }
  expect 0.0 < loudness(right_ear(frames[1..])) < loudness(left_ear(frames[1..]))
  expect loudness(left_ear(frames[1..])) < loudness(left_ear(frames)) / 5.0
}

test "the echoes die away" {
  expect after_a_click_on_the_left()[frames_in(1.5)..].all(frame => frame.is_inaudible())
}
