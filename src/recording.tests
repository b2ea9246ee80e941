import ./composing { ExtraSeconds, contest_of }
import ./form { Tempo }
import ./gathering { recorded }
import ./plain

fn samples_of(bytes: [u8]) -> List<Int> {
  bytes[44..].chunks(2).map(pair => Int(i16.wrap(pair.le16(0) else panic("a sample is cut off"))))
}

fn slam(frame: Int) -> Strike {
  Strike { frame, shape: 0, beater: :stick, spot: :belly, strength: 1.0, pan: 0.8 }
}

test "the file has just the frames that were asked for" {
  frame_count = each(100, block_size - 1, block_size, block_size + 1)
  expect recorded([], frame_count).size == 44 + 4 * frame_count
}

test "however many blows pile up, the peak is just under full scale" {
  samples = samples_of(recorded(List.filled(each(1, 200), slam(15_000)), 30_000, each(0, 20)))
  expect samples.map(sample => sample.abs()).max() == 29_163
}

test "the file starts and ends in silence" {
  samples = samples_of(recorded([slam(100), slam(29_900)], 30_000, each(0, 20)))
  expect samples[..2] == [0, 0] and samples.last_items(2) == [0, 0]
}

test "every strike is in order, and inside the file" (tempo: Tempo, extra: ExtraSeconds) {
  duel = contest_of(tempo, extra)
  frames = strikes_of(duel).map(each_strike => each_strike.frame)
  expect frames.is_sorted()
  expect frames[0] >= fade_frames and frames[frames.size - 1] < duel.frame_count - fade_frames
}

test "the teaspoon's lap fills the time after the drumming" (tempo: Tempo, extra: ExtraSeconds) {
  duel = contest_of(tempo, extra)
  taps = strikes_of(duel).filter(tap => tap.beater is :teaspoon)
  expect 0 < taps[0].frame - duel.lap_start < 44_100 / 2
  expect taps.last()?.frame == duel.frame_count - 44_100
}

fn expect_the_plain_mix(strikes: [Strike], frame_count: FrameCount, hush: Decibels) {
  var levels = List<F64>()
  for at, frame in plain.mix(strikes, frame_count, hush) {
    fade = min(F64(min(at, frame_count - 1 - at)) / (0.3 * 44_100.0), 1.0)
    levels.extend([frame.left * fade, frame.right * fade])
  }

  peak = levels.map(level => level.abs()).max() else panic("there are frames")
  samples = samples_of(recorded(strikes, frame_count, hush))
  expect samples.size == levels.size
  expect every at in 0..samples.size {
    F64(samples[at]).is_near(levels[at] / peak * 0.89 * 32_767.0, 0.51)
  }
}

test "a contest's file is the plain mix of all its strikes" {
  duel = contest.compose(each(132.0, 1000.0), 20, 10, 1)
  expect_the_plain_mix(strikes_of(duel), duel.frame_count, each(0, 20))
}

test "no strike is lost at the edge of a block or of the file, or in a tie" {
  frames = [0, 0, block_size - 1, block_size, block_size, block_size + 1, 3 * block_size - 1]
  expect_the_plain_mix(frames.map(slam), 3 * block_size + each(0, 1, 1000), each(0, 7))
}
