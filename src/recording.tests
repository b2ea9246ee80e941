import ./form

fn recorded(strikes: [Strike], frame_count: FrameCount) -> List<u8> {
  var bytes = List<u8>()
  write(strikes, frame_count, piece => bytes.extend(piece))
  bytes
}

fn samples_of(bytes: [u8]) -> List<Int> {
  bytes[44..].chunks(2).map(pair => Int(i16.wrap(pair.le16(0) else panic("a sample is cut off"))))
}

fn slam(frame: Int) -> Strike {
  Strike { frame, shape: 0, beater: :stick, spot: :belly, strength: 1.0, pan: 0.8 }
}

test "the file has just the frames that were asked for" {
  frame_count = each(100, block_size - 1, block_size, block_size + 1)
  expect recorded([], frame_count).size == 44 + 4 * frame_count
}

test "however many blows pile up, the peak is just under full scale" {
  samples = samples_of(recorded(List.filled(each(1, 200), slam(15_000)), 30_000))
  expect samples.map(sample => sample.abs()).max() == 29_163
}

test "the file starts and ends in silence" {
  samples = samples_of(recorded([slam(100), slam(29_900)], 30_000))
  expect samples[..2] == [0, 0] and samples.last_items(2) == [0, 0]
}

test "every strike is in order, and inside the file" (tempo: form.Tempo, extra_seconds: u8) {
  duel = contest.compose(tempo, form.shortest_seconds(tempo) + extra_seconds, 5, 1)
  frames = strikes_of(duel).map(each_strike => each_strike.frame)
  expect frames.is_sorted()
  expect frames[0] >= fade_frames and frames[frames.size - 1] < duel.frame_count - fade_frames
}
