// Turns the performance into the bytes of a WAV file, a block at a time.
import ./hole { Hole }
import ./wav { Frame, FrameCount }

const block_size = 4096

pub fn write<E>(frame_count: FrameCount, add: fn([u8]) fails E) {
  add(wav.header(frame_count))
  var hole = Hole()
  for start in 0..frame_count by block_size {
    var frames = List.filled(min(block_size, frame_count - start), Frame {})
    hole.sound(edit frames)
    add(wav.encode(frames, 1.0))
  }
}
