// Turns a contest into the bytes of a WAV file, a block at a time.
import ./contest { Contest }
import ./instrument { Instrument }
import ./strike { Strike }
import ./wav { Frame, FrameCount }

const block_size = 2048

// The loudest sample is a decibel under full scale.
const peak_level = 0.89

const fade_frames = wav.frames_in(0.3)

pub fn strikes_of(contest: Contest) -> List<Strike> { contest.blows().map(strike.of_blow) }

// The strikes are played twice, first just to find their peak. That way nothing clips or has to be
// squashed, and hours of sound needn't be kept in memory.
pub fn write<E>(strikes: [Strike], frame_count: FrameCount, add: fn([u8]) fails E) {
  add(wav.header(frame_count))

  var peak = 0.0
  perform(strikes, frame_count, frames => {
    for frame in frames { peak = max(peak, frame.peak()) }
  })

  perform(strikes, frame_count, frames => add(wav.encode(frames, peak_level / peak)))
}

fn perform<E>(strikes: [Strike], frame_count: FrameCount, listen: fn([Frame]) fails E) {
  var instrument = Instrument()
  for start in 0..frame_count by block_size {
    var frames = instrument.play(strikes, min(block_size, frame_count - start))
    for at, edit frame in frames { frame = frame.times(edge_fade(start + at, frame_count)) }
    listen(frames)
  }
}

// Fades the hum in and out, so that the file doesn't start or end with a click.
fn edge_fade(frame: Int, frame_count: Int) -> F64 {
  F64(min(min(frame, frame_count - 1 - frame), fade_frames)) / F64(fade_frames)
}
