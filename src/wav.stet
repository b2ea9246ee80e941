// Stereo sound, and how it's written in a 16-bit WAV file.

pub const frames_per_second = 44_100
const bytes_per_frame = 4
const header_size = 44

// A WAV file states its size in 32 bits, which is enough for this many seconds.
pub const max_seconds = 24_347

// What the two ears hear at one instant. Full scale is from -1 to 1.
pub data Frame { left: F64 = 0.0, right: F64 = 0.0 }

pub fn Frame.plus(self, other: Frame) -> Frame {
  Frame { left: @left + other.left, right: @right + other.right }
}

pub fn Frame.times(self, gain: F64) -> Frame { Frame { left: @left * gain, right: @right * gain } }

pub fn Frame.peak(self) -> F64 { max(@left.abs(), @right.abs()) }

// This is far below what 16 bits can hold. Fading stops here, since the tiniest floats are slow.
pub fn Frame.is_inaudible(self) -> Bool { @peak() < 1e-9 }

// What to multiply by at each frame, to fade by 60 dB in the given time.
pub fn fade_per_frame(seconds: F64) -> F64 {
  F64.pow(0.001, 1.0 / (seconds * F64(frames_per_second)))
}

pub type FrameCount = Int where 0 <= it <= max_seconds * frames_per_second

pub fn frames_in(seconds: F64) -> Int {
  (seconds * F64(frames_per_second)).round().to_int() else panic("a time is finite")
}

pub fn header(frame_count: FrameCount) -> List<u8> {
  claim result.size == 44
  claim result.le32(4) is some(rest_of_file) and rest_of_file == 36 + 4 * frame_count
  claim result.le32(40) is some(sound_size) and sound_size == 4 * frame_count

  data_size = frame_count * bytes_per_frame
  var bytes = copy "RIFF".bytes
  bytes.put_le32(u32(header_size - 8 + data_size))
  bytes.extend("WAVEfmt ")
  bytes.put_le32(16)  // The size of the format section
  bytes.put_le16(1)   // Plain samples, with no compression
  bytes.put_le16(2)   // Channels
  bytes.put_le32(frames_per_second)
  bytes.put_le32(frames_per_second * bytes_per_frame)
  bytes.put_le16(bytes_per_frame)
  bytes.put_le16(16)  // Bits in a sample
  bytes.extend("data")
  bytes.put_le32(u32(data_size))
  bytes
}

fn sample_bits(level: F64) -> u16 {
  u16.wrap((level * 32_767.0).round().to_int(-32_767, 32_767) else panic("the sound would clip"))
}

// Scales the frames by `gain`, which has to keep them within full scale.
pub fn encode(frames: [Frame], gain: F64) -> List<u8> {
  claim result.size == 4 * frames.size

  var bytes = List<u8>()
  for frame in frames {
    bytes.put_le16(sample_bits(frame.left * gain))
    bytes.put_le16(sample_bits(frame.right * gain))
  }

  bytes
}
