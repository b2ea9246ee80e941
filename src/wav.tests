import codec

test "the header describes 16-bit stereo at 44.1 kHz" {
  expect codec.hex(header(2))
    == "524946462c00000057415645666d74201000000001000200"
      + "44ac000010b10200040010006461746108000000"
}

test "the longest sound just fits the header" {
  expect header(max_seconds * frames_per_second).size == 44
  expect 36 + 4 * (max_seconds + 1) * frames_per_second > 0xffff_ffff
}

test "samples are signed, with the left ear first" {
  frames = [Frame { left: 2.0, right: -2.0 }, Frame { left: 0.0, right: 0.5 }]
  expect codec.hex(encode(frames, 0.5)) == "ff7f018000000020"
}
