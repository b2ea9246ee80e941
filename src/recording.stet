// Turns a contest into the bytes of a WAV file, a block at a time.
import ./contest { Contest }
import ./fader { Allowance, Decibels, Fader }
import ./headroom
import ./instrument { Instrument }
import ./shape { percent }
import ./strike { Strike }
import ./teaspoon
import ./wav { Frame, FrameCount }

const block_size = 2048

// The loudest sample is a decibel under full scale.
const peak_level = 0.89

const fade_frames = wav.frames_in(0.3)

// Everything that's heard: the drummers' blows, and then the teaspoon.
pub fn strikes_of(contest: Contest) -> List<Strike> {
  spec blows = contest.blows()
  claim result.size > blows.size
  claim every at in 0..blows.size { result[at].sounds(blows[at]) }

  // The tone never moves by more than a hundredth of the way between two strikes.
  claim every at in 1..result.size { (result[at].shape - result[at - 1].shape).abs() <= percent }

  // After the last blow, the tone is a mug's, and it never changes again.
  claim every at in blows.size..result.size {
    result[at].beater is :teaspoon
      and result[at].spot is :rim
      and result[at].shape == contest.comeback.end
      and result[at].shape > 70 * percent
  }

  lap = teaspoon.victory_lap(contest.comeback.end, contest.lap_start, contest.frame_count)
  contest.blows().map(strike.of_blow) + lap
}

// The strikes are played twice, first just to find their peak. That way nothing clips or has to be
// squashed, and hours of sound needn't be kept in memory. Minutes can pass with nothing to add,
// so `check` is called all the way through, and can fail to end the work.
pub fn write<E>(
  strikes: [Strike],
  frame_count: FrameCount,
  hush: Decibels,
  check: fn() fails E,
  add: fn([u8]) fails E,
) {
  claim before perform(played, length, depth, _, _) {
    identical(played, strikes) and length == frame_count and depth == hush
  }

  // A hush always goes with the headroom that was measured for these very strikes.
  claim before perform(_, _, _, allowed, _) {
    hush == 0 or any headroom.allowances(measured, _) returned found {
      identical(measured, strikes) and allowed == found
    }
  }

  add(wav.header(frame_count))

  // Measuring takes one more playing, which only a hush needs.
  allowances: List<Allowance> = if hush == 0 { [] } else { headroom.allowances(strikes, check) }

  var peak = 0.0
  perform(strikes, frame_count, hush, allowances, frames => {
    check()
    for frame in frames { peak = max(peak, frame.peak()) }
  })

  perform(strikes, frame_count, hush, allowances, frames => {
    check()
    add(wav.encode(frames, peak_level / peak))
  })
}

fn perform<E>(
  strikes: [Strike],
  frame_count: FrameCount,
  hush: Decibels,
  allowances: [Allowance],
  listen: fn([Frame]) fails E,
) {
  // A strike that came outside the file would never be heard.
  require strikes.all(strike => 0 <= strike.frame < frame_count)

  // Every strike lands, from the first to the last.
  claim before Instrument.play(_, played, _) { identical(played, strikes) }
  claim if succeeds { Instrument.hit.calls.size == strikes.size }

  // The fader has just this hush and these allowances, and with no hush it's left out.
  claim before Fader.turn_down(hand, _, allowed) {
    hand.hush == hush and hush > 0 and allowed == allowances
  }

  var instrument = Instrument(), fader = Fader(hush)
  while instrument.now < frame_count {
    invariant instrument.next_strike == Instrument.hit.calls.size <= strikes.size

    start = instrument.now
    var tracks = instrument.play(strikes, min(block_size, frame_count - start))
    if hush > 0 { fader.turn_down(edit tracks.drone, allowances) }
    var frames = tracks.mixed()
    for at, edit frame in frames { frame = frame.times(edge_fade(start + at, frame_count)) }
    listen(frames)
  }
}

// Fades the hum in and out, so that the file doesn't start or end with a click.
fn edge_fade(frame: Int, frame_count: Int) -> F64 {
  F64(min(min(frame, frame_count - 1 - frame), fade_frames)) / F64(fade_frames)
}
