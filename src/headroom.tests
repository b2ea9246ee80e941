import ./contest
import ./listening
import ./plain
import ./recording

// A tenth of a second of the first `count` harmonics, each at this level.
fn chord(count: Int, level: F64) -> List<F64> {
  List.filled_by(4500, at => {
    List.filled_by(count, index => level * (tau * F64((index + 1) * at) / 450.0).sin()).sum()
  })
}

test "under a clink, the note keeps 3 dB more than a tenth of its loudness" {
  clink = List.filled_by(4500, at => (tau * F64(at) / 30.0).sin())
  (level, room) = each((0.05, 0), (0.15, 0), (0.16, 1), (0.99, 16), (1.01, 17), (100.0, 20))
  expect room_for(chord(1, level), clink) == room
}

test "under a sound that covers every harmonic, the note stays 3 dB louder" {
  (level, room) = each((0.5, 0), (1.58, 0), (1.6, 1), (4.0, 9))
  expect room_for(chord(8, level), chord(8, 1.0)) == room
}

test "one clear harmonic is enough, and so is one clear glimpse" {
  expect room_for(chord(8, 1.0), chord(7, 1.0)) == 17

  var thud = chord(8, 1.0)
  for edit sample in thud[each(0, 900, 2700)..][..1800] { sample = 0.0 }
  expect room_for(chord(8, 1.0), thud) == 19
}

test "each strike is judged by its own first tenth of a second, in its nearer ear" {
  strikes = recording.strikes_of(contest.compose(each(132.0, 1000.0), 20, 5, 1))
  drone = plain.hole_alone(strikes, 20 * 44_100)
  percussion = plain.body_in_room(strikes, 20 * 44_100)
  expect allowances(strikes, () => {}) == strikes.map(struck => {
    ear = if struck.pan < 0.0 { listening.left_ear } else { listening.right_ear }
    Allowance {
      frame: struck.frame,
      decibels: room_for(
        ear(drone[struck.frame..][..4500]),
        ear(percussion[struck.frame..][..4500]),
      ),
    }
  })
}
