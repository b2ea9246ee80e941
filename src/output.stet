// The places that the sound and the score go to. A place is a path, or none for standard output.
//
// Stops are held back while there's an unfinished file, and never while a reader could be keeping
// the program waiting.
import file_details
import io
import ./stop { Stopped }

// Whether the two are one place, however they're spelled or linked to.
pub fn is_same_place(first: Path?, second: Path?) -> Bool {
  if first is none and second is none { return true }
  one: Path = first else "/dev/stdout"
  other: Path = second else "/dev/stdout"
  if io.stat(one) is not none or io.stat(other) is not none { return io.is_same_file(one, other) }

  // Neither is there yet, but either may be a link, which a save would follow.
  one_target = file_details.resolve_link(one)
  other_target = file_details.resolve_link(other)
  io.is_within(one_target, other_target) and io.is_within(other_target, one_target)
}

// `record` is handed a check for a stop, and a function that adds to the sound.
pub fn save_sound(
  place: Path?,
  record: fn(fn() fails Stopped, fn([u8]) fails io.Error) fails io.Error | Stopped,
) {
  hold_stops_if_file(place, check => io.save_or_print(place, add => record(check, add)))
}

// The score is opened first, so that a bad name for either leaves both files as they were.
pub fn save_both(
  sound: Path?,
  score: Path?,
  record: fn(fn() fails Stopped, fn([u8]) fails io.Error) fails io.Error | Stopped,
  list_blows: fn(fn([u8]) fails io.Error) fails io.Error,
) {
  var is_sound_saved = false
  {
    if not is_file(score) {
      save(score, add_lines => {
        hold_stops_if_file(sound, check => save(sound, add => record(check, add)))
        is_sound_saved = true
        list_blows(add_lines)
      })
    } else if is_file(sound) {
      // Only the recording checks for a stop, so once the sound is replaced the score is too.
      stop.hold(check => save(score, add_lines => {
        save(sound, add => record(check, add))
        is_sound_saved = true
        list_blows(add_lines)
      }))
    } else {
      // The sound's reader may pause, so the score's file can't be left open meanwhile.
      save(score, _ => fail OnlyTrying {}) catch OnlyTrying(_) {}
      save(sound, add => record(() => {}, add))
      is_sound_saved = true
      stop.hold(_ => save(score, list_blows))
    }
  } catch io.Error(cause) {
    if is_sound_saved { fail ScoreLost { cause } }
    fail cause
  }
}

pub data ScoreLost { cause: io.Error }

type OnlyTrying {}

// A file has to be tidied up after a stop. A stream has nothing to tidy, and its reader may pause.
fn hold_stops_if_file(place: Path?, work: fn(fn() fails Stopped) fails io.Error | Stopped) {
  if is_file(place) {
    stop.hold(work)
  } else {
    work(() => {})
  }
}

// Whether it is or will be a regular file, and not a stream such as a pipe or a terminal.
fn is_file(place: Path?) -> Bool {
  if io.stat(place else "/dev/stdout") is some(found) {
    found.kind is :file
  } else {
    place is not none
  }
}

// This is `io.save_or_print`, except that it fails if standard output is closed early. That would
// quietly end the program, with the other file still unsaved.
fn save<E>(place: Path?, fill: fn(fn([u8]) fails io.Error) fails E | io.Error) {
  if place is none { fill(piece => io.write_stdout(piece)) } else { io.save_or_print(place, fill) }
}
