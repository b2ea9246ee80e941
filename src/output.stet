// The places that the sound and the score go to. A place is a path, or none for standard output.
import file_details
import io

// Whether the two are one place, however they're spelled or linked to.
pub fn is_same_place(first: Path?, second: Path?) -> Bool {
  if first is none and second is none { return true }
  one: Path = first else "/dev/stdout"
  other: Path = second else "/dev/stdout"
  if io.stat(one) is not none or io.stat(other) is not none { return io.is_same_file(one, other) }

  // Neither is there yet, but either may be a link, which a save would follow.
  one_target = file_details.resolve_link(one)
  other_target = file_details.resolve_link(other)
  io.is_within(one_target, other_target) and io.is_within(other_target, one_target)
}

// This is `io.save_or_print`, except that it fails if standard output is closed early. That would
// quietly end the program, with the other file still unsaved.
pub fn save(place: Path?, fill: fn(fn([u8]) fails io.Error) fails io.Error) {
  if place is none { fill(piece => io.write_stdout(piece)) } else { io.save_or_print(place, fill) }
}
