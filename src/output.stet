// Saves a contest's sound, and then its score if one was asked for.
//
// Each goes to a file or to a stream, such as a pipe or a terminal. A file is written under a
// hidden name, and replaces the old one only once it's whole. Stops are held meanwhile, so that the
// hidden one can be removed. A stream has nothing to remove, and its reader may pause for any time,
// so stops are never held while one is written.
//
// The `save` methods hold stops where that's needed, and the `write` methods leave it to them.
import file_details
import io
import ./contest { Contest }
import ./fader { Decibels }
import ./recording
import ./score
import ./stop

// Where the sound or the score goes. With no path, that's standard output.
pub data Place { path: Path? }

pub data Output { duel: read Contest, hush: Decibels, sound: Place, score: Place? }

pub data SamePlace {}

pub SamePlace is Shown {
  fn text(self) -> LogLine { "--score can't go to the same place as the sound" }
}

pub data ScoreLost { cause: io.Error }

pub ScoreLost is Shown {
  fn text(self) -> LogLine { "the sound was saved, but the score failed: {@cause}" }
}

// The score's place is always opened first, so that a bad name for either leaves both as they were.
pub fn Output.save(self) {
  place = @score else return @save_sound()
  if place.is_same_as(@sound) { fail SamePlace {} }

  if not place.is_file() {
    @save_with_streamed_score(place)
  } else if not @sound.is_file() {
    @save_with_streamed_sound(place)
  } else {
    @save_two_files(place)
  }
}

// A stop leaves the old file until the sound is complete, and the new one after that.
fn Output.save_sound(self) {
  if @sound.is_file() {
    stop.hold(check => @write_sound(check))
  } else {
    @write_sound(() => {})
  }
}

// The sound is as safe as it is alone. Once it's saved, a stop cuts the score short.
fn Output.save_with_streamed_score(self, place: Place) {
  @write_score_after(place, () => @save_sound())
}

// A stop leaves the old score until all of the sound has gone out, and the new one after that. The
// sound's reader may pause, so the score's file can't be left open meanwhile.
fn Output.save_with_streamed_sound(self, place: Place) {
  stop.hold(_ => @write_nothing(place))
  @save_sound()
  stop.hold(_ => @write(place, add => score.write(@duel, add))) catch io.Error(cause) {
    fail ScoreLost { cause }
  }
}

// A stop leaves both old or both new. One hold covers the two, and only the sound checks for a
// stop, so once the sound is replaced the score is too.
fn Output.save_two_files(self, place: Place) {
  stop.hold(check => @write_score_after(place, () => @write_sound(check)))
}

fn Output.write_sound(self, check: stop.Check) {
  @write(@sound, add => {
    recording.write(recording.strikes_of(@duel), @duel.frame_count, @hush, check, add)
  })
}

// Opens the score's place, finishes the sound, and only then lists the blows.
fn Output.write_score_after<E>(self, place: Place, finish_sound: fn() fails E | io.Error) {
  var is_sound_saved = false
  @write(place, add => {
    finish_sound()
    is_sound_saved = true
    score.write(@duel, add)
  }) catch io.Error(cause) {
    if is_sound_saved { fail ScoreLost { cause } }
    fail cause
  }
}

// Fails just as a write would if the file can't be opened, and otherwise leaves it as it was. `io`
// has no call that only asks, so this begins a write and abandons it.
fn Output.write_nothing(self, place: Place) {
  @write(place, _ => fail Abandoned {}) catch Abandoned(_) {}
}

type Abandoned {}

// Adds the next bytes to a file or a stream.
type Add = fn([u8]) fails io.Error

fn Output.write<E>(self, place: Place, fill: fn(Add) fails E | io.Error) {
  // If the reader of standard output leaves early, `save_or_print` quietly ends the program, as
  // `| head` expects. With a score there's another output to finish or give up, so it has to fail.
  if place.path is none and @score is not none {
    fill(piece => io.write_stdout(piece))
  } else {
    io.save_or_print(place.path, fill)
  }
}

fn Place.name(self) -> Path { @path else "/dev/stdout" }

// Whether it is or will be a regular file, and not a stream.
fn Place.is_file(self) -> Bool {
  if io.stat(@name()) is some(found) { found.kind is :file } else { @path is not none }
}

// Whether the two are one place, however they're spelled or linked to.
fn Place.is_same_as(self, other: Place) -> Bool {
  if @path is none and other.path is none { return true }
  if io.stat(@name()) is not none or io.stat(other.name()) is not none {
    return io.is_same_file(@name(), other.name())
  }

  // Neither is there yet, but either may be a link, which a save would follow.
  target = file_details.resolve_link(@name())
  other_target = file_details.resolve_link(other.name())
  io.is_within(target, other_target) and io.is_within(other_target, target)
}
