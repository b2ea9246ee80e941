type NoteCount = Int where 1 <= it <= 31

const sixteenths = Grid { steps_per_beat: 4, slots_per_step: 2 }
const triplets = Grid { steps_per_beat: 3, slots_per_step: 4 }

// A character for each slot, by its force.
fn picture(phrase: [Note?]) -> Text {
  phrase
    .map(slot => match slot?.force {
      some(:slam) => "X"
      some(:accent) => "x"
      some(:tap | :ghost) => "o"
      none => "."
    })
    .join("")
}

test "an opening starts on the downbeat" (seed: Int, notes: NoteCount) {
  var rng = random.new(seed)
  phrase = open_freely(32, sixteenths, notes, edit rng)
  expect phrase[0] is not none
  expect note_count(phrase) == notes
}

test "a phrase can be embellished until it's full" (seed: Int) {
  var rng = random.new(seed)
  var call = open_freely(32, sixteenths, 1, edit rng)
  for notes in 2..=32 {
    answer = embellish_freely(call, sixteenths, notes, edit rng)
    expect note_count(answer) == notes
    for at, slot in call {
      if slot is not none { expect answer[at] == slot }
    }

    call = answer
  }
}

test "a free motif has just the number of slams that was asked for" (seed: Int, notes: NoteCount) {
  var rng = random.new(seed)
  call = open_freely(32, sixteenths, 31, edit rng)
  answer = slam_freely(call, sixteenths, notes, edit rng)
  expect note_count(answer) == notes
  expect picture(answer).count("X") == notes
}

test "the answer to a free motif has no slams" (seed: Int) {
  var rng = random.new(seed)
  motif = slam_freely(open_freely(32, sixteenths, 20, edit rng), sixteenths, 8, edit rng)
  expect picture(embellish_freely(motif, sixteenths, 10, edit rng)).count("X") == 0
}

test "a roll fills every gap, and keeps the call in its accents" {
  note = Note { spot: :rim, force: :ghost }
  call: Phrase = [note, none, none, note]
  expect picture(roll(call, 10)) == "xooxxooxxo"
}

test "few motifs leave a gap of more than a beat" {
  gappy = List.filled_by(200, seed => {
    var rng = random.new(seed)
    picture(open_freely(32, sixteenths, 8, edit rng)).contains(".".repeat(8))
  })

  expect gappy.count(has_gap => has_gap) < 30
}

fn accent_and_tap(slot_count: Int) -> Phrase {
  var written: Phrase = List.filled(slot_count, none)
  written[4] = Note { spot: :rim, force: :accent }
  written[8] = Note { spot: :belly, force: :tap }
  written
}

test "a slammed rhythm can be embellished until it's full, and keeps its one accent" (seed: Int) {
  grid = each(sixteenths, triplets)
  written = accent_and_tap(2 * grid.slots_per_beat())
  var rng = random.new(seed), call = slam_with_rhythm(written)
  expect picture(call).starts_with("....X...X.") and note_count(call) == 2
  for notes in 3..=written.size {
    answer = embellish_with_rhythm(written, call, grid, notes, edit rng)
    expect note_count(answer) == notes
    expect answer[4] == written[4] and answer[8] == written[8]
    expect picture(answer).count("o") == notes - 1
    for at, slot in call {
      if slot is not none and written[at] is none { expect answer[at] == slot }
    }

    call = answer
  }
}

test "a beat of triplets is cut in three, and then in halves" {
  expect List.filled_by(12, at => note_value(at, triplets))
    == [4, 48, 24, 48, 12, 48, 24, 48, 12, 48, 24, 48]
  expect List.filled_by(8, at => note_value(at, sixteenths)) == [4, 32, 16, 32, 8, 32, 16, 32]
}
