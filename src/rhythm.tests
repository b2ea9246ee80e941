test "each letter is a note, and spaces and bars are ignored" {
  notes = parse(" bsr|BSR ||... ...").steps.map(step => step.map(note => (note.spot, note.force)))
  expect notes[..3] == [some((:belly, :tap)), some((:side, :tap)), some((:rim, :tap))]
  expect notes[3..6] == [some((:belly, :accent)), some((:side, :accent)), some((:rim, :accent))]
  expect notes.size == 12 and notes[6..].all(note => note is none)
}

test "any other character is refused" {
  symbol = each('x', '-', '0', '\t', '\n', 'é', '🍩')
  expect parse("B...{symbol}....s.......") fails BadPattern.character(symbol)
}

test "only 12 or 16 steps make a bar" {
  count = each(0..=33)
  pattern = "b |".repeat(count)
  if count == 12 or count == 16 {
    expect parse(pattern).steps.size == count
  } else {
    expect parse(pattern) fails BadPattern.step_count(count)
  }
}

test "it may begin with a rest, but its first half needs a note" {
  size = each(12, 16)
  for at in 0..size {
    pattern = ".".repeat(at) + "r" + ".".repeat(size - at - 1)
    if 2 * at < size {
      expect parse(pattern).steps.find_where(step => step is not none) == at
    } else {
      expect parse(pattern) fails BadPattern.empty_first_half
    }
  }

  expect parse(".".repeat(size)) fails BadPattern.empty_first_half
}

fn slots_with_notes(pattern: Str, beats: Int, slots_per_step: Int) -> List<Int> {
  bar = parse(pattern)
  written = bar.written(beats, Grid { steps_per_beat: bar.steps_per_beat(), slots_per_step })
  List.filled_by(written.size, at => at).filter(at => written[at] is not none)
}

test "a phrase has each note at the start of its step" {
  expect slots_with_notes("B..s ..B. ..r. S...", beats: 4, slots_per_step: 2) == [0, 6, 12, 20, 24]
  expect slots_with_notes("B..s ..B. ..r. S...", beats: 2, slots_per_step: 4) == [0, 12, 24]
  expect slots_with_notes(".bs|.sr|.s.|s.r", beats: 2, slots_per_step: 4) == [4, 8, 16, 20]
}
