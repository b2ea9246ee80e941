// A bar that the listener hands the drummers.
import ./phrase { Grid, Note, Phrase }

const beats_per_bar = 4

pub type Rhythm { pub readonly steps: List<Note?> }
  // Each beat has four steps, or three for triplets.
  claim @steps.size == 16 or @steps.size == 12
  // The phrases after the roll have something to play.
  claim phrase.note_count(@steps[..@steps.size / 2]) > 0
  // A slam can always top it.
  claim every step in @steps {
    if step is some(note) { note.force is :tap | :accent }
  }

pub type BadPattern = character(Char) | step_count(Int) | empty_first_half

pub BadPattern is Shown {
  fn text(self) -> LogLine {
    reason: LogLine = match self {
      :character(found) => "has the character {found.text()}, but a step is one of . b s r B S R"
      :step_count(count) => "needs 16 steps, or 12 for triplets, but has {count}"
      :empty_first_half => "has no note in its first half, which is what's played after the roll"
    }

    "--rhythm {reason}"
  }
}

pub fn parse(pattern: Str) -> Rhythm {
  var steps = List<Note?>()
  for symbol in pattern.chars {
    if symbol is not ' ' | '|' { steps.push(step_of(symbol)) }
  }

  if steps.size != 16 and steps.size != 12 { fail BadPattern.step_count(steps.size) }
  if phrase.note_count(steps[..steps.size / 2]) == 0 { fail BadPattern.empty_first_half }
  Rhythm { steps }
}

fn step_of(symbol: Char) -> Note? {
  match symbol {
    '.' => none
    'b' => Note { spot: :belly, force: :tap }
    's' => Note { spot: :side, force: :tap }
    'r' => Note { spot: :rim, force: :tap }
    'B' => Note { spot: :belly, force: :accent }
    'S' => Note { spot: :side, force: :accent }
    'R' => Note { spot: :rim, force: :accent }
    else => fail BadPattern.character(symbol)
  }
}

pub fn Rhythm.steps_per_beat(self) -> Int { @steps.size / beats_per_bar }

// The steps that a phrase of this many beats has room for.
pub fn Rhythm.first_beats(self, beats: Int) -> [Note?] { @steps[..beats * @steps_per_beat()] }

// Those steps as a phrase, with each note in the first slot of its step.
pub fn Rhythm.written(self, beats: Int, grid: Grid) -> Phrase {
  require grid.steps_per_beat == @steps_per_beat()

  claim result.size == beats * grid.slots_per_beat()

  // A slot has a step's note if they start at the same time, and is empty otherwise.
  spec width = 4 * grid.slots_per_beat() / @steps.size
  claim every at in 0..result.size {
    result[at] == if at % width == 0 { @steps[at / width] } else { none }
  }

  steps = @first_beats(beats)
  List.filled_by(beats * grid.slots_per_beat(), at => if at % grid.slots_per_step == 0 {
    steps[at / grid.slots_per_step]
  } else {
    none
  })
}
