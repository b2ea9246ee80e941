// Phrases, and the ways in which a drummer copies and tops one.
//
// There are two ways of drumming. Drummers who play `freely` make up their own motifs, and those
// who play `with_rhythm` build every phrase on the bar that the user gave. Either way, a phrase is
// topped by embellishing it or by slamming.
import random { Rng }

// Where on the thing a note lands, from the lowest sound to the highest.
pub type Spot = belly | side | rim

// How hard a note is played.
pub table Force | strength: F64 {
  ghost         | 0.3
  tap           | 0.5
  accent        | 0.8
  slam          | 1.0
}

pub data Note { spot: Spot, force: Force }

// A stretch of time that's cut into equal slots, each of which holds a note or a rest.
pub type Phrase = List<Note?>

// How a beat is cut up: into steps, which are sixteenth notes or triplets, and those into slots.
pub data Grid { steps_per_beat: Int, slots_per_step: Int }

pub fn Grid.slots_per_beat(self) -> Int { @steps_per_beat * @slots_per_step }

// The same steps, with twice as many slots.
pub fn Grid.finer(self) -> Grid { Grid { ..self, slots_per_step: 2 * @slots_per_step } }

pub fn note_count(phrase: [Note?]) -> Int { phrase.count(slot => slot is not none) }

// Wherever `call` has a note, `answer` has one on the same spot.
pub spec fn repeats(answer: [Note?], call: [Note?]) -> Bool {
  answer.size >= call.size and every at in 0..call.size {
    if call[at] is some(note) { answer[at] is some(echo) and echo.spot == note.spot }
  }
}

spec fn is_light(slot: Note?) -> Bool {
  if slot is some(note) { note.force is :tap | :ghost }
}

// The phrase that starts the contest, which has nothing to copy.
pub fn open_freely(slot_count: Int, grid: Grid, notes: Int, edit rng: Rng) -> Phrase {
  var phrase: Phrase = List.filled(slot_count, none)
  phrase[0] = Note { spot: :belly, force: :accent }
  add_notes(edit phrase, grid, notes - 1, edit rng)
  phrase
}

// Tops a phrase by playing all of it, with more notes in its gaps, to make `notes` in all.
pub fn embellish_freely(call: [Note?], grid: Grid, notes: Int, edit rng: Rng) -> Phrase {
  require note_count(call) < notes <= call.size

  claim repeats(result, call)
  claim note_count(result) == notes > note_count(call)

  // Each note is as hard as it was, except that a slam becomes an accent.
  claim every at in 0..call.size {
    if call[at] is some(note) {
      result[at] is some(echo)
        and if note.force is :slam { echo.force is :accent } else { echo.force == note.force }
    }
  }

  // Slams are eased, which leaves the next `slam_freely` something to top.
  var answer: Phrase = call.map(slot => slot.map(note => eased(note)))
  add_notes(edit answer, grid, notes - note_count(call), edit rng)
  answer
}

fn eased(note: Note) -> Note {
  if note.force is :slam { Note { ..note, force: :accent } } else { note }
}

// Tops a phrase that has a given rhythm in it, by playing all of it with more notes in its gaps, to
// make `notes` in all. The rhythm is as it's `written`, and the new notes stay in the background.
pub fn embellish_with_rhythm(
  written: [Note?],
  call: [Note?],
  grid: Grid,
  notes: Int,
  edit rng: Rng,
) -> Phrase {
  require written.size == call.size, note_count(call) < notes <= call.size

  claim result.size == written.size
  claim if repeats(call, written) { repeats(result, call) and note_count(result) == notes }

  // The rhythm has its written forces, the call's other notes are as they were, and the new ones
  // are taps or ghosts.
  claim every at in 0..written.size {
    if written[at] is not none {
      result[at] == written[at]
    } else if call[at] is not none {
      result[at] == call[at]
    } else {
      is_light(result[at])
    }
  }

  var answer: Phrase = List.filled_by(call.size, at => written[at] else call[at])
  add_notes(edit answer, grid, notes - note_count(call), edit rng, may_accent: false)
  answer
}

// Tops a phrase that has grown too busy to add to, by picking out `notes` of its notes and slamming
// them. They're the motif for the phrases that follow.
pub fn slam_freely(call: [Note?], grid: Grid, notes: Int, edit rng: Rng) -> Phrase {
  require 1 <= notes <= note_count(call)

  claim repeats(call, result)
  claim result.size == call.size and note_count(result) == notes
  claim every slot in result {
    if slot is some(note) { note.force is :slam }
  }

  var answer: Phrase = List.filled(call.size, none)
  for _ in 0..notes {
    at = pick_slot(call.size, edit rng, at => {
      is_free = call[at] is not none and answer[at] is none
      if is_free { appeal(answer, at, grid) } else { 0.0 }
    })

    note = call[at] else panic("only a slot with a note has any appeal")
    answer[at] = Note { ..note, force: :slam }
  }

  answer
}

// Tops a phrase that has a given rhythm in it, by slamming that rhythm and nothing else.
pub fn slam_with_rhythm(written: [Note?]) -> Phrase {
  claim repeats(result, written) and repeats(written, result)
  claim every slot in result {
    if slot is some(note) { note.force is :slam }
  }

  written.map(slot => slot.map(note => Note { ..note, force: :slam }))
}

// Tops a phrase by leaving no gaps at all. The call goes round and round in the roll's accents.
pub fn roll(call: [Note?], slot_count: Int) -> Phrase {
  require 1 <= call.size <= slot_count

  claim repeats(result, call)
  claim result.size == slot_count and every slot in result { slot is not none }

  List.filled_by(slot_count, at => match call[at % call.size] {
    some(note) => some(Note { ..note, force: :accent })
    none => some(Note { spot: if at % 2 == 0 { :belly } else { :side }, force: :tap })
  })
}

fn add_notes(edit phrase: Phrase, grid: Grid, count: Int, edit rng: Rng, may_accent: Bool = true) {
  claim phrase.size == old phrase.size
  claim every at in 0..phrase.size {
    if (old phrase)[at] is not none { phrase[at] == (old phrase)[at] }
  }

  claim if count >= 0 { note_count(phrase) == note_count(old phrase) + count }
  claim every at in 0..phrase.size {
    if (old phrase)[at] is none and not may_accent { is_light(phrase[at]) }
  }

  for _ in 0..count {
    at = pick_slot(phrase.size, edit rng, at => {
      if phrase[at] is none { appeal(phrase, at, grid) } else { 0.0 }
    })

    if phrase[at] is not none { panic("only an empty slot has any appeal") }
    note = new_note(note_value(at, grid), edit rng)
    phrase[at] = if note.force is :accent and not may_accent {
      Note { ..note, force: :tap }
    } else {
      note
    }
  }
}

fn pick_slot(slot_count: Int, edit rng: Rng, weight: fn(Int) -> F64) -> Int {
  rng.weighted(List.filled_by(slot_count, weight)) else panic("a slot is left to pick")
}

// The longest note that can start in a slot, in slots. Halfway through a beat of triplets, that's
// half a step and not half a beat, which would go against them.
fn note_length(at: Int, grid: Grid) -> Int {
  at.gcd(if at % grid.slots_per_step == 0 { grid.slots_per_beat() } else { grid.slots_per_step })
}

// The kind of note that that is: 4 for a quarter note, 8 for an eighth, 12 for a triplet, and so
// on.
fn note_value(at: Int, grid: Grid) -> Int { 4 * grid.slots_per_beat() / note_length(at, grid) }

// How much a drummer wants to put a note in a slot. The downbeat and the pulse come first. Anything
// quicker than a step is only wanted between two notes, where it makes a run and not a
// stumble, and runs gather toward the end of the phrase.
fn appeal(phrase: [Note?], at: Int, grid: Grid) -> F64 {
  if at == 0 { return 1e6 }
  value = note_value(at, grid)
  if value <= 16 {
    return F64(if value <= 8 { 12 } else { 7 }) * loneliness(phrase, at, grid.slots_per_step)
  }

  reach = note_length(at, grid)
  ends_phrase = at + reach >= phrase.size
  is_between_notes =
    phrase[at - reach] is not none and (ends_phrase or phrase[at + reach] is not none)
  lateness = F64(at) / F64(phrase.size)
  if is_between_notes {
    (1.0 + 9.0 * lateness * lateness) * (32.0 / F64(value)).powi(4)
  } else {
    1e-12
  }
}

// Grows with the distance to the nearest note, so that a motif doesn't bunch up and leave a hole.
fn loneliness(phrase: [Note?], at: Int, step: Int) -> F64 {
  for distance in 1..4 {
    reach = distance * step
    if note_count(phrase[max(at - reach, 0)..min(at + reach + 1, phrase.size)]) > 0 {
      return F64(distance * distance)
    }
  }

  16.0
}

// Notes on the pulse are low and firm, and those between are higher and lighter.
fn new_note(value: Int, edit rng: Rng) -> Note {
  (low, high) = if value <= 8 { (Spot.belly, Spot.side) } else { (Spot.side, Spot.rim) }
  spot = if rng.chance(0.5) { low } else { high }
  force: Force = match value {
    4 => :accent
    8 | 12 | 16 => if rng.chance(0.3) { :accent } else { :tap }
    else => if rng.chance(0.5) { :tap } else { :ghost }
  }

  Note { spot, force }
}
