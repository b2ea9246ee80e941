// Contests over a given rhythm. These tests work from the pattern's text and the blows alone.
import ./composing { ExtraSeconds, Heard, contest_of, copies_and_tops, has_all, heard_from }
import ./contest { Contest, Stubbornness }
import ./form { Tempo }
import ./phrase { Note }
import ./shape { Stroke }

// Generated patterns are seldom this sparse or this full.
pub const extremes: List<Text> = [
  "b... .... .... ....",
  ".... ...R .... ....",
  ".... ...s BBBB BBBB",
  "BBBB BBBB BBBB BBBB",
  "... ..r ... ...",
  "RRR RRR RRR RRR",
]

type Symbol = Int where 0 <= it < 9

pub data Sketch { is_triplets: Bool, symbols: [Symbol; 16], sure_note: u8 }

// One step in the first half is made a note, since the program refuses a pattern without one.
pub fn Sketch.pattern(self) -> Text {
  size = if @is_triplets { 12 } else { 16 }
  var pattern = ""
  for at in 0..size {
    symbols = if at == Int(@sure_note) % (size / 2) { "bsrBSRbsr" } else { "...bsrBSR" }
    pattern.add(symbols[@symbols[at]..][..1])
  }

  pattern
}

// The pattern's notes in its first beats.
fn notes_in(pattern: Str, beats: Int, beat: F64) -> List<Heard> {
  steps = pattern.replace(" ", "")
  var notes = List<Heard>()
  for at, symbol in steps.bytes[..steps.size * beats / 4] {
    if symbol == '.' { continue }
    note = Note {
      spot: match symbol.lower_ascii() {
        'b' => :belly
        's' => :side
        else => :rim
      },
      force: if symbol is 'A'..='Z' { :accent } else { :tap },
    }

    notes.push(Heard { delay: F64(at) * 4.0 * beat / F64(steps.size), note })
  }

  notes
}

// Returns whether the phrase is bare.
fn expect_the_rhythm(played: [Heard], mine: [Heard]) -> Bool {
  expect has_all(played, mine)
  is_motif = played[0].note.force is :slam
  for heard in played {
    written = mine.first_where(note => note.echoes(heard))
    if is_motif {
      expect written is not none and heard.note.force is :slam
    } else if written is some(note) {
      expect heard.note == note.note
    } else {
      expect heard.note.force is :tap | :ghost
    }
  }

  played.size == mine.size
}

fn expect_a_duel_over(pattern: Str, tempo: Tempo, duel: Contest) {
  beat = 44_100.0 * 60.0 / tempo
  strokes = duel.blows().map(blow => blow.stroke)
  for at in 1..strokes.size { expect strokes[at].frame > strokes[at - 1].frame }

  // Turns are counted from 0 here. Those after the roll are timed back from the closing slam.
  turns = strokes.chunks_by(stroke => stroke.turn).list()
  roll = duel.roll.blows[0].stroke.turn - 1
  closing = turns.size - 1
  slam_beat = (F64(turns[closing][0].frame - 22_050) / beat).round()
  expect 6.0 <= slam_beat - F64(4 * roll + 2 * (closing - roll - 1)) <= 9.0
  expect turns[closing].size == 1 and turns[closing][0].frame < duel.lap_start

  var call = List<Heard>(), since_bare = 0
  for at, turn in turns {
    beats = if at <= roll { F64(4 * at) } else { slam_beat - F64(2 * (closing - at)) }
    played = heard_from(beats, tempo, turn)

    since_bare += 1
    if at != roll and at != closing {
      length = if at < roll { 4 } else { 2 }
      expect played.all(heard => -1.0 < heard.delay < F64(length) * beat - 1.0)
      if expect_the_rhythm(played, notes_in(pattern, length, beat)) { since_bare = 0 }
    }

    expect since_bare < 7
    if at == 0 { expect since_bare == 0 and played[0].note.force is not :slam }
    if at == roll + 1 { expect played[0].note.force is :slam }
    if 0 < at < closing { expect copies_and_tops(played, call) }
    expect turn.all(stroke => (stroke.drummer is :left) == (at % 2 == 0 or at == closing))
    call = played
  }
}

test "my rhythm is in every traded phrase, and each tops the last" (
  sketch: Sketch,
  tempo: Tempo,
  extra: ExtraSeconds,
  stubbornness: Stubbornness,
  seed: Int,
) {
  pattern = sketch.pattern()
  expect_a_duel_over(pattern, tempo, contest_of(tempo, extra, stubbornness, seed, pattern))
}

test "the tightest contests have my rhythm in every traded phrase, from one note to sixteen" {
  pattern = each(extremes)
  tempo = each(1.0, 60.0, 148.0, 300.0, 1000.0)
  for extra in 0..16 {
    expect_a_duel_over(pattern, tempo, contest_of(tempo, extra, 10, 1, pattern))
  }
}

test "with triplets, every blow is on a step that's halved some number of times" (
  sketch: Sketch,
  tempo: Tempo,
  extra: ExtraSeconds,
) {
  duel = contest_of(tempo, extra, pattern: Sketch { ..sketch, is_triplets: true }.pattern())

  // Any time is near a fine enough grid, so this one is as coarse as the roll allows.
  gap = F64(duel.roll.blows[1].stroke.frame - duel.roll.blows[0].stroke.frame)
  var slot = 44_100.0 * 20.0 / tempo
  while slot > gap + 1.0 { slot /= 2.0 }
  expect slot.is_near(gap, 1.0) and slot <= 44_100.0 / 14.0 + 0.001
  for blow in duel.blows() {
    time = F64(blow.stroke.frame - 22_050)
    expect time.is_near((time / slot).round() * slot, 0.51)
  }
}

fn strokes_of(pattern: Str, stubbornness: Stubbornness, seed: Int) -> List<Stroke> {
  contest_of(132.0, 20, stubbornness, seed, pattern).blows().map(blow => blow.stroke)
}

test "the seed chooses the added notes, and the stubbornness doesn't" {
  pattern = each(extremes)
  expect strokes_of(pattern, 0, 1) == strokes_of(pattern, 10, 1)
  expect strokes_of(pattern, 0, 1) != strokes_of(pattern, 0, 2)
}
