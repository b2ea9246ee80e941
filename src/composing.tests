// Contests for the other modules' tests, and what a listener would make of their phrases.
import ./contest { Contest, Stubbornness }
import ./form { Tempo }
import ./phrase { Note }
import ./rhythm
import ./shape { Stroke }

pub type ExtraSeconds = Int where 0 <= it <= 255

// A contest that's `extra` seconds longer than the shortest one with its tempo and pattern.
pub fn contest_of(
  tempo: Tempo,
  extra: ExtraSeconds,
  stubbornness: Stubbornness = 5,
  seed: Int = 1,
  pattern: Str? = none,
) -> Contest {
  bar = pattern.map(given => rhythm.parse(given))
  contest.compose(tempo, form.shortest_seconds(tempo, bar) + extra, stubbornness, seed, bar)
}

// A note, and how many frames into its turn it comes.
pub data Heard { delay: F64, note: Note }

// The strokes of a turn that starts this many beats after the half second of hum.
pub fn heard_from(beats: F64, tempo: Tempo, strokes: [Stroke]) -> List<Heard> {
  start = 22_050.0 + beats * 44_100.0 * 60.0 / tempo
  strokes.map(stroke => Heard { delay: F64(stroke.frame) - start, note: stroke.note })
}

// Times are rounded to frames.
pub fn Heard.echoes(self, other: Heard) -> Bool {
  @delay.is_near(other.delay, 1.01) and @note.spot == other.note.spot
}

pub fn has_all(whole: [Heard], piece: [Heard]) -> Bool {
  piece.all(wanted => whole.any(heard => heard.echoes(wanted)))
}

pub fn copies_and_tops(answer: [Heard], call: [Heard]) -> Bool {
  is_busier = answer.size > call.size and has_all(answer, call)
  is_harder = answer.all(new => call.all(was => new.note.force.strength > was.note.force.strength))
  is_busier or (is_harder and has_all(call, answer))
}
