// Gathers the sound and the score in memory, for the other modules' tests.
import ./contest { Contest }
import ./fader { Decibels }
import ./recording
import ./score
import ./strike { Strike }
import ./wav { FrameCount }

pub fn recorded(strikes: [Strike], frame_count: FrameCount, hush: Decibels = 0) -> List<u8> {
  var bytes = List<u8>()
  recording.write(strikes, frame_count, hush, () => {}, piece => bytes.extend(piece))
  bytes
}

pub fn sound_of(duel: Contest) -> List<u8> {
  recorded(recording.strikes_of(duel), duel.frame_count)
}

pub fn score_of(duel: Contest) -> Text {
  var bytes = List<u8>()
  score.write(duel, piece => bytes.extend(piece))
  bytes.into_text() else panic("a score is text")
}

// A line of a score, with its cells as they're written.
pub data Row {
  seconds: Text,
  part: Text,
  turn: Text,
  drummer: Text,
  spot: Text,
  force: Text,
  mug: Text,
}

pub fn rows_in(csv: Str) -> List<Row> {
  expect csv.starts_with("seconds,part,turn,drummer,spot,force,mug\n") and csv.ends_with("\n")
  csv.lines()[1..].map(line => {
    cells = line.split(',').list()
    [seconds, part, turn, drummer, spot, force, mug] = cells else panic("a line has seven cells")
    Row { seconds, part, turn, drummer, spot, force, mug }
  })
}

pub fn Row.without_mug(self) -> Text { "{@seconds},{@part},{@turn},{@drummer},{@spot},{@force}" }
