// The duel, as a list of blows. Nothing here makes a sound.
import random { Rng }
import ./form { Quota, Form, Needs, Seconds, TradedPart, Tempo, Turn }
import ./phrase { Note, Phrase }
import ./rhythm { Rhythm }
import ./shape { Chain, Blow, Drummer, Landmark, Stroke, percent }
import ./wav { FrameCount }

pub type Stubbornness = Int where 0 <= it <= 10

// The thing is a mug if it's past this shape when the drumming stops.
pub const mug_line = 70 * percent

const fresh_doughnut = percent

// The three parts of a contest, in order.
pub type Part = climb | roll | comeback

// Each part has a chain of blows.
pub type Contest {
  pub readonly climb: Chain,
  pub readonly roll: Chain,
  pub readonly comeback: Chain,
  // When the drumming is over, and when the whole recording is.
  pub readonly lap_start: Int,
  pub readonly frame_count: FrameCount,
}
  // It starts as a doughnut, and each part carries on from the one before.
  claim @climb.start <= percent and @roll.start == @climb.end and @comeback.start == @roll.end
  // It has turned to china when the roll starts, and the roll pounds it exactly halfway back.
  claim @roll.start > 70 * percent and 2 * @roll.end == @climb.start + @roll.start
  // The roll is all the right drummer's, and the left drummer slams the last blow.
  claim every blow in @roll.blows { blow.stroke.drummer is :right }
  claim @comeback.blows.last() is some(blow)
    and blow.stroke.drummer is :left
    and blow.stroke.note.force is :slam
  // The mug always wins.
  claim @comeback.end > 70 * percent

pub fn Contest.blows(self) -> List<Blow> {
  // They're the whole way from the doughnut to the mug, with no jump anywhere.
  claim shape.is_chain(result, @climb.start, @comeback.end)

  @climb.blows + @roll.blows + @comeback.blows
}

// The part that has the blow at this place in `blows`.
pub fn Contest.part_at(self, at: Int) -> Part {
  into_roll = at - @climb.blows.size
  if into_roll < 0 { :climb } else if into_roll < @roll.blows.size { :roll } else { :comeback }
}

// How close to a mug the left drummer gets before the roll.
fn peak(stubbornness: Stubbornness) -> Landmark { (90 - stubbornness) * percent }

// Where the roll leaves it.
fn setback(stubbornness: Stubbornness) -> Landmark { (fresh_doughnut + peak(stubbornness)) / 2 }

fn final_shape(stubbornness: Stubbornness) -> Landmark {
  mug_line + percent + (10 - stubbornness) * 27 * (percent / 10)
}

pub proof fn stubbornness_narrows_the_win(meeker: Stubbornness, firmer: Stubbornness) {
  claim if meeker < firmer { final_shape(firmer) < final_shape(meeker) }
}

// How far one of the right drummer's blows takes the shape back, outside the roll.
fn resistance(stubbornness: Stubbornness) -> Int { (5 + 4 * stubbornness) * (percent / 100) }

// The left drummer needs more than the bare minimum, to make up for the right drummer's blows.
// This is enough for every stubbornness, so that they all get the same strokes. A more stubborn
// doughnut's journey is shorter, and so always leaves more blows to spare for pushing back.
fn blows_to_cover(distance: fn(Stubbornness) -> Int) -> Quota {
  var least = 0, wanted = 0
  for stubbornness in 0..=10 {
    bare = distance(stubbornness).ceil_div(shape.max_dent)
    least = max(least, bare * 120 / 100)
    wanted = max(wanted, bare * (130 + 5 * stubbornness) / 100)
  }

  Quota { least, wanted }
}

pub fn compose(
  tempo: Tempo,
  seconds: Seconds,
  stubbornness: Stubbornness,
  seed: Int,
  rhythm: Rhythm? = none,
) -> Contest {
  // Only a length that's too short for the tempo is refused.
  claim fails == (seconds < form.shortest_seconds(tempo, rhythm))
  claim if succeeds { random.new(seed) called }
  claim before Drummers.trade(players, _, _) { players.rhythm == rhythm }
  claim if succeeds { result.comeback.end == final_shape(stubbornness) }
  claim if succeeds { result.frame_count == seconds * 44_100 }

  high = peak(stubbornness)
  halfway = setback(stubbornness)
  finish = final_shape(stubbornness)
  needs = Needs {
    climb: blows_to_cover(level => peak(level) - fresh_doughnut),
    comeback: blows_to_cover(level => final_shape(level) - setback(level)),
  }

  layout = form.plan(tempo, seconds, needs, rhythm)
  var drummers = Drummers { layout, rhythm, rng: random.new(seed) }
  climb = drummers.trade(:climb, layout.climb)
  roll = drummers.roll()
  comeback = drummers.trade(:comeback, layout.comeback) + drummers.last_slam()
  Contest {
    climb: shape.strike_all(climb, fresh_doughnut, high, resistance(stubbornness)),
    roll: shape.strike_all(roll, high, halfway, 0),
    comeback: shape.strike_all(comeback, halfway, finish, resistance(stubbornness)),
    lap_start: layout.frame_of(drummers.next_slot),
    frame_count: seconds * wav.frames_per_second,
  }
}

// The two players, who remember only the rhythm that they were given and the last phrase.
type Drummers {
  layout: Form,
  rhythm: Rhythm?,
  rng: Rng,
  last: Phrase = [],
  next_slot: Int = 0,
  turn: Int = 0,
}

fn Drummers.trade(edit self, part: TradedPart, turns: [Turn]) -> List<Stroke> {
  // Every turn is played, and a given rhythm is in each of them, on its steps and spots.
  claim Drummers.play.calls.size == turns.size
  claim before Drummers.play(_, _, played) {
    if old @rhythm is some(bar) {
      phrase.repeats(played, bar.written(part.beats_per_turn, old @layout.grid))
    }
  }

  var strokes = List<Stroke>()
  for index, turn in turns {
    answer = if @rhythm is some(bar) {
      @answer_with_rhythm(bar.written(part.beats_per_turn, @layout.grid), turn)
    } else {
      @answer_freely(turn, @layout.slots_in(part))
    }

    strokes.append(@play(if index % 2 == 0 { :left } else { :right }, answer))
  }

  strokes
}

fn Drummers.answer_freely(edit self, turn: Turn, slot_count: Int) -> Phrase {
  if @last.is_empty() {
    return phrase.open_freely(slot_count, @layout.grid, turn.notes, edit @rng)
  }

  // The roll is longer than a turn, so it's the start of it that gets answered.
  call = @last[..slot_count]
  if turn.starts_rally {
    phrase.slam_freely(call, @layout.grid, turn.notes, edit @rng)
  } else {
    // allow(slow-guard): counting the notes of one phrase costs little.
    phrase.embellish_freely(call, @layout.grid, turn.notes, edit @rng)
  }
}

fn Drummers.answer_with_rhythm(edit self, take written: Phrase, turn: Turn) -> Phrase {
  claim phrase.repeats(result, old written)
  claim if (old @last).is_empty() { result == old written }

  if @last.is_empty() { return written }
  if turn.starts_rally { return phrase.slam_with_rhythm(written) }

  // allow(slow-guard): counting the notes of one phrase costs little.
  phrase.embellish_with_rhythm(written, @last, @layout.grid, turn.notes, edit @rng)
}

fn Drummers.roll(edit self) -> List<Stroke> {
  @play(:right, phrase.roll(@last, @layout.roll_beats * @layout.grid.slots_per_beat()))
}

fn Drummers.last_slam(edit self) -> List<Stroke> {
  var beat: Phrase = List.filled(@layout.grid.slots_per_beat(), none)
  beat[0] = Note { spot: :belly, force: :slam }
  @play(:left, beat)
}

fn Drummers.play(edit self, drummer: Drummer, take played: Phrase) -> List<Stroke> {
  // Every note of the phrase is played as it's written, by the drummer whose turn it is.
  claim result.size == phrase.note_count(played)
  claim result.map(stroke => stroke.note) == played.filter_map(slot => slot)
  claim every stroke in result { stroke.drummer == drummer and stroke.turn == old @turn + 1 }

  @turn += 1
  var strokes = List<Stroke>()
  for at, slot in played {
    if slot is some(note) {
      strokes.push(Stroke { frame: @layout.frame_of(@next_slot + at), turn: @turn, drummer, note })
    }
  }

  @next_slot += played.size
  @last = played
  strokes
}
