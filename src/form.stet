// How a contest's time is shared out: who has how many turns, and how busy each one is.
//
// After a moment of hum, the drummers trade bars in the climb, the right drummer rolls, and they
// trade half bars in the comeback. The left drummer opens and closes both the climb and the
// comeback, and ends with one more slam. The rest of the time is the teaspoon's.
import ./phrase { Grid }
import ./rhythm { Rhythm }
import ./wav

// In beats per minute. Long before the fastest, strokes run together into a buzz.
pub type Tempo = F64 where 1.0 <= it <= 1000.0, "must be from 1 to 1000 beats per minute"

// The dents are small, so a mug takes hundreds of blows. No hands could fit them in less time.
const min_seconds = 20

pub type Seconds = Int where min_seconds <= it <= wav.max_seconds

const lead_in_seconds = 0.5
const min_lap_seconds = 4.5

// The two parts of a contest in which the drummers trade phrases, which is all but the roll.
pub table TradedPart | beats_per_turn: Int | fewest_notes: Int | notes_added: Int {
  climb              | 4                   | 8                 | 2
  comeback           | 2                   | 6                 | 1
}

const min_roll_beats = 6
const last_slam_beats = 1

// In each traded part. A bare phrase has few blows, so with a rhythm the left drummer needs another
// turn.
fn min_turns(rhythm: Rhythm?) -> Int {
  if rhythm is none { 3 } else { 5 }
}

fn min_beats(rhythm: Rhythm?) -> Int {
  min_turns(rhythm) * TradedPart.all.sum(part => part.beats_per_turn)
    + min_roll_beats
    + last_slam_beats
}

// A rally is a run of turns that build on one motif.
const longest_rally = 7

// How a part's rallies grow, which depends on whether the drummers were given a rhythm.
data RallyRules {
  // How many notes the first motif has, and how many each turn of a rally adds.
  motif_notes: Int,
  notes_added: Int,
  // How many sizes of motif the part goes through, each a turn busier than the last.
  motif_sizes: Int,
  // How many turns at the start of a rally get no busier when time is short.
  unhurried_turns: Int,
  // How many turns after the part count toward its last rally.
  turns_after: Int,
}

fn free_rules(part: TradedPart) -> RallyRules {
  RallyRules {
    motif_notes: part.fewest_notes,
    notes_added: part.notes_added,
    motif_sizes: 3,
    unhurried_turns: 0,
    turns_after: 0,
  }
}

// Every motif is the bare rhythm.
fn rhythm_rules(part: TradedPart, bar: Rhythm) -> RallyRules {
  RallyRules {
    motif_notes: phrase.note_count(bar.first_beats(part.beats_per_turn)),
    notes_added: part.notes_added,
    motif_sizes: 1,
    // A bare phrase can't be hurried, and its answer isn't. The first one leaves next to no dent,
    // so a busy answer would have no ground to win back.
    unhurried_turns: 2,
    // The roll or the closing slam comes next, and it too keeps the rhythm from coming back bare.
    turns_after: 1,
  }
}

const sixteenths = Grid { steps_per_beat: 4, slots_per_step: 2 }

// With two slots to a step of these, the shortest roll would have too few blows.
const triplets = Grid { steps_per_beat: 3, slots_per_step: 4 }

// The roll fills every slot, so at a slow tempo the slots get finer, to keep it furious.
const min_slots_per_second = 14.0

pub data Turn { starts_rally: Bool, notes: Int }

// How many blows the left drummer has to have in a part, and how many would make a better fight.
pub data Quota { least: Int, wanted: Int }

// What the doughnut's resistance asks of the form.
pub data Needs { climb: Quota, comeback: Quota }

pub data Form { tempo: Tempo, grid: Grid, climb: List<Turn>, roll_beats: Int, comeback: List<Turn> }

pub data TooShort { shortest: Int }

pub TooShort is Shown {
  fn text(self) -> LogLine {
    "at this tempo, --length must be at least {@shortest} seconds, to fit the blows in"
  }
}

pub fn shortest_seconds(tempo: Tempo, rhythm: Rhythm? = none) -> Int {
  var seconds = min_seconds
  while beats_in(seconds, tempo) < min_beats(rhythm) { seconds += 1 }
  seconds
}

fn beats_in(seconds: Int, tempo: Tempo) -> Int {
  beats = (F64(seconds) - lead_in_seconds - min_lap_seconds) * tempo / 60.0
  beats.floor().to_int() else panic("the tempo and the length are in range")
}

pub fn plan(tempo: Tempo, seconds: Seconds, needs: Needs, rhythm: Rhythm? = none) -> Form {
  shortest = shortest_seconds(tempo, rhythm)
  if seconds < shortest { fail TooShort { shortest } }

  traded = beats_in(seconds, tempo) - min_roll_beats - last_slam_beats
  split = best_split(traded, needs, min_turns(rhythm))

  var grid = if rhythm?.steps_per_beat() == 3 { triplets } else { sixteenths }
  while F64(grid.slots_per_beat()) * tempo / 60.0 < min_slots_per_second { grid = grid.finer() }
  climb = turns_for(:climb, split.climb_turns, needs.climb, grid, rhythm)
  comeback = turns_for(:comeback, split.comeback_turns, needs.comeback, grid, rhythm)

  // Only the roll may be without a rest.
  while fullness(:climb, climb, grid) >= 1.0 or fullness(:comeback, comeback, grid) >= 1.0 {
    grid = grid.finer()
  }

  Form { tempo, grid, climb, roll_beats: min_roll_beats + split.spare_beats, comeback }
}

data Split { climb_turns: Int, comeback_turns: Int, spare_beats: Int }

// Shares the beats between the traded parts, so that the more hurried one is as little hurried as
// can be.
fn best_split(beats: Int, needs: Needs, fewest_turns: Int) -> Split {
  climb_counts = List.filled_by(beats / TradedPart.climb.beats_per_turn, turns => turns + 1)
  splits = climb_counts.filter_map(turns => split_with(beats, turns, fewest_turns))
  best = splits.min_by(
    split => max(
      hurry(:climb, split.climb_turns, needs.climb),
      hurry(:comeback, split.comeback_turns, needs.comeback),
    )
  )

  best else panic("the shortest length has room for both parts")
}

fn split_with(beats: Int, climb_turns: Int, fewest_turns: Int) -> Split? {
  after_climb = beats - climb_turns * TradedPart.climb.beats_per_turn
  comeback_turns = odd_at_most(after_climb / TradedPart.comeback.beats_per_turn)
  if climb_turns % 2 == 0 or min(climb_turns, comeback_turns) < fewest_turns { return none }

  spare_beats = after_climb - comeback_turns * TradedPart.comeback.beats_per_turn
  Split { climb_turns, comeback_turns, spare_beats }
}

// How many blows the left drummer has to strike in a beat.
fn hurry(part: TradedPart, turn_count: Int, quota: Quota) -> F64 {
  F64(quota.least) / F64(turn_count.ceil_div(2) * part.beats_per_turn)
}

fn odd_at_most(count: Int) -> Int {
  if count % 2 == 1 { count } else { count - 1 }
}

// The share of its slots that the busiest phrase fills.
fn fullness(part: TradedPart, turns: [Turn], grid: Grid) -> F64 {
  busiest = turns.map(turn => turn.notes).max() else panic("a part has turns")
  F64(busiest) / F64(part.beats_per_turn * grid.slots_per_beat())
}

// A better fight isn't worth phrases so full that they blur.
fn turns_for(
  part: TradedPart,
  turn_count: Int,
  quota: Quota,
  grid: Grid,
  rhythm: Rhythm?,
) -> List<Turn> {
  rules = if rhythm is some(bar) { rhythm_rules(part, bar) } else { free_rules(part) }
  turns = busy_enough(rules, turn_count, quota.wanted)
  if fullness(part, turns, grid) <= 7.0 / 8.0 {
    turns
  } else {
    busy_enough(rules, turn_count, quota.least)
  }
}

// With few turns to strike the blows in, each rally has to start out busier.
fn busy_enough(rules: RallyRules, turn_count: Int, left_blows: Int) -> List<Turn> {
  var floor = 0
  loop {
    turns = rallies(rules, turn_count, floor)
    if left_notes(turns) >= left_blows { return turns }
    floor += 1
  }
}

fn left_notes(turns: [Turn]) -> Int { turns.chunks(2).map(pair => pair[0].notes).sum() }

// Each turn in a rally has more notes than the last, and one that can be hurried has at least
// `floor`.
fn rallies(rules: RallyRules, turn_count: Int, floor: Int) -> List<Turn> {
  counted = turn_count + rules.turns_after
  rally_count = counted.ceil_div(longest_rally)
  var turns = List<Turn>()
  for rally in 0..rally_count {
    motif_notes = rules.motif_notes + rules.motif_sizes * rally / rally_count * rules.notes_added
    for place in 0..counted * (rally + 1) / rally_count - turns.size {
      unhurried = motif_notes + place * rules.notes_added
      notes = if place < rules.unhurried_turns { unhurried } else { max(unhurried, floor + place) }
      turns.push(Turn { starts_rally: place == 0, notes })
    }
  }

  turns.truncate(turn_count)
  turns
}

pub fn Form.slots_in(self, part: TradedPart) -> Int { part.beats_per_turn * @grid.slots_per_beat() }

// When a slot starts, counting from the first stroke's.
pub fn Form.frame_of(self, slot: Int) -> Int {
  seconds = lead_in_seconds + F64(slot) / F64(@grid.slots_per_beat()) * 60.0 / @tempo
  wav.frames_in(seconds)
}
