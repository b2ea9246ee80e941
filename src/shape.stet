// The shape of the thing, and how blows dent it.
import ./phrase { Note }

// Shapes are whole numbers, so that dents add up exactly. The unit is fine enough to share the
// journey among hours of blows.
pub const percent = 10_000_000_000

// How far the thing is from a perfect doughnut, at 0%, toward a perfect mug, at 100%.
pub type Shape = Int where 0 <= it <= 100 * percent

// A shape that leaves either drummer room for a whole chain of the smallest dents.
pub type Landmark = Int where percent <= it <= 99 * percent

pub const max_dent = percent

// The left drummer wants a mug, and the right one a doughnut.
pub type Drummer = left | right

// A note that a drummer plays, and when. Turns are counted from 1, through the whole duel.
pub data Stroke { frame: Int, turn: Int, drummer: Drummer, note: Note }

// A stroke, with the shape that it meets and the shape that it leaves.
pub type Blow { pub readonly stroke: Stroke, pub readonly before: Shape, pub readonly after: Shape }
  // Every blow makes a dent, in the direction that its drummer wants.
  claim if @stroke.drummer is :left { @after > @before } else { @after < @before }
  // No dent is more than a hundredth of the whole way.
  claim (@after - @before).abs() <= percent

// A run of blows that takes the thing from one shape to another.
pub type Chain {
  pub readonly start: Shape,
  pub readonly end: Shape,
  pub readonly blows: List<Blow>,
}
  // Nothing but the blows changes the shape.
  claim is_chain(@blows, @start, @end)

// Each blow meets the shape that the last one left.
pub spec fn is_chain(blows: [Blow], start: Int, end: Int) -> Bool {
  if blows.size == 0 { return start == end }
  blows[0].before == start
    and blows[blows.size - 1].after == end
    and every at in 1..blows.size { blows[at].before == blows[at - 1].after }
}

// How many blows each drummer has yet to strike.
data Remaining { left: Int, right: Int }

// The shapes from which the remaining blows can end exactly at the goal, with each of them making a
// dent and none going past either end of the scale.
fn Remaining.lowest(self, goal: Landmark) -> Int { max(goal - @left * max_dent + @right, @right) }

fn Remaining.highest(self, goal: Landmark) -> Int {
  min(goal + @right * max_dent - @left, 100 * percent - @left)
}

// Works out the dents with which the strokes take the shape from `start` to `goal`. The drummer who
// is against that pushes back by `resistance` in an average blow, if the other can make up for it.
pub fn strike_all(strokes: [Stroke], start: Landmark, goal: Landmark, resistance: Int) -> Chain {
  claim result.start == start and result.end == goal
  claim result.blows.size == strokes.size
  claim every at in 0..strokes.size { result.blows[at].stroke == strokes[at] }

  left_count = strokes.count(stroke => stroke.drummer is :left)
  var remaining = Remaining { left: left_count, right: strokes.size - left_count }
  if strokes.size > percent or not remaining.lowest(goal) <= start <= remaining.highest(goal) {
    panic("the goal is out of reach of these strokes")
  }

  var tug = Tug(strokes, start, goal, resistance), shape: Shape = start, blows = List<Blow>()
  for stroke in strokes {
    // With no blows left, the only shape in this range is the goal.
    invariant remaining.lowest(goal) <= shape <= remaining.highest(goal)

    // The tug only proposes a dent. What's struck is the nearest that keeps the goal in reach.
    dent = tug.next_dent(stroke, shape).to_int_clamped(1, max_dent)
    before = shape
    match stroke.drummer {
      :left => remaining.left -= 1
      :right => remaining.right -= 1
    }

    wished = if stroke.drummer is :left { shape + dent } else { shape - dent }
    shape = wished.clamp(remaining.lowest(goal), remaining.highest(goal))
    blows.push(Blow { stroke, before, after: shape })
  }

  Chain { start, end: shape, blows }
}

// The tug of war in one chain of blows. The attacker is the drummer whom the goal suits. The count
// and the strengths are for the strokes that are still to come.
type Tug {
  attacker: Drummer,
  goal: F64,
  attack_count: Int,
  attack_strength: F64,
  defense_strength: F64,
  pushback_per_strength: F64,
}

// The attacker's average dent is kept to this, so that accents can still dent more than ghost
// notes.
const comfortable_dent = 0.9 * F64(max_dent)

fn Tug.new(strokes: [Stroke], start: Shape, goal: Shape, resistance: Int) -> Tug {
  attacker: Drummer = if goal > start { :left } else { :right }
  attack = strokes.filter(stroke => stroke.drummer == attacker)
  defense = strokes.filter(stroke => stroke.drummer != attacker)
  spare = max(F64(attack.size) * comfortable_dent - F64((goal - start).abs()), 0.0)
  pushback = min(F64(defense.size) * F64(resistance), spare)
  defense_strength = total_strength(defense)
  Tug {
    attacker,
    goal: F64(goal),
    attack_count: attack.size,
    attack_strength: total_strength(attack),
    defense_strength,
    pushback_per_strength: if defense.is_empty() { 0.0 } else { pushback / defense_strength },
  }
}

fn total_strength(strokes: [Stroke]) -> F64 { strokes.sum(stroke => stroke.note.force.strength) }

// Harder blows dent more. The attacker shares out what's left of the journey, including the ground
// that the defender is yet to win back.
fn Tug.next_dent(edit self, stroke: Stroke, shape: Shape) -> F64 {
  strength = stroke.note.force.strength
  if stroke.drummer != @attacker {
    @defense_strength -= strength

    // Near the end of the scale the dents shrink, so that there's always room for another.
    room = if @attacker is :left { shape } else { 100 * percent - shape }
    return min(@pushback_per_strength * strength, F64(room) / 10.0)
  }

  distance = if @attacker is :left { @goal - F64(shape) } else { F64(shape) - @goal }
  average = (distance + @pushback_per_strength * @defense_strength) / F64(@attack_count)
  emphasis = strength * F64(@attack_count) / @attack_strength - 1.0
  @attack_count -= 1
  @attack_strength -= strength

  // Near the largest dent, the differences narrow. Otherwise the accents would be cut short, and
  // the attacker would fall so far behind that the defender's last blows had to be empty.
  average + emphasis * min(average, F64(max_dent) - average)
}
