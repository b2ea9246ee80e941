// Contests without a rhythm. These tests work from the blows alone, as a listener would, and not
// from the plan behind them.
import ./composing { ExtraSeconds, Heard, contest_of, copies_and_tops, heard_from }

// The runs of strokes that one drummer plays before the other answers.
fn phrases_of(contest: Contest) -> List<List<Stroke>> {
  var phrases = List<List<Stroke>>()
  for blow in contest.blows() {
    if phrases.last()?.first()?.drummer != blow.stroke.drummer { phrases.push([]) }
    phrases[phrases.size - 1].push(blow.stroke)
  }

  phrases
}

// Without a rhythm, every phrase has a note on its first beat.
fn heard_on_the_beat(strokes: [Stroke], tempo: Tempo) -> List<Heard> {
  beats = F64(strokes[0].frame - 22_050) / 44_100.0 * tempo / 60.0
  heard = heard_from(beats.round(), tempo, strokes)
  expect heard[0].delay.is_near(0.0, 0.51)
  heard
}

fn expect_a_fair_fight(tempo: Tempo, contest: Contest) {
  phrases = phrases_of(contest)
  expect phrases.size >= 7
  expect phrases[0][0].drummer == :left and phrases[phrases.size - 1][0].drummer == :left

  heard = phrases.map(strokes => heard_on_the_beat(strokes, tempo))
  for at in 1..heard.size { expect copies_and_tops(heard[at], heard[at - 1]) }

  blows = contest.blows()
  for at in 1..blows.size {
    expect blows[at].stroke.frame > blows[at - 1].stroke.frame
    expect blows[at].before == blows[at - 1].after
  }

  expect blows[blows.size - 1].stroke.frame < contest.lap_start < contest.frame_count
}

test "each phrase copies and tops the last" (
  tempo: Tempo,
  extra: ExtraSeconds,
  stubbornness: Stubbornness,
  seed: Int,
) {
  expect_a_fair_fight(tempo, contest_of(tempo, extra, stubbornness, seed))
}

test "the tightest contests have enough blows" {
  tempo = each(1.0, 40.0, 60.0, 100.0, 105.0, 132.0, 300.0, 1000.0)
  stubbornness = each(0, 5, 10)
  for extra in 0..16 {
    expect_a_fair_fight(tempo, contest_of(tempo, extra, stubbornness))
  }
}

test "the roll is the right drummer's, and has no gaps" (tempo: Tempo, extra: ExtraSeconds) {
  roll = contest_of(tempo, extra).roll.blows
  expect roll.all(blow => blow.stroke.drummer is :right)
  for at in 1..roll.size {
    expect roll[at].stroke.frame - roll[at - 1].stroke.frame <= 44_100 / 14 + 1
  }
}

test "phrases start on the beats of the tempo" {
  tempo = each(90.0, 132.5)
  starts = phrases_of(compose(tempo, 75, 5, 1)).map(strokes => strokes[0].frame)
  beat = 44_100.0 * 60.0 / tempo
  expect F64(starts[1] - starts[0]).is_near(4.0 * beat, 1.0)
  for start in starts {
    beats = F64(start - starts[0]) / beat
    expect beats.is_near(beats.round(), 0.001)
  }
}

fn smallest_dent(contest: Contest) -> Int {
  dents = contest.blows().map(blow => (blow.after - blow.before).abs())
  dents.min() else panic("a contest has blows")
}

test "in an ordinary contest, no blow is just a token" (stubbornness: Stubbornness, seed: Int) {
  expect smallest_dent(compose(132.0, 75, stubbornness, seed)) >= percent / 100
}

// The claims would allow a dent of a trillionth. A slow roll has thousands of blows to share.
test "in the tightest contests, no blow is just a token" {
  (tempo, least) = each((1.0, percent / 250), (60.0, percent / 100), (105.0, percent / 100))
  stubbornness = each(0, 5, 10)
  for extra in 0..50 {
    expect smallest_dent(contest_of(tempo, extra, stubbornness)) >= least
  }
}

test "a stubborn doughnut's defender never runs out of room to dent" {
  expect smallest_dent(compose(132.0, 75, 10, 429_496_729_600_000_090)) >= percent / 100
  expect smallest_dent(compose(132.0, 1200, 10, 1)) >= percent / 100
}

test "the seed chooses the phrases" {
  expect phrases_of(compose(132.0, 30, 5, 1)) == phrases_of(compose(132.0, 30, 5, 1))
  expect phrases_of(compose(132.0, 30, 5, 1)) != phrases_of(compose(132.0, 30, 5, 2))
}

test "the stubbornness changes the dents, and not the phrases" (
  tempo: Tempo,
  extra: ExtraSeconds,
  stubbornness: Stubbornness,
) {
  expect phrases_of(contest_of(tempo, extra, stubbornness)) == phrases_of(contest_of(tempo, extra))
}

test "at the usual tempo, half a minute needs nothing quicker than thirty-second notes" {
  blows = compose(132.0, 30, each(0..=10), 1).blows()
  for at in 1..blows.size {
    expect blows[at].stroke.frame - blows[at - 1].stroke.frame >= 2505
  }
}

test "turns last four beats before the roll and two after it, and the roll 6 to 9" (
  tempo: Tempo,
  extra: ExtraSeconds,
  stubbornness: Stubbornness,
) {
  duel = contest_of(tempo, extra, stubbornness)
  roll_start = duel.roll.blows[0].stroke.frame
  starts = phrases_of(duel).map(strokes => strokes[0].frame)
  for at in 1..starts.size {
    beats = F64(starts[at] - starts[at - 1]) / 44_100.0 * tempo / 60.0
    if starts[at - 1] == roll_start {
      expect 5.99 < beats < 9.01
    } else {
      expect beats.is_near(if starts[at - 1] < roll_start { 4.0 } else { 2.0 }, 0.001)
    }
  }
}

test "a new motif is slammed out at least every seventh traded phrase" (
  extra: ExtraSeconds,
  seed: Int,
) {
  duel = contest_of(132.0, extra, seed: seed)
  var motif_phrases = 0
  for strokes in phrases_of(duel) {
    // Without a rhythm the roll isn't counted here, though the score numbers it as a turn.
    if strokes[0].frame == duel.roll.blows[0].stroke.frame { continue }
    motif_phrases = if strokes[0].note.force is :slam { 1 } else { motif_phrases + 1 }
    expect motif_phrases <= 7
  }
}
