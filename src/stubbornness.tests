// How hard the doughnut fights back, with a rhythm and without.
import ./composing { ExtraSeconds, contest_of }
import ./contest { Contest, compose }
import ./form { Tempo }
import ./grooves { Sketch, extremes }
import ./shape { Chain, percent }

fn ground_won_back(chain: Chain) -> Int {
  chain.blows.sum(blow => max(blow.before - blow.after, 0))
}

// The roll is left out, since it always goes halfway back.
fn pushback(duel: Contest) -> Int { ground_won_back(duel.climb) + ground_won_back(duel.comeback) }

test "a more stubborn doughnut wins back more ground in the climb" {
  won = [0, 5, 10].map(stubbornness => ground_won_back(compose(132.0, 120, stubbornness, 1).climb))
  expect 0 < won[0] < won[1] < won[2]
}

test "a more stubborn doughnut pushes back harder when time is short" {
  expect pushback(compose(132.0, 35, 4, 1)) < pushback(compose(132.0, 35, 8, 1))
}

fn expect_each_step_to_push_harder(tempo: Tempo, extra: ExtraSeconds, seed: Int, pattern: Str?) {
  var meeker_won = 0
  for stubbornness in 0..=10 {
    duel = contest_of(tempo, extra, stubbornness, seed, pattern)
    expect duel.roll.start == (90 - stubbornness) * percent
    expect duel.comeback.end == 98 * percent - stubbornness * 27 * percent / 10

    won = pushback(duel)
    expect won > meeker_won
    meeker_won = won

    // No blow is just a token, so each one shows in the score.
    expect duel.blows().all(blow => (blow.after - blow.before).abs() >= percent / 1000)
  }
}

test "without a rhythm, each step of stubbornness pushes back harder" (
  tempo: Tempo,
  extra: ExtraSeconds,
  seed: Int,
) {
  expect_each_step_to_push_harder(tempo, extra, seed, none)
}

test "with a rhythm, each step of stubbornness pushes back harder, to the same shapes" (
  sketch: Sketch,
  tempo: Tempo,
  extra: ExtraSeconds,
  seed: Int,
) {
  expect_each_step_to_push_harder(tempo, extra, seed, sketch.pattern())
}

test "each step pushes back harder in the tightest contests without a rhythm" {
  expect_each_step_to_push_harder(each(60.0, 105.0, 132.0), each(0..50), 1, none)
}

test "each step pushes back harder in the tightest contests, from one note to sixteen accents" {
  pattern = each(extremes)
  tempo = each(60.0, 148.0)
  for extra in 0..40 { expect_each_step_to_push_harder(tempo, extra, 1, pattern) }
}
