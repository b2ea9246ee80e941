const needs = Needs {
  climb: Quota { least: 120, wanted: 150 },
  comeback: Quota { least: 60, wanted: 75 },
}

fn notes_of(turns: [Turn]) -> List<Int> { turns.map(turn => turn.notes) }

test shortest_seconds {
  132.0 => 20
  60.0  => 30
  1.0   => 1505
}

// `compose` claims to refuse only what's shorter than this, so that claim can't check it.
test "the shortest length has just room for 5 seconds and 25 beats, or 37 with a rhythm" (
  tempo: Tempo,
) {
  (beats, bar) = each((25.0, none), (37.0, some(rhythm.parse("B.s|.sr|.s.|s.r"))))
  needed = max(beats * 60.0 / tempo + 5.0, 20.0)
  rounding = 1e-9
  expect -rounding < F64(shortest_seconds(tempo, bar)) - needed < 1.0 + rounding
}

test "a length with no room for the contest is refused" {
  expect plan(60.0, 29, needs) fails TooShort { shortest: 30 }
  expect plan(60.0, 30, needs) succeeds
}

test "with time to spare, rallies build from sparse to busy" {
  expect notes_of(rallies(free_rules(:climb), 13, 0))
    == [8, 10, 12, 14, 16, 18, 10, 12, 14, 16, 18, 20, 22]
}

test "with a rhythm, every rally starts bare, and the last leaves a turn for what follows" {
  bar = rhythm.parse("B..s ..B. ..r. S...")
  expect notes_of(rallies(rhythm_rules(:climb, bar), 13, 0))
    == [5, 7, 9, 11, 13, 15, 17, 5, 7, 9, 11, 13, 15]
  expect notes_of(rallies(rhythm_rules(:comeback, bar), 7, 0)) == [3, 4, 5, 6, 3, 4, 5]
}

test "with few turns, the phrases get busier" {
  expect notes_of(busy_enough(free_rules(:climb), 3, 100)) == [49, 50, 51]
}

test "with few turns, a bare phrase and its answer get no busier" {
  rules = rhythm_rules(:climb, rhythm.parse("B... .... .... ...."))
  expect notes_of(busy_enough(rules, 5, 100)) == [1, 3, 49, 50, 51]
}

test "the left drummer gets the wanted blows only if they fit the slots" {
  expect left_notes(turns_for(:climb, 13, needs.climb, sixteenths, none)) >= 150
  expect 120 <= left_notes(turns_for(:climb, 9, needs.climb, sixteenths, none)) < 150
}

test "a short contest gives the climb its share of the beats" {
  expect best_split(30, needs, 3) == Split { climb_turns: 5, comeback_turns: 5, spare_beats: 0 }
}

test "slots are thirty-second notes, unless the tempo is slow" {
  expect plan(132.0, 75, needs).grid.slots_per_beat() == 8
  expect plan(60.0, 180, needs).grid.slots_per_beat() == 16
}

test "triplets have three slots to a beat, doubled until the roll has enough" {
  bar = rhythm.parse("B.s|.sr|.s.|s.r")
  expect plan(1000.0, 75, needs, bar).grid.slots_per_beat() == 12
  expect plan(60.0, 180, needs, bar).grid.slots_per_beat() == 24
}

test "every form fills its time, and the left drummer opens, closes and has enough blows" {
  pattern: Str? =
    each(none, ".......r........", "BBBB BBBB BBBB BBBB", "b.. ... ... ...", "RRRRRRRRRRRR")
  bar = pattern.map(given => rhythm.parse(given))
  fewest_turns = if bar is none { 3 } else { 5 }
  for tempo in [1.0, 33.3, 60.0, 100.0, 104.0, 132.0, 148.0, 240.0, 1000.0] {
    shortest = shortest_seconds(tempo, bar)
    for seconds in shortest..shortest + 150 {
      form = plan(tempo, seconds, needs, bar)
      for turns in [form.climb, form.comeback] {
        expect turns.size >= fewest_turns and turns.size % 2 == 1
      }

      expect left_notes(form.climb) >= 120 and left_notes(form.comeback) >= 60
      expect 6 <= form.roll_beats <= 9

      beats = 4 * form.climb.size + form.roll_beats + 2 * form.comeback.size + 1
      lap_frames = seconds * 44_100 - form.frame_of(beats * form.grid.slots_per_beat())
      expect wav.frames_in(4.5) <= lap_frames <= wav.frames_in(4.5 + 60.0 / tempo)
    }
  }
}
