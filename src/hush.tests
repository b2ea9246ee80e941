// What --hush does to the file that the command writes.
import server/scenarios { CommandResult, read_file, read_file_bytes, run_command }
import ./commentary
import ./contest { Contest }
import ./gathering { score_of, sound_of }
import ./listening { decibels, difference, left_ear, multiple_of, tapered }
import ./main { run_with_score, with_tool }
import ./plain
import ./recording
import ./rhythm
import ./wav { frames_in }

test "a hush of 0 gives the same sound as no hush" with scenarios {
  expected = sound_of(contest.compose(132.0, 20, 5, 1))
  with_tool(() => {
    outcome = run_command("--hush 0 -l 20")
    expect outcome.exit_code == 0 and outcome.stdout == "" and outcome.stderr.contains("wins")
    expect read_file_bytes("duel.wav") == expected
  })
}

// How many decibels duel.wav's drone is down between two times, against its thuds and clinks.
fn drone_cut(duel: Contest, from: F64, to: F64) -> F64 {
  bytes = read_file_bytes("duel.wav") else panic("there's no sound")
  heard =
    bytes[44..].chunks(4).map(frame => F64(i16.wrap(frame.le16(0) else panic("it's cut off"))))
  strikes = recording.strikes_of(duel)
  drone = left_ear(plain.hole_alone(strikes, duel.frame_count))
  percussion = left_ear(plain.body_in_room(strikes, duel.frame_count))

  // The last clink is far above the drone, so it gives the file's scale.
  clink = strikes[strikes.size - 1].frame
  scale = multiple_of(tapered(heard[clink..][..22_050]), tapered(percussion[clink..][..22_050]))
  start = frames_in(from)
  end = frames_in(to)
  hushed = difference(heard[start..end].map(sample => sample / scale), percussion[start..end])
  -decibels(multiple_of(hushed, drone[start..end]))
}

test "a hush turns the drone down before the first blow" with scenarios {
  set_time_limit(120s)
  duel = contest.compose(132.0, 75, 5, 1)
  with_tool(() => {
    outcome = run_command("--hush 2")
    expect outcome == CommandResult { stderr: "{commentary.describe(duel)}\n" }
    expect outcome.stderr.contains("648")
    expect drone_cut(duel, 0.3, 0.5).is_near(2.0, 0.05)
  })
}

test "a hush turns the drone down in a slow groove's rests, and leaves the score" with scenarios {
  set_time_limit(120s)
  groove = "B... .... S... ...."
  duel = contest.compose(60.0, 90, 10, 1, rhythm.parse(groove))
  with_tool(() => {
    rows = run_with_score("--hush 3 --rhythm '{groove}' -t 60 -l 90 -s 10", "crumb")
    expect rows[0].seconds == "0.500" and rows[1].seconds == "2.500"
    expect read_file("score.csv") == score_of(duel)
    expect drone_cut(duel, 0.75, 2.5).is_near(3.0, 0.05)
  })
}

test "the deepest hush is whole at both ends, and deep under the strikes" with scenarios {
  set_time_limit(120s)
  duel = contest.compose(132.0, 75, 5, 1)
  with_tool(() => {
    expect run_command("--hush 20") == CommandResult { stderr: "{commentary.describe(duel)}\n" }
    expect drone_cut(duel, 0.3, 0.5).is_near(20.0, 0.05)
    expect drone_cut(duel, 74.25, 74.7).is_near(20.0, 0.05)

    // The climb, the roll, the comeback and the teaspoon's lap.
    for (from, to) in [(0.5, 42.0), (42.5, 45.0), (46.0, 70.0), (70.5, 74.0)] {
      expect 10.0 < drone_cut(duel, from, to) < 20.0
    }
  })
}
