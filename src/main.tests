// These tests run the real main on a simulated machine.
import server/scenarios {
  CommandResult, read_file, read_file_bytes, run_command, set_disk_fault, start_command, wait,
  write_file,
}
import sim
import unix { SignalKind }
import ./gathering { Row, rows_in, score_of, sound_of }
import ./listening { decibels, difference, left_ear, multiple_of, tapered }
import ./plain
import ./wav { frames_in }

fn with_tool(scene: fn()) { scenarios.run(main, autostart: false, scene) }

test "it saves a WAV of the length that was asked for" with scenarios {
  with_tool(() => {
    outcome = run_command("--length 20")
    expect outcome.exit_code == 0 and outcome.stdout == ""
    expect outcome.stderr.contains("0:15  The teaspoon's victory lap\nThe mug wins")
    expect read_file_bytes("duel.wav")?.size == 44 + 20 * 44_100 * 4
  })
}

test "a length that's too short is refused, with the shortest that will do" with scenarios {
  with_tool(() => {
    expect run_command("--tempo 60 --length 29") == CommandResult {
      exit_code: 2,
      stderr: "duel: at this tempo, --length must be at least 30 seconds, to fit the blows in\n",
    }

    expect read_file_bytes("duel.wav") is none
  })
}

test "a setting that's out of range is refused" with scenarios {
  arguments = each("-t 0", "-t 1001", "-t nan", "-l 19", "-l 24348", "-s -1", "-s 11")
  with_tool(() => {
    expect run_command(arguments).exit_code == 2
    expect read_file_bytes("duel.wav") is none
  })
}

test "a file that can't be written is reported" with scenarios {
  with_tool(() => {
    outcome = run_command("--out missing/duel.wav")
    expect outcome.exit_code == 1
    expect outcome.stderr == "duel: \"missing/duel.wav\": no such file or folder\n"
  })
}

test "the file and the commentary are those of the contest that was asked for" with scenarios {
  (tempo, seconds, stubbornness, seed) = each((132.5, 21, 0, 7), (999.0, 20, 10, -1_234_567))
  duel = contest.compose(tempo, seconds, stubbornness, seed)
  expected = sound_of(duel)
  described = commentary.describe(duel)
  with_tool(() => {
    outcome = run_command("-t {tempo} -l {seconds} -s {stubbornness} --seed {seed} -o asked.wav")
    expect outcome == CommandResult { exit_code: 0, stderr: "{described}\n" }
    expect read_file_bytes("asked.wav") == expected
  })
}

test "a score is saved or printed, and the sound and the commentary stay the same" with scenarios {
  duel = contest.compose(132.0, 20, 5, 3)
  expected = sound_of(duel)
  stderr = "{commentary.describe(duel)}\n"
  with_tool(() => {
    expect run_command("-l 20 --seed 3 --score score.csv") == CommandResult { stderr }
    expect read_file("score.csv") == score_of(duel)
    expect read_file_bytes("duel.wav") == expected

    expect run_command("-l 20 --seed 3 --score - -o other.wav")
      == CommandResult { stdout: score_of(duel), stderr }
    expect read_file_bytes("other.wav") == expected
  })
}

test "the score can't go to the same place as the sound" with scenarios {
  arguments = each("--score - --out -", "--score duel.wav", "--score ./duel.wav -o duel.wav")
  is_there = each(false, true)
  with_tool(() => {
    if is_there { write_file("duel.wav", "old") }
    expect run_command(arguments) == CommandResult {
      exit_code: 2,
      stderr: "duel: --score can't go to the same place as the sound\n",
    }

    expect read_file("duel.wav") == if is_there { some("old") } else { none }
  })
}

test "a bad name for the score or the sound leaves both files as they were" with scenarios {
  arguments = each("--score missing/it", "--score score.csv --out missing/it")
  with_tool(() => {
    write_file("duel.wav", "old sound")
    write_file("score.csv", "old score")
    expect run_command("-l 20 {arguments}")
      == CommandResult { exit_code: 1, stderr: "duel: \"missing/it\": no such file or folder\n" }
    expect read_file("duel.wav") == "old sound" and read_file("score.csv") == "old score"
  })
}

// Runs the command with a score, and returns its rows.
fn run_with_score(arguments: Str, verdict: Str) -> List<Row> {
  outcome = run_command("{arguments} --score score.csv")
  expect outcome.exit_code == 0 and outcome.stdout == "" and outcome.stderr.contains(verdict)
  rows_in(read_file("score.csv") else panic("there's no score"))
}

fn in_turn(turn: Int, rows: [Row]) -> List<Row> { rows.filter(row => row.turn == "{turn}") }

test "the left drummer opens with my bar, and the right one answers with it" with scenarios {
  with_tool(() => {
    rows = run_with_score("--rhythm 'B..s ..B. ..r. S...' -t 120 -l 30", "wins")
    expect in_turn(1, rows).map(row => row.without_mug()) == [
      "0.500,climb,1,left,belly,accent",
      "0.875,climb,1,left,side,tap",
      "1.250,climb,1,left,belly,accent",
      "1.750,climb,1,left,rim,tap",
      "2.000,climb,1,left,side,accent",
    ]

    for echo in [
      "2.500,climb,2,right,belly,accent",
      "2.875,climb,2,right,side,tap",
      "3.250,climb,2,right,belly,accent",
      "3.750,climb,2,right,rim,tap",
      "4.000,climb,2,right,side,accent",
    ] {
      expect rows.any(row => row.without_mug() == echo)
    }

    last = rows[rows.size - 1]
    expect last.without_mug().ends_with(",left,belly,slam") and last.mug == "84.500"
  })
}

test "triplets fit the shortest contest, against the most stubborn doughnut" with scenarios {
  with_tool(() => {
    rows = run_with_score("--rhythm 'B.s|.sr|.s.|s.r' -t 100 -l 28 -s 10", "crumb")
    expect in_turn(1, rows).map(row => row.seconds)
      == ["0.500", "0.900", "1.300", "1.500", "1.900", "2.300", "2.700"]
    expect rows.last()?.mug == "71.000"
  })
}

test "one late note is enough of a rhythm" with scenarios {
  with_tool(() => {
    rows = run_with_score("--rhythm .......r........ -t 148 -l 20 -s 0", "easily")
    expect in_turn(1, rows).map(row => row.without_mug()) == ["1.209,climb,1,left,rim,tap"]

    after_roll = in_turn(7, rows)
    expect rows.first_where(row => row.part == "comeback") == after_roll[0]
    expect after_roll.size == 1 and after_roll[0].spot == "rim" and after_roll[0].force == "slam"
    expect rows.last()?.mug == "98.000"
  })
}

test "sixteen accents can be played at the fastest tempo" with scenarios {
  with_tool(() => {
    outcome = run_command("--rhythm 'BBBB BBBB BBBB BBBB' -t 1000 -l 20")
    expect outcome.exit_code == 0 and outcome.stdout == "" and outcome.stderr.contains("wins")
    expect read_file_bytes("duel.wav")?.size == 44 + 20 * 44_100 * 4
  })
}

test "a bad rhythm, or too little room for one, is refused with the reason" with scenarios {
  (arguments, reason) = each(
    (
      "'B.s|.sr|.s.|s.r' -t 100 -l 27",
      "at this tempo, --length must be at least 28 seconds, to fit the blows in",
    ),
    ("'B..s ..B. ..r. S..'", "--rhythm needs 16 steps, or 12 for triplets, but has 15"),
    ("''", "--rhythm needs 16 steps, or 12 for triplets, but has 0"),
    (
      "'.... .... B.s. B.s.'",
      "--rhythm has no note in its first half, which is what's played after the roll",
    ),
    ("'B..s ..x. ..r. S...'", "--rhythm has the character x, but a step is one of . b s r B S R"),
  )

  with_tool(() => {
    expect run_command("--rhythm {arguments} --score score.csv")
      == CommandResult { exit_code: 2, stderr: "duel: {reason}\n" }
    expect read_file("duel.wav") is none and read_file("score.csv") is none
  })
}

test "a hush of 0 is today's sound" with scenarios {
  expected = sound_of(contest.compose(132.0, 20, 5, 1))
  with_tool(() => {
    outcome = run_command("--hush 0 -l 20")
    expect outcome.exit_code == 0 and outcome.stdout == "" and outcome.stderr.contains("wins")
    expect read_file_bytes("duel.wav") == expected
  })
}

// How many decibels duel.wav's drone is down between two times, against its thuds and clinks.
fn drone_cut(duel: Contest, from: F64, to: F64) -> F64 {
  bytes = read_file_bytes("duel.wav") else panic("there's no sound")
  heard =
    bytes[44..].chunks(4).map(frame => F64(i16.wrap(frame.le16(0) else panic("it's cut off"))))
  strikes = recording.strikes_of(duel)
  drone = left_ear(plain.hole_alone(strikes, duel.frame_count))
  percussion = left_ear(plain.body_in_room(strikes, duel.frame_count))

  // The last clink is far above the drone, so it gives the file's scale.
  clink = strikes[strikes.size - 1].frame
  scale = multiple_of(tapered(heard[clink..][..22_050]), tapered(percussion[clink..][..22_050]))
  start = frames_in(from)
  end = frames_in(to)
  hushed = difference(heard[start..end].map(sample => sample / scale), percussion[start..end])
  -decibels(multiple_of(hushed, drone[start..end]))
}

test "a hush turns the drone down before the first blow" with scenarios {
  set_time_limit(120s)
  duel = contest.compose(132.0, 75, 5, 1)
  with_tool(() => {
    outcome = run_command("--hush 2")
    expect outcome == CommandResult { stderr: "{commentary.describe(duel)}\n" }
    expect outcome.stderr.contains("648")
    expect drone_cut(duel, 0.3, 0.5).is_near(2.0, 0.05)
  })
}

test "a hush turns the drone down in a slow groove's rests, and leaves the score" with scenarios {
  set_time_limit(120s)
  groove = "B... .... S... ...."
  duel = contest.compose(60.0, 90, 10, 1, rhythm.parse(groove))
  with_tool(() => {
    rows = run_with_score("--hush 3 --rhythm '{groove}' -t 60 -l 90 -s 10", "crumb")
    expect rows[0].seconds == "0.500" and rows[1].seconds == "2.500"
    expect read_file("score.csv") == score_of(duel)
    expect drone_cut(duel, 0.75, 2.5).is_near(3.0, 0.05)
  })
}

test "the deepest hush is whole at both ends, and deep under the strikes" with scenarios {
  set_time_limit(120s)
  duel = contest.compose(132.0, 75, 5, 1)
  with_tool(() => {
    expect run_command("--hush 20") == CommandResult { stderr: "{commentary.describe(duel)}\n" }
    expect drone_cut(duel, 0.3, 0.5).is_near(20.0, 0.05)
    expect drone_cut(duel, 74.25, 74.7).is_near(20.0, 0.05)

    // The climb, the roll, the comeback and the teaspoon's lap.
    for (from, to) in [(0.5, 42.0), (42.5, 45.0), (46.0, 70.0), (70.5, 74.0)] {
      expect 10.0 < drone_cut(duel, from, to) < 20.0
    }
  })
}

test "any other hush is refused by name, and no file is written" with scenarios {
  arguments = each("--hush 21", "--hush=-3", "--hush -3", "--hush 1.5", "--hush ''", "--hush")
  with_tool(() => {
    outcome = run_command("--score score.csv {arguments}")
    expect outcome.exit_code == 2 and outcome.stdout == "" and outcome.stderr.contains("--hush")
    expect read_file("duel.wav") is none and read_file("score.csv") is none
  })
}

test "a hush doesn't make room for a contest that's too short" with scenarios {
  with_tool(() => {
    outcome = run_command("--hush 3 -t 60 -l 29")
    expect outcome.exit_code == 2 and outcome.stdout == "" and outcome.stderr.contains("30")
    expect read_file("duel.wav") is none
  })
}

fn write_old_files() {
  write_file("i.wav", "old")
  write_file("i.csv", "old")
}

test "a stop just as the sound is replaced still replaces the score" with scenarios {
  with_tool(() => {
    write_old_files()
    set_disk_fault(:slow(100ms))
    process = start_command("-l 20 -o i.wav --score i.csv")
    while read_file_bytes("i.wav")?.size != 3_528_044 { wait(50ms) }
    process.signal(:int)
    expect process.wait_for_exit(2s) == 130
    expect read_file("i.csv") == score_of(contest.compose(132.0, 20, 5, 1))
  })
}

// Only the four syncs take any time here, so these stops come before and after each file's rename.
test "a stop at any step of saving leaves both files old or both new" with scenarios {
  set_time_limit(120s)
  sim.set_max_delay(0ms)
  signal: SignalKind = each(:int, :term, :hup)
  delay = each(100ms, 400ms, 700ms, 1000ms)
  duel = contest.compose(132.0, 20, 5, 1)
  new_sound = sound_of(duel)
  new_score = score_of(duel)
  with_tool(() => {
    write_old_files()
    set_disk_fault(:slow(300ms))
    process = start_command("-l 20 -o i.wav --score i.csv")
    wait(delay)

    // An impatient user keeps trying.
    for _ in 0..8 {
      process.signal(signal)
      if process.wait_for_exit(250ms) is not none { break }
    }

    expect process.exit_code() == Int(signal.exit_code())
    are_old = read_file("i.csv") == "old" and read_file_bytes("i.wav") == copy "old".bytes
    are_new = read_file("i.csv") == new_score and read_file_bytes("i.wav") == new_sound
    expect are_old or are_new
  })
}

// A save syncs its file and then its folder, so the first two syncs are the sound's.
test "only a failure after the sound is saved says that the sound was saved" with scenarios {
  good_syncs = each(0..4)
  new_sound = sound_of(contest.compose(132.0, 20, 5, 1))
  with_tool(() => {
    write_old_files()
    set_disk_fault(:error_after(good_syncs))
    outcome = run_command("-l 20 -o i.wav --score i.csv")
    expect outcome.exit_code == 1
    expect outcome.stderr.contains("the sound was saved") == (good_syncs >= 2)
    if good_syncs >= 2 { expect read_file_bytes("i.wav") == new_sound }
  })
}

test "the help says that - is standard output, and never mentions input" with scenarios {
  arguments = each("--help", "-h")
  with_tool(() => {
    outcome = run_command(arguments)
    expect outcome.exit_code == 0 and outcome.stderr == ""
    expect outcome.stdout.count("(- for standard output)") == 2
    expect not outcome.stdout.contains("input")
  })
}

test "without a rhythm, the roll can make it eight turns from motif to motif" with scenarios {
  with_tool(() => {
    rows = run_with_score("-l 30", "369")
    roll = rows.filter(row => row.part == "roll")
    expect roll.size > 0 and roll == in_turn(8, rows)
    motif = in_turn(9, rows)
    expect motif.size > 0 and motif.all(row => row.force == "slam")
  })
}

test "the answer under the roll's ring is still the left drummer's" with scenarios {
  with_tool(() => {
    rows = run_with_score("-t 94.4 -l 29 -s 7 --seed 956360 --rhythm 'S... .... .... ....'", "452")
    expect in_turn(7, rows).map(row => "{row.without_mug()},{row.mug}")
      == ["17.025,comeback,7,left,side,slam,43.000"]
  })
}
