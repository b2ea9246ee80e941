// The command's options, its help and what it refuses. These tests run the real main on a simulated
// machine, and so do output.tests, stop.tests, turns.tests and hush.tests, with the helpers here.
import server/scenarios { CommandResult, read_file, read_file_bytes, run_command, write_file }
import ./gathering { Row, rows_in, sound_of }

pub fn with_tool(scene: fn()) { scenarios.run(main, autostart: false, scene) }

// Runs the command with a score, and returns its rows.
pub fn run_with_score(arguments: Str, verdict: Str) -> List<Row> {
  outcome = run_command("{arguments} --score score.csv")
  expect outcome.exit_code == 0 and outcome.stdout == "" and outcome.stderr.contains(verdict)
  rows_in(read_file("score.csv") else panic("there's no score"))
}

pub fn write_old_files() {
  write_file("i.wav", "old")
  write_file("i.csv", "old")
}

test "the command saves a WAV of the length that was asked for" with scenarios {
  with_tool(() => {
    outcome = run_command("--length 20")
    expect outcome.exit_code == 0 and outcome.stdout == ""
    expect outcome.stderr.contains("0:15  The teaspoon's victory lap\nThe mug wins")
    expect read_file_bytes("duel.wav")?.size == 44 + 20 * 44_100 * 4
  })
}

test "README.md's first two examples each write just their own file" with scenarios {
  set_time_limit(120s)
  (arguments, verdict, file, size) = each(
    ("", "648", "duel.wav", 13_230_044),
    ("--tempo 160 --length 45 --stubbornness 10 --out close.wav", "crumb", "close.wav", 7_938_044),
  )

  with_tool(() => {
    write_file("duel.wav", "old")
    outcome = run_command(arguments)
    expect outcome.exit_code == 0 and outcome.stdout == "" and outcome.stderr.contains(verdict)
    expect read_file_bytes("{file}")?.size == size
    if file != "duel.wav" { expect read_file("duel.wav") == "old" }
  })
}

test "the file and the commentary are those of the contest that was asked for" with scenarios {
  (tempo, seconds, stubbornness, seed) = each((132.5, 21, 0, 7), (999.0, 20, 10, -1_234_567))
  duel = contest.compose(tempo, seconds, stubbornness, seed)
  expected = sound_of(duel)
  described = commentary.describe(duel)
  with_tool(() => {
    outcome = run_command("-t {tempo} -l {seconds} -s {stubbornness} --seed {seed} -o asked.wav")
    expect outcome == CommandResult { exit_code: 0, stderr: "{described}\n" }
    expect read_file_bytes("asked.wav") == expected
  })
}

const help = """
  usage: duel [options]
  Writes a drumming duel, Doughnut Versus Mug, as a WAV file.
    -t, --tempo BPM       beats per minute (1 to 1000) (132 by default)
    -l, --length SECONDS  how long the file lasts (20 to 24347) (75 by default)
    -s, --stubbornness N  how hard the doughnut resists (0 to 10) (5 by default)
    --seed N              another number gives other rhythms (1 by default)
    --rhythm PATTERN      a bar to fight over, as in "B..s ..B. ..r. S...", of 16 steps, or 12 for
                          triplets: . is a rest, b, s or r a tap on the belly, side or rim, and B, S
                          or R an accent. Spaces and | are ignored, and the first half needs a note
    --hush DB             how many decibels to turn the low drone down. Under a strike it may come
                          down less, so that its note can still be heard (0 to 20) (0 by default)
    -o, --out FILE        where to write it, if not duel.wav (- for standard output)
    --score FILE          where to save the blows too, as CSV (- for standard output)
    -h, --help
  """

test "the help lists every option" with scenarios {
  with_tool(() => {
    expect run_command("--help") == CommandResult { stdout: "{help}\n" }
  })
}

test "the help says that - is standard output, and never mentions input" with scenarios {
  arguments = each("--help", "-h")
  with_tool(() => {
    outcome = run_command(arguments)
    expect outcome.exit_code == 0 and outcome.stderr == ""
    expect outcome.stdout.count("(- for standard output)") == 2
    expect not outcome.stdout.contains("input")
  })
}

test "a setting that's out of range is refused" with scenarios {
  arguments = each("-t 0", "-t 1001", "-t nan", "-l 19", "-l 24348", "-s -1", "-s 11")
  with_tool(() => {
    expect run_command(arguments).exit_code == 2
    expect read_file_bytes("duel.wav") is none
  })
}

test "a refusal says what was wrong, and leaves the old file" with scenarios {
  (arguments, reason) =
    each(("-t 1 -l 1504", "1505"), ("-s 11", "--stubbornness"), ("--score ./duel.wav", "same"))

  with_tool(() => {
    write_file("duel.wav", "old")
    outcome = run_command(arguments)
    expect outcome.exit_code == 2 and outcome.stdout == "" and outcome.stderr.contains(reason)
    expect read_file("duel.wav") == "old"
  })
}

test "a hush that isn't a whole number from 0 to 20 is refused by name" with scenarios {
  arguments = each("--hush 21", "--hush=-3", "--hush -3", "--hush 1.5", "--hush ''", "--hush")
  with_tool(() => {
    outcome = run_command("--score score.csv {arguments}")
    expect outcome.exit_code == 2 and outcome.stdout == "" and outcome.stderr.contains("--hush")
    expect read_file("duel.wav") is none and read_file("score.csv") is none
  })
}

test "a length that's too short is refused, with the shortest that will do" with scenarios {
  with_tool(() => {
    expect run_command("--tempo 60 --length 29") == CommandResult {
      exit_code: 2,
      stderr: "duel: at this tempo, --length must be at least 30 seconds, to fit the blows in\n",
    }

    expect read_file_bytes("duel.wav") is none
  })
}

test "a hush doesn't make room for a contest that's too short" with scenarios {
  with_tool(() => {
    outcome = run_command("--hush 3 -t 60 -l 29")
    expect outcome.exit_code == 2 and outcome.stdout == "" and outcome.stderr.contains("30")
    expect read_file("duel.wav") is none
  })
}

test "a bad rhythm, or too little room for one, is refused with the reason" with scenarios {
  (arguments, reason) = each(
    (
      "'B.s|.sr|.s.|s.r' -t 100 -l 27",
      "at this tempo, --length must be at least 28 seconds, to fit the blows in",
    ),
    ("'B..s ..B. ..r. S..'", "--rhythm needs 16 steps, or 12 for triplets, but has 15"),
    ("''", "--rhythm needs 16 steps, or 12 for triplets, but has 0"),
    (
      "'.... .... B.s. B.s.'",
      "--rhythm has no note in its first half, which is what's played after the roll",
    ),
    ("'B..s ..x. ..r. S...'", "--rhythm has the character x, but a step is one of . b s r B S R"),
  )

  with_tool(() => {
    expect run_command("--rhythm {arguments} --score score.csv")
      == CommandResult { exit_code: 2, stderr: "duel: {reason}\n" }
    expect read_file("duel.wav") is none and read_file("score.csv") is none
  })
}
