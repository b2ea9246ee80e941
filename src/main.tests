// The command's options, its help and what it refuses. These tests run the real main on a simulated
// machine, and so do output.tests, stop.tests, turns.tests and hush.tests, with the helpers here.
import server/scenarios { CommandResult, read_file, read_file_bytes, run_command, write_file }
import ./gathering { Row, rows_in, sound_of }

pub fn with_tool(scene: fn()) { scenarios.run(main, autostart: false, scene) }

// Runs the command with a score, and returns its rows.
pub fn run_with_score(arguments: Str, verdict: Str) -> List<Row> {
  outcome = run_command("{arguments} --score score.csv")
  expect outcome.exit_code == 0 and outcome.stdout == "" and outcome.stderr.contains(verdict)
  rows_in(read_file("score.csv") else panic("there's no score"))
}

pub fn write_old_files() {
  write_file("i.wav", "old")
  write_file("i.csv", "old")
}

test "the command saves a WAV of the length that was asked for" with scenarios {
  with_tool(() => {
    outcome = run_command("--length 20")
    expect outcome.exit_code == 0 and outcome.stdout == ""
    expect outcome.stderr.contains("0:15  The teaspoon's victory lap\nThe mug wins")
    expect read_file_bytes("duel.wav")?.size == 44 + 20 * 44_100 * 4
  })
}

test "the file and the commentary are those of the contest that was asked for" with scenarios {
  (tempo, seconds, stubbornness, seed) = each((132.5, 21, 0, 7), (999.0, 20, 10, -1_234_567))
  duel = contest.compose(tempo, seconds, stubbornness, seed)
  expected = sound_of(duel)
  described = commentary.describe(duel)
  with_tool(() => {
    outcome = run_command("-t {tempo} -l {seconds} -s {stubbornness} --seed {seed} -o asked.wav")
    expect outcome == CommandResult { exit_code: 0, stderr: "{described}\n" }
    expect read_file_bytes("asked.wav") == expected
  })
}

test "the help says that - is standard output, and never mentions input" with scenarios {
  arguments = each("--help", "-h")
  with_tool(() => {
    outcome = run_command(arguments)
    expect outcome.exit_code == 0 and outcome.stderr == ""
    expect outcome.stdout.count("(- for standard output)") == 2
    expect not outcome.stdout.contains("input")
  })
}

test "a setting that's out of range is refused" with scenarios {
  arguments = each("-t 0", "-t 1001", "-t nan", "-l 19", "-l 24348", "-s -1", "-s 11")
  with_tool(() => {
    expect run_command(arguments).exit_code == 2
    expect read_file_bytes("duel.wav") is none
  })
}

test "a hush that isn't a whole number from 0 to 20 is refused by name, with no file"
    with scenarios {
  arguments = each("--hush 21", "--hush=-3", "--hush -3", "--hush 1.5", "--hush ''", "--hush")
  with_tool(() => {
    outcome = run_command("--score score.csv {arguments}")
    expect outcome.exit_code == 2 and outcome.stdout == "" and outcome.stderr.contains("--hush")
    expect read_file("duel.wav") is none and read_file("score.csv") is none
  })
}

test "a length that's too short is refused, with the shortest that will do" with scenarios {
  with_tool(() => {
    expect run_command("--tempo 60 --length 29") == CommandResult {
      exit_code: 2,
      stderr: "duel: at this tempo, --length must be at least 30 seconds, to fit the blows in\n",
    }

    expect read_file_bytes("duel.wav") is none
  })
}

test "a hush doesn't make room for a contest that's too short" with scenarios {
  with_tool(() => {
    outcome = run_command("--hush 3 -t 60 -l 29")
    expect outcome.exit_code == 2 and outcome.stdout == "" and outcome.stderr.contains("30")
    expect read_file("duel.wav") is none
  })
}

test "a bad rhythm, or too little room for one, is refused with the reason" with scenarios {
  (arguments, reason) = each(
    (
      "'B.s|.sr|.s.|s.r' -t 100 -l 27",
      "at this tempo, --length must be at least 28 seconds, to fit the blows in",
    ),
    ("'B..s ..B. ..r. S..'", "--rhythm needs 16 steps, or 12 for triplets, but has 15"),
    ("''", "--rhythm needs 16 steps, or 12 for triplets, but has 0"),
    (
      "'.... .... B.s. B.s.'",
      "--rhythm has no note in its first half, which is what's played after the roll",
    ),
    ("'B..s ..x. ..r. S...'", "--rhythm has the character x, but a step is one of . b s r B S R"),
  )

  with_tool(() => {
    expect run_command("--rhythm {arguments} --score score.csv")
      == CommandResult { exit_code: 2, stderr: "duel: {reason}\n" }
    expect read_file("duel.wav") is none and read_file("score.csv") is none
  })
}
