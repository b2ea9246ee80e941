// These tests run the real main on a simulated machine.
import server/scenarios { CommandResult, read_file, read_file_bytes, run_command, write_file }

fn with_tool(scene: fn()) { scenarios.run(main, autostart: false, scene) }

test "it saves a WAV of the length that was asked for" with scenarios {
  with_tool(() => {
    outcome = run_command("--length 20")
    expect outcome.exit_code == 0 and outcome.stdout == ""
    expect outcome.stderr.contains("0:15  The teaspoon's victory lap\nThe mug wins")
    expect read_file_bytes("duel.wav")?.size == 44 + 20 * 44_100 * 4
  })
}

test "a length that's too short is refused, with the shortest that will do" with scenarios {
  with_tool(() => {
    expect run_command("--tempo 60 --length 29") == CommandResult {
      exit_code: 2,
      stderr: "duel: at this tempo, --length must be at least 30 seconds, to fit the blows in\n",
    }

    expect read_file_bytes("duel.wav") is none
  })
}

test "a setting that's out of range is refused" with scenarios {
  arguments = each("-t 0", "-t 1001", "-t nan", "-l 19", "-l 24348", "-s -1", "-s 11")
  with_tool(() => {
    expect run_command(arguments).exit_code == 2
    expect read_file_bytes("duel.wav") is none
  })
}

test "a file that can't be written is reported" with scenarios {
  with_tool(() => {
    outcome = run_command("--out missing/duel.wav")
    expect outcome.exit_code == 1
    expect outcome.stderr == "duel: \"missing/duel.wav\": no such file or folder\n"
  })
}

fn file_of(tempo: Tempo, seconds: Seconds, stubbornness: Stubbornness, seed: Int) -> List<u8> {
  duel = contest.compose(tempo, seconds, stubbornness, seed)
  var bytes = List<u8>()
  recording.write(recording.strikes_of(duel), duel.frame_count, piece => bytes.extend(piece))
  bytes
}

test "the file and the commentary are those of the contest that was asked for" with scenarios {
  (tempo, seconds, stubbornness, seed) = each((132.5, 21, 0, 7), (999.0, 20, 10, -1_234_567))
  expected = file_of(tempo, seconds, stubbornness, seed)
  described = commentary.describe(contest.compose(tempo, seconds, stubbornness, seed))
  with_tool(() => {
    outcome = run_command("-t {tempo} -l {seconds} -s {stubbornness} --seed {seed} -o asked.wav")
    expect outcome == CommandResult { exit_code: 0, stderr: "{described}\n" }
    expect read_file_bytes("asked.wav") == expected
  })
}

fn score_of(duel: Contest) -> Text {
  var bytes = List<u8>()
  score.write(duel, piece => bytes.extend(piece))
  bytes.into_text() else panic("a score is text")
}

test "a score is saved or printed, and the sound and the commentary stay the same" with scenarios {
  duel = contest.compose(132.0, 20, 5, 3)
  expected = file_of(132.0, 20, 5, 3)
  stderr = "{commentary.describe(duel)}\n"
  with_tool(() => {
    expect run_command("-l 20 --seed 3 --score score.csv") == CommandResult { stderr }
    expect read_file("score.csv") == score_of(duel)
    expect read_file_bytes("duel.wav") == expected

    expect run_command("-l 20 --seed 3 --score - -o other.wav")
      == CommandResult { stdout: score_of(duel), stderr }
    expect read_file_bytes("other.wav") == expected
  })
}

test "the score can't go to the same place as the sound" with scenarios {
  arguments = each("--score - --out -", "--score duel.wav", "--score ./duel.wav -o duel.wav")
  is_there = each(false, true)
  with_tool(() => {
    if is_there { write_file("duel.wav", "old") }
    expect run_command(arguments) == CommandResult {
      exit_code: 2,
      stderr: "duel: --score can't go to the same place as the sound\n",
    }

    expect read_file("duel.wav") == if is_there { some("old") } else { none }
  })
}

test "a bad name for the score or the sound leaves both files as they were" with scenarios {
  arguments = each("--score missing/it", "--score score.csv --out missing/it")
  with_tool(() => {
    write_file("duel.wav", "old sound")
    write_file("score.csv", "old score")
    expect run_command("-l 20 {arguments}")
      == CommandResult { exit_code: 1, stderr: "duel: \"missing/it\": no such file or folder\n" }
    expect read_file("duel.wav") == "old sound" and read_file("score.csv") == "old score"
  })
}
