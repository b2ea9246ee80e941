// Where the command puts the sound and the score, and what a failure leaves.
import server/scenarios {
  CommandResult, read_file, read_file_bytes, run_command, set_disk_fault, write_file,
}
import ./commentary
import ./gathering { score_of, sound_of }
import ./main { with_tool, write_old_files }

test "a score is saved or printed, and the sound and the commentary stay the same" with scenarios {
  duel = contest.compose(132.0, 20, 5, 3)
  expected = sound_of(duel)
  stderr = "{commentary.describe(duel)}\n"
  with_tool(() => {
    expect run_command("-l 20 --seed 3 --score score.csv") == CommandResult { stderr }
    expect read_file("score.csv") == score_of(duel)
    expect read_file_bytes("duel.wav") == expected

    expect run_command("-l 20 --seed 3 --score - -o other.wav")
      == CommandResult { stdout: score_of(duel), stderr }
    expect read_file_bytes("other.wav") == expected
  })
}

test "the score can't go to the same place as the sound" with scenarios {
  arguments = each("--score - --out -", "--score duel.wav", "--score ./duel.wav -o duel.wav")
  is_there = each(false, true)
  with_tool(() => {
    if is_there { write_file("duel.wav", "old") }
    expect run_command(arguments) == CommandResult {
      exit_code: 2,
      stderr: "duel: --score can't go to the same place as the sound\n",
    }

    expect read_file("duel.wav") == if is_there { some("old") } else { none }
  })
}

test "a file that can't be written is reported" with scenarios {
  with_tool(() => {
    outcome = run_command("--out missing/duel.wav")
    expect outcome.exit_code == 1
    expect outcome.stderr == "duel: \"missing/duel.wav\": no such file or folder\n"
  })
}

test "a bad name for the score or the sound leaves both files as they were" with scenarios {
  arguments = each("--score missing/it", "--score score.csv --out missing/it")
  with_tool(() => {
    write_file("duel.wav", "old sound")
    write_file("score.csv", "old score")
    expect run_command("-l 20 {arguments}")
      == CommandResult { exit_code: 1, stderr: "duel: \"missing/it\": no such file or folder\n" }
    expect read_file("duel.wav") == "old sound" and read_file("score.csv") == "old score"
  })
}

test "a folder for the score leaves the old sound, and what's in the folder" with scenarios {
  with_tool(() => {
    write_old_files()
    write_file("scores/a.csv", "old")
    outcome = run_command("-l 20 -o i.wav --score scores")
    expect outcome.exit_code == 1 and outcome.stdout == "" and outcome.stderr.contains("folder")
    expect read_file("i.wav") == "old" and read_file("scores/a.csv") == "old"
  })
}

// A save syncs its file and then its folder, so the first two syncs are the sound's.
test "only a failure after the sound is saved says that the sound was saved" with scenarios {
  good_syncs = each(0..4)
  new_sound = sound_of(contest.compose(132.0, 20, 5, 1))
  with_tool(() => {
    write_old_files()
    set_disk_fault(:error_after(good_syncs))
    outcome = run_command("-l 20 -o i.wav --score i.csv")
    expect outcome.exit_code == 1
    expect outcome.stderr.contains("the sound was saved") == (good_syncs >= 2)
    if good_syncs >= 2 { expect read_file_bytes("i.wav") == new_sound }
  })
}

test "a sound that went to a stream counts as saved when the score's file fails" with scenarios {
  with_tool(() => {
    write_old_files()
    set_disk_fault(:error_after(0))
    outcome = run_command("-l 20 -o /dev/null --score i.csv")
    expect outcome.exit_code == 1
    expect outcome.stderr.starts_with("duel: the sound was saved, but the score failed: ")
    expect read_file("i.csv") == "old"
  })
}
