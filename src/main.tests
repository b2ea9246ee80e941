// These tests run the real main on a simulated machine.
import server/scenarios { CommandResult, read_file_bytes, run_command }

fn with_tool(scene: fn()) { scenarios.run(main, autostart: false, scene) }

test "it saves a WAV of the length that was asked for" with scenarios {
  with_tool(() => {
    outcome = run_command("--length 20")
    expect outcome.exit_code == 0 and outcome.stdout == ""
    expect outcome.stderr.contains("0:15  The teaspoon's victory lap\nThe mug wins")
    expect read_file_bytes("duel.wav")?.size == 44 + 20 * 44_100 * 4
  })
}

test "a length that's too short is refused, with the shortest that will do" with scenarios {
  with_tool(() => {
    expect run_command("--tempo 60 --length 29") == CommandResult {
      exit_code: 2,
      stderr: "duel: at this tempo, --length must be at least 30 seconds, to fit the blows in\n",
    }

    expect read_file_bytes("duel.wav") is none
  })
}

test "a setting that's out of range is refused" with scenarios {
  arguments = each("-t 0", "-t 1001", "-t nan", "-l 19", "-l 24348", "-s -1", "-s 11")
  with_tool(() => {
    expect run_command(arguments).exit_code == 2
    expect read_file_bytes("duel.wav") is none
  })
}

test "a file that can't be written is reported" with scenarios {
  with_tool(() => {
    outcome = run_command("--out missing/duel.wav")
    expect outcome.exit_code == 1
    expect outcome.stderr == "duel: \"missing/duel.wav\": no such file or folder\n"
  })
}
