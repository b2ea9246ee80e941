// These tests run the real main on a simulated machine.
import server/scenarios { read_file_bytes, run_command }

fn with_tool(scene: fn()) { scenarios.run(main, autostart: false, scene) }

test "it saves a WAV of the length that was asked for" with scenarios {
  with_tool(() => {
    expect run_command("--length 2").exit_code == 0
    expect read_file_bytes("duel.wav")?.size == 44 + 2 * 44_100 * 4
  })
}

test "a file that can't be written is reported" with scenarios {
  with_tool(() => {
    outcome = run_command("--length 2 --out missing/duel.wav")
    expect outcome.exit_code == 1
    expect outcome.stderr == "duel: \"missing/duel.wav\": no such file or folder\n"
  })
}
