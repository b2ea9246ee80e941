// What a stopped command leaves, on a simulated disk. test/stop.py sends real signals.
import sim
import server/scenarios { read_file, read_file_bytes, set_disk_fault, start_command, wait }
import ./contest
import ./gathering { score_of, sound_of }
import ./main { with_tool, write_old_files }

test "a stop just as the sound is replaced still replaces the score" with scenarios {
  with_tool(() => {
    write_old_files()
    set_disk_fault(:slow(100ms))
    process = start_command("-l 20 -o i.wav --score i.csv")
    while read_file_bytes("i.wav")?.size != 3_528_044 { wait(50ms) }
    process.signal(:int)
    expect process.wait_for_exit(2s) == 130
    expect read_file("i.csv") == score_of(contest.compose(132.0, 20, 5, 1))
  })
}

// Only the four syncs take any time here, so these stops come before and after each file's rename.
test "a stop at any step of saving leaves both files old or both new" with scenarios {
  set_time_limit(120s)
  sim.set_max_delay(0ms)
  signal: SignalKind = each(:int, :term, :hup)
  delay = each(100ms, 400ms, 700ms, 1000ms)
  duel = contest.compose(132.0, 20, 5, 1)
  new_sound = sound_of(duel)
  new_score = score_of(duel)
  with_tool(() => {
    write_old_files()
    set_disk_fault(:slow(300ms))
    process = start_command("-l 20 -o i.wav --score i.csv")
    wait(delay)

    // An impatient user keeps trying.
    for _ in 0..8 {
      process.signal(signal)
      if process.wait_for_exit(250ms) is not none { break }
    }

    expect process.exit_code() == Int(signal.exit_code())
    are_old = read_file("i.csv") == "old" and read_file_bytes("i.wav") == copy "old".bytes
    are_new = read_file("i.csv") == new_score and read_file_bytes("i.wav") == new_sound
    expect are_old or are_new
  })
}
