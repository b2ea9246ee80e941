import cli
import io
import ./commentary
import ./contest { Contest, Stubbornness }
import ./fader { Decibels }
import ./form { Seconds, Tempo }
import ./output
import ./recording
import ./rhythm
import ./score
import ./stop { Stopped }

// Writes a drumming duel, Doughnut Versus Mug, as a WAV file.
data Options {
  tempo: Tempo = 132.0,            // beats per minute (1 to 1000)
  length: Seconds = 75,            // how long the file lasts
  stubbornness: Stubbornness = 5,  // how hard the doughnut resists
  seed: Int = 1,                   // another number gives other rhythms
  // a bar to fight over, as in "B..s ..B. ..r. S...", of 16 steps, or 12 for
  // triplets: . is a rest, b, s or r a tap on the belly, side or rim, and B, S
  // or R an accent. Spaces and | are ignored, and the first half needs a note
  rhythm: Text?,
  // how many decibels to turn the low drone down. Under a strike it may come
  // down less, so that its note can still be heard
  hush: Decibels = 0,
  out: cli.FileOrDash?,    // where to write it, if not duel.wav
  score: cli.FileOrDash?,  // where to save the blows too, as CSV
}

Options is cli.Cli {
  tempo as "-t --tempo BPM",
  length as "-l --length SECONDS",
  stubbornness as "-s --stubbornness",
  rhythm as "--rhythm PATTERN",
  hush as "--hush DB",
  out as "-o --out FILE",
  score as "--score FILE"
}

// The contest is composed from just the settings that were given.
claim before contest.compose(tempo, seconds, stubbornness, seed, bar) {
  any cli.read<Options>(_, _, _, _, _) returned options {
    identical(tempo, options.tempo)
      and seconds == options.length
      and stubbornness == options.stubbornness
      and seed == options.seed
      and if options.rhythm is some(given) {
        any rhythm.parse(pattern) returned parsed { pattern == given and bar == parsed }
      } else {
        bar is none
      }
  }
}

// What's recorded is all of that contest.
claim before recording.write(strikes, frame_count, _, _, _) {
  any contest.compose(_, _, _, _, _) returned duel {
    identical(strikes, recording.strikes_of(duel)) and frame_count == duel.frame_count
  }
}

// The hush is the one that was given.
claim before recording.write(_, _, hush, _, _) {
  any cli.read<Options>(_, _, _, _, _) returned options { hush == options.hush }
}

// The score is of that contest too.
claim before score.write(scored, _) {
  any contest.compose(_, _, _, _, _) returned duel { identical(scored, duel) }
}

fn main() -> u8 {
  // So the score and the sound are of the same one.
  claim contest.compose.calls.size <= 1

  options = cli.read<Options>("duel", prints_help: false) catch e {
    if e.reason is not :help { return cli.report(e) }

    // cli words every FileOrDash this way, but ours are only written to.
    for line in e.help {
      Console.print("{line}".replace("standard input or output", "standard output"))
    }

    return 0
  }

  bar = options.rhythm.map(pattern => rhythm.parse(pattern)) catch e {
    return io.report(2, "duel: --rhythm {e}")
  }

  duel = contest.compose(
    options.tempo, options.length, options.stubbornness, options.seed, bar,
  ) catch e {
    return io.report(
      2,
      "duel: at this tempo, --length must be at least {e.shortest} seconds, to fit the blows in",
    )
  }

  destination: Path? = if options.out is some(out) { out.path() } else { "duel.wav" }
  {
    if options.score is some(score_file) {
      if output.is_same_place(score_file.path(), destination) {
        return io.report(2, "duel: --score can't go to the same place as the sound")
      }

      output.save_both(
        destination,
        score_file.path(),
        (check, add) => record(duel, options.hush, check, add),
        add => score.write(duel, add),
      )
    } else {
      output.save_sound(destination, (check, add) => record(duel, options.hush, check, add))
    }
  } catch e {
    return match e {
      Stopped(stopped) => stopped.end_program()
      output.ScoreLost(lost) =>
        io.report(1, "duel: the sound was saved, but the score failed: {lost.cause}")
      io.Error(trouble) => io.report(1, "duel: {trouble}")
    }
  }

  // Standard output may be carrying the sound or the score.
  io.print_error(commentary.describe(duel))
  0
}

fn record(duel: Contest, hush: Decibels, check: fn() fails Stopped, add: fn([u8]) fails io.Error) {
  recording.write(recording.strikes_of(duel), duel.frame_count, hush, check, add)
}
