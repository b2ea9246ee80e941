import cli
import io
import ./commentary
import ./contest { Contest, Stubbornness }
import ./fader { Decibels }
import ./form { Seconds, Tempo }
import ./output { Output, Place }
import ./recording
import ./rhythm
import ./score
import ./stop { Stopped }

// Writes a drumming duel, Doughnut Versus Mug, as a WAV file.
data Options {
  tempo: Tempo = 132.0,            // beats per minute (1 to 1000)
  length: Seconds = 75,            // how long the file lasts
  stubbornness: Stubbornness = 5,  // how hard the doughnut resists
  seed: Int = 1,                   // another number gives other rhythms
  // a bar to fight over, as in "B..s ..B. ..r. S...", of 16 steps, or 12 for
  // triplets: . is a rest, b, s or r a tap on the belly, side or rim, and B, S
  // or R an accent. Spaces and | are ignored, and the first half needs a note
  rhythm: Text?,
  // how many decibels to turn the low drone down. Under a strike it may come
  // down less, so that its note can still be heard
  hush: Decibels = 0,
  out: cli.FileOrDash?,    // where to write it, if not duel.wav
  score: cli.FileOrDash?,  // where to save the blows too, as CSV
}

Options is cli.Cli {
  tempo as "-t --tempo BPM",
  length as "-l --length SECONDS",
  stubbornness as "-s --stubbornness",
  rhythm as "--rhythm PATTERN",
  hush as "--hush DB",
  out as "-o --out FILE",
  score as "--score FILE"
}

// The contest is composed from just the settings that were given.
claim before contest.compose(tempo, seconds, stubbornness, seed, bar) {
  any cli.read<Options>(_, _, _, _, _) returned options {
    identical(tempo, options.tempo)
      and seconds == options.length
      and stubbornness == options.stubbornness
      and seed == options.seed
      and if options.rhythm is some(given) {
        any rhythm.parse(pattern) returned parsed { pattern == given and bar == parsed }
      } else {
        bar is none
      }
  }
}

// What's recorded is all of that contest.
claim before recording.write(strikes, frame_count, _, _, _) {
  any contest.compose(_, _, _, _, _) returned duel {
    identical(strikes, recording.strikes_of(duel)) and frame_count == duel.frame_count
  }
}

// The hush is the one that was given.
claim before recording.write(_, _, hush, _, _) {
  any cli.read<Options>(_, _, _, _, _) returned options { hush == options.hush }
}

// The score is of that contest too.
claim before score.write(scored, _) {
  any contest.compose(_, _, _, _, _) returned duel { identical(scored, duel) }
}

fn main() -> u8 {
  // So the score and the sound are of the same one.
  claim contest.compose.calls.size <= 1

  options = cli.read<Options>("duel", prints_help: false) catch e { return report_usage(e) }
  {
    run(options) catch Stopped(stopped) { return stopped.end_program() }
  } catch e {
    exit_code: u8 = match e {
      io.Error(_) | output.ScoreLost(_) => 1
      rhythm.BadPattern(_) | form.TooShort(_) | output.SamePlace(_) => 2
    }

    return io.report(exit_code, "duel: {e}")
  }

  0
}

fn run(options: Options) {
  bar = options.rhythm.map(pattern => rhythm.parse(pattern))
  duel = contest.compose(options.tempo, options.length, options.stubbornness, options.seed, bar)
  sound = Place { path: if options.out is some(out) { out.path() } else { "duel.wav" } }
  score_place = options.score.map(given => Place { path: given.path() })
  Output { duel, hush: options.hush, sound, score: score_place }.save()

  // Standard output may be carrying the sound or the score.
  io.print_error(commentary.describe(duel))
}

// Prints the help, or what's wrong with the command line, and returns the exit code.
fn report_usage(problem: cli.Error) -> u8 {
  if problem.reason is not :help { return cli.report(problem) }

  // cli words every FileOrDash this way, but ours are only written to.
  for line in problem.help {
    Console.print("{line}".replace("standard input or output", "standard output"))
  }

  0
}
