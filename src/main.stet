import cli
import io
import ./commentary
import ./contest { Stubbornness }
import ./form { Seconds, Tempo }
import ./recording

// Writes a drumming duel, Doughnut Versus Mug, as a WAV file.
data Options {
  tempo: Tempo = 132.0,            // beats per minute (1 to 1000)
  length: Seconds = 75,            // how long the file lasts
  stubbornness: Stubbornness = 5,  // how hard the doughnut resists
  seed: Int = 1,                   // another number gives other rhythms
  out: cli.FileOrDash?,            // where to write it, if not duel.wav
}

Options is cli.Cli {
  tempo as "-t --tempo BPM",
  length as "-l --length SECONDS",
  stubbornness as "-s --stubbornness",
  out as "-o --out FILE"
}

// The contest is composed from just the settings that were given.
claim before contest.compose(tempo, seconds, stubbornness, seed) {
  any cli.read<Options>(_, _, _, _, _) returned options {
    identical(tempo, options.tempo)
      and seconds == options.length
      and stubbornness == options.stubbornness
      and seed == options.seed
  }
}

// What's recorded is all of that contest.
claim before recording.write(strikes, frame_count, _) {
  any contest.compose(_, _, _, _) returned duel {
    identical(strikes, recording.strikes_of(duel)) and frame_count == duel.frame_count
  }
}

fn main() -> u8 {
  options = cli.read<Options>("duel") catch e { return cli.report(e) }
  duel = contest.compose(
    options.tempo, options.length, options.stubbornness, options.seed,
  ) catch e {
    return io.report(
      2,
      "duel: at this tempo, --length must be at least {e.shortest} seconds, to fit the blows in",
    )
  }

  destination: Path? = if options.out is some(out) { out.path() } else { "duel.wav" }
  io.save_or_print(destination, add => {
    recording.write(recording.strikes_of(duel), duel.frame_count, add)
  }) catch e {
    return io.report(1, "duel: {e}")
  }

  // Standard output may be carrying the sound.
  io.print_error(commentary.describe(duel))
  0
}
