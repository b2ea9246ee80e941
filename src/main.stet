import cli
import io
import ./recording
import ./wav

type Seconds = Int where 1 <= it <= wav.max_seconds

// Writes a drumming duel, Doughnut Versus Mug, as a WAV file.
data Options {
  length: Seconds = 75,  // how long the file lasts
  out: cli.FileOrDash?,  // where to write it, or - for standard output (default: duel.wav)
}

Options is cli.Cli { length as "-l --length SECONDS", out as "-o --out FILE" }

fn main() -> u8 {
  options = cli.read<Options>("duel") catch e { return cli.report(e) }
  destination: Path? = if options.out is some(out) { out.path() } else { "duel.wav" }
  io.save_or_print(destination, add => {
    recording.write(options.length * wav.frames_per_second, add)
  }) catch e {
    return io.report(1, "duel: {e}")
  }

  0
}
