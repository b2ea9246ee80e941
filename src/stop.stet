// A stop is Ctrl-C, a plain kill or a hangup. It ends the program at once, except inside `hold`.
import sockets { Signals }
import unix { SignalKind }

pub type Stopped { signal: SignalKind }

// Has the program end by the signal, as shells expect, once main returns this.
pub fn Stopped.end_program(self) -> u8 {
  Signals.exit_with_signal(@signal)
  @signal.exit_code()
}

// Fails once a stop has come.
pub type Check = fn() fails Stopped

// Runs work that mustn't be cut off, and then fails if a stop came meanwhile. The work is handed a
// check, to call often wherever it can give up. It must never wait for a reader, since no stop
// would end that wait. A stop is missed if it comes in the instant after the last check here, since
// the queue drops whatever is still in it.
//
// This isn't `sockets.until_signal`, where a second Ctrl-C kills the program as it tidies up.
pub fn hold<E>(work: fn(Check) fails E | Stopped) {
  sockets.receive_signals(heeded_signals(), signals => {
    work(() => give_up_at(signals.next(wait: 0s))) catch e {
      // Any other failure is reported first, and then the stop ends the program.
      if e is not Stopped(_) and signals.next(wait: 0s) is some(signal) {
        Signals.exit_with_signal(signal)
      }

      fail e
    }

    give_up_at(signals.next(wait: 0s))
  })
}

// A queue would also get a signal that the program was started to ignore, as Ctrl-C is after a
// script's `&`. `Signals.catch` leaves those out, and says which are left.
fn heeded_signals() -> List<SignalKind> {
  stops: List<SignalKind> = [:int, :term, :hup]
  :held(level, heeded) = Signals.catch(stops, mutes: false, ms: 2000) else return stops
  give_up_at(Signals.release(level, failed: false))
  heeded
}

fn give_up_at(received: SignalKind?) {
  if received is some(signal) { fail Stopped { signal } }
}
