// Lets a signal stop the work, and keeps any later Ctrl-C from cutting its cleanup short.
// sockets.until_signal won't do, since it ends the program at a second Ctrl-C.
import sockets { Signals }
import tasks
import unix { SignalKind }
import ./converter { Crash }

// How long the cleanup may take before a signal other than SIGINT ends the program anyway.
const grace = 10s

// These are levels of the Signals port. The queue gets every signal, in order. `others` gets all
// but SIGINT too, keeps the strongest, and times the grace period.
type Catcher { queue: Int, others: Int }

// Runs `work`, which is canceled at the first SIGINT, SIGQUIT, SIGTERM or SIGHUP. This then fails,
// and the program ends by that signal once main returns.
pub fn until_interrupted<E>(work: concurrent fn() fails E) {
  catcher = Catcher.start()
  var first: SignalKind? = none
  _ = tasks.all(
    () => if Signals.received(catcher.queue, Int.max_value()) is :ok(signal) {
      first = signal
      tasks.cancel_siblings()
    },
    () => {
      work()
      tasks.cancel_siblings()
    },
  ) catch e {
    _ = catcher.finish(first)
    fail e
  }

  if catcher.finish(first) { fail Crash.interrupted }
}

fn Catcher.start() -> Catcher {
  // A queue would also catch signals that were ignored at startup, so this asks which weren't.
  (probe, heeded) = catch_signals([:int, :quit, :term, :hup])
  if Signals.release(probe, true) is not none { fail Crash.interrupted }

  (others, _) = catch_signals([:quit, :term, :hup])
  queue = Signals.open_queue(heeded) else fail Crash.not_started("signals can't be caught")
  Catcher { queue, others }
}

fn catch_signals(these: [SignalKind]) -> (Int, List<SignalKind>) {
  :held(level, heeded) =
    Signals.catch(these, false, grace.ms()) else fail Crash.not_started("signals can't be caught")
  (level, heeded)
}

// Returns whether a signal came. If one did, they all stay caught until the program has ended, so
// that a Ctrl-C can't take its message or its exit status away.
fn Catcher.finish(self, first: SignalKind?) -> Bool {
  if (first else waiting(@queue)) is some(signal) {
    // The strongest signal gives the exit status, but a SIGINT counts only if it came first.
    other = waiting(@others) else signal
    Signals.exit_with_signal(if signal is :int and other is not :term { signal } else { other })
    return true
  }

  _ = Signals.release(@queue, true)
  Signals.release(@others, true) is not none
}

fn waiting(level: Int) -> SignalKind? {
  if Signals.received(level, 0) is :ok(signal) { signal } else { none }
}
