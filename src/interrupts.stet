// Lets a signal stop the work, and keeps any later Ctrl-C from cutting its cleanup short.
// sockets.until_signal won't do, since it ends the program at a second Ctrl-C.
import sockets { Signals }
import tasks
import unix { SignalKind }
import ./converter { Crash }

// How long the cleanup may take before a signal other than SIGINT ends the program anyway.
const cleanup_limit = 10s

// These are levels of the Signals port, from the outermost in.
type Catcher {
  // It drops SIGINT, and can outlast the other two.
  mute: Int,
  // It gets the other signals, keeps the strongest, and enforces `cleanup_limit`.
  others: Int,
  // It gets every signal, in order.
  queue: Int,
}

// Runs `work`, which is canceled at the first SIGINT, SIGQUIT, SIGTERM or SIGHUP. This then fails,
// and the program ends by that signal once main returns. `clean_up` follows `work` however that
// ends, while signals are still caught.
pub fn until_interrupted<E>(work: concurrent fn() fails E, clean_up: concurrent fn() fails E) {
  catcher = Catcher.start()
  var first: SignalKind? = none
  _ = tasks.all(
    () => if Signals.received(catcher.queue, Int.max_value()) is :ok(signal) {
      first = signal
      tasks.cancel_siblings()
    },
    () => {
      run_with_cleanup(work, clean_up)
      tasks.cancel_siblings()
    },
  ) catch e {
    _ = catcher.finish(first)
    fail e
  }

  if catcher.finish(first) { fail Crash.interrupted }
}

// The cleanup can't be canceled. If both fail, its failure is the one that's passed on.
fn run_with_cleanup<E>(work: fn() fails E, clean_up: fn() fails E) {
  var failure: E? = none
  work() catch e { failure = e }
  tasks.uncanceled(forever, clean_up)
  if take failure is some(cause) { fail cause }
}

fn Catcher.start() -> Catcher {
  // These two leave out signals that were ignored at startup, which a queue would catch.
  (mute, muted) = catch_signals([:int], mutes: true)
  (others, caught) = catch_signals([:quit, :term, :hup], mutes: false)
  queue = Signals.open_queue(muted + caught) else fail uncaught()
  Catcher { mute, others, queue }
}

fn catch_signals(these: [SignalKind], mutes: Bool) -> (Int, List<SignalKind>) {
  :held(level, caught) = Signals.catch(these, mutes, cleanup_limit.ms()) else fail uncaught()
  (level, caught)
}

fn uncaught() -> Crash { :not_started("signals can't be caught") }

// Returns whether a signal came. If one did, SIGINT stays muted until the program has ended, so
// that a Ctrl-C can't take its message or its exit status away. The others are always released,
// since a level that's left open can swallow the SIGQUIT that the program ends itself with.
fn Catcher.finish(self, seen: SignalKind?) -> Bool {
  queued = seen else waiting(@queue)
  _ = release_level(@queue)
  strongest_other = release_level(@others)
  first = queued else strongest_other else {
    _ = release_level(@mute)
    return false
  }

  Signals.exit_with_signal(final_signal(first, strongest_other))
  true
}

// Returns the strongest signal that the level received. With `failed`, the runtime would choose the
// signal that ends the program, and that's left to `final_signal`.
fn release_level(level: Int) -> SignalKind? { Signals.release(level, failed: false) }

// The strongest signal ends the program, in the order SIGTERM, SIGINT, SIGQUIT and SIGHUP. But a
// SIGINT counts only if it came first, so `strongest_other` leaves it out.
table final_signal(first: SignalKind, strongest_other: SignalKind?) -> SignalKind {
  _    | some(:term) => :term
  :int | _           => :int
  _    | some(other) => other
  _    | none        => first
}

expect final_signal(each(:int, :quit, :term, :hup), :term) == :term
expect final_signal(:int, each(none, :quit, :hup)) == :int
expect final_signal(each(:quit, :hup), :quit) == :quit
expect final_signal(:hup, each(none, :hup)) == :hup

fn waiting(level: Int) -> SignalKind? {
  if Signals.received(level, 0) is :ok(signal) { signal } else { none }
}
