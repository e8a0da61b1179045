// Runs the converter, and waits until every process that it started has ended.
//
// This program becomes a subreaper, so a process that outlives its parent is handed to it, even one
// that has left the session. Unlike exec's `:tree`, that also shows how each such orphan ended, and
// a background writer that crashed may have left half a file.
import exec
import io
import system
import tasks
import ./printed { Printed }

pub data Converter { program: Text, arguments: List<Text>, timeout: Duration = forever }

pub table Party | title: Str {
  converter     | "the converter"
  orphan        | "a process that the converter left running"
}

pub type Crash =
  | not_started(why: Text)
  | exited(Party, code: Int)
  | killed(Party, signal: Int)
  | timed_out
  | interrupted
  | lost_track

pub fn Crash.message(self) -> Text {
  match self {
    :not_started(why) => "the converter couldn't be started: {why}"
    :exited(party, code) => "{party.title} exited with code {code}"
    :killed(party, signal) => "{party.title} was killed by signal {signal}"
    :timed_out => "the converter's processes were still running at the time limit"
    :interrupted => "the run was interrupted"
    :lost_track => "the converter's processes couldn't be tracked"
  }
}

const poll_interval = 10ms

// How long processes are given to exit, first after SIGTERM and then after SIGKILL.
const time_to_exit = 2s

// `strangers` are children that this process had already, as it does under bash's `> >(tee log)`.
// They're never collected, so their IDs can't be reused.
type Supervisor { started: MonotonicTime, timeout: Duration, strangers: List<Int> }

// Fails unless the converter and all its orphans exit with 0.
pub fn run(converter: Converter, work: io.Folder, log: io.File) {
  claim if succeeds { exec.wait_for_end called }
  claim if succeeds {
    every exec.wait_for_end(_) returned ending { ending is :exited(0) }
  }

  if Exec.adopt_orphans() is not :done { fail Crash.lost_track }
  supervisor = Supervisor {
    started: Clock.monotonic(),
    timeout: converter.timeout,
    strangers: running_children() + ended_children(),
  }

  child = start(converter, work)
  pipe = Exec.stream(child, :output) else panic("it was started with a pipe")
  printed = Printed { pipe: pipe.into_owner(), log }
  printed.copy_during(() => supervisor.wait_for_all(child)) catch e {
    tasks.uncanceled(forever, () => printed.copy_during(() => supervisor.stop_all(child)))
    fail e
  }
}

fn start(converter: Converter, work: io.Folder) -> exec.Child {
  :ok(work_path) = FileInfo.real_path_of(work.handle) else fail Crash.lost_track
  options = exec.Start {
    umask: :private,
    // What it prints may quote its input, so that stays private too.
    output: :pipe,
    error: :same_as_output,
    group: :new_session,
    // A core dump is a copy of the input, and the system may keep it anywhere.
    limits: [exec.ResourceLimit { resource: :core, soft: 0, hard: 0 }],
    settings: [
      exec.unset("XDG_*"),
      exec.any_env("HOME", "{work_path}/home"),
      exec.any_env("TMPDIR", "{work_path}/tmp"),
      exec.any_env("TMP", "{work_path}/tmp"),
      exec.any_env("TEMP", "{work_path}/tmp"),
    ],
  }.in_folder(work.handle) catch e {
    fail Crash.not_started("{e}")
  }

  match exec.start(exec.any_program(converter.program, converter.arguments), options) {
    :started(child) => child
    :not_runnable => fail Crash.not_started("it isn't a program")
    :failed(reason) => fail Crash.not_started("{reason}")
  }
}

fn Supervisor.wait_for_all(self, child: exec.Child) {
  // Orphans are collected meanwhile, since the converter may be waiting for one to disappear.
  while not Exec.has_ended(child) {
    _ = @collect_orphans()
    @pause()
  }

  check_ending(:converter, exec.wait_for_end(child))
  while @collect_orphans() { @pause() }
}

// Collects the orphans that have ended, and returns whether there may be more. One that ends
// between the two listings may leave an orphan of its own, so it takes a round in which both are
// empty.
fn Supervisor.collect_orphans(self) -> Bool {
  running = @without_strangers(running_children())
  ended = @without_strangers(ended_children())
  for pid in ended {
    :ok(orphan) = Exec.take_adopted(pid) else fail Crash.lost_track
    check_ending(:orphan, exec.wait_for_end(orphan))
  }

  not running.is_empty() or not ended.is_empty()
}

fn check_ending(party: Party, ending: exec.StopResult) {
  match ending {
    :exited(0) => {}
    :exited(code) => fail Crash.exited(party, code)
    :killed(signal) => fail Crash.killed(party, signal)
    :timed_out => fail Crash.interrupted  // Only a cancel cuts this wait short.
    :gone => fail Crash.lost_track
  }
}

fn Supervisor.pause(self) {
  if Clock.monotonic() - @started >= @timeout { fail Crash.timed_out }
  if tasks.sleep(poll_interval) is not :woke { fail Crash.interrupted }
}

fn Supervisor.stop_all(self, child: exec.Child) {
  _ = exec.stop(child, :term, time_to_exit)

  // Each process that's killed hands its own children over, for the next round.
  give_up = Clock.monotonic() + time_to_exit
  loop {
    running = @without_strangers(running_children())
    if running.is_empty() { return }
    if Clock.monotonic() >= give_up {
      return Log.line("airlock: couldn't kill processes {running}")
    }

    for pid in running { _ = Exec.signal_adopted(pid, :kill) }
    _ = tasks.sleep(poll_interval)
  }
}

fn Supervisor.without_strangers(self, pids: [Int]) -> List<Int> {
  pids.filter(pid => not @strangers.has(pid))
}

fn running_children() -> List<Int> {
  :ok(pids) = Exec.adopted() else fail Crash.lost_track
  pids
}

fn ended_children() -> List<Int> {
  :ok(pids) = Exec.unreaped() else fail Crash.lost_track
  pids
}
