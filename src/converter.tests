import exec { FakeExec, FakeStreams, Orphan, Script, Scripts }
import system { FakeDisk }

with Fs, Disk, FileInfo, FileControl = FakeDisk.new(),
  Exec, Scripts = FakeExec.new(),
  Net = FakeStreams.new()

fn play(script: Script) {
  Exec.register("convert", script)
  converter = Converter { program: "convert", arguments: ["-v"], timeout: 5s }
  run(converter, io.Folder.open_or_create("work"), io.open_to_write("log"))
}

// Plays a converter that exits with 0 after a second, and leaves this orphan on the way.
fn play_leaving(orphan: Orphan) {
  _ = tasks.all(
    () => play(Script { steps: [:sleep(1s)] }),
    () => {
      _ = tasks.sleep(500ms)
      Exec.orphans.push(orphan)
    },
  )
}

test "the converter starts with a strict mask" {
  play(Script {})
  expect Exec.calls == [["convert", "-v"]]
  expect Exec.start_settings[0].umask is :private
}

test "what it prints is logged, however it ends" {
  code = each(0, 3)
  play(Script { steps: [:stdout("a"), :sleep(1s), :stdout("b")], code }) catch e {
    expect code == 3 and e is Crash(:exited(:converter, 3))
  }

  expect io.read_text("log") == "ab"
}

test "if the log can't be written, the run fails and the converter is killed" {
  Fs.free_bytes = 0
  expect play(Script { steps: [:stdout("a"), :sleep(1h)], ignores_signals: true }) fails io.Error {
    reason: :full,
    ..,
  }

  expect Exec.signals.has(:kill)
}

test "a converter that fails or can't start is a crash" {
  expect play(Script { code: 3 }) fails Crash.exited(:converter, 3)
  expect play(Script { runnable: false }) fails Crash.not_started(_)
}

test "a converter that never ends is killed" {
  expect play(Script { steps: [:sleep(1h)], ignores_signals: true }) fails Crash.timed_out
  expect Exec.signals.has(:kill)
}

test "an orphan that fails is a crash" {
  expect play_leaving(Orphan { pid: 7, code: 1 }) fails Crash.exited(:orphan, 1)
}

test "an orphan that never ends is waited for, and then killed" {
  expect play_leaving(Orphan { pid: 7, is_running: true }) fails Crash.timed_out
  expect Exec.orphans[0].killed_by == 9
}

test "a child from before the run is left alone" {
  Exec.orphans.push(Orphan { pid: 7, is_running: true })
  play(Script {})
  expect play(Script { code: 3 }) fails Crash.exited(:converter, 3)
  expect Exec.orphans[0].is_running
}
