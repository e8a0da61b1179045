import system { FakeDisk }
import ./helpers { mode_of }

with Fs, Disk, FileInfo, FileControl = FakeDisk.new()

fn new_run() -> RunFolder { RunFolder.create(NewFolder.make("run")) }

test "a new run folder is closed even if the caller's mask is open" {
  Fs.default_umask = 0
  new_run().check_still_closed()
  expect mode_of("run") == 0o700
  expect mode_of("run/private") == 0o700 and mode_of("run/private/work/tmp") == 0o700
}

test "a run folder is never used twice" {
  _ = new_run()
  expect new_run() fails io.Error { reason: :exists, .. }
}

test "undoing a setup leaves a file that someone else put in the folder" {
  made = NewFolder.make("run")
  _ = RunFolder.create(made)
  io.save("run/notes", "mine")
  made.remove()
  expect io.list_names("run") == ["notes"]
}

test "undoing a setup leaves another run's folder that has taken its name" {
  first = NewFolder.make("run")
  _ = RunFolder.create(first)
  io.remove_tree("run")
  second = NewFolder.make("run")
  if each(false, true) { _ = RunFolder.create(second) }

  before = io.list_names("run")
  first.remove()
  expect io.list_names("run") == before
}

test "a disk that ignores modes is refused" {
  Fs.fixed_mode = 0o777
  expect new_run() fails io.Error { reason: :unsupported, .. }
}

test "a private folder that was opened is noticed, and closed again" {
  run = new_run()
  file_details.chmod("run/private", each(0o701, 0o750))
  expect run.check_still_closed() fails FolderOpened.private
  expect mode_of("run/private") == 0o700
}

test "the folder above it is noticed too" {
  run = new_run()
  file_details.chmod("run", each(0o777, 0o770, 0o755, 0o1777))
  expect run.check_still_closed() fails FolderOpened.top
  expect mode_of("run") == 0o700
}

test "for the release, that folder gets the mode that the caller's mask gave it" {
  (mask, mode) = each((0, 0o755), (0o027, 0o750), (0o077, 0o700))
  Fs.default_umask = mask
  new_run().open_top()
  expect mode_of("run") == mode and mode_of("run/private") == 0o700
}

test "a folder that was given to another user or group is taken back" {
  run = new_run()
  path: Path = each("run", "run/private")
  (user, group) = each((1234, 0), (0, 1234))
  file_details.chown(path, user, group)
  expect run.check_still_closed() fails FolderOpened(_)
  expect file_details.metadata(path, false) is some(found) and (found.user, found.group) == (0, 0)
}

test "the working folder can be listed whatever mode it was left with" {
  run = new_run()
  file_details.chmod("run/private/work", 0)
  expect run.work().list_names() == ["home", "in", "out", "tmp"]
}

test "a link in place of the working folder isn't followed" {
  run = new_run()
  io.make_folders("elsewhere")
  run.private.remove_tree("work")
  file_details.make_symlink("../../elsewhere", "run/private/work")
  expect run.work() fails io.Error { reason: :link, .. }
  expect mode_of("elsewhere") == 0o755
}

test "a change that's undone at once is noticed, but work inside work/ isn't" {
  run = new_run()
  run.work().save("out/a.png", "pixels")
  file_details.chmod("run/private/work", 0o777)
  run.check_untouched()

  file_details.chmod("run/private", 0o755)
  file_details.chmod("run/private", 0o700)
  run.check_still_closed()
  expect run.check_untouched() fails FolderTouched { path: "run/private" }
}

test "a copy that takes the log's name is noticed" {
  run = new_run()
  run.private.save("converter.log", "DOE")
  run.check_no_strays()
  expect run.check_untouched() fails FolderTouched { path: "run/private" }
}
