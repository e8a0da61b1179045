import file_details
import system { FakeDisk }
import ./helpers { mode_of }

with Fs, Disk, FileInfo, FileControl = FakeDisk.new()

fn copy_in(input: Path) {
  io.make_folders("scans/series")
  io.save("scans/series/a.dcm", "pixels")
  copy_input(input, io.Folder.open_or_create("in"))
}

test "a folder's contents are copied, with private modes" {
  copy_in("scans")
  expect io.read_text("in/series/a.dcm") == "pixels"
  expect mode_of("in/series/a.dcm") == 0o600
  expect mode_of("in/series") == 0o700
}

test "a single file keeps its name" {
  copy_in("scans/series/a.dcm")
  expect io.read_text("in/a.dcm") == "pixels"
}

test "a link in the input is refused" {
  io.make_folders("scans")
  io.make_folders("real")
  io.save("real/b.dcm", "a real patient")
  file_details.make_symlink(each("../real", "../real/b.dcm"), "scans/link")
  expect copy_in("scans") fails io.Error { reason: :link, .. }
}

test "a named pipe in the input is refused" {
  io.make_folders("scans")
  file_details.make_pipe("scans/pipe", 0o600)
  expect copy_in(each("scans", "scans/pipe")) fails io.Error { reason: :not_file, .. }
}
