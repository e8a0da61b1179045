import system { FakeDisk }
import ./helpers { mode_of }
import ./packing { found_only, gzipped }

with Fs, Disk, FileInfo, FileControl = FakeDisk.new()

fn surveyed(work: io.Folder, name: Str) -> Item {
  found = survey(work, Policy.parse(`{"markers": ["DOE"], "release": []}`))
  found.first_where(item => item.names.has(name)) else panic("it wasn't found")
}

test "hard links are one item, with a marker that's deep in the file" {
  work = io.Folder.open_or_create("work")
  work.make_folders("out/series")
  work.save("copy", "x".repeat(65_535) + "DOE")
  file_details.make_hard_link_in(work, "copy", "out/series/a.png")

  item = surveyed(work, "out/series/a.png")
  expect item.names == ["copy", "out/series/a.png"]
  expect item.findings == found_only(["DOE"]) and not item.is_linked_outside
}

test "a file that's hard-linked from outside is neither read nor changed" {
  work = io.Folder.open_or_create("work")
  io.save("secret", "DOE")
  file_details.make_hard_link("secret", "work/a.png")
  file_details.chmod("secret", 0o200)

  item = surveyed(work, "a.png")
  expect item.is_linked_outside and item.findings.markers.is_empty()
  expect mode_of("secret") == 0o200
}

test "symbolic links aren't followed" {
  work = io.Folder.open_or_create("work")
  io.make_folders("elsewhere")
  io.save("elsewhere/secret", "DOE")
  file_details.make_symlink("../elsewhere", "work/folder")
  file_details.make_symlink("../elsewhere/secret", "work/file")
  file_details.make_symlink("doe.png", "work/named")

  expect surveyed(work, "folder").kind == :link(:written("../elsewhere"))
  expect surveyed(work, "file").findings.markers.is_empty()
  expect surveyed(work, "named").findings == found_only(["DOE"])
}

test "a mode of 0000 hides nothing, and is reported as it was found" {
  work = io.Folder.open_or_create("work")
  work.make_folders("locked")
  work.save("locked/a", "DOE")
  for name in ["locked/a", "locked"] { file_details.set_metadata(work, name, mode: 0) }

  item = surveyed(work, "locked/a")
  expect item.mode == 0 and item.findings == found_only(["DOE"])
}

test "an unreadable hard link in a sticky, open folder is still scanned" {
  work = io.Folder.open_or_create("work")
  work.make_folders("tmp")
  work.save("tmp/a", "DOE", mode: 0o200)
  file_details.make_hard_link_in(work, "tmp/a", "tmp/b")
  file_details.set_metadata(work, "tmp", mode: 0o1777)

  expect surveyed(work, "tmp/b").findings == found_only(["DOE"])
}

test "a named pipe and a file that's still being written are noticed" {
  work = io.Folder.open_or_create("work")
  file_details.make_pipe("work/pipe", 0o600)
  writer = work.open_to_write("a")

  expect surveyed(work, "pipe").kind == :special(:pipe)
  expect surveyed(work, "a").has_writer
  writer.close()
  expect not surveyed(work, "a").has_writer
}

test "a marker that the policy lists twice is given once" {
  work = io.Folder.open_or_create("work")
  work.save("a", each(copy "DOE".bytes, gzipped("DOE")))
  expect survey(work, Policy.parse(`{"markers": ["DOE", "DOE"], "release": []}`))[0].findings
    == found_only(["DOE"])
}
