import system { FakeDisk }
import unix
import ./packing { gzipped }
import ./run_folder { NewFolder }
import ./survey

with Fs, Disk, FileInfo, FileControl = FakeDisk.new()

const policy_text =
  `{"markers": ["DOE"], "release": [{"pattern": "*.png", "mode": "0640"}], "folder_mode": "0750"}`

data Checked { run: RunFolder, policy: Policy, rulings: List<Ruling> }

fn Checked.publish(self) { build(@run, @policy, @rulings).publish() }

fn Checked.whole_release(self) -> List<Text> {
  files: List<Text> = ["a 750", "a/b.png 640 pixels", "c.png 640 pixels"]
  if not @policy.copies_links { return files + ["d.png -> c.png"] }
  files + ["d.png 640 pixels", "e.png 640 scratch"]
}

fn checked_run(copies_links: Bool = false) -> Checked {
  run = RunFolder.create(NewFolder.make("run"))
  work = run.work()
  work.make_folders("out/a")
  work.save("out/a/b.png", "pixels")
  work.save("out/marked.png", "DOE")
  file_details.make_hard_link_in(work, "out/a/b.png", "out/c.png")
  file_details.make_symlink_below(work, "out/d.png", "c.png")
  work.save("out/e.tmp", "scratch")
  file_details.make_symlink_below(work, "out/e.png", "e.tmp")

  policy = Policy { ..Policy.parse(policy_text), copies_links }
  rulings = rules.decide(policy, survey.survey(work, policy))
  Checked { run, policy, rulings }
}

fn metadata(path: Path) -> unix.Metadata {
  file_details.metadata(path, false) else panic("it's missing")
}

fn released() -> List<Text>? {
  if not io.exists("run/released") { return none }
  folder = io.Folder.open_to_read("run/released")
  folder.walk(enter: _ => true).map(entry => {
    found = file_details.metadata_in(folder, entry.name) else panic("it was listed")
    match found.kind {
      :link => "{entry.name} -> {file_details.link_target_in(folder, entry.name).utf8_lossy()}"
      :file => "{entry.name} {found.mode.to_radix(8, 3)} {folder.read_text(entry.name)}"
      else => "{entry.name} {found.mode.to_radix(8, 3)}"
    }
  })
}

test "the release is made of new files, which keep their hard links to each other" {
  checked = checked_run(copies_links: each(false, true))
  checked.publish()
  expect released() == checked.whole_release()
  expect metadata("run/released").mode == 0o750
  expect metadata("run/released/c.png").is_same_file(metadata("run/released/a/b.png"))
  expect not metadata("run/released/c.png").is_same_file(metadata("run/private/work/out/c.png"))
}

test "a file that changes after its check stops the release" {
  checked = checked_run()
  io.open_to_write("run/private/work/out/c.png").add("more")
  expect checked.publish() fails io.Error { reason: :changed, .. }
  expect released() is none
}

test "a marker or other bytes that are slipped in, keeping the size and time, stop the release" {
  checked = checked_run()
  path: Path = "run/private/work/out/c.png"
  before = metadata(path)
  io.open_to_write(path).write_at(0, each("DOE", "P"))
  file_details.set_times(path, before.modified, before.accessed)
  expect checked.publish() fails io.Error { reason: :changed, .. }
  expect released() is none
}

test "a link's unlisted target that's changed or swapped after its check stops the release" {
  checked = checked_run(copies_links: true)
  path: Path = "run/private/work/out/e.tmp"
  before = metadata(path)
  if each(false, true) {
    io.rename("run/private/work/out/marked.png", path)
  } else {
    io.open_to_write(path).write_at(0, each("DOE", "S"))
  }

  file_details.set_times(path, before.modified, before.accessed)
  expect checked.publish() fails io.Error { reason: :changed, .. }
  expect released() is none
}

test "a link that's pointed elsewhere after its check isn't followed" {
  checked = checked_run(copies_links: true)
  work = checked.run.work()
  work.remove("out/e.png")
  file_details.make_symlink_below(work, "out/e.png", "marked.png")
  checked.publish()
  expect released() == checked.whole_release()
}

test "a packed copy is searched again, in case a change has kept the checksum too" {
  work = io.Folder.open_or_create("work")
  work.save("a", each(gzipped("DOE"), gzipped("x") + [1]))
  policy = Policy.parse(policy_text)
  source = survey.survey(work, policy)[0].as_source("a")
  expect copy_checked(
    work.open("a"),
    source,
    policy,
    work.create_new("b", replacing: none),
  ) fails io.Error { reason: :changed, .. }
}

test "a stage or a release that someone else made is refused" {
  checked = checked_run()
  checked.run.top.make_folders(each("private/stage", "released"))
  expect checked.publish() fails io.Error { reason: :exists, .. }
}

// More than a release of these files makes, as the next test checks.
const most_changes = 40

test "after a power cut at any point, the release is whole or absent" {
  checked = checked_run(copies_links: each(false, true))
  changes = each(0..=most_changes)
  Disk.power_loss_after = changes
  var succeeded = true
  checked.publish() catch _ { succeeded = false }
  Disk.restart(each(0..4))

  expect released() == checked.whole_release() or (released() is none and not succeeded)
  if changes == 0 { expect not succeeded }
  if changes == most_changes { expect succeeded }
}

test "when the disk fails at any point, nothing is released unless that's reported" {
  checked = checked_run(copies_links: each(false, true))
  Fs.failing_changes = [each(0..most_changes)]
  checked.publish() catch e {
    expect released() is none or (e is Unconfirmed(_) and released() == checked.whole_release())
    return
  }

  expect released() == checked.whole_release()
}
