// Runs the real main on a simulated machine.
import exec { Exec, Script }
import file_details
import system
import server/scenarios { CommandResult, main_host, start_command }
import ./modes { Mode }
import ./packing { gzipped, zeros }
import ./tree_model { Entry, LeftMode, Name, Place, Rules, Spelling, Tree }
import ./runs/machine {
  arguments, input_files, make_input_folder, mode_on_machine, on_machine, policy_text,
  run_converter, run_only, staff_policy,
}

with scenarios

// The files in run/ that its group or other users can get to and use, going by the modes.
fn exposed_files() -> List<Text> {
  here = io.Folder.open_to_read(".")
  here
    .walk(enter: name => name.starts_with("run") and is_shared(here, name))
    .filter(entry => entry.name.starts_with("run/") and entry.stat.kind is :file)
    .map(entry => copy entry.name)
    .filter(name => is_shared(here, name))
}

fn is_shared(folder: io.Folder, name: Str) -> Bool {
  found = file_details.metadata_in(folder, name) else panic("it was listed")
  (found.mode & 0o077) != 0
}

fn refusal(why: Str) -> CommandResult {
  CommandResult { exit_code: 3, stderr: "airlock: nothing was released: {why}\n" }
}

test "a tidy converter's result is released and explained" {
  on_machine(() => {
    result = run_converter(0, _ => {})
    expect result.exit_code == 0 and result.stderr == ""
    expect result.stdout.lines() == [
      `released file   0600 "out/a.png": it's listed and has no marker, so it gets the policy's mode 0640`,
      "1 released, 0 repaired, 0 withheld",
    ]
    expect mode_on_machine("run/released/a.png") == 0o640
    expect mode_on_machine("run") == 0o755 and mode_on_machine("run/private") == 0o700
  })
}

test "a converter that fails releases nothing" {
  on_machine(() => {
    expect run_converter(7, _ => {}) == refusal("the converter exited with code 7")
    expect mode_on_machine("run/released") is none
  })
}

test "a file beside the working folder stops the release" {
  on_machine(() => {
    stray: Path = each("run/copy", "run/private/copy", "run/private/stage")
    expect run_converter(0, _ => io.save(stray, "DOE"))
      == refusal("the converter left {stray} outside its working folder")
    expect mode_on_machine("run/released") is none
  })
}

test "a readable copy of the input that's left in the --into folder can't be reached by others" {
  on_machine(() => {
    result = run_converter(1, _ => {
      io.save("run/copy", "name=dOE;")
      file_details.chmod("run/copy", 0o644)
    })

    expect result == refusal("the converter exited with code 1")
    expect main_host().run_function(() => exposed_files()) == []
  })
}

test "wherever a readable file is left and however the run ends, others can only get a release" {
  on_machine(() => {
    folder: Path = each(
      "run",
      "run/released",
      "run/private",
      "run/private/stage",
      "run/private/work",
      "run/private/work/out",
    )
    result = run_converter(each(0, 1), _ => {
      io.make_folders(folder)
      io.save("{folder}/copy.png", "name=dOE;")
      file_details.chmod("{folder}/copy.png", 0o666)
      expect exposed_files() == []

      file_details.chmod(folder, 0o777)
    })

    exposed = main_host().run_function(() => exposed_files())
    expect exposed.all(name => name == "run/released/a.png" and result.exit_code == 1)
  })
}

test "folders that were opened are closed again, however the converter ends" {
  on_machine(() => {
    (opened, title): (List<Path>, Str) =
      each((["run"], "--into"), (["run/private"], "private"), (["run", "run/private"], "private"))
    result = run_converter(each(0, 1), _ => {
      for path in opened { file_details.chmod(path, 0o777) }
    })

    expect result == refusal("the converter opened the {title} folder to other users")
    expect mode_on_machine("run") == 0o700 and mode_on_machine("run/private") == 0o700
    expect mode_on_machine("run/released") is none
  })
}

test "a folder that was opened and closed again stops the release" {
  on_machine(() => {
    path: Path = each("run", "run/private")
    result = run_converter(0, _ => {
      file_details.chmod(path, 0o777)
      file_details.chmod(path, 0o700)
    })

    expect result
      == refusal("the converter changed {path}, and may have opened it to other users for a time")
    expect mode_on_machine("run/released") is none
  })
}

test "a converter that locks private/ is blamed for it" {
  on_machine(() => {
    expect run_converter(0, _ => file_details.chmod("run/private", 0)) == refusal(
      "the converter changed run/private, and may have opened it to other users for a time"
    )
  })
}

type Meddling = new_mode(Int) | removal | new_name

test "whatever is done to private/ or the --into folder, the exit code is 3" {
  on_machine(() => {
    path: Path = each("run", "run/private")
    meddling: Meddling =
      each(:new_mode(0), :new_mode(0o100), :new_mode(0o400), :new_mode(0o077), :removal, :new_name)
    result = run_converter(each(0, 1), _ => match meddling {
      :new_mode(mode) => file_details.chmod(path, mode)
      :removal => io.remove_tree(path)
      :new_name => io.rename(path, "{path}.old")
    })

    expect result.exit_code == 3 and result.stdout == ""
  })
}

test "an input that's overwritten is withheld, even with its size and time kept" {
  on_machine(() => {
    result = run_converter(0, work => {
      input = work.open_to_write("in/scan.dcm")
      before = file_details.metadata_of(input)
      input.write_at(0, "N")
      file_details.set_metadata(input, modified: before.modified, accessed: before.accessed)
    })

    expect result.exit_code == 1
    expect result.stdout.lines()[0]
      == `withheld file   0600 "in/scan.dcm": it contains the marker "DOE"; it isn't in out/`
  })
}

test "nothing is released if the report's reader has gone" {
  on_machine(() => {
    Exec.register("convert", Script { steps: [:sleep(1s)] })
    process = start_command(arguments)
    process.close_output()
    expect process.wait_for_exit(1m) == 4
    expect process.stderr().contains("nothing was released: the report couldn't be written")
    expect mode_on_machine("run/released") is none
  })
}

test "a marker in Latin-1, in UTF-32 or in capitals withholds a result" {
  on_machine(() => {
    scenarios.write_file("scan.dcm", "DOE^JANE Müller pixels\n")
    scenarios.write_file(
      "policy.json",
      `{"markers": ["DOE^JANE", "Müller"], "release": [{"pattern": "*.png", "mode": "0644"}]}`,
    )
    capitals = concat(["M", [0xdc], "LLER"])
    result = run_only(0, work => {
      work.save("out/a.png", concat(["M", [0xfc], "ller"]), mode: 0o600)
      work.save("out/b.png", concat(["MÜLLER ", capitals]), mode: 0o600)
      work.save(
        "out/c.png",
        "\0\0\0d\0\0\0o\0\0\0e\0\0\0^\0\0\0j\0\0\0a\0\0\0n\0\0\0e",
        mode: 0o600,
      )
      work.save("out/d.png", "Muller", mode: 0o600)
      work.save("out/{system.decode_file_name(capitals)}.png", "x", mode: 0o600)
    })

    expect result.stdout.lines() == [
      `withheld file   0600 "out/M\x{dc}LLER.png": its path has the marker "Müller"`,
      `withheld file   0600 "out/a.png": it contains the marker "Müller"`,
      `withheld file   0600 "out/b.png": it contains the marker "Müller"`,
      `withheld file   0600 "out/c.png": it contains the marker "DOE^JANE"`,
      `released file   0600 "out/d.png": it's listed and has no marker, so it gets the policy's mode 0644`,
      "1 released, 0 repaired, 4 withheld",
    ]
    expect result.exit_code == 1
  })
}

test "a marker in small letters is noticed in the input, and in Latin-1 in the log" {
  on_machine(() => {
    scenarios.write_file("scan.dcm", "müller pixels\n")
    scenarios.write_file("policy.json", policy_text.replace("DOE", "MÜLLER"))
    result = run_converter(0, _ => {
      io.open_to_write("run/private/converter.log").add(concat(["reading m", [0xfc], "ller\n"]))
    })

    expect result.stdout.lines() == [
      `released file   0600 "out/a.png": it's listed and has no marker, so it gets the policy's mode 0640`,
      `warning: the converter printed the marker "MÜLLER"`,
      "1 released, 0 repaired, 0 withheld",
    ]
    expect result.exit_code == 0
  })
}

test "a marker in JSON's escapes withholds a result" {
  on_machine(() => {
    scenarios.write_file("scan.dcm", `MÜLLER^ZOË 𠮷田 ID7\ID8 pixels`)
    scenarios.write_file(
      "policy.json",
      `{"markers": ["MÜLLER^ZOË", "𠮷田", "ID7\\ID8"], "release": [{"pattern": "*", "mode": "0640"}]}`,
    )
    patient = `{"PatientName": "M\u00dcLLER^ZO\u00cb"}`
    result = run_only(0, work => {
      work.save("out/a.json", patient, mode: 0o600)
      work.save("out/b.json", `["M\u00FCller^Zo\u00EB"]`, mode: 0o600)
      work.save("out/c.json.gz", gzipped(patient), mode: 0o600)
      work.save("out/d.json", `"\ud842\udfb7\u7530"`, mode: 0o600)
      work.save("out/e.json", `"ID7\\ID8"`, mode: 0o600)
      work.save("out/f.json", `["M\u00d6LLER^ZO\u00cb", "\ud842\udfb8\u7530"]`, mode: 0o600)
      work.save(`out/M\u00dcLLER^ZO\u00cb.json`, "x", mode: 0o600)
    })

    expect result.stdout.lines() == [
      `withheld file   0600 "out/M\\u00dcLLER^ZO\\u00cb.json": its path has the marker "MÜLLER^ZOË"`,
      `withheld file   0600 "out/a.json": it contains the marker "MÜLLER^ZOË"`,
      `withheld file   0600 "out/b.json": it contains the marker "MÜLLER^ZOË"`,
      `withheld file   0600 "out/c.json.gz": it contains the marker "MÜLLER^ZOË"`,
      `withheld file   0600 "out/d.json": it contains the marker "𠮷田"`,
      `withheld file   0600 "out/e.json": it contains the marker "ID7\\ID8"`,
      `released file   0600 "out/f.json": it's listed and has no marker, so it gets the policy's mode 0640`,
      "1 released, 0 repaired, 6 withheld",
    ]
    expect result.exit_code == 1
  })
}

test "a marker in JSON's escapes is noticed in the input and in the log" {
  on_machine(() => {
    patient = `{"PatientName": "M\u00dcLLER"}`
    scenarios.write_file("scan.dcm", patient)
    scenarios.write_file("policy.json", policy_text.replace("DOE", "müller"))
    result = run_converter(0, _ => io.open_to_write("run/private/converter.log").add(patient))
    expect result.stdout.lines()[1..] == [
      `warning: the converter printed the marker "müller"`,
      "1 released, 0 repaired, 0 withheld",
    ]
    expect result.exit_code == 0
  })
}

test "compressed files are searched wherever they are, and so is a compressed input" {
  on_machine(() => {
    (ending, warned): (List<u8>, List<Str>) =
      each((zeros(1), []), ([1], [`warning: "in/scan.dcm" couldn't be searched in full`]))
    scenarios.write_file("scan.dcm", gzipped("DOE") + ending)
    result = run_only(0, work => {
      work.save("out/a.png", gzipped("pixels"), mode: 0o600)
      work.save("out/b.png", gzipped("D") + gzipped("OE"), mode: 0o600)
      work.save("tmp/doe", gzipped("DOE")[..14], mode: 0o600)
      file_details.make_hard_link_in(work, "out/b.png", "out/c.png")
      io.open_to_write("run/private/converter.log").add(gzipped("DOE"))
    })

    expect result.stdout.lines()
      == [
        `released file   0600 "out/a.png": it's listed and has no marker, so it gets the policy's mode 0640`,
        `withheld file   0600 "out/b.png": it contains the marker "DOE"`,
        `withheld file   0600 "out/c.png" (hard link to "out/b.png"): it contains the marker "DOE"`,
        `withheld file   0600 "tmp/doe": it contains the marker "DOE"; it's damaged; its path has the marker "DOE"; it isn't in out/`,
      ]
        + warned
        + ["1 released, 0 repaired, 3 withheld"]
    expect scenarios.read_file_bytes("run/released/a.png") == gzipped("pixels")
  })
}

test "a disk that fails while a file is unpacked stops the release, and isn't taken for damage" {
  on_machine(() => {
    calls = each(0..=most_calls)
    result = run_only(0, work => {
      work.save("out/a.png", gzipped("pixels"), mode: 0o600)
      work.save("out/b.png", gzipped("DOE"), mode: 0o600)
      main_host().edit_disk(disk => { disk.failing_calls = [calls] })
    })

    has_failed = main_host().edit_disk(disk => replace(edit disk.failing_calls, []).is_empty())
    if calls == most_calls { expect not has_failed and result.exit_code == 1 }
    expect mode_on_machine("run/released/b.png") is none
    if result.exit_code != 4 {
      expect result.stdout.lines()[1..] == [
        `withheld file   0600 "out/b.png": it contains the marker "DOE"`,
        "1 released, 0 repaired, 1 withheld",
      ]
    }
  })
}

test "a link doesn't get round a narrow rule" {
  on_machine(() => {
    scenarios.write_file("policy.json", staff_policy)
    result = run_converter(0, work => {
      work.make_folders("out/staff", mode: 0o700)
      work.save("out/staff/c.png", "pixels", mode: 0o600)
      file_details.make_symlink_below(work, "out/staff/b.png", "../a.png")
      file_details.make_symlink_below(work, "out/d.png", "staff/c.png")
    })

    expect result.stdout.lines() == [
      `released file   0600 "out/a.png": it's listed and has no marker, so it gets the policy's mode 0644`,
      `released link   0777 "out/d.png": it leads to the released file "staff/c.png"`,
      `released folder 0700 "out/staff": it holds released results, so it gets the policy's mode 0755`,
      `withheld link   0777 "out/staff/b.png": its target's mode 0644 is broader than its own rules allow`,
      `released file   0600 "out/staff/c.png": it's listed and has no marker, so it gets the policy's mode 0600`,
      "4 released, 0 repaired, 1 withheld",
    ]
    expect result.exit_code == 1 and mode_on_machine("run/released/staff/b.png") is none
  })
}

test "a pattern that begins with out/ is refused" {
  on_machine(() => {
    scenarios.write_file("policy.json", staff_policy.replace("staff/**", "out/staff/**"))
    Exec.register("convert", Script {})
    result = scenarios.run_command(arguments)
    expect result.exit_code == 2 and result.stdout == ""
    expect result.stderr.contains(`invalid policy: the pattern "out/staff/**"`)
    expect mode_on_machine("run") is none
  })
}

test "a pattern that matches only folders, or nothing, is warned of" {
  on_machine(() => {
    scenarios.write_file(
      "policy.json",
      `
        {"markers": ["DOE"], "release": [
          {"pattern": "*.png", "mode": "0644"},
          {"pattern": "staff", "mode": "0600"},
          {"pattern": "./out/**", "mode": "0640"},
          {"pattern": "*.csv", "mode": "0600"},
          {"pattern": "staf/**", "mode": "0600"},
          {"pattern": "staff", "mode": "0400"}]}
        `,
    )
    result = run_only(0, work => {
      for folder in ["out/out", "out/staff"] { work.make_folders(folder, mode: 0o700) }
      for name in ["out/out/a.png", "out/staff/b.png"] { work.save(name, "pixels", mode: 0o600) }
      work.save("out/c.csv", "DOE", mode: 0o600)
    })

    expect result.stdout.lines() == [
      `withheld file   0600 "out/c.csv": it contains the marker "DOE"`,
      `released folder 0700 "out/out": it holds released results, so it gets the policy's mode 0700`,
      `released file   0600 "out/out/a.png": it's listed and has no marker, so it gets the policy's mode 0640`,
      `released folder 0700 "out/staff": it holds released results, so it gets the policy's mode 0700`,
      `released file   0600 "out/staff/b.png": it's listed and has no marker, so it gets the policy's mode 0644`,
      `warning: the pattern "staff" matches no result`,
      `warning: the pattern "staf/**" matches no result`,
      "4 released, 0 repaired, 1 withheld",
    ]
    expect result.exit_code == 1
  })
}

test "folders that were left open and an input that has gone are warned of" {
  on_machine(() => {
    scenarios.write_file("policy.json", staff_policy)
    result = run_converter(0, work => {
      work.remove("in/scan.dcm")
      for (name, mode) in [("", 0o777), ("out", 0o777), ("tmp", 0o750), ("home", 0o500)] {
        file_details.set_metadata(work, name, mode: mode)
      }
    })

    expect result.stdout.lines() == [
      `released file   0600 "out/a.png": it's listed and has no marker, so it gets the policy's mode 0644`,
      `warning: the converter left "." open to other users, with mode 0777`,
      `warning: the converter left "out" open to other users, with mode 0777`,
      `warning: the converter left "tmp" open to other users, with mode 0750`,
      `warning: the converter removed "in/scan.dcm"`,
      `warning: the pattern "staff/**" matches no result`,
      "1 released, 0 repaired, 0 withheld",
    ]
    expect result.exit_code == 0
  })
}

// Like `input_files`, these are in the order of their names.
const given_folders: List<Text> = [".", "home", "in", "in/series", "out", "tmp"]

type Fate = kept | removed | moved_to_out | moved_away | replaced_by_folder

fn Fate.befall(self, work: io.Folder, name: Str) {
  last = name.cut_last('/').1 else panic("it's in in/")
  match self {
    :kept => {}
    :removed => work.remove(name)
    :moved_to_out => work.rename(name, "out/{last}")
    :moved_away => work.rename_new(name, last, into: io.Folder.open_to_edit("."))
    :replaced_by_folder => {
      work.remove(name)
      work.make_folders(name, mode: 0o755)
    }
  }
}

test "whatever is done to what the converter was given, the warnings tell of just that" (
  left_modes: [Mode?; 6],
  fates: [Fate; 3],
) {
  var expected: List<Text> = [`printed the marker "DOE"`]
  for at, name in given_folders {
    if left_modes[at] is some(mode) and mode % 0o100 != 0 {
      expected.push("left \"{name}\" open to other users, with mode {Int(mode).to_radix(8, 4)}")
    }
  }

  for at, name in input_files {
    if fates[at] is :removed | :moved_to_out | :moved_away {
      expected.push("removed \"in/{name}\"")
    }
  }

  on_machine(() => {
    make_input_folder(input_files)
    result = run_converter(0, work => {
      io.open_to_write("run/private/converter.log").add("DOE")
      for at, name in input_files { fates[at].befall(work, "in/{name}") }
      for at, name in reverse given_folders {
        if left_modes[at] is some(mode) {
          file_details.set_metadata(work, name.trim_prefix("."), mode: mode)
        }
      }
    })

    expect result.stdout.lines().filter(line => line.starts_with("warning")).map(line => copy line)
      == expected.map(deed => "warning: the converter {deed}")
    expect result.exit_code
      == if fates.any(fate => fate is :moved_to_out | :replaced_by_folder) { 1 } else { 0 }
  })
}

test "once a link is taken out of the input, the same command works" {
  on_machine(() => {
    make_input_folder(input_files)
    main_host().run_function(() => file_details.make_symlink("a.dcm", "scan.dcm/link"))
    result = scenarios.run_command(arguments)
    expect result.exit_code == 2 and result.stdout == "" and result.stderr.contains("symbolic")
    expect mode_on_machine("run") is none

    main_host().run_function(() => io.remove("scan.dcm/link"))
    expect run_converter(0, _ => {}).exit_code == 0
  })
}

// Every name in the user's folder, with its inode and mode.
fn listing() -> List<Text> {
  main_host().run_function(() => {
    here = io.Folder.open_to_read(".")
    here.walk(enter: _ => true).map(entry => {
      found = file_details.metadata_in(here, entry.name) else panic("it was listed")
      "{entry.name} {found.inode} {found.mode}"
    })
  })
}

type Obstacle =
  | pipe_in_input
  | unreadable_input
  | full_disk
  | disk_without_modes
  | mask(Int)
  | empty_folder_there
  | earlier_run_there
  | file_there
  | link_there(target: Text)

fn Obstacle.put_in_place(self) {
  host = main_host()
  match self {
    :pipe_in_input => host.run_function(() => file_details.make_pipe("scan.dcm/pipe", 0o600))
    :unreadable_input => host.run_function(() => file_details.chmod("scan.dcm/z.dcm", 0))
    :full_disk => host.edit_disk(disk => { disk.free_bytes = 4 })
    :disk_without_modes => host.edit_disk(disk => { disk.fixed_mode = 0o777 })
    :mask(mask) => host.edit_disk(disk => { disk.default_umask = mask })
    :empty_folder_there => host.run_function(() => io.make_folders("run"))
    :earlier_run_there => scenarios.write_file("run/private/converter.log", "")
    :file_there => scenarios.write_file("run", "")
    :link_there(target) => host.run_function(() => {
      file_details.make_symlink_below(io.Folder.open_to_edit("."), "run", target)
    })
  }
}

test "whatever stops the setup, the user's folder is left as it was" {
  on_machine(() => {
    make_input_folder(input_files)
    obstacle: Obstacle = each(
      :pipe_in_input,
      :unreadable_input,
      :full_disk,
      :disk_without_modes,
      :mask(0o177),
      :mask(0o277),
      :mask(0o477),
      :mask(0o777),
      :empty_folder_there,
      :earlier_run_there,
      :file_there,
      :link_there("scan.dcm"),
      :link_there("missing"),
    )
    obstacle.put_in_place()
    before = listing()
    expect scenarios.run_command(arguments).exit_code == 2
    expect listing() == before
  })
}

// More than setting up takes, as the next test checks.
const most_setup_calls = 200

test "when any call to the disk fails in the setup, the user's folder is left as it was" {
  on_machine(() => {
    is_taken = each(false, true)
    if is_taken { Obstacle.empty_folder_there.put_in_place() }
    before = listing()
    calls = each(0..=most_setup_calls)
    main_host().edit_disk(disk => { disk.failing_calls = [calls] })
    Exec.register("convert", Script { code: 1 })
    result = scenarios.run_command(arguments)
    main_host().edit_disk(disk => { disk.failing_calls = [] })

    if calls == 0 or is_taken { expect result.exit_code == 2 }
    if calls == most_setup_calls and not is_taken { expect result.exit_code == 3 }
    expect (listing() == before) == (result.exit_code == 2)
  })
}

fn check_tree(tree: Tree, rules: Rules) {
  on_machine(() => {
    scenarios.write_file("policy.json", rules.policy_text())
    result = run_only(0, work => tree.plant(work))
    expect result.stderr == ""

    report = tree.expected_report()
    expect result.stdout.lines().map(tree_model.abridge) == report
    expect result.exit_code == if report.any(line => line.starts_with("withheld")) { 1 } else { 0 }

    // A released file may be unreadable to its owner.
    main_host().edit_disk(disk => { disk.ignores_modes = true })
    main_host().run_function(() => {
      expect tree_model.read_release() == tree.expected_release()
      expect tree.is_outside_unchanged()
    })
  })
}

test "whatever tree is left, the release and the report are the model's" (
  rules: Rules,
  entries: List<Entry>,
  folder_modes: List<(Place, LeftMode)>,
) {
  check_tree(Tree.new(rules, entries, folder_modes), rules)
}

// Few of those trees have a link to copy, so here every entry is followed by a link to it.
test "whatever the links lead to, their copies are the model's" (
  drawn: Rules,
  linked: List<(Entry, Place, Name)>,
) {
  rules = Rules { ..drawn, links: :copied }
  entries = linked.flat_map(((target, place, name)) => {
    [target, Entry { place, name, thing: :link(0) }].map(entry => copy entry)
  })

  check_tree(Tree.new(rules, entries, []), rules)
}

// Here each link's target is spelled in some way, and links may be kept.
test "however the links are spelled, what becomes of them is the model's" (
  rules: Rules,
  linked: List<(Entry, Place, Name, Spelling)>,
) {
  entries = linked.flat_map(((target, place, name, spelling)) => {
    [target, Entry { place, name, thing: :spelled_link(0, spelling) }].map(entry => copy entry)
  })

  check_tree(Tree.new(rules, entries, []), rules)
}

// More than inspecting and releasing those files takes, as the next test checks.
const most_calls = 150

test "when any call to the disk fails after the run, the release is whole or is said to be absent" {
  on_machine(() => {
    calls = each(0..=most_calls)
    result = run_converter(0, work => {
      work.save("out/marked.png", "DOE", mode: 0o600)
      file_details.make_symlink_below(work, "out/link.png", "a.png")
      main_host().edit_disk(disk => { disk.failing_calls = [calls] })
    })

    has_failed = main_host().edit_disk(disk => replace(edit disk.failing_calls, []).is_empty())
    if calls == 0 { expect result.exit_code == 4 }
    if calls == most_calls { expect not has_failed and result.exit_code == 1 }

    if mode_on_machine("run/released") is none {
      expect result.exit_code == 4
      return
    }

    expect result.exit_code == 1
      or (result.exit_code == 4 and result.stderr.contains("the release may not have been saved"))
    expect result.stdout.ends_with("2 released, 0 repaired, 1 withheld\n")
    expect main_host().run_function(() => tree_model.read_release()) == Map.of_pairs([
      ("out", "folder 0700"),
      ("out/a.png", "file 0640 with 1 names: pixels"),
      ("out/link.png", "link to out/a.png"),
    ])
  })
}
