// Runs the real main on a simulated machine.
import exec { Exec, Script }
import file_details
import system
import server/scenarios { main_host, start_command }
import ./modes { Mode }
import ./packing { gzipped, zeros }
import ./tree_model { Entry, LeftMode, Name, Place, Rules, Spelling, Tree }
import ./runs/machine {
  arguments, input_files, make_input_folder, mode_on_machine, on_machine, policy_text,
  run_converter, run_only, staff_policy,
}

with scenarios

test "a tidy converter's result is released and explained" {
  on_machine(() => {
    result = run_converter(0, _ => {})
    expect result.exit_code == 0 and result.stderr == ""
    expect result.stdout.lines() == [
      `released file   0600 "out/a.png": it's listed and has no marker, so it gets the policy's mode 0640`,
      "1 released, 0 repaired, 0 withheld",
    ]
    expect mode_on_machine("run/released/a.png") == 0o640
    expect mode_on_machine("run") == 0o755 and mode_on_machine("run/private") == 0o700
  })
}

test "an input that's overwritten is withheld, even with its size and time kept" {
  on_machine(() => {
    result = run_converter(0, work => {
      input = work.open_to_write("in/scan.dcm")
      before = file_details.metadata_of(input)
      input.write_at(0, "N")
      file_details.set_metadata(input, modified: before.modified, accessed: before.accessed)
    })

    expect result.exit_code == 1
    expect result.stdout.lines()[0]
      == `withheld file   0600 "in/scan.dcm": it contains the marker "DOE"; it isn't in out/`
  })
}

test "nothing is released if the report's reader has gone" {
  on_machine(() => {
    Exec.register("convert", Script { steps: [:sleep(1s)] })
    process = start_command(arguments)
    process.close_output()
    expect process.wait_for_exit(1m) == 4
    expect process.stderr().contains("nothing was released: the report couldn't be written")
    expect mode_on_machine("run/released") is none
  })
}

test "a marker in Latin-1, in UTF-32 or in capitals withholds a result" {
  on_machine(() => {
    scenarios.write_file("scan.dcm", "DOE^JANE Müller pixels\n")
    scenarios.write_file(
      "policy.json",
      `{"markers": ["DOE^JANE", "Müller"], "release": [{"pattern": "*.png", "mode": "0644"}]}`,
    )
    capitals = concat(["M", [0xdc], "LLER"])
    result = run_only(0, work => {
      work.save("out/a.png", concat(["M", [0xfc], "ller"]), mode: 0o600)
      work.save("out/b.png", concat(["MÜLLER ", capitals]), mode: 0o600)
      work.save(
        "out/c.png",
        "\0\0\0d\0\0\0o\0\0\0e\0\0\0^\0\0\0j\0\0\0a\0\0\0n\0\0\0e",
        mode: 0o600,
      )
      work.save("out/d.png", "Muller", mode: 0o600)
      work.save("out/{system.decode_file_name(capitals)}.png", "x", mode: 0o600)
    })

    expect result.stdout.lines() == [
      `withheld file   0600 "out/M\x{dc}LLER.png": its path has the marker "Müller"`,
      `withheld file   0600 "out/a.png": it contains the marker "Müller"`,
      `withheld file   0600 "out/b.png": it contains the marker "Müller"`,
      `withheld file   0600 "out/c.png": it contains the marker "DOE^JANE"`,
      `released file   0600 "out/d.png": it's listed and has no marker, so it gets the policy's mode 0644`,
      "1 released, 0 repaired, 4 withheld",
    ]
    expect result.exit_code == 1
  })
}

test "a marker in small letters is noticed in the input, and in Latin-1 in the log" {
  on_machine(() => {
    scenarios.write_file("scan.dcm", "müller pixels\n")
    scenarios.write_file("policy.json", policy_text.replace("DOE", "MÜLLER"))
    result = run_converter(0, _ => {
      io.open_to_write("run/private/converter.log").add(concat(["reading m", [0xfc], "ller\n"]))
    })

    expect result.stdout.lines() == [
      `released file   0600 "out/a.png": it's listed and has no marker, so it gets the policy's mode 0640`,
      `warning: the converter printed the marker "MÜLLER"`,
      "1 released, 0 repaired, 0 withheld",
    ]
    expect result.exit_code == 0
  })
}

test "a marker in JSON's escapes withholds a result" {
  on_machine(() => {
    scenarios.write_file("scan.dcm", `MÜLLER^ZOË 𠮷田 ID7\ID8 pixels`)
    scenarios.write_file(
      "policy.json",
      `{"markers": ["MÜLLER^ZOË", "𠮷田", "ID7\\ID8"], "release": [{"pattern": "*", "mode": "0640"}]}`,
    )
    patient = `{"PatientName": "M\u00dcLLER^ZO\u00cb"}`
    result = run_only(0, work => {
      work.save("out/a.json", patient, mode: 0o600)
      work.save("out/b.json", `["M\u00FCller^Zo\u00EB"]`, mode: 0o600)
      work.save("out/c.json.gz", gzipped(patient), mode: 0o600)
      work.save("out/d.json", `"\ud842\udfb7\u7530"`, mode: 0o600)
      work.save("out/e.json", `"ID7\\ID8"`, mode: 0o600)
      work.save("out/f.json", `["M\u00d6LLER^ZO\u00cb", "\ud842\udfb8\u7530"]`, mode: 0o600)
      work.save(`out/M\u00dcLLER^ZO\u00cb.json`, "x", mode: 0o600)
    })

    expect result.stdout.lines() == [
      `withheld file   0600 "out/M\\u00dcLLER^ZO\\u00cb.json": its path has the marker "MÜLLER^ZOË"`,
      `withheld file   0600 "out/a.json": it contains the marker "MÜLLER^ZOË"`,
      `withheld file   0600 "out/b.json": it contains the marker "MÜLLER^ZOË"`,
      `withheld file   0600 "out/c.json.gz": it contains the marker "MÜLLER^ZOË"`,
      `withheld file   0600 "out/d.json": it contains the marker "𠮷田"`,
      `withheld file   0600 "out/e.json": it contains the marker "ID7\\ID8"`,
      `released file   0600 "out/f.json": it's listed and has no marker, so it gets the policy's mode 0640`,
      "1 released, 0 repaired, 6 withheld",
    ]
    expect result.exit_code == 1
  })
}

test "a marker in JSON's escapes is noticed in the input and in the log" {
  on_machine(() => {
    patient = `{"PatientName": "M\u00dcLLER"}`
    scenarios.write_file("scan.dcm", patient)
    scenarios.write_file("policy.json", policy_text.replace("DOE", "müller"))
    result = run_converter(0, _ => io.open_to_write("run/private/converter.log").add(patient))
    expect result.stdout.lines()[1..] == [
      `warning: the converter printed the marker "müller"`,
      "1 released, 0 repaired, 0 withheld",
    ]
    expect result.exit_code == 0
  })
}

test "compressed files are searched wherever they are, and so is a compressed input" {
  on_machine(() => {
    (ending, warned): (List<u8>, List<Str>) =
      each((zeros(1), []), ([1], [`warning: "in/scan.dcm" couldn't be searched in full`]))
    scenarios.write_file("scan.dcm", gzipped("DOE") + ending)
    result = run_only(0, work => {
      work.save("out/a.png", gzipped("pixels"), mode: 0o600)
      work.save("out/b.png", gzipped("D") + gzipped("OE"), mode: 0o600)
      work.save("tmp/doe", gzipped("DOE")[..14], mode: 0o600)
      file_details.make_hard_link_in(work, "out/b.png", "out/c.png")
      io.open_to_write("run/private/converter.log").add(gzipped("DOE"))
    })

    expect result.stdout.lines()
      == [
        `released file   0600 "out/a.png": it's listed and has no marker, so it gets the policy's mode 0640`,
        `withheld file   0600 "out/b.png": it contains the marker "DOE"`,
        `withheld file   0600 "out/c.png" (hard link to "out/b.png"): it contains the marker "DOE"`,
        `withheld file   0600 "tmp/doe": it contains the marker "DOE"; it's damaged; its path has the marker "DOE"; it isn't in out/`,
      ]
        + warned
        + ["1 released, 0 repaired, 3 withheld"]
    expect scenarios.read_file_bytes("run/released/a.png") == gzipped("pixels")
  })
}

test "a disk that fails while a file is unpacked stops the release, and isn't taken for damage" {
  on_machine(() => {
    calls = each(0..=most_calls)
    result = run_only(0, work => {
      work.save("out/a.png", gzipped("pixels"), mode: 0o600)
      work.save("out/b.png", gzipped("DOE"), mode: 0o600)
      main_host().edit_disk(disk => { disk.failing_calls = [calls] })
    })

    has_failed = main_host().edit_disk(disk => replace(edit disk.failing_calls, []).is_empty())
    if calls == most_calls { expect not has_failed and result.exit_code == 1 }
    expect mode_on_machine("run/released/b.png") is none
    if result.exit_code != 4 {
      expect result.stdout.lines()[1..] == [
        `withheld file   0600 "out/b.png": it contains the marker "DOE"`,
        "1 released, 0 repaired, 1 withheld",
      ]
    }
  })
}

test "a link doesn't get round a narrow rule" {
  on_machine(() => {
    scenarios.write_file("policy.json", staff_policy)
    result = run_converter(0, work => {
      work.make_folders("out/staff", mode: 0o700)
      work.save("out/staff/c.png", "pixels", mode: 0o600)
      file_details.make_symlink_below(work, "out/staff/b.png", "../a.png")
      file_details.make_symlink_below(work, "out/d.png", "staff/c.png")
    })

    expect result.stdout.lines() == [
      `released file   0600 "out/a.png": it's listed and has no marker, so it gets the policy's mode 0644`,
      `released link   0777 "out/d.png": it leads to the released file "staff/c.png"`,
      `released folder 0700 "out/staff": it holds released results, so it gets the policy's mode 0755`,
      `withheld link   0777 "out/staff/b.png": its target's mode 0644 is broader than its own rules allow`,
      `released file   0600 "out/staff/c.png": it's listed and has no marker, so it gets the policy's mode 0600`,
      "4 released, 0 repaired, 1 withheld",
    ]
    expect result.exit_code == 1 and mode_on_machine("run/released/staff/b.png") is none
  })
}

test "a pattern that matches only folders, or nothing, is warned of" {
  on_machine(() => {
    scenarios.write_file(
      "policy.json",
      `
        {"markers": ["DOE"], "release": [
          {"pattern": "*.png", "mode": "0644"},
          {"pattern": "staff", "mode": "0600"},
          {"pattern": "./out/**", "mode": "0640"},
          {"pattern": "*.csv", "mode": "0600"},
          {"pattern": "staf/**", "mode": "0600"},
          {"pattern": "staff", "mode": "0400"}]}
        `,
    )
    result = run_only(0, work => {
      for folder in ["out/out", "out/staff"] { work.make_folders(folder, mode: 0o700) }
      for name in ["out/out/a.png", "out/staff/b.png"] { work.save(name, "pixels", mode: 0o600) }
      work.save("out/c.csv", "DOE", mode: 0o600)
    })

    expect result.stdout.lines() == [
      `withheld file   0600 "out/c.csv": it contains the marker "DOE"`,
      `released folder 0700 "out/out": it holds released results, so it gets the policy's mode 0700`,
      `released file   0600 "out/out/a.png": it's listed and has no marker, so it gets the policy's mode 0640`,
      `released folder 0700 "out/staff": it holds released results, so it gets the policy's mode 0700`,
      `released file   0600 "out/staff/b.png": it's listed and has no marker, so it gets the policy's mode 0644`,
      `warning: the pattern "staff" matches no result`,
      `warning: the pattern "staf/**" matches no result`,
      "4 released, 0 repaired, 1 withheld",
    ]
    expect result.exit_code == 1
  })
}

test "folders that were left open and an input that has gone are warned of" {
  on_machine(() => {
    scenarios.write_file("policy.json", staff_policy)
    result = run_converter(0, work => {
      work.remove("in/scan.dcm")
      for (name, mode) in [("", 0o777), ("out", 0o777), ("tmp", 0o750), ("home", 0o500)] {
        file_details.set_metadata(work, name, mode: mode)
      }
    })

    expect result.stdout.lines() == [
      `released file   0600 "out/a.png": it's listed and has no marker, so it gets the policy's mode 0644`,
      `warning: the converter left "." open to other users, with mode 0777`,
      `warning: the converter left "out" open to other users, with mode 0777`,
      `warning: the converter left "tmp" open to other users, with mode 0750`,
      `warning: the converter removed "in/scan.dcm"`,
      `warning: the pattern "staff/**" matches no result`,
      "1 released, 0 repaired, 0 withheld",
    ]
    expect result.exit_code == 0
  })
}

// Like `input_files`, these are in the order of their names.
const given_folders: List<Text> = [".", "home", "in", "in/series", "out", "tmp"]

type Fate = kept | removed | moved_to_out | moved_away | replaced_by_folder

fn Fate.befall(self, work: io.Folder, name: Str) {
  last = name.cut_last('/').1 else panic("it's in in/")
  match self {
    :kept => {}
    :removed => work.remove(name)
    :moved_to_out => work.rename(name, "out/{last}")
    :moved_away => work.rename_new(name, last, into: io.Folder.open_to_edit("."))
    :replaced_by_folder => {
      work.remove(name)
      work.make_folders(name, mode: 0o755)
    }
  }
}

test "whatever is done to what the converter was given, the warnings tell of just that" (
  left_modes: [Mode?; 6],
  fates: [Fate; 3],
) {
  var expected: List<Text> = [`printed the marker "DOE"`]
  for at, name in given_folders {
    if left_modes[at] is some(mode) and mode % 0o100 != 0 {
      expected.push("left \"{name}\" open to other users, with mode {Int(mode).to_radix(8, 4)}")
    }
  }

  for at, name in input_files {
    if fates[at] is :removed | :moved_to_out | :moved_away {
      expected.push("removed \"in/{name}\"")
    }
  }

  on_machine(() => {
    make_input_folder(input_files)
    result = run_converter(0, work => {
      io.open_to_write("run/private/converter.log").add("DOE")
      for at, name in input_files { fates[at].befall(work, "in/{name}") }
      for at, name in reverse given_folders {
        if left_modes[at] is some(mode) {
          file_details.set_metadata(work, name.trim_prefix("."), mode: mode)
        }
      }
    })

    expect result.stdout.lines().filter(line => line.starts_with("warning")).map(line => copy line)
      == expected.map(deed => "warning: the converter {deed}")
    expect result.exit_code
      == if fates.any(fate => fate is :moved_to_out | :replaced_by_folder) { 1 } else { 0 }
  })
}

fn check_tree(tree: Tree, rules: Rules) {
  on_machine(() => {
    scenarios.write_file("policy.json", rules.policy_text())
    result = run_only(0, work => tree.plant(work))
    expect result.stderr == ""

    report = tree.expected_report()
    expect result.stdout.lines().map(tree_model.abridge) == report
    expect result.exit_code == if report.any(line => line.starts_with("withheld")) { 1 } else { 0 }

    // A released file may be unreadable to its owner.
    main_host().edit_disk(disk => { disk.ignores_modes = true })
    main_host().run_function(() => {
      expect tree_model.read_release() == tree.expected_release()
      expect tree.is_outside_unchanged()
    })
  })
}

test "whatever tree is left, the release and the report are the model's" (
  rules: Rules,
  entries: List<Entry>,
  folder_modes: List<(Place, LeftMode)>,
) {
  check_tree(Tree.new(rules, entries, folder_modes), rules)
}

// Few of those trees have a link to copy, so here every entry is followed by a link to it.
test "whatever the links lead to, their copies are the model's" (
  drawn: Rules,
  linked: List<(Entry, Place, Name)>,
) {
  rules = Rules { ..drawn, links: :copied }
  entries = linked.flat_map(((target, place, name)) => {
    [target, Entry { place, name, thing: :link(0) }].map(entry => copy entry)
  })

  check_tree(Tree.new(rules, entries, []), rules)
}

// Here each link's target is spelled in some way, and links may be kept.
test "however the links are spelled, what becomes of them is the model's" (
  rules: Rules,
  linked: List<(Entry, Place, Name, Spelling)>,
) {
  entries = linked.flat_map(((target, place, name, spelling)) => {
    [target, Entry { place, name, thing: :spelled_link(0, spelling) }].map(entry => copy entry)
  })

  check_tree(Tree.new(rules, entries, []), rules)
}

// More than inspecting and releasing those files takes, as the next test checks.
const most_calls = 150

test "when any call to the disk fails after the run, the release is whole or is said to be absent" {
  on_machine(() => {
    calls = each(0..=most_calls)
    result = run_converter(0, work => {
      work.save("out/marked.png", "DOE", mode: 0o600)
      file_details.make_symlink_below(work, "out/link.png", "a.png")
      main_host().edit_disk(disk => { disk.failing_calls = [calls] })
    })

    has_failed = main_host().edit_disk(disk => replace(edit disk.failing_calls, []).is_empty())
    if calls == 0 { expect result.exit_code == 4 }
    if calls == most_calls { expect not has_failed and result.exit_code == 1 }

    if mode_on_machine("run/released") is none {
      expect result.exit_code == 4
      return
    }

    expect result.exit_code == 1
      or (result.exit_code == 4 and result.stderr.contains("the release may not have been saved"))
    expect result.stdout.ends_with("2 released, 0 repaired, 1 withheld\n")
    expect main_host().run_function(() => tree_model.read_release()) == Map.of_pairs([
      ("out", "folder 0700"),
      ("out/a.png", "file 0640 with 1 names: pixels"),
      ("out/link.png", "link to out/a.png"),
    ])
  })
}
