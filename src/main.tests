// Runs the real main on a simulated machine.
import exec { Exec, Script }
import file_details
import server/scenarios { main_host, start_command }
import ./packing { gzipped }
import ./tree_model { Entry, LeftMode, Name, Place, Rules, Spelling, Tree }
import ./runs/machine {
  arguments, mode_on_machine, on_machine, run_converter, run_only, staff_policy,
}

with scenarios

test "a tidy converter's result is released and explained" {
  on_machine(() => {
    result = run_converter(0, _ => {})
    expect result.exit_code == 0 and result.stderr == ""
    expect result.stdout.lines() == [
      `released file   0600 "out/a.png": it's listed and has no marker, so it gets the policy's mode 0640`,
      "1 released, 0 repaired, 0 withheld",
    ]
    expect mode_on_machine("run/released/a.png") == 0o640
    expect mode_on_machine("run") == 0o755 and mode_on_machine("run/private") == 0o700
  })
}

test "an input that's overwritten is withheld, even with its size and time kept" {
  on_machine(() => {
    result = run_converter(0, work => {
      input = work.open_to_write("in/scan.dcm")
      before = file_details.metadata_of(input)
      input.write_at(0, "N")
      file_details.set_metadata(input, modified: before.modified, accessed: before.accessed)
    })

    expect result.exit_code == 1
    expect result.stdout.lines()[0]
      == `withheld file   0600 "in/scan.dcm": it contains the marker "DOE"; it isn't in out/`
  })
}

test "nothing is released if the report's reader has gone" {
  on_machine(() => {
    Exec.register("convert", Script { steps: [:sleep(1s)] })
    process = start_command(arguments)
    process.close_output()
    expect process.wait_for_exit(1m) == 4
    expect process.stderr().contains("nothing was released: the report couldn't be written")
    expect mode_on_machine("run/released") is none
  })
}

test "a disk that fails while a file is unpacked stops the release, and isn't taken for damage" {
  on_machine(() => {
    calls = each(0..=most_calls)
    result = run_only(0, work => {
      work.save("out/a.png", gzipped("pixels"), mode: 0o600)
      work.save("out/b.png", gzipped("DOE"), mode: 0o600)
      main_host().edit_disk(disk => { disk.failing_calls = [calls] })
    })

    has_failed = main_host().edit_disk(disk => replace(edit disk.failing_calls, []).is_empty())
    if calls == most_calls { expect not has_failed and result.exit_code == 1 }
    expect mode_on_machine("run/released/b.png") is none
    if result.exit_code != 4 {
      expect result.stdout.lines()[1..] == [
        `withheld file   0600 "out/b.png": it contains the marker "DOE"`,
        "1 released, 0 repaired, 1 withheld",
      ]
    }
  })
}

test "a link doesn't get round a narrow rule" {
  on_machine(() => {
    scenarios.write_file("policy.json", staff_policy)
    result = run_converter(0, work => {
      work.make_folders("out/staff", mode: 0o700)
      work.save("out/staff/c.png", "pixels", mode: 0o600)
      file_details.make_symlink_below(work, "out/staff/b.png", "../a.png")
      file_details.make_symlink_below(work, "out/d.png", "staff/c.png")
    })

    expect result.stdout.lines() == [
      `released file   0600 "out/a.png": it's listed and has no marker, so it gets the policy's mode 0644`,
      `released link   0777 "out/d.png": it leads to the released file "staff/c.png"`,
      `released folder 0700 "out/staff": it holds released results, so it gets the policy's mode 0755`,
      `withheld link   0777 "out/staff/b.png": its target's mode 0644 is broader than its own rules allow`,
      `released file   0600 "out/staff/c.png": it's listed and has no marker, so it gets the policy's mode 0600`,
      "4 released, 0 repaired, 1 withheld",
    ]
    expect result.exit_code == 1 and mode_on_machine("run/released/staff/b.png") is none
  })
}

fn check_tree(tree: Tree, rules: Rules) {
  on_machine(() => {
    scenarios.write_file("policy.json", rules.policy_text())
    result = run_only(0, work => tree.plant(work))
    expect result.stderr == ""

    report = tree.expected_report()
    expect result.stdout.lines().map(tree_model.abridge) == report
    expect result.exit_code == if report.any(line => line.starts_with("withheld")) { 1 } else { 0 }

    // A released file may be unreadable to its owner.
    main_host().edit_disk(disk => { disk.ignores_modes = true })
    main_host().run_function(() => {
      expect tree_model.read_release() == tree.expected_release()
      expect tree.is_outside_unchanged()
    })
  })
}

test "whatever tree is left, the release and the report are the model's" (
  rules: Rules,
  entries: List<Entry>,
  folder_modes: List<(Place, LeftMode)>,
) {
  check_tree(Tree.new(rules, entries, folder_modes), rules)
}

// Few of those trees have a link to copy, so here every entry is followed by a link to it.
test "whatever the links lead to, their copies are the model's" (
  drawn: Rules,
  linked: List<(Entry, Place, Name)>,
) {
  rules = Rules { ..drawn, links: :copied }
  entries = linked.flat_map(((target, place, name)) => {
    [target, Entry { place, name, thing: :link(0) }].map(entry => copy entry)
  })

  check_tree(Tree.new(rules, entries, []), rules)
}

// Here each link's target is spelled in some way, and links may be kept.
test "however the links are spelled, what becomes of them is the model's" (
  rules: Rules,
  linked: List<(Entry, Place, Name, Spelling)>,
) {
  entries = linked.flat_map(((target, place, name, spelling)) => {
    [target, Entry { place, name, thing: :spelled_link(0, spelling) }].map(entry => copy entry)
  })

  check_tree(Tree.new(rules, entries, []), rules)
}

// More than inspecting and releasing those files takes, as the next test checks.
const most_calls = 150

test "when any call to the disk fails after the run, the release is whole or is said to be absent" {
  on_machine(() => {
    calls = each(0..=most_calls)
    result = run_converter(0, work => {
      work.save("out/marked.png", "DOE", mode: 0o600)
      file_details.make_symlink_below(work, "out/link.png", "a.png")
      main_host().edit_disk(disk => { disk.failing_calls = [calls] })
    })

    has_failed = main_host().edit_disk(disk => replace(edit disk.failing_calls, []).is_empty())
    if calls == 0 { expect result.exit_code == 4 }
    if calls == most_calls { expect not has_failed and result.exit_code == 1 }

    if mode_on_machine("run/released") is none {
      expect result.exit_code == 4
      return
    }

    expect result.exit_code == 1
      or (result.exit_code == 4 and result.stderr.contains("the release may not have been saved"))
    expect result.stdout.ends_with("2 released, 0 repaired, 1 withheld\n")
    expect main_host().run_function(() => tree_model.read_release()) == Map.of_pairs([
      ("out", "folder 0700"),
      ("out/a.png", "file 0640 with 1 names: pixels"),
      ("out/link.png", "link to out/a.png"),
    ])
  })
}
