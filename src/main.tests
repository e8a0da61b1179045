// Ordinary runs of the real main on a simulated machine. runs/ has the rest, by subject.
import file_details
import server/scenarios
import ./runs/machine { mode_on_machine, on_machine, run_converter, staff_policy }

with scenarios

test "a tidy converter's result is released and explained" {
  on_machine(() => {
    result = run_converter(0, _ => {})
    expect result.exit_code == 0 and result.stderr == ""
    expect result.stdout.lines() == [
      `released file   0600 "out/a.png": it's listed and has no marker, so it gets the policy's mode 0640`,
      "1 released, 0 repaired, 0 withheld",
    ]
    expect mode_on_machine("run/released/a.png") == 0o640
    expect mode_on_machine("run") == 0o755 and mode_on_machine("run/private") == 0o700
  })
}

test "an input that's overwritten is withheld, even with its size and time kept" {
  on_machine(() => {
    result = run_converter(0, work => {
      input = work.open_to_write("in/scan.dcm")
      before = file_details.metadata_of(input)
      input.write_at(0, "N")
      file_details.set_metadata(input, modified: before.modified, accessed: before.accessed)
    })

    expect result.exit_code == 1
    expect result.stdout.lines()[0]
      == `withheld file   0600 "in/scan.dcm": it contains the marker "DOE"; it isn't in out/`
  })
}

test "a link doesn't get round a narrow rule" {
  on_machine(() => {
    scenarios.write_file("policy.json", staff_policy)
    result = run_converter(0, work => {
      work.make_folders("out/staff", mode: 0o700)
      work.save("out/staff/c.png", "pixels", mode: 0o600)
      file_details.make_symlink_below(work, "out/staff/b.png", "../a.png")
      file_details.make_symlink_below(work, "out/d.png", "staff/c.png")
    })

    expect result.stdout.lines() == [
      `released file   0600 "out/a.png": it's listed and has no marker, so it gets the policy's mode 0644`,
      `released link   0777 "out/d.png": it leads to the released file "staff/c.png"`,
      `released folder 0700 "out/staff": it holds released results, so it gets the policy's mode 0755`,
      `withheld link   0777 "out/staff/b.png": its target's mode 0644 is broader than its own rules allow`,
      `released file   0600 "out/staff/c.png": it's listed and has no marker, so it gets the policy's mode 0600`,
      "4 released, 0 repaired, 1 withheld",
    ]
    expect result.exit_code == 1 and mode_on_machine("run/released/staff/b.png") is none
  })
}
