// Runs in which the disk or the standard output fails after the converter has finished.
import exec { Exec, Script }
import file_details
import server/scenarios { main_host, start_command }
import ../packing { gzipped }
import ../tree_model
import ./machine { arguments, mode_on_machine, on_machine, run_converter, run_only }

with scenarios

// More than inspecting and releasing the files below takes, as each test that uses it checks.
const most_calls = 150

test "when any call to the disk fails after the run, the release is whole or is said to be absent" {
  on_machine(() => {
    calls = each(0..=most_calls)
    result = run_converter(0, work => {
      work.save("out/marked.png", "DOE", mode: 0o600)
      file_details.make_symlink_below(work, "out/link.png", "a.png")
      main_host().edit_disk(disk => { disk.failing_calls = [calls] })
    })

    has_failed = main_host().edit_disk(disk => replace(edit disk.failing_calls, []).is_empty())
    if calls == 0 { expect result.exit_code == 4 }
    if calls == most_calls { expect not has_failed and result.exit_code == 1 }

    if mode_on_machine("run/released") is none {
      expect result.exit_code == 4
      return
    }

    expect result.exit_code == 1
      or (result.exit_code == 4 and result.stderr.contains("the release may not have been saved"))
    expect result.stdout.ends_with("2 released, 0 repaired, 1 withheld\n")
    expect main_host().run_function(() => tree_model.read_release()) == Map.of_pairs([
      ("out", "folder 0700"),
      ("out/a.png", "file 0640 with 1 names: pixels"),
      ("out/link.png", "link to out/a.png"),
    ])
  })
}

test "a disk that fails while a file is unpacked stops the release, and isn't taken for damage" {
  on_machine(() => {
    calls = each(0..=most_calls)
    result = run_only(0, work => {
      work.save("out/a.png", gzipped("pixels"), mode: 0o600)
      work.save("out/b.png", gzipped("DOE"), mode: 0o600)
      main_host().edit_disk(disk => { disk.failing_calls = [calls] })
    })

    has_failed = main_host().edit_disk(disk => replace(edit disk.failing_calls, []).is_empty())
    if calls == most_calls { expect not has_failed and result.exit_code == 1 }
    expect mode_on_machine("run/released/b.png") is none
    if result.exit_code != 4 {
      expect result.stdout.lines()[1..] == [
        `withheld file   0600 "out/b.png": it contains the marker "DOE"`,
        "1 released, 0 repaired, 1 withheld",
      ]
    }
  })
}

test "nothing is released if the report's reader has gone" {
  on_machine(() => {
    Exec.register("convert", Script { steps: [:sleep(1s)] })
    process = start_command(arguments)
    process.close_output()
    expect process.wait_for_exit(1m) == 4
    expect process.stderr().contains("nothing was released: the report couldn't be written")
    expect mode_on_machine("run/released") is none
  })
}
