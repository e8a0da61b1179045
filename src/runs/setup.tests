// Runs that can't be set up, and so never start the converter.
import exec { Exec, Script }
import file_details
import io
import server/scenarios { main_host }
import ./machine {
  arguments, input_files, make_input_folder, mode_on_machine, on_machine, run_converter,
  staff_policy,
}

with scenarios

test "a pattern that begins with out/ is refused" {
  on_machine(() => {
    scenarios.write_file("policy.json", staff_policy.replace("staff/**", "out/staff/**"))
    Exec.register("convert", Script {})
    result = scenarios.run_command(arguments)
    expect result.exit_code == 2 and result.stdout == ""
    expect result.stderr.contains(`invalid policy: the pattern "out/staff/**"`)
    expect mode_on_machine("run") is none
  })
}

test "once a link is taken out of the input, the same command works" {
  on_machine(() => {
    make_input_folder(input_files)
    main_host().run_function(() => file_details.make_symlink("a.dcm", "scan.dcm/link"))
    result = scenarios.run_command(arguments)
    expect result.exit_code == 2 and result.stdout == "" and result.stderr.contains("symbolic")
    expect mode_on_machine("run") is none

    main_host().run_function(() => io.remove("scan.dcm/link"))
    expect run_converter(0, _ => {}).exit_code == 0
  })
}

// Every name in the user's folder, with its inode and mode.
fn listing() -> List<Text> {
  main_host().run_function(() => {
    here = io.Folder.open_to_read(".")
    here.walk(enter: _ => true).map(entry => {
      found = file_details.metadata_in(here, entry.name) else panic("it was listed")
      "{entry.name} {found.inode} {found.mode}"
    })
  })
}

type Obstacle =
  | pipe_in_input
  | unreadable_input
  | full_disk
  | disk_without_modes
  | mask(Int)
  | empty_folder_there
  | earlier_run_there
  | file_there
  | link_there(target: Text)

fn Obstacle.put_in_place(self) {
  host = main_host()
  match self {
    :pipe_in_input => host.run_function(() => file_details.make_pipe("scan.dcm/pipe", 0o600))
    :unreadable_input => host.run_function(() => file_details.chmod("scan.dcm/z.dcm", 0))
    :full_disk => host.edit_disk(disk => { disk.free_bytes = 4 })
    :disk_without_modes => host.edit_disk(disk => { disk.fixed_mode = 0o777 })
    :mask(mask) => host.edit_disk(disk => { disk.default_umask = mask })
    :empty_folder_there => host.run_function(() => io.make_folders("run"))
    :earlier_run_there => scenarios.write_file("run/private/converter.log", "")
    :file_there => scenarios.write_file("run", "")
    :link_there(target) => host.run_function(() => {
      file_details.make_symlink_below(io.Folder.open_to_edit("."), "run", target)
    })
  }
}

test "whatever stops the setup, the user's folder is left as it was" {
  on_machine(() => {
    make_input_folder(input_files)
    obstacle: Obstacle = each(
      :pipe_in_input,
      :unreadable_input,
      :full_disk,
      :disk_without_modes,
      :mask(0o177),
      :mask(0o277),
      :mask(0o477),
      :mask(0o777),
      :empty_folder_there,
      :earlier_run_there,
      :file_there,
      :link_there("scan.dcm"),
      :link_there("missing"),
    )
    obstacle.put_in_place()
    before = listing()
    expect scenarios.run_command(arguments).exit_code == 2
    expect listing() == before
  })
}

// More than setting up takes, as the next test checks.
const most_setup_calls = 200

test "when any call to the disk fails in the setup, the user's folder is left as it was" {
  on_machine(() => {
    is_taken = each(false, true)
    if is_taken { Obstacle.empty_folder_there.put_in_place() }
    before = listing()
    calls = each(0..=most_setup_calls)
    main_host().edit_disk(disk => { disk.failing_calls = [calls] })
    Exec.register("convert", Script { code: 1 })
    result = scenarios.run_command(arguments)
    main_host().edit_disk(disk => { disk.failing_calls = [] })

    if calls == 0 or is_taken { expect result.exit_code == 2 }
    if calls == most_setup_calls and not is_taken { expect result.exit_code == 3 }
    expect (listing() == before) == (result.exit_code == 2)
  })
}
