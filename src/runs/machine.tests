// Runs the real main on a simulated machine, for the tests in this folder and in main.tests.
import exec { Exec, Script }
import io
import server/scenarios { CommandResult, main_host, start_command }
import ../helpers { mode_of }
import ../main

with scenarios

pub const policy_text = `{"markers": ["DOE"], "release": [{"pattern": "*.png", "mode": "0640"}]}`

pub const staff_policy = `
  {
    "markers": ["DOE"],
    "release": [{"pattern": "*.png", "mode": "0644"}, {"pattern": "staff/**", "mode": "0600"}],
    "folder_mode": "0755"
  }
  `

pub const arguments = "--policy policy.json --input scan.dcm --into run convert"

pub fn on_machine(scene: fn()) {
  files: [(Str, [u8]); 2] = [("policy.json", policy_text), ("scan.dcm", "name=dOE;")]
  scenarios.run(main.main, autostart: false, files: files, scene)
}

// Runs a converter that does `act` in its working folder, and exits with `code`.
pub fn run_only(code: Int, act: fn(io.Folder) fails io.Error) -> CommandResult {
  Exec.register("convert", Script { steps: [:sleep(1s)], code })
  process = start_command(arguments)
  scenarios.wait_for(10s, () => not Exec.calls.is_empty())
  main_host().run_function(() => act(io.Folder.open_to_edit("run/private/work")))

  exit_code = process.wait_for_exit(1m) else panic("it didn't end")
  CommandResult { exit_code, stdout: process.stdout(), stderr: process.stderr() }
}

// The same, for a converter that first makes a clean out/a.png.
pub fn run_converter(code: Int, act: fn(io.Folder) fails io.Error) -> CommandResult {
  run_only(code, work => {
    work.save("out/a.png", "pixels", mode: 0o600)
    act(work)
  })
}

pub fn mode_on_machine(path: Path) -> Int? { main_host().run_function(() => mode_of(path)) }

// Makes the input a folder of these files.
pub fn make_input_folder(names: [Text]) {
  main_host().run_function(() => io.remove("scan.dcm"))
  for name in names { scenarios.write_file("scan.dcm/{name}", "DOE") }
}

// These are in the order of their names, which isn't the order that a walk finds them in.
pub const input_files: List<Text> = ["a.dcm", "series/b.dcm", "z.dcm"]
