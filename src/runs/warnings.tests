// The warnings about open folders, removed inputs and patterns that match nothing.
import file_details
import io
import server/scenarios
import ../modes { Mode }
import ./machine {
  input_files, make_input_folder, on_machine, run_converter, run_only, staff_policy,
}

with scenarios

test "a pattern that matches only folders, or nothing, is warned of" {
  on_machine(() => {
    scenarios.write_file(
      "policy.json",
      `
        {"markers": ["DOE"], "release": [
          {"pattern": "*.png", "mode": "0644"},
          {"pattern": "staff", "mode": "0600"},
          {"pattern": "./out/**", "mode": "0640"},
          {"pattern": "*.csv", "mode": "0600"},
          {"pattern": "staf/**", "mode": "0600"},
          {"pattern": "staff", "mode": "0400"}]}
        `,
    )
    result = run_only(0, work => {
      for folder in ["out/out", "out/staff"] { work.make_folders(folder, mode: 0o700) }
      for name in ["out/out/a.png", "out/staff/b.png"] { work.save(name, "pixels", mode: 0o600) }
      work.save("out/c.csv", "DOE", mode: 0o600)
    })

    expect result.stdout.lines() == [
      `withheld file   0600 "out/c.csv": it contains the marker "DOE"`,
      `released folder 0700 "out/out": it holds released results, so it gets the policy's mode 0700`,
      `released file   0600 "out/out/a.png": it's listed and has no marker, so it gets the policy's mode 0640`,
      `released folder 0700 "out/staff": it holds released results, so it gets the policy's mode 0700`,
      `released file   0600 "out/staff/b.png": it's listed and has no marker, so it gets the policy's mode 0644`,
      `warning: the pattern "staff" matches no result`,
      `warning: the pattern "staf/**" matches no result`,
      "4 released, 0 repaired, 1 withheld",
    ]
    expect result.exit_code == 1
  })
}

test "folders that were left open and an input that has gone are warned of" {
  on_machine(() => {
    scenarios.write_file("policy.json", staff_policy)
    result = run_converter(0, work => {
      work.remove("in/scan.dcm")
      for (name, mode) in [("", 0o777), ("out", 0o777), ("tmp", 0o750), ("home", 0o500)] {
        file_details.set_metadata(work, name, mode: mode)
      }
    })

    expect result.stdout.lines() == [
      `released file   0600 "out/a.png": it's listed and has no marker, so it gets the policy's mode 0644`,
      `warning: the converter left "." open to other users, with mode 0777`,
      `warning: the converter left "out" open to other users, with mode 0777`,
      `warning: the converter left "tmp" open to other users, with mode 0750`,
      `warning: the converter removed "in/scan.dcm"`,
      `warning: the pattern "staff/**" matches no result`,
      "1 released, 0 repaired, 0 withheld",
    ]
    expect result.exit_code == 0
  })
}

// Like `input_files`, these are in the order of their names.
const given_folders: List<Text> = [".", "home", "in", "in/series", "out", "tmp"]

type Fate = kept | removed | moved_to_out | moved_away | replaced_by_folder

fn Fate.befall(self, work: io.Folder, name: Str) {
  last = name.cut_last('/').1 else panic("it's in in/")
  match self {
    :kept => {}
    :removed => work.remove(name)
    :moved_to_out => work.rename(name, "out/{last}")
    :moved_away => work.rename_new(name, last, into: io.Folder.open_to_edit("."))
    :replaced_by_folder => {
      work.remove(name)
      work.make_folders(name, mode: 0o755)
    }
  }
}

test "whatever is done to what the converter was given, the warnings tell of just that" (
  left_modes: [Mode?; 6],
  fates: [Fate; 3],
) {
  var expected: List<Text> = [`printed the marker "DOE"`]
  for at, name in given_folders {
    if left_modes[at] is some(mode) and mode % 0o100 != 0 {
      expected.push("left \"{name}\" open to other users, with mode {Int(mode).to_radix(8, 4)}")
    }
  }

  for at, name in input_files {
    if fates[at] is :removed | :moved_to_out | :moved_away {
      expected.push("removed \"in/{name}\"")
    }
  }

  on_machine(() => {
    make_input_folder(input_files)
    result = run_converter(0, work => {
      io.open_to_write("run/private/converter.log").add("DOE")
      for at, name in input_files { fates[at].befall(work, "in/{name}") }
      for at, name in reverse given_folders {
        if left_modes[at] is some(mode) {
          file_details.set_metadata(work, name.trim_prefix("."), mode: mode)
        }
      }
    })

    expect result.stdout.lines().filter(line => line.starts_with("warning")).map(line => copy line)
      == expected.map(deed => "warning: the converter {deed}")
    expect result.exit_code
      == if fates.any(fate => fate is :moved_to_out | :replaced_by_folder) { 1 } else { 0 }
  })
}
