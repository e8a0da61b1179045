// Markers in their several spellings, and in packed files, wherever they're looked for.
import file_details
import io
import system
import server/scenarios
import ../packing { gzipped, zeros }
import ./machine { on_machine, policy_text, run_converter, run_only }

with scenarios

test "a marker in Latin-1, in UTF-32 or in capitals withholds a result" {
  on_machine(() => {
    scenarios.write_file("scan.dcm", "DOE^JANE Müller pixels\n")
    scenarios.write_file(
      "policy.json",
      `{"markers": ["DOE^JANE", "Müller"], "release": [{"pattern": "*.png", "mode": "0644"}]}`,
    )
    capitals = concat(["M", [0xdc], "LLER"])
    result = run_only(0, work => {
      work.save("out/a.png", concat(["M", [0xfc], "ller"]), mode: 0o600)
      work.save("out/b.png", concat(["MÜLLER ", capitals]), mode: 0o600)
      work.save(
        "out/c.png",
        "\0\0\0d\0\0\0o\0\0\0e\0\0\0^\0\0\0j\0\0\0a\0\0\0n\0\0\0e",
        mode: 0o600,
      )
      work.save("out/d.png", "Muller", mode: 0o600)
      work.save("out/{system.decode_file_name(capitals)}.png", "x", mode: 0o600)
    })

    expect result.stdout.lines() == [
      `withheld file   0600 "out/M\x{dc}LLER.png": its path has the marker "Müller"`,
      `withheld file   0600 "out/a.png": it contains the marker "Müller"`,
      `withheld file   0600 "out/b.png": it contains the marker "Müller"`,
      `withheld file   0600 "out/c.png": it contains the marker "DOE^JANE"`,
      `released file   0600 "out/d.png": it's listed and has no marker, so it gets the policy's mode 0644`,
      "1 released, 0 repaired, 4 withheld",
    ]
    expect result.exit_code == 1
  })
}

test "a marker in small letters is noticed in the input, and in Latin-1 in the log" {
  on_machine(() => {
    scenarios.write_file("scan.dcm", "müller pixels\n")
    scenarios.write_file("policy.json", policy_text.replace("DOE", "MÜLLER"))
    result = run_converter(0, _ => {
      io.open_to_write("run/private/converter.log").add(concat(["reading m", [0xfc], "ller\n"]))
    })

    expect result.stdout.lines() == [
      `released file   0600 "out/a.png": it's listed and has no marker, so it gets the policy's mode 0640`,
      `warning: the converter printed the marker "MÜLLER"`,
      "1 released, 0 repaired, 0 withheld",
    ]
    expect result.exit_code == 0
  })
}

test "a marker in JSON's escapes withholds a result" {
  on_machine(() => {
    scenarios.write_file("scan.dcm", `MÜLLER^ZOË 𠮷田 ID7\ID8 pixels`)
    scenarios.write_file(
      "policy.json",
      `{"markers": ["MÜLLER^ZOË", "𠮷田", "ID7\\ID8"], "release": [{"pattern": "*", "mode": "0640"}]}`,
    )
    patient = `{"PatientName": "M\u00dcLLER^ZO\u00cb"}`
    result = run_only(0, work => {
      work.save("out/a.json", patient, mode: 0o600)
      work.save("out/b.json", `["M\u00FCller^Zo\u00EB"]`, mode: 0o600)
      work.save("out/c.json.gz", gzipped(patient), mode: 0o600)
      work.save("out/d.json", `"\ud842\udfb7\u7530"`, mode: 0o600)
      work.save("out/e.json", `"ID7\\ID8"`, mode: 0o600)
      work.save("out/f.json", `["M\u00d6LLER^ZO\u00cb", "\ud842\udfb8\u7530"]`, mode: 0o600)
      work.save(`out/M\u00dcLLER^ZO\u00cb.json`, "x", mode: 0o600)
    })

    expect result.stdout.lines() == [
      `withheld file   0600 "out/M\\u00dcLLER^ZO\\u00cb.json": its path has the marker "MÜLLER^ZOË"`,
      `withheld file   0600 "out/a.json": it contains the marker "MÜLLER^ZOË"`,
      `withheld file   0600 "out/b.json": it contains the marker "MÜLLER^ZOË"`,
      `withheld file   0600 "out/c.json.gz": it contains the marker "MÜLLER^ZOË"`,
      `withheld file   0600 "out/d.json": it contains the marker "𠮷田"`,
      `withheld file   0600 "out/e.json": it contains the marker "ID7\\ID8"`,
      `released file   0600 "out/f.json": it's listed and has no marker, so it gets the policy's mode 0640`,
      "1 released, 0 repaired, 6 withheld",
    ]
    expect result.exit_code == 1
  })
}

test "a marker in JSON's escapes is noticed in the input and in the log" {
  on_machine(() => {
    patient = `{"PatientName": "M\u00dcLLER"}`
    scenarios.write_file("scan.dcm", patient)
    scenarios.write_file("policy.json", policy_text.replace("DOE", "müller"))
    result = run_converter(0, _ => io.open_to_write("run/private/converter.log").add(patient))
    expect result.stdout.lines()[1..] == [
      `warning: the converter printed the marker "müller"`,
      "1 released, 0 repaired, 0 withheld",
    ]
    expect result.exit_code == 0
  })
}

test "compressed files are searched wherever they are, and so is a compressed input" {
  on_machine(() => {
    (ending, warned): (List<u8>, List<Str>) =
      each((zeros(1), []), ([1], [`warning: "in/scan.dcm" couldn't be searched in full`]))
    scenarios.write_file("scan.dcm", gzipped("DOE") + ending)
    result = run_only(0, work => {
      work.save("out/a.png", gzipped("pixels"), mode: 0o600)
      work.save("out/b.png", gzipped("D") + gzipped("OE"), mode: 0o600)
      work.save("tmp/doe", gzipped("DOE")[..14], mode: 0o600)
      file_details.make_hard_link_in(work, "out/b.png", "out/c.png")
      io.open_to_write("run/private/converter.log").add(gzipped("DOE"))
    })

    expect result.stdout.lines()
      == [
        `released file   0600 "out/a.png": it's listed and has no marker, so it gets the policy's mode 0640`,
        `withheld file   0600 "out/b.png": it contains the marker "DOE"`,
        `withheld file   0600 "out/c.png" (hard link to "out/b.png"): it contains the marker "DOE"`,
        `withheld file   0600 "tmp/doe": it contains the marker "DOE"; it's damaged; its path has the marker "DOE"; it isn't in out/`,
      ]
        + warned
        + ["1 released, 0 repaired, 3 withheld"]
    expect scenarios.read_file_bytes("run/released/a.png") == gzipped("pixels")
  })
}
