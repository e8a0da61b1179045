import ./findings { Fault, Findings, FoundMarker }
import ./helpers { file }
import ./policy { Policy }

fn report_on(found: [Item], given: [Item] = []) -> Report {
  policy = Policy.parse(`{"markers": ["DOE"], "release": [{"pattern": "*.png", "mode": "0640"}]}`)
  Report.new(rules.decide(policy, found), given)
}

test "each name has a line with its reasons, in the order of the names" {
  report = report_on([
    Item {
      names: ["tmp/copy", "out/c.png"],
      kind: :file,
      mode: 0o644,
      findings: Findings.of(["DOE"]),
    },
    Item { ..file("out/b.png"), mode: 0o666 },
    file("out/a.png"),
  ])
  expect report.has_withheld()
  expect report.text_lines().join("\n") == `
    released file   0600 "out/a.png": it's listed and has no marker, so it gets the policy's mode 0640
    repaired file   0666 "out/b.png": it's listed and has no marker, but its mode was too broad, and is now 0640
    withheld file   0644 "out/c.png" (hard link to "tmp/copy"): it contains the marker "DOE"
    withheld file   0644 "tmp/copy": it contains the marker "DOE"; it isn't in out/
    1 released, 1 repaired, 2 withheld
    `
}

test "markers come first, then the fault, and each names its entry if it has one" {
  item = Item {
    ..file("out/a.tar"),
    findings: Findings {
      markers: [FoundMarker { marker: "DOE" }, FoundMarker { marker: "ROE", entry: "a\"\n" }],
      fault: Fault { kind: :unsafe_to_unpack, entry: "../b" },
    },
  }

  expect report_on([item]).text_lines()[0].split_text("; ").list() == [
    `withheld file   0600 "out/a.tar": it contains the marker "DOE"`,
    `it contains the marker "ROE" (entry "a\"\n")`,
    `it's unsafe to unpack (entry "../b")`,
    "no pattern in the policy matches it",
  ]
}

test "a name can't pass for another line" {
  expect report_on([file("a\"\nreleased")]).text_lines()[0]
    == `withheld file   0600 "a\"\nreleased": it isn't in out/`
}

test "an input is listed only if the converter changed it" {
  input = file("in/a")
  folder = Item { names: ["in"], kind: :folder }
  expect not report_on([folder, input], given: [folder, input]).has_withheld()
  expect report_on([Item { ..input, mode: 0o644 }], given: [input]).has_withheld()
  expect report_on([Item { ..input, is_linked_outside: true }], given: [input]).has_withheld()
  expect report_on([Item { ..folder, kind: :link(:written("/")) }], given: [folder]).has_withheld()
}
