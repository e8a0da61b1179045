const policy_text = `
  {
    "markers": ["DOE"],
    "release": [{"pattern": "*.png", "mode": "0644"}, {"pattern": "*.csv", "mode": "0660"}],
    "folder_mode": "0750"
  }
  `

fn verdicts(found: [Item]) -> Map<Text, Verdict> {
  var by_name = Map<Text, Verdict>()
  for ruling in decide(Policy.parse(policy_text), found) {
    for decision in ruling.decisions { by_name[decision.name] = decision.verdict }
  }

  by_name
}

fn verdict_on(item: Item) -> Verdict { verdicts([item])[item.names[0]] }

fn file(name: Str) -> Item { Item { names: [name], kind: :file } }

test "a clean file gets its policy's mode, whatever harmless mode it had" {
  expect verdict_on(Item { ..file("out/a.png"), mode: each(0, 0o600, 0o777, 0o1666) })
    == :file(0o644)
}

test "each fault withholds a file" {
  image = file("out/a.png")
  expect verdict_on(Item { ..image, mode: each(0o4600, 0o2600) }) == :withheld([:set_id])
  expect verdict_on(Item { ..image, is_linked_outside: true }) == :withheld([:linked_outside])
  expect verdict_on(Item { ..image, has_writer: true }) == :withheld([:still_open])
  expect verdict_on(Item { ..image, kind: :special(:pipe) }) == :withheld([:special(:pipe)])
  expect verdict_on(file("out/doe/a.png")) == :withheld([:marker_in_name("DOE")])
  expect verdict_on(file("out/a.tmp")) == :withheld([:unlisted])
  expect verdict_on(file("tmp/a.png")) == :withheld([:not_a_result])
}

test "a marker withholds a file under all its names" {
  found =
    verdicts([Item { names: ["in/a", "out/a.png", "out/b.csv"], kind: :file, markers: ["DOE"] }])
  expect found["in/a"] == :withheld([:marker_in_contents("DOE"), :not_a_result])
  expect found[each("out/a.png", "out/b.csv")] == :withheld([:marker_in_contents("DOE")])
}

test "a clean file's hard links get a mode that suits them all" {
  found = verdicts([Item { names: ["out/a.png", "out/b.csv", "tmp/c"], kind: :file }])
  expect found[each("out/a.png", "out/b.csv")] == :file(0o640)
  expect found["tmp/c"] == :withheld([:not_a_result])
}
