import ./findings { Findings }
import ./helpers { file }

const doe = FoundMarker { marker: "DOE" }
const marked = Findings { markers: [doe] }

const policy_text = `
  {
    "markers": ["DOE"],
    "release": [{"pattern": "*.png", "mode": "0644"}, {"pattern": "*.csv", "mode": "0660"}],
    "folder_mode": "0750"
  }
  `

fn verdicts(found: [Item], copies_links: Bool = false) -> Map<Text, Verdict> {
  var by_name = Map<Text, Verdict>()
  for ruling in decide(Policy { ..Policy.parse(policy_text), copies_links }, found) {
    for decision in ruling.decisions { by_name[decision.name] = decision.verdict }
  }

  by_name
}

fn verdict_on(item: Item) -> Verdict { verdicts([item])[item.names[0]] }

test "a clean file gets its policy's mode, whatever harmless mode it had" {
  expect verdict_on(Item { ..file("out/a.png"), mode: each(0, 0o600, 0o777, 0o1666) })
    == :file(0o644)
}

test "each problem withholds a file" {
  image = file("out/a.png")
  expect verdict_on(Item { ..image, mode: each(0o4600, 0o2600) }) == :withheld([:set_id])
  expect verdict_on(Item { ..image, is_linked_outside: true }) == :withheld([:linked_outside])
  expect verdict_on(Item { ..image, has_writer: true }) == :withheld([:still_open])
  expect verdict_on(Item { ..image, kind: :special(:pipe) }) == :withheld([:special(:pipe)])
  expect verdict_on(file("out/doe/a.png")) == :withheld([:marker_in_name("DOE")])
  expect verdict_on(file("out/a.tmp")) == :withheld([:unlisted])
  expect verdict_on(file("tmp/a.png")) == :withheld([:not_a_result])
}

test "a marker withholds a file under all its names" {
  found =
    verdicts([Item { names: ["in/a", "out/a.png", "out/b.csv"], kind: :file, findings: marked }])
  expect found["in/a"] == :withheld([:marker_in_contents(doe), :not_a_result])
  expect found[each("out/a.png", "out/b.csv")] == :withheld([:marker_in_contents(doe)])
}

test "a clean file's hard links get a mode that suits them all" {
  found = verdicts([Item { names: ["out/a.png", "out/b.csv", "tmp/c"], kind: :file }])
  expect found[each("out/a.png", "out/b.csv")] == :file(0o640)
  expect found["tmp/c"] == :withheld([:not_a_result])
}

fn link(name: Str, target: Str) -> Item {
  Item { names: [name], kind: :link(links.Target.new(target, "/work")) }
}

fn folder(name: Str) -> Item { Item { names: [name], kind: :folder } }

fn verdict_on_link_to(target: Str) -> Verdict {
  found = verdicts([
    link("out/new/latest.png", target),
    link("out/alias.png", "a.png"),
    link("out/etc", "/etc"),
    Item { ..file("out/marked.png"), findings: marked },
    file("out/a.png"),
    file("tmp/a.png"),
  ])
  found["out/new/latest.png"]
}

test "a link is released only if it leads straight to a released file" {
  expect verdict_on_link_to("../a.png") == :link(Route { ups: 1, downs: ["a.png"] })
  expect verdict_on_link_to(each("/a.png", "../../tmp/a.png", "../../../work/out/a.png"))
    == :withheld([:leads_outside])
  expect verdict_on_link_to(each("../../out/a.png", "/work/out/a.png"))
    == :withheld([:breaks_on_release])
  expect verdict_on_link_to("../etc/../a.png") == :withheld([:roundabout_link])
  expect verdict_on_link_to(
    each("../marked.png", "../etc/a.png", "../alias.png", "a.png", "latest.png", "..")
  ) == :withheld([:target_not_released])
}

test "each name of a link is judged by its own rules, against the mode that its target gets" {
  found = verdicts([
    Item {
      names: ["out/link.png", "out/link.csv", "out/link.tmp"],
      kind: :link(:written("a.png")),
    },
    file("out/a.png"),
    link("out/narrowed.csv", "b.png"),
    Item { names: ["out/b.png", "out/b.csv"], kind: :file },
  ])
  expect found["out/a.png"] == :file(0o644)
  expect found["out/link.csv"] == :withheld([:target_too_broad(0o644)])
  expect found["out/link.tmp"] == :withheld([:unlisted])
  expect found[each("out/link.png", "out/narrowed.csv")] is :link(_)
}

test "a folder is released only if something in it is" {
  found = verdicts([
    folder("out/a"),
    folder("out/a/b"),
    folder("out/links"),
    folder("out/scratch"),
    link("out/links/c.png", "../a/b/c.png"),
    file("out/a/b/c.png"),
    file("out/scratch/c.tmp"),
  ])
  expect found[each("out/a", "out/a/b", "out/links")] == :folder(0o750)
  expect found["out/scratch"] == :withheld([:holds_nothing_released])
}

fn copy_of(name: Str, mode: Permissions) -> Verdict {
  :copied_link(file(name).as_source(name), mode)
}

test "a copied link's mode suits its own name and its target, whose decision doesn't change" {
  (name, mode): (Str, Permissions) =
    each(("out/a.png", 0o640), ("out/a.csv", 0o660), ("out/a.tmp", 0o660))
  target = file(name)
  found = verdicts([link("out/latest.csv", name.trim_prefix("out/")), target], copies_links: true)
  expect found["out/latest.csv"] == copy_of(name, mode)
  expect found[name] == verdict_on(target)
}

test "a link isn't copied if anything but a missing pattern is wrong with its target" {
  name = each("a.png", "a.tmp")
  clean = file("out/{name}")
  target = each(
    Item { ..clean, findings: marked },
    Item { ..clean, findings: Findings { fault: Fault { kind: :damaged } } },
    Item { ..clean, is_linked_outside: true },
    Item { ..clean, has_writer: true },
    Item { ..clean, mode: 0o4600 },
    Item { ..clean, kind: :special(:pipe) },
    Item { ..clean, kind: :folder },
    Item { ..clean, kind: :link(:written("b.png")) },
    file("tmp/{name}"),
  )
  found = verdicts([target, file("out/b.png"), link("out/latest.png", name)], copies_links: true)
  expect found["out/latest.png"] == :withheld([:target_not_released])
}

test "each name of a copied link has its own target and mode" {
  names: List<Text> = ["out/link.png", "out/d/link.csv", "out/e/link.png", "out/doe.png"]
  found = verdicts(
    [Item { names, kind: :link(:written("a.tmp")) }, file("out/a.tmp"), file("out/d/a.tmp")],
    copies_links: true,
  )
  expect found["out/link.png"] == copy_of("out/a.tmp", 0o644)
  expect found["out/d/link.csv"] == copy_of("out/d/a.tmp", 0o660)
  expect found["out/e/link.png"] == :withheld([:target_not_released])
  expect found["out/doe.png"] == :withheld([:marker_in_name("DOE")])
}

test "a link that's unlisted, or that leads outside out/, is withheld just as if links were kept" {
  subject = each(
    link("out/link.tmp", each("a.png", "a.tmp")),
    link("out/link.png", each("../tmp/a.png", "/a.png", "d/../a.png", "a.png/")),
  )
  found = [subject, file("out/a.png"), file("out/a.tmp"), file("tmp/a.png")]
  expect verdicts(found)[subject.names[0]] is :withheld(_)
  expect verdicts(found, copies_links: true) == verdicts(found)
}
