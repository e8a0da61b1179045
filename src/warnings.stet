// Findings that decide nothing, but that the reader of a clean report should know of.
import json { quote }
import ./findings { Findings }
import ./items { Item, result_path }
import ./markers { Marker }
import ./modes { Mode, octal }
import ./policy { Rule }

// A misspelled marker, or an input without one, would let a leak pass unnoticed.
pub fn about_input(markers: [Marker], given: [Item]) -> List<Text> {
  var warnings = List<Text>(), planted = Set<Marker>()
  for item in given {
    for found in item.findings.markers { planted.add(found.marker) }
    if item.findings.has_unsearched_part {
      warnings.push("{quote(item.names[0])} couldn't be searched in full")
    } else if item.kind is :file and item.findings.markers.is_empty() {
      warnings.push(
        "{quote(item.names[0])} contains no marker, so a copy of it wouldn't be noticed"
      )
    }
  }

  has_unsearched_part = given.any(item => item.findings.has_unsearched_part)
  for marker in markers {
    if planted.has(marker) { continue }
    warnings.push(
      if has_unsearched_part {
        "the marker {quote(marker)} wasn't found in any input"
      } else {
        "no input contains the marker {quote(marker)}"
      }
    )
  }

  warnings
}

pub fn about_log(printed: [Marker]) -> List<Text> {
  printed.map(marker => "the converter printed the marker {quote(marker)}")
}

// private/ keeps other users out of these folders, but nothing does where the converter is really
// used. `work_mode` is that of the working folder itself.
pub fn about_open_folders(work_mode: Mode, given: [Item], found: [Item]) -> List<Text> {
  given_folders = Set.of(names_of(given, :folder))
  var left: List<(Text, Mode)> = [(".", work_mode)]
  for item in found {
    if item.kind is :folder and given_folders.has(item.names[0]) {
      left.push((item.names[0], item.mode))
    }
  }

  left.retain(((_, mode)) => (mode & 0o077) != 0)
  left.sorted().map(((name, mode)) => {
    "the converter left {quote(name)} open to other users, with mode {octal(mode)}"
  })
}

// An input that has gone may have been moved to where the survey can't see it.
pub fn about_removed_inputs(given: [Item], found: [Item]) -> List<Text> {
  var removed = Set.of(names_of(given, :file))
  for item in found {
    for name in item.names { _ = removed.swap_remove(name) }
  }

  removed.keys().sorted().map(name => "the converter removed {quote(name)}")
}

fn names_of(all: [Item], kind: items.Kind) -> List<Text> {
  all.filter(item => item.kind == kind).flat_map(item => copy item.names)
}

// If a narrowing rule is misspelled, its files get a broader rule's mode. Rules don't apply to
// folders, so matching one doesn't count.
pub fn about_patterns(rules: [Rule], found: [Item]) -> List<Text> {
  var unused = Set<Text>()
  for rule in rules {
    if not found.any(item => applies_to(rule, item)) { unused.add(rule.written) }
  }

  unused.map(pattern => "the pattern {quote(pattern)} matches no result")
}

fn applies_to(rule: Rule, item: Item) -> Bool {
  item.kind is not :folder
    and item.names.any(name => result_path(name) is some(path) and rule.pattern.allows(path))
}

test "unmarked inputs and unused markers are pointed out" {
  given = [
    Item { names: ["in"], kind: :folder },
    Item { names: ["in/a"], kind: :file, findings: Findings.of(["DOE"]) },
    Item { names: ["in/b"], kind: :file },
  ]
  expect about_input(["DOE"], given[..2]).is_empty()
  expect about_input(["DOE", "ROE"], given) == [
    `"in/b" contains no marker, so a copy of it wouldn't be noticed`,
    `no input contains the marker "ROE"`,
  ]
}

test "a link or a file in place of a given folder isn't an open folder" {
  folder = Item { names: ["tmp"], kind: :folder, mode: 0o700 }
  replacement = Item { ..folder, kind: each(:link(:written("/tmp")), :file), mode: 0o777 }
  expect about_open_folders(0o700, [folder], [replacement]).is_empty()
}
