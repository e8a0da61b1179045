// Findings that decide nothing, but that the reader of a clean report should know of.
import json { quote }
import ./items { Item }
import ./markers { Marker }

// A misspelled marker, or an input without one, would let a leak pass unnoticed.
pub fn about_input(markers: [Marker], given: [Item]) -> List<Text> {
  var warnings = List<Text>(), planted = Set<Marker>()
  for item in given {
    planted.extend(item.markers)
    if item.kind is :file and item.markers.is_empty() {
      warnings.push(
        "{quote(item.names[0])} contains no marker, so a copy of it wouldn't be noticed"
      )
    }
  }

  for marker in markers {
    if not planted.has(marker) {
      warnings.push("no input contains the marker {quote(marker)}")
    }
  }

  warnings
}

pub fn about_log(printed: [Marker]) -> List<Text> {
  printed.map(marker => "the converter printed the marker {quote(marker)}")
}

test "unmarked inputs and unused markers are pointed out" {
  given = [
    Item { names: ["in"], kind: :folder },
    Item { names: ["in/a"], kind: :file, markers: ["DOE"] },
    Item { names: ["in/b"], kind: :file },
  ]
  expect about_input(["DOE"], given[..2]).is_empty()
  expect about_input(["DOE", "ROE"], given) == [
    `"in/b" contains no marker, so a copy of it wouldn't be noticed`,
    `no input contains the marker "ROE"`,
  ]
}
