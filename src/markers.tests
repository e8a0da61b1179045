import json

fn markers_of(take all: List<Marker>) -> Markers { Markers.new(all) else panic("they're small") }

test "a marker is found in either case, and in UTF-16" {
  markers = markers_of(["Doe", "𠮷7"])
  expect markers.found_in("JANE^DOE") == ["Doe"]
  expect markers.found_in([9, 'D', 0, 'O', 0, 'E', 0]) == ["Doe"]
  expect markers.found_in([0, 'd', 0, 'o', 0, 'e']) == ["Doe"]
  expect markers.found_in([0xd8, 0x42, 0xdf, 0xb7, 0, '7']) == ["𠮷7"]
  expect markers.found_in("Do e").is_empty()
  expect markers.found_in("").is_empty()
}

test "a marker is found whether its case was changed by the word or by the character" {
  markers = markers_of(["Größe", "ΟΔΟΣ"])
  expect markers.found_in(each("GRÖSSE", "GRÖßE")) == ["Größe"]
  expect markers.found_in(each("οδος", "οδοσ")) == ["ΟΔΟΣ"]
}

test "a marker that doesn't fit in Latin-1 isn't cut down to fit" {
  // The low byte of Ł is A.
  expect markers_of(["Łukasz"]).found_in(each("ukasz", "Aukasz", "?ukasz")).is_empty()
}

test "a marker inside another is found too" {
  expect markers_of(["ID-42", "D-4", "x"]).found_in("ID-42") == ["ID-42", "D-4"]
}

test "the longest spelling is found wherever it's split" {
  markers = markers_of(["Doe"])
  bytes = each(".D\0o\0e\0.", ".D\0\0\0o\0\0\0e\0\0\0.").bytes
  cut = each(0..=bytes.size)
  var scan = markers.start_scan()
  scan.add(bytes[..cut])
  scan.add(bytes[cut..])
  expect scan.found() == ["Doe"]
}

// The library's reader judges what the escapes mean.
test "any marker is found in plain ASCII JSON, wherever that's split" (drawn: Text, place: Size) {
  marker = "{drawn}{each(`"`, `\`, "é", "田", "𠮷")}"
  var written = ""
  for character in marker.chars {
    if character is '"' | '\\' { written.push('\\') }
    text = "{character}"
    if text.is_ascii() {
      written.add(text)
    } else {
      for unit in text.to_utf16() { written.add(`\u` + Int(unit).hex(4).upper_ascii()) }
    }
  }

  if not marker.bytes.any(byte => byte < ' ') {
    expect json.decode<Text>("\"{written}\"") == marker
  }

  markers = markers_of([marker])
  cut = place % written.size
  var scan = markers.start_scan()
  scan.add(written.bytes[..cut])
  scan.add(written.bytes[cut..])
  expect scan.found() == [marker]
}

// With so few letters, generated markers often occur and overlap.
table Letter | text: Str {
  a          | "a"
  capital_a  | "A"
  b          | "b"
}

fn spell(letters: [Letter]) -> Text { letters.map(letter => letter.text).join("") }

test "a scan in pieces finds what a plain search of the whole finds" (
  words: List<(Letter, List<Letter>)>,
  pieces: List<List<Letter>>,
) {
  var all = List<Marker>()
  for (first, rest) in words { all.push("{first.text}{spell(rest)}") }
  markers = markers_of(all)
  var scan = markers.start_scan()
  for piece in pieces { scan.add(spell(piece)) }

  whole = pieces.map(piece => spell(piece)).join("").lower_ascii()
  expect scan.found() == all.filter(marker => whole.contains(marker.lower_ascii()))
}
