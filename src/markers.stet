// Finds the forbidden marker strings in a name, or in a file that's read a piece at a time.
import system
import unicode
import extra/multi_search

pub type Marker = Text where not it.is_empty(), "can't be empty"

pub type Markers {
  pub readonly all: List<Marker>,
  searcher: multi_search.Searcher,
  // The position in `all` of the marker that each of the searcher's needles spells.
  marker_of_needle: List<Size>,
  // The most bytes of a match that can come before the piece that it ends in.
  overlap: Size,
}

// Returns none if the markers are too large to search for.
pub fn Markers.new(take all: List<Marker>) -> Markers? {
  var needles = List<List<u8>>(), marker_of_needle = List<Size>(), overlap = 0
  for position, marker in all {
    for needle in spellings(marker) {
      overlap = max(overlap, needle.size - 1)
      needles.push(needle)
      marker_of_needle.push(position)
    }
  }

  searcher =
    try multi_search.compile(needles.map(needle => needle[..]), :overlapping, ignore_case: true)
  Markers { all, searcher, marker_of_needle, overlap }
}

// The searcher ignores ASCII case, so spellings that differ only in that are given once.
fn spellings(marker: Str) -> List<List<u8>> {
  Set.of(casings(marker).flat_map(text => encodings(text.lower_ascii()))).keys()
}

// Some programs change case a character at a time, so Größe may become GRÖßE as well as GRÖSSE.
fn casings(marker: Str) -> List<Text> {
  var upper_simple = ""
  for character in marker.chars { upper_simple.push_char(unicode.upper_char(character)) }
  [marker, unicode.upper(marker), upper_simple, unicode.lower(marker), unicode.lower_simple(marker)]
}

fn encodings(text: Str) -> List<List<u8>> {
  var utf16_le = List<u8>(), utf16_be = List<u8>()
  for unit in text.to_utf16() {
    utf16_le.put_le16(unit)
    utf16_be.put_be16(unit)
  }

  codes = text.char_list().map(character => u32(Int(character)))
  var utf32_le = List<u8>(), utf32_be = List<u8>()
  for code in codes {
    utf32_le.put_le32(code)
    utf32_be.put_be32(code)
  }

  var all: List<List<u8>> = [text.bytes, utf16_le, utf16_be, utf32_le, utf32_be, json_escaped(text)]
  latin1 = codes.filter_map(code => u8.of(code))
  if latin1.size == codes.size { all.push(latin1) }
  all
}

// The text as it's written inside a string of plain ASCII JSON, but with its control characters
// left as they are.
fn json_escaped(text: Str) -> List<u8> {
  var bytes = List<u8>()
  for unit in text.to_utf16() {
    if unit >= 0x80 {
      bytes.extend(`\u` + Int(unit).hex(4))
    } else {
      byte = u8(unit)
      if byte is '"' | '\\' { bytes.push('\\') }
      bytes.push(byte)
    }
  }

  bytes
}

// Returns the markers in a path or a link's target. As text, those have escapes in place of bytes
// that aren't UTF-8, which would hide a marker in Latin-1.
pub fn Markers.found_in_name(self, name: Str) -> List<Marker> {
  @found_in(system.raw_name_bytes(name))
}

// Returns the markers that `bytes` contains, in the order of `all`.
fn Markers.found_in(self, bytes: [u8]) -> List<Marker> {
  var scan = @start_scan()
  scan.add(bytes)
  scan.found()
}

// A policy may list a marker twice, and a search then finds both. A file's findings have it once.
pub fn without_repeats(found: [Marker]) -> List<Marker> { Set.of(found).keys() }

// A search of one file. `tail` is the end of what was added, where a marker may have begun.
pub type Scan { markers: read Markers, tail: List<u8> = [], positions: Set<Size> = Set() }

pub fn Markers.start_scan(self) -> Scan { Scan { markers: self } }

pub fn Scan.add(edit self, piece: [u8]) {
  @tail.extend(piece)
  @markers.searcher.each_end(@tail, (_, needle) => {
    @positions.add(@markers.marker_of_needle[needle])
  })

  if @tail.size > @markers.overlap { @tail.remove_range(0, @tail.size - @markers.overlap) }
}

pub fn Scan.found(self) -> List<Marker> {
  @positions.keys().sorted().map(position => copy @markers.all[position])
}

// Returns the markers that have ended since this was last called.
pub fn Scan.take_found(edit self) -> List<Marker> {
  found = @found()
  @positions.clear()
  found
}
