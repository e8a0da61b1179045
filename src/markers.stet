// Finds the forbidden marker strings in a name, or in a file that's read a piece at a time.
import extra/multi_search

pub type Marker = Text where not it.is_empty(), "can't be empty"

pub type Markers {
  pub readonly all: List<Marker>,
  searcher: multi_search.Searcher,
  // The position in `all` of the marker that each of the searcher's needles spells.
  marker_of_needle: List<Size>,
  // The most bytes of a match that can come before the piece that it ends in.
  overlap: Size,
}

// Returns none if the markers are too large to search for.
pub fn Markers.new(take all: List<Marker>) -> Markers? {
  var needles = List<List<u8>>(), marker_of_needle = List<Size>(), overlap = 0
  for position, marker in all {
    for needle in spellings(marker) {
      overlap = max(overlap, needle.size - 1)
      needles.push(needle)
      marker_of_needle.push(position)
    }
  }

  searcher =
    try multi_search.compile(needles.map(needle => needle[..]), :overlapping, ignore_case: true)
  Markers { all, searcher, marker_of_needle, overlap }
}

// Image formats often keep their text fields in UTF-16, in either byte order.
fn spellings(marker: Str) -> List<List<u8>> {
  var little_endian = List<u8>(), big_endian = List<u8>()
  for character in marker.chars {
    for unit in utf16_units(character) {
      little_endian.put_le16(unit)
      big_endian.put_be16(unit)
    }
  }

  [marker.bytes, little_endian, big_endian]
}

fn utf16_units(character: Char) -> List<u16> {
  code = Int(character)
  if code < 0x10000 { return [u16(code)] }
  offset = code - 0x10000
  [u16(0xd800 + offset / 0x400), u16(0xdc00 + offset % 0x400)]
}

// Returns the markers that `bytes` contains, in the order of `all`.
pub fn Markers.found_in(self, bytes: [u8]) -> List<Marker> {
  var scan = @start_scan()
  scan.add(bytes)
  scan.found()
}

// A search of one file. `tail` is the end of what was added, where a marker may have begun.
pub type Scan { markers: read Markers, tail: List<u8> = [], positions: Set<Size> = Set() }

pub fn Markers.start_scan(self) -> Scan { Scan { markers: self } }

pub fn Scan.add(edit self, piece: [u8]) {
  @tail.extend(piece)
  @markers.searcher.each_end(@tail, (_, needle) => {
    @positions.add(@markers.marker_of_needle[needle])
  })

  @tail = copy @tail.last_items(@markers.overlap)
}

pub fn Scan.found(self) -> List<Marker> {
  @positions.keys().sorted().map(position => copy @markers.all[position])
}
