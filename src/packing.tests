// Plain writers of packed data for the tests, and a way to search what they write.
import crc
import io
import cursor/low_bits
import ./findings { Fault, FaultKind, Findings, FoundMarker }
import ./markers { Marker }
import ./policy { Policy }
import ./unpack

// Searches for DOE and ROE. The test has to provide a disk.
pub fn searched(bytes: [u8], limit: Size = 10_000_000) -> Findings {
  policy = Policy.parse(`{"markers": ["DOE", "ROE"], "release": []}`)
  io.save("file", bytes, durable: false)
  unpack.search(io.open("file"), Policy { ..policy, max_unpacked_bytes: limit })
}

// What's found in a file that has these markers outside any entry, and no fault but this one.
pub fn found_only(markers: [Marker] = [], fault: Fault? = none) -> Findings {
  Findings {
    markers: markers.map(marker => FoundMarker { marker }),
    fault,
    has_unsearched_part: fault is some(only) and only.kind is not :unsafe_to_unpack,
  }
}

// The same, when DOE is in this entry.
pub fn marked_in(name: Str, fault: Fault? = none) -> Findings {
  Findings { ..found_only([], fault), markers: [FoundMarker { marker: "DOE", entry: name }] }
}

pub fn fault_in(name: Str, kind: FaultKind) -> Fault { Fault { kind, entry: name } }

// One block of literals in the fixed code, so that no text can be read in the packed bytes.
pub fn deflated(bytes: [u8]) -> List<u8> {
  var bits = low_bits.Writer.new()
  bits.put(3, 3)
  for byte in bytes {
    (code, width) = if byte < 144 { (0x30 + Int(byte), 8) } else { (0x100 + Int(byte), 9) }
    bits.put(Int(u16(code).reverse_bits() >> (16 - width)), width)
  }

  bits.put(0, 7)
  bits.finish()
}

pub fn le(number: Int, size: Size) -> List<u8> { copy u64(number).le_bytes()[..size] }

pub fn crc_of(bytes: [u8]) -> Int { crc.crc32(0, bytes) }

pub fn gzipped(bytes: [u8]) -> List<u8> {
  header: [u8; 10] = [0x1f, 0x8b, 8, 0, 0, 0, 0, 0, 0, 3]
  concat([header, deflated(bytes), le(crc_of(bytes), 4), le(bytes.size, 4)])
}

pub data TarHeader {
  name: Text,
  kind: u8 = '0',
  mode: Int = 0o644,
  prefix: Text = "",
  mark: Text = "ustar\000",
  size_field: List<u8>? = none,
}

pub fn TarHeader.holding(self, contents: [u8]) -> List<u8> {
  var block = zeros(512)
  size = @size_field else contents.size.to_radix(8, 11).into_bytes()
  fields: List<(Int, List<u8>)> = [
    (0, @name.bytes),
    (100, @mode.to_radix(8, 7).into_bytes()),
    (124, size),
    (148, "        ".bytes),
    (156, [@kind]),
    (257, @mark.bytes),
    (345, @prefix.bytes),
  ]
  for (at, bytes) in fields { block[at..at + bytes.size].copy_from(bytes) }
  checksum = block.sum(byte => Int(byte))
  block[148..155].copy_from("{checksum.to_radix(8, 6)}\0")
  concat([block, contents, zeros((-contents.size).floor_mod(512))])
}

pub fn tar_file(name: Str, contents: [u8]) -> List<u8> { TarHeader { name }.holding(contents) }

pub fn tarred(entries: [List<u8>]) -> List<u8> { entries.flatten() + zeros(1024) }

// How a zip's sizes are written. A piped entry's follow its data.
pub table ZipStyle | is_wide: Bool | is_piped: Bool | signature: Str {
  plain            | false         | false          | ""
  wide             | true          | false          | ""
  piped            | false         | true           | "PK\u{7}\u{8}"
  piped_wide       | true          | true           | "PK\u{7}\u{8}"
  piped_bare       | false         | true           | ""
  piped_wide_bare  | true          | true           | ""
}

pub data ZipEntry {
  name: Text,
  contents: List<u8> = [],
  method: Int = 8,
  flags: Int = 0,
  mode: Int = 0o100644,
  extra: List<u8> = [],
  style: ZipStyle = :plain,
}

fn ZipEntry.packed(self) -> List<u8> {
  if @method == 8 { deflated(@contents) } else { copy @contents }
}

// The fields from the version to the size of the extra fields, and then the name and those fields.
fn ZipEntry.fields(self, is_known: Bool) -> (List<u8>, List<u8>) {
  (checksum, packed, size) = if is_known {
    (crc_of(@contents), @packed().size, @contents.size)
  } else {
    (0, 0, 0)
  }

  (sizes, wide) = if @style.is_wide {
    (le(0xffff_ffff, 4).repeat(2), concat([le(1, 2), le(16, 2), le(size, 8), le(packed, 8)]))
  } else {
    (le(packed, 4) + le(size, 4), zeros(0))
  }

  flags = @flags + if @style.is_piped { 8 } else { 0 }
  fixed = concat([le(45, 2), le(flags, 2), le(@method, 2), zeros(4), le(checksum, 4), sizes])
  (
    concat([fixed, le(@name.size, 2), le(wide.size + @extra.size, 2)]),
    concat([@name, wide, @extra]),
  )
}

pub fn ZipEntry.local(self) -> List<u8> {
  (fixed, rest) = @fields(not @style.is_piped)
  bytes = concat(["PK", [3, 4], fixed, rest, @packed()])
  if not @style.is_piped { return bytes }
  width = if @style.is_wide { 8 } else { 4 }
  concat([
    bytes,
    @style.signature,
    le(crc_of(@contents), 4),
    le(@packed().size, width),
    le(@contents.size, width),
  ])
}

pub fn ZipEntry.listing(self, offset: Size) -> List<u8> {
  (fixed, rest) = @fields(true)
  concat(["PK", [1, 2, 45, 3], fixed, zeros(8), le(@mode, 2), le(offset, 4), rest])
}

pub fn with_directory(body: [u8], listings: [List<u8>], is_wide: Bool = false) -> List<u8> {
  directory = listings.flatten()
  if not is_wide {
    counts = le(listings.size, 2).repeat(2)
    return concat([
      body,
      directory,
      "PK",
      [5, 6],
      zeros(4),
      counts,
      le(directory.size, 4),
      le(body.size, 4),
      zeros(2),
    ])
  }

  summary =
    concat([zeros(8), le(listings.size, 8).repeat(2), le(directory.size, 8), le(body.size, 8)])
  wide_end = concat(["PK", [6, 6], le(44, 8), [45, 3, 45, 0], summary])
  locator = concat(["PK", [6, 7], zeros(4), le(body.size + directory.size, 8), le(1, 4)])
  concat([
    body,
    directory,
    wide_end,
    locator,
    "PK",
    [5, 6],
    zeros(4),
    le(0xff, 1).repeat(12),
    zeros(2),
  ])
}

pub fn zipped(entries: [ZipEntry]) -> List<u8> {
  var body = List<u8>(), listings = List<List<u8>>()
  for entry in entries {
    listings.push(entry.listing(body.size))
    body += entry.local()
  }

  with_directory(body, listings, entries.any(entry => entry.style.is_wide))
}

pub fn zeros(count: Size) -> List<u8> { List.filled(count, u8(0)) }

pub fn flipped(take bytes: List<u8>, at: Size) -> List<u8> {
  bytes[at] ^= 1
  bytes
}
