// Plain writers of packed data for the tests, and a way to search what they write.
import crc
import io
import cursor/low_bits
import ./findings { Fault, FaultKind, Findings, MarkedEntry }
import ./policy { Policy }
import ./unpack

// Searches for DOE and ROE. The test has to provide a disk.
pub fn searched(bytes: [u8], limit: Size = 10_000_000) -> Findings {
  policy = Policy.parse(`{"markers": ["DOE", "ROE"], "release": []}`)
  io.save("file", bytes, durable: false)
  unpack.search(io.open("file"), Policy { ..policy, max_unpacked_bytes: limit })
}

// What's found when DOE is in this entry.
pub fn marked_in(name: Str, fault: Fault? = none) -> Findings {
  Findings { markers: ["DOE"], marked_entries: [MarkedEntry { marker: "DOE", name }], fault }
}

pub fn fault_in(name: Str, kind: FaultKind) -> Fault { Fault { kind, entry: name } }

// One block of literals in the fixed code, so that no text can be read in the packed bytes.
pub fn deflated(bytes: [u8]) -> List<u8> {
  var bits = low_bits.Writer.new()
  bits.put(3, 3)
  for byte in bytes {
    (code, width) = if byte < 144 { (0x30 + Int(byte), 8) } else { (0x100 + Int(byte), 9) }
    bits.put(Int(u16(code).reverse_bits() >> (16 - width)), width)
  }

  bits.put(0, 7)
  bits.finish()
}

pub fn le(number: Int, size: Size) -> List<u8> { copy u64(number).le_bytes()[..size] }

pub fn crc_of(bytes: [u8]) -> Int { crc.crc32(0, bytes) }

pub fn gzipped(bytes: [u8]) -> List<u8> {
  header: [u8; 10] = [0x1f, 0x8b, 8, 0, 0, 0, 0, 0, 0, 3]
  concat([header, deflated(bytes), le(crc_of(bytes), 4), le(bytes.size, 4)])
}

pub data TarHeader {
  name: Text,
  kind: u8 = '0',
  mode: Int = 0o644,
  prefix: Text = "",
  mark: Text = "ustar\000",
  size_field: List<u8>? = none,
}

pub fn TarHeader.holding(self, contents: [u8]) -> List<u8> {
  var block = zeros(512)
  size = @size_field else contents.size.to_radix(8, 11).into_bytes()
  fields: List<(Int, List<u8>)> = [
    (0, @name.bytes),
    (100, @mode.to_radix(8, 7).into_bytes()),
    (124, size),
    (148, "        ".bytes),
    (156, [@kind]),
    (257, @mark.bytes),
    (345, @prefix.bytes),
  ]
  for (at, bytes) in fields { block[at..at + bytes.size].copy_from(bytes) }
  checksum = block.sum(byte => Int(byte))
  block[148..155].copy_from("{checksum.to_radix(8, 6)}\0")
  concat([block, contents, zeros((-contents.size).floor_mod(512))])
}

pub fn tar_file(name: Str, contents: [u8]) -> List<u8> { TarHeader { name }.holding(contents) }

pub fn tarred(entries: [List<u8>]) -> List<u8> { entries.flatten() + zeros(1024) }

pub fn zeros(count: Size) -> List<u8> { List.filled(count, u8(0)) }

pub fn flipped(take bytes: List<u8>, at: Size) -> List<u8> {
  bytes[at] ^= 1
  bytes
}
