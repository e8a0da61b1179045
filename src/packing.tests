// Plain writers of packed data for the tests, and a way to search what they write.
import crc
import io
import cursor/low_bits
import ./findings { Findings }
import ./policy { Policy }
import ./unpack

// Searches for DOE and ROE. The test has to provide a disk.
pub fn searched(bytes: [u8], limit: Size = 10_000_000) -> Findings {
  policy = Policy.parse(`{"markers": ["DOE", "ROE"], "release": []}`)
  io.save("file", bytes, durable: false)
  unpack.search(io.open("file"), Policy { ..policy, max_unpacked_bytes: limit })
}

// One block of literals in the fixed code, so that no text can be read in the packed bytes.
pub fn deflated(bytes: [u8]) -> List<u8> {
  var bits = low_bits.Writer.new()
  bits.put(3, 3)
  for byte in bytes {
    (code, width) = if byte < 144 { (0x30 + Int(byte), 8) } else { (0x100 + Int(byte), 9) }
    bits.put(Int(u16(code).reverse_bits() >> (16 - width)), width)
  }

  bits.put(0, 7)
  bits.finish()
}

pub fn le(number: Int, size: Size) -> List<u8> { copy u64(number).le_bytes()[..size] }

pub fn crc_of(bytes: [u8]) -> Int { crc.crc32(0, bytes) }

pub fn gzipped(bytes: [u8]) -> List<u8> {
  header: [u8; 10] = [0x1f, 0x8b, 8, 0, 0, 0, 0, 0, 0, 3]
  concat([header, deflated(bytes), le(crc_of(bytes), 4), le(bytes.size, 4)])
}

pub fn zeros(count: Size) -> List<u8> { List.filled(count, u8(0)) }

pub fn flipped(take bytes: List<u8>, at: Size) -> List<u8> {
  bytes[at] ^= 1
  bytes
}
