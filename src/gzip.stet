// Reads the members of a gzip file (RFC 1952) as one stream.
import crc
import ./reader { Damaged, Reader, Totals }
import ./unpack

pub const signature: [u8; 3] = [0x1f, 0x8b, 8]

// The header's flags.
const has_checksum = 0x02
const has_extra = 0x04
const has_name = 0x08
const has_comment = 0x10
const reserved = 0xe0

pub fn search(edit reader: Reader, level: Size) {
  skip_header(edit reader) catch Damaged(_) { return reader.ledger.note(:damaged) }
  reader.open_compressed(:gzip_members)
  unpack.search_level(edit reader, level + 1)
  _ = reader.close_compressed()
}

// Checks the trailer of a member that had these totals. Returns whether another's data comes next.
pub fn go_to_next_member(edit reader: Reader, totals: Totals) -> Bool {
  {
    trailer = reader.read(8)
    if trailer.le32(0) != totals.crc or trailer.le32(4) != u32.wrap(totals.size) {
      reader.ledger.note(:damaged)
    }

    zeros = reader.skip_zeros()
    if reader.is_at_end() { return false }
    if zeros > 0 { reader.ledger.note(:damaged) }
    skip_header(edit reader)
    true
  } catch Damaged(_) {
    reader.ledger.note(:damaged)
    false
  }
}

fn skip_header(edit reader: Reader) {
  var header = reader.read(10)
  if not header.starts_with(signature) { fail Damaged {} }
  flags = header[3]
  if (flags & reserved) != 0 { reader.ledger.note(:damaged) }
  if (flags & has_extra) != 0 {
    header += reader.read(2)
    header += reader.read(header.load_le16(10))
  }

  var checksum = crc.crc32(0, header)
  for text in [has_name, has_comment] {
    if (flags & text) == 0 { continue }
    _ = reader.skip_while(piece => {
      size = piece.find_or_end(0)
      checksum = crc.crc32(checksum, piece[..size])
      size
    })

    checksum = crc.crc32(checksum, reader.read(1))
  }

  if (flags & has_checksum) != 0 and reader.read(2).le16(0) != u16.wrap(checksum) {
    reader.ledger.note(:damaged)
  }
}
