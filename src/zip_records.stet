// The records of a zip file (PKWARE's APPNOTE.TXT, section 4.3).
import cursor
import xxh
import ./reader { Damaged, Reader, Terminator, Totals }

// These are in the order that a zip has them.
pub table Record | signature: Str {
  local_header   | "PK\u{3}\u{4}"
  listing        | "PK\u{1}\u{2}"
  wide_end       | "PK\u{6}\u{6}"
  locator        | "PK\u{6}\u{7}"
  end            | "PK\u{5}\u{6}"
}

pub fn Record.starting(bytes: [u8]) -> Record? {
  Record.all.first_where(record => bytes.starts_with(record.signature))
}

pub const descriptor_signature = "PK\u{7}\u{8}"

// What an entry's local header and its listing in the directory both say of it.
pub data Entry {
  name: List<u8>,
  // Some tools use this in place of the name.
  unicode_name: List<u8> = [],
  is_encrypted: Bool,
  method: u16,
  packed_size: Size,
  unpacked: Totals,
  // The sizes and the checksum follow the data, and those in the local header mean nothing.
  has_descriptor: Bool,
}

// Covers all that the two have to agree on.
pub fn Entry.digest(self) -> u64 {
  fields = "{@is_encrypted} {@method} {@packed_size} {@unpacked.size} {@unpacked.crc} "
  xxh.xxh64(concat([fields, @name]))
}

// `mode` is Unix's, with the file's type. It's 0 in a zip from a system that has none.
pub data Listing { entry: Entry, mode: u16, offset: Size }

pub fn read_local_header(edit reader: Reader) -> Entry {
  fixed = reader.read(30)
  read_entry(edit reader, fixed[6..]).0
}

pub fn read_listing(edit reader: Reader) -> Listing {
  fixed = reader.read(46)
  (entry, rest) = read_entry(edit reader, fixed[8..])
  var wide = cursor.new(rest)
  offset = widen(fixed.load_le32(42), edit wide)
  reader.skip_exactly(fixed.load_le16(32))
  if fixed.load_le16(34) is not 0 | 0xffff { fail Damaged {} }
  Listing { entry, mode: fixed.load_le16(40), offset }
}

// `fixed` starts at the flags. Also returns what's left of the zip64 field after the sizes.
fn read_entry(edit reader: Reader, fixed: [u8]) -> (Entry, List<u8>) {
  name = reader.read(fixed.load_le16(20))
  extra = reader.read(fixed.load_le16(22))
  var wide = cursor.new(extra_field(extra, 0x0001))
  size = widen(fixed.load_le32(16), edit wide)
  packed_size = widen(fixed.load_le32(12), edit wide)
  unicode = extra_field(extra, 0x7075)
  flags = fixed.load_le16(0)
  entry = Entry {
    name,
    unicode_name: copy unicode[min(5, unicode.size)..],
    is_encrypted: (flags & 0x2041) != 0,
    method: fixed.load_le16(2),
    packed_size,
    unpacked: Totals { crc: fixed.load_le32(8), size },
    has_descriptor: (flags & 0x0008) != 0,
  }

  (entry, copy wide.rest)
}

// Returns no bytes if there's no such field. Some tools pad the fields with a few zeros.
fn extra_field(extra: [u8], id: u16) -> [u8] {
  var rest = extra, found: [u8]? = none
  while rest.size >= 4 {
    field = rest.slice(4, 4 + Int(rest.load_le16(2))) else fail Damaged {}
    if rest.load_le16(0) == id {
      if found is not none { fail Damaged {} }
      found = field
    }

    rest = rest[4 + field.size..]
  }

  found else extra[..0]
}

// A number that's all ones stands for the next in the zip64 field, if that has one.
fn widen(narrow: u32, edit wide: cursor.Cursor) -> Size {
  if narrow != u32.max_value() or wide.is_at_end() { return narrow }
  number = wide.le64() catch _ { fail Damaged {} }
  Size.of(number) else fail Damaged {}
}

// A descriptor follows the data of an entry that was written to a pipe. It may have a signature,
// and its two sizes have 4 bytes each or 8.
const descriptor_lengths: [Size; 4] = [24, 16, 20, 12]

// How many bytes it takes to tell that a descriptor starts at the first.
const descriptor_window = 28

// Nothing but a descriptor marks the end of such data, which may itself be a zip. So one counts
// only if it gives the size of what came before it, and another entry or the directory follows it.
fn descriptor_of(bytes: [u8], length: Size, packed_size: Int) -> Totals? {
  if Record.starting(try bytes.slice(length, length + 4)) is not some(:local_header | :listing) {
    return none
  }

  fields = if length is 16 | 24 {
    try bytes[..length].strip_prefix(descriptor_signature)
  } else {
    bytes[..length]
  }

  (packed, size): (u64, u64) = if fields.size == 20 {
    (fields.load_le64(4), fields.load_le64(12))
  } else {
    (fields.load_le32(4), fields.load_le32(8))
  }

  if Size.of(packed) != packed_size { return none }
  Totals { crc: fields.load_le32(0), size: try Size.of(size) }
}

pub fn descriptor_terminator() -> Terminator {
  Terminator { find: find_descriptor, window: descriptor_window }
}

// Returns where the first descriptor in `bytes` starts. The data had `earlier` bytes before these.
fn find_descriptor(bytes: [u8], earlier: Size) -> Size? {
  var next = 0
  loop {
    next += try bytes[next..].find_bytes("PK")
    for length in descriptor_lengths {
      at = Size.of(next - length) else continue
      if descriptor_of(bytes[at..], length, earlier + at) is not none { return at }
    }

    next += 2
  }
}

pub fn read_descriptor(edit reader: Reader, packed_size: Size) -> Totals {
  bytes = reader.peek(descriptor_window)
  for length in descriptor_lengths {
    totals = descriptor_of(bytes, length, packed_size) else continue
    reader.skip(length)
    return totals
  }

  fail Damaged {}
}
