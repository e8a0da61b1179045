// Reads a tar: the original format, ustar, GNU's or pax.
import io
import ./reader { Damaged, Reader }
import ./unpack

pub const block_size = 512

// Unlike an entry's data, its name has to be held in memory.
const longest_name = 1 << 20

data Header { name: List<u8>, mode: Size, size: Size, kind: Kind }

type Kind =
  | file
  | folder
  | listing
  | sparse
  | link_or_special
  | long_name
  | long_target
  | pax
  | global_pax

table kind_of(flag: u8) -> Kind {
  0 or '0' or '7' => :file
  '5'             => :folder
  'D' or 'V'      => :listing  // This is a folder with a list of its names, or the archive's label.
  'S'             => :sparse
  'L'             => :long_name
  'K'             => :long_target
  'x' or 'X'      => :pax
  'g'             => :global_pax
  else            => :link_or_special
}

pub fn is_header(block: [u8]) -> Bool { parse_header(block) is not none }

pub fn has_mark(block: [u8]) -> Bool {
  block.slice(257, 263) is some(mark)
    and (mark == "ustar\0".bytes or block[257..].starts_with("ustar  \0"))
}

fn parse_header(block: [u8]) -> Header? {
  if block.size < block_size or not has_checksum(block) { return none }

  var name = copy up_to_zero(block[..100])
  if block[257..].starts_with("ustar\0") and block[345] != 0 {
    name = concat([up_to_zero(block[345..500]), "/", name])
  }

  Header {
    name,
    mode: try parse_number(block[100..108]),
    size: try parse_number(block[124..136]),
    kind: kind_of(block[156]),
  }
}

// The checksum counts its own field as spaces. Some old tools added up signed bytes.
fn has_checksum(block: [u8]) -> Bool {
  written = up_to_zero(block[148..156]).trim().parse_digits(8) else return false
  others = concat([block[..148], "        ", block[156..block_size]])
  sum = others.sum(byte => Int(byte))
  written == sum or written == sum - 256 * others.count(byte => byte >= 128)
}

fn up_to_zero(field: [u8]) -> [u8] { field.cut(0).0 }

// A number is in octal, or in binary after the byte 0x80.
fn parse_number(field: [u8]) -> Size? {
  if field[0] == 0x80 {
    var number: Size = 0
    for byte in field[1..] {
      number = try Size.of(try number.checked_mul(256)?.checked_add(byte))
    }

    return number
  }

  digits = up_to_zero(field).trim()
  if digits.is_empty() { 0 } else { Size.of(try digits.parse_digits(8)) }
}

// What the headers before an entry's own say of it.
data Extras {
  name: List<u8>? = none,
  size: Size? = none,
  has_unsafe_name: Bool = false,
  is_sparse: Bool = false,
}

pub fn search(edit reader: Reader, level: Size) {
  var global = Extras {}
  while not reader.is_at_end() {
    if reader.peek(block_size).all(byte => byte == 0) {
      zeros = reader.skip_zeros()
      if zeros >= 2 * block_size and reader.is_at_end() { return }

      // There may be more entries, as when two tars are joined.
      reader.ledger.note(:damaged)
      reader.skip(reader.peek((-zeros).floor_mod(block_size)).size)
      continue
    }

    reader.ledger.begin_entry()
    search_entry(edit reader, level, edit global) catch Damaged(_) { reader.ledger.note(:damaged) }
    reader.ledger.end_entry()
  }

  reader.ledger.note(:damaged)
}

fn read_header(edit reader: Reader) -> Header {
  parse_header(reader.read(block_size)) else fail Damaged {}
}

fn search_entry(edit reader: Reader, level: Size, edit global: Extras) {
  var header = read_header(edit reader)
  if header.kind is :global_pax {
    return read_data(edit reader, header.size, (edit data) => global.read_records(edit data))
  }

  var extras = copy global
  while header.kind is :long_name | :long_target | :pax {
    read_data(edit reader, header.size, (edit data) => {
      if header.kind is :long_name {
        extras.rename(up_to_zero(read_value(edit data, header.size)))
      }

      if header.kind is :pax { extras.read_records(edit data) }
    })

    header = read_header(edit reader)
  }

  if header.kind is :global_pax { fail Damaged {} }
  reader.ledger.name_entry(extras.name else header.name)
  if is_unsafe(header, extras) { reader.ledger.note(:unsafe_to_unpack) }
  if header.kind is :sparse or extras.is_sparse { reader.ledger.note(:unsupported_compression) }

  // No tool reads data for these, whatever size they give.
  if header.kind is :folder | :link_or_special { return }
  read_data(
    edit reader,
    extras.size else header.size,
    (edit data) => unpack.search_level(edit data, level + 1),
  )
}

fn is_unsafe(header: Header, extras: Extras) -> Bool {
  // A long name that's cut to fit the header may end in two dots.
  is_shortened = extras.name is some(name) and name.starts_with(header.name)
  header.kind is :link_or_special
    or (header.kind is :file | :sparse and (header.mode & 0o6000) != 0)
    or extras.has_unsafe_name
    or (unpack.is_unsafe_path(header.name) and not is_shortened)
}

// Lets `read` have the data that follows a header, and then goes past it and its padding.
fn read_data(edit reader: Reader, size: Size, read: fn(edit Reader) fails Damaged | io.Error) {
  reader.open_part(size)
  read(edit reader) catch Damaged(_) { reader.ledger.note(:damaged) }
  reader.skip_rest()
  if reader.close_part() is none
      or reader.read((-size).floor_mod(block_size)).any(byte => byte != 0) {
    fail Damaged {}
  }
}

fn read_value(edit reader: Reader, size: Size) -> List<u8> {
  if size > longest_name { fail Damaged {} }
  reader.read(size)
}

fn Extras.rename(edit self, name: [u8]) {
  @name = copy name
  if unpack.is_unsafe_path(name) { @has_unsafe_name = true }
}

// Each record of a pax header is "LENGTH KEY=VALUE\n", where the length is that of all of it.
fn Extras.read_records(edit self, edit reader: Reader) {
  while not reader.is_at_end() {
    // This has all of any key that matters. Other records may be too large to hold.
    start = reader.peek(block_size)
    (digits, some(rest)) = start.cut(' ') else fail Damaged {}
    length = Size.of(digits.parse_digits(10) else fail Damaged {}) else fail Damaged {}
    key = rest.cut('=').0
    value_size = Size.of(length - digits.size - key.size - 3) else fail Damaged {}
    reader.skip_exactly(digits.size + key.size + 2)

    if key.starts_with("GNU.sparse.") { @is_sparse = true }
    if value_size > 0 and (key == "path".bytes or key == "GNU.sparse.name".bytes) {
      @rename(read_value(edit reader, value_size))
    } else if value_size > 0 and key == "size".bytes {
      size = read_value(edit reader, value_size).parse_digits(10) else fail Damaged {}
      @size = Size.of(size) else fail Damaged {}
    } else {
      reader.skip_exactly(value_size)
    }

    if reader.read(1) != ['\n'] { fail Damaged {} }
  }
}
