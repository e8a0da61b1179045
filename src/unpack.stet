// Recognizes packed data by how it starts, and searches every level of it.
import io
import ./findings { Findings }
import ./gzip
import ./policy { Policy }
import ./reader { Reader }
import ./tar
import ./zip

const max_levels = 8

// How many of the first bytes it takes to recognize a format.
pub const head_size = tar.block_size

type Format = gzip | zip | tar | unsupported

pub fn is_packed(head: [u8]) -> Bool { format_of(head) is not none }

fn format_of(head: [u8]) -> Format? {
  if head.starts_with(gzip.signature) { return :gzip }
  if zip.is_start(head) { return :zip }

  // A tar starts with a name, which may look like a signature.
  if tar.is_header(head) { return :tar }
  if is_unsupported(head) { return :unsupported }
  if tar.has_mark(head) { :tar } else { none }
}

table is_unsupported(head: [u8]) -> Bool {
  [0xfd, '7', 'z', 'X', 'Z', 0, ..]      => true  // xz
  ['B', 'Z', 'h', '1'..='9', ..]         => true  // bzip2
  [0x28, 0xb5, 0x2f, 0xfd, ..]           => true  // zstd
  [0x04, 0x22, 0x4d, 0x18, ..]           => true  // lz4
  [0x02, 0x21, 0x4c, 0x18, ..]           => true  // lz4's older format
  [0x50..=0x5f, 0x2a, 0x4d, 0x18, ..]    => true  // a skippable frame of zstd or lz4
  ['7', 'z', 0xbc, 0xaf, 0x27, 0x1c, ..] => true  // 7z
  ['R', 'a', 'r', '!', 0x1a, 0x07, ..]   => true  // rar
  else                                   => false
}

pub fn search(file: io.File, policy: Policy) -> Findings {
  claim never uses files except [files.read]

  var reader = Reader.new(file, policy.markers, policy.max_unpacked_bytes)
  search_level(edit reader, 1)
  reader.finish()
}

// Opens what `reader` is about to read, if that's packed. `level` is 1 for the file itself.
pub fn search_level(edit reader: Reader, level: Size) {
  format = format_of(reader.peek(head_size)) else return
  match format {
    :unsupported => reader.ledger.note(:unsupported_compression)
    _ if level > max_levels => reader.ledger.note(:nested_too_deeply)
    :gzip => gzip.search(edit reader, level)
    :zip => zip.search(edit reader, level)
    :tar => tar.search(edit reader, level)
  }
}

// Whether an entry's path is absolute or has a .. step. Most tools end a path at a zero byte.
pub fn is_unsafe_path(path: [u8]) -> Bool {
  path.starts_with("/") or path.replace("\0", "/").split('/').any(step => step == "..".bytes)
}

expect is_unsafe_path(each("/a", "..", "../a", "a/../b", "a/..", "..\0a"))
expect not is_unsafe_path(each("", "a..b", "./a", "..a/b..", "a//.../"))
