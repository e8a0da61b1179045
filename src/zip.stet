// Reads a zip from front to back, since one that's inside another level can't be read any other
// way. Each entry is searched as it comes, and the directory at the end has to list just those.
import ./ledger { Checkpoint, Ledger }
import ./reader { Damaged, Reader, Totals }
import ./unpack
import ./zip_records { Entry, Listing, Record, descriptor_signature }

const stored = 0
const deflated = 8

pub fn is_start(head: [u8]) -> Bool {
  Record.starting(head[split_mark_size(head)..]) is some(:local_header | :wide_end | :end)
}

// A zip that's split into several files, or might have been, starts with a mark.
fn split_mark_size(head: [u8]) -> Size {
  if head.starts_with(descriptor_signature) or head.starts_with("PK00") { 4 } else { 0 }
}

// Where a record starts, in the zip and in the whole search.
data Start { offset: Size, checkpoint: Checkpoint }

// What was at a place where an entry could start. Its digest is none if it couldn't be read.
data Seen { start: Start, digest: u64?, is_listed: Bool = false }

type Zip {
  stage: Record = :local_header,
  seen: List<Seen> = [],
  listings: Size = 0,
  // Where the first record of each kind was.
  offsets: Map<Record, Size> = Map(),
}

pub fn search(edit reader: Reader, level: Size) {
  origin = reader.position()
  beginning = reader.ledger.checkpoint()
  var zip = Zip {}, checkpoint = beginning
  reader.skip(split_mark_size(reader.peek(4)))
  while not reader.is_at_end() {
    start = Start { offset: reader.position() - origin, checkpoint }
    zip.read_record(edit reader, start, level) catch Damaged(_) { reader.ledger.note(:damaged) }
    checkpoint = reader.ledger.checkpoint()
  }

  if zip.stage is not :end { reader.ledger.note_cut_short(beginning) }
}

fn Zip.read_record(edit self, edit reader: Reader, start: Start, level: Size) {
  record = Record.starting(reader.peek(4)) else {
    @remember(reader.ledger, Seen { start, digest: none })
    reader.ledger.note(:damaged)
    reader.skip(1)
    _ = reader.skip_while(piece => piece.find_or_end('P'))
    return
  }

  if can_follow(record, @stage) { @stage = record } else { reader.ledger.note(:damaged) }
  _ = @offsets.get_or_insert(record, start.offset)
  match record {
    :local_header => {
      reader.ledger.begin_entry()
      digest: u64? = search_entry(edit reader, level).digest() catch Damaged(_) {
        reader.ledger.note(:damaged)
        none
      }

      reader.ledger.end_entry()
      @remember(reader.ledger, Seen { start, digest })
    }
    :listing => {
      reader.ledger.begin_entry()
      @check_listing(edit reader) catch Damaged(_) { reader.ledger.note(:damaged) }
      reader.ledger.end_entry()
    }
    :wide_end => @check_wide_end(edit reader, start.offset)
    :locator => {
      locator = reader.read(20)
      is_right = locator.load_le32(4) == 0
        and locator.load_le32(16) <= 1
        and Size.of(locator.load_le64(8)) == @offsets.get(:wide_end)
      if not is_right { fail Damaged {} }
    }
    :end => @check_end(edit reader, start.offset)
  }
}

table can_follow(record: Record, last: Record) -> Bool {
  :local_header or :listing or :wide_end or :end | :local_header => true
  :listing or :wide_end or :end | :listing                       => true
  :locator                      | :wide_end                      => true
  :end                          | :locator                       => true
  _                             | _                              => false
}

// The list stops growing once no more faults can matter, so junk can't fill the memory.
fn Zip.remember(edit self, ledger: Ledger, take seen: Seen) {
  if not ledger.is_settled_before(seen.start.checkpoint) { @seen.push(seen) }
}

// Returns the entry as its local header and its descriptor give it.
fn search_entry(edit reader: Reader, level: Size) -> Entry {
  var entry = zip_records.read_local_header(edit reader)
  reader.ledger.name_entry(entry.name)
  if has_unsafe_name(entry) { reader.ledger.note(:unsafe_to_unpack) }

  if entry.has_descriptor {
    reader.open_part_until(zip_records.descriptor_terminator())
  } else {
    reader.open_part(entry.packed_size)
  }

  var inflated: Totals? = none
  if entry.is_encrypted {
    reader.ledger.note(:encrypted)
  } else if entry.method == stored {
    unpack.search_level(edit reader, level + 1)
  } else if entry.method == deflated {
    reader.open_compressed(:once)
    unpack.search_level(edit reader, level + 1)
    inflated = reader.close_compressed()
  } else {
    reader.ledger.note(:unsupported_compression)
  }

  // If deflated data ends sooner than it should, what's left may be the next entry.
  if inflated is none { reader.skip_rest() }
  packed = reader.close_part() else fail Damaged {}
  if entry.has_descriptor {
    entry.packed_size = packed.size
    entry.unpacked = zip_records.read_descriptor(edit reader, packed.size)
  }

  if entry.unpacked != (inflated else packed) { reader.ledger.note(:damaged) }
  entry
}

// Zips are also unpacked on Windows, which has its own ways to leave a folder.
fn has_unsafe_name(entry: Entry) -> Bool {
  [entry.name[..], entry.unicode_name[..]].any(name => {
    path = name.replace("\\", "/")
    unpack.is_unsafe_path(path) or (path is [drive, ':', '/', ..] and drive.is_letter())
  })
}

fn has_unsafe_mode(listing: Listing) -> Bool {
  is_set_id = (listing.mode & 0o6000) != 0
  match listing.mode >> 12 {
    0o00 | 0o10 => is_set_id
    0o04 => is_set_id and not listing.entry.name.ends_with("/")
    // zip gives what it reads from standard input this name and a pipe's mode.
    0o01 => is_set_id or listing.entry.name != "-".bytes
    else => true
  }
}

fn Zip.check_listing(edit self, edit reader: Reader) {
  listing = zip_records.read_listing(edit reader)
  @listings += 1

  // Bytes that are listed twice, or that are inside another entry, are no one entry's damage.
  at = @seen.partition_point(seen => seen.start.offset < listing.offset)
  is_new =
    @seen.get(at) is some(seen) and seen.start.offset == listing.offset and not seen.is_listed
  if not is_new { reader.ledger.note(:damaged) }
  reader.ledger.name_entry(listing.entry.name)
  if not is_new { return }

  @seen[at].is_listed = true
  checkpoint = @seen[at].start.checkpoint
  if @seen[at].digest != listing.entry.digest() { reader.ledger.note_at(checkpoint, :damaged) }

  // If an entry has both faults, this one takes the other's place.
  if has_unsafe_name(listing.entry) or has_unsafe_mode(listing) {
    reader.ledger.note_at(checkpoint, :unsafe_to_unpack)
  }
}

// What an end record at `offset` should say: its disk and the directory's, the number of entries on
// that disk and in all, and the directory's size and offset.
fn Zip.summary(self, offset: Size) -> [Int; 6] {
  end = @offsets.get(:wide_end) else offset
  start = @offsets.get(:listing) else end
  [0, 0, @listings, @listings, end - start, start]
}

fn Zip.check_wide_end(self, edit reader: Reader, offset: Size) {
  record = reader.read(56)
  said: [u64; 6] = [
    record.load_le32(16),
    record.load_le32(20),
    record.load_le64(24),
    record.load_le64(32),
    record.load_le64(40),
    record.load_le64(48),
  ]
  for at, expected in @summary(offset) {
    if Int.of(said[at]) != expected { fail Damaged {} }
  }

  length = Size.of(record.load_le64(4)) else fail Damaged {}
  reader.skip_exactly(Size.of(length - 44) else fail Damaged {})
}

fn Zip.check_end(edit self, edit reader: Reader, offset: Size) {
  if @seen.any(seen => not seen.is_listed) { reader.ledger.note(:damaged) }
  @seen.clear()

  record = reader.read(22)
  said: [Int; 6] = [
    record.load_le16(4),
    record.load_le16(6),
    record.load_le16(8),
    record.load_le16(10),
    record.load_le32(12),
    record.load_le32(16),
  ]
  for at, expected in @summary(offset) {
    all_ones = if at < 4 { 0xffff } else { 0xffff_ffff }
    is_left_to_wide_end = said[at] == all_ones and @offsets.has(:wide_end)
    if said[at] != expected and not is_left_to_wide_end { fail Damaged {} }
  }

  reader.skip_exactly(record.load_le16(20))
  _ = reader.skip_zeros()
}
