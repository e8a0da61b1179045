// Reads a packed file from front to back, at all its levels at once. It holds just a piece of each
// level, and writes nothing.
//
// Each byte is searched for markers as it's skipped, and a level is closed by skipping all the rest
// of it. So no format's code can pass over a marker, whatever it makes of the bytes.
import crc
import io
import streams
import ./decoder { Budget, Decoder, Framing }
import ./findings { Findings }
import ./ledger { Ledger }
import ./markers { Markers, Scan }

pub const piece_size = 64 * 1024

// The bytes ended before a field did, or broke their format's rules.
pub data Damaged {}

// The CRC-32 and the size of some unpacked bytes.
pub data Totals { crc: u32 = 0, size: Size = 0 }

pub fn Totals.add(edit self, piece: [u8]) {
  @crc = crc.crc32(@crc, piece)
  @size += piece.size
}

// The file's own bytes, or those that a decoder makes of the stream below.
type Stream {
  scan: Scan,
  decoder: Decoder? = none,
  buffer: streams.Buffer = streams.Buffer.new(),
  has_ended: Bool = false,
  // Each of these lies within the one before it. The methods read only the last.
  parts: List<Part> = [],
}

// A stretch of a stream, such as an entry's data. It has been fetched as far as `reach`, and
// `fetched` sums that up.
type Part { reach: Int, end: End, fetched: Totals = Totals {} }

// A part ends at a position of its stream, or before a terminator that hasn't been found yet.
type End = at(Int) | before(Terminator)

// Bytes that mark the end of a part. `find` is given some bytes and how many of the part came
// before them, and returns where the terminator starts. It takes `window` bytes to recognize one.
pub data Terminator { find: fn([u8], Size) -> Size?, window: Size }

pub type Reader {
  file: read io.File,
  file_size: Size,
  markers: read Markers,
  // The file's own stream is first. The methods read the last.
  streams: List<Stream> = [],
  pub budget: Budget,
  pub ledger: Ledger,
}

pub fn Reader.new(file: io.File, markers: Markers, max_unpacked: Size) -> Reader {
  var reader = Reader {
    file,
    file_size: file.size(),
    markers,
    budget: Budget.new(max_unpacked),
    ledger: Ledger.new(markers),
  }

  reader.push_stream(Stream { scan: markers.start_scan() })
  reader
}

pub fn Reader.finish(take self) -> Findings {
  @skip_rest()
  @ledger.findings()
}

fn Reader.push_stream(edit self, take stream: Stream) {
  @streams.push(stream)
  @ledger.set_depth(@streams.size)
}

fn Reader.pop_stream(edit self) -> Stream {
  @ledger.set_depth(@streams.size - 1)
  @streams.pop() else panic("the file's stream is never closed")
}

fn Reader.top(self) -> edit Stream { @streams[@streams.size - 1] }

// The bytes that have been fetched, but not yet skipped.
pub fn Reader.buffered(self) -> [u8] {
  bytes = @top().buffer.buffered()
  if @top().parts.last() is some(part) { bytes[..part.reach - @position()] } else { bytes }
}

// How much of the stream has been skipped, counting what came before any part.
pub fn Reader.position(self) -> Size { @top().buffer.position() }

pub fn Reader.skip(edit self, count: Size) {
  edit stream = @streams[@streams.size - 1]
  stream.scan.add(stream.buffer.read(count))
  found = stream.scan.take_found()
  @ledger.note_markers(found)
}

// Returns the next `count` bytes, or fewer at the end.
pub fn Reader.peek(edit self, count: Size) -> List<u8> {
  while @buffered().size < count and @fetch() {}
  copy @buffered().first_items(count)
}

pub fn Reader.is_at_end(edit self) -> Bool { @buffered().is_empty() and not @fetch() }

pub fn Reader.read(edit self, count: Size) -> List<u8> {
  bytes = @peek(count)
  @skip(bytes.size)
  if bytes.size < count { fail Damaged {} }
  bytes
}

// Skips as much of each piece as `measure` says, until that isn't all of one. Returns the total.
pub fn Reader.skip_while(edit self, measure: fn([u8]) -> Size) -> Size {
  var total = 0
  while not @is_at_end() {
    count = measure(@buffered())
    @skip(count)
    total += count
    if not @buffered().is_empty() { break }
  }

  total
}

pub fn Reader.skip_zeros(edit self) -> Size { @skip_while(piece => piece.skip(0, "\0")) }

pub fn Reader.skip_rest(edit self) { _ = @skip_while(piece => piece.size) }

pub fn Reader.skip_exactly(edit self, count: Size) {
  @open_part(count)
  @skip_rest()
  if @close_part() is none { fail Damaged {} }
}

// Goes on to read just the next `size` bytes. It's damage if the stream ends first.
pub fn Reader.open_part(edit self, size: Size) { @push_part(:at(@position() + size)) }

// The same, for the bytes up to a terminator.
pub fn Reader.open_part_until(edit self, terminator: Terminator) { @push_part(:before(terminator)) }

fn Reader.push_part(edit self, take end: End) {
  start = @position()
  @top().parts.push(Part { reach: start, end })
}

// Returns none unless all of the part was there, and has been skipped.
pub fn Reader.close_part(edit self) -> Totals? {
  _ = @is_at_end()  // This looks for a terminator, if none has been found yet.
  part = @top().parts.pop() else panic("a part is open")
  if part.end == :at(@position()) { part.fetched } else { none }
}

// Goes on to read what the next bytes decompress to.
pub fn Reader.open_compressed(edit self, framing: Framing) {
  @push_stream(Stream { scan: @markers.start_scan(), decoder: Decoder.new(framing) })
}

// Returns the totals of the last DEFLATE data, or none if that couldn't be read to its end.
pub fn Reader.close_compressed(edit self) -> Totals? {
  @skip_rest()
  decoder = @pop_stream().decoder else panic("a compressed stream is open")
  decoder.final_totals()
}

// Adds to the buffered bytes, or returns false at their end.
pub fn Reader.fetch(edit self) -> Bool {
  if @top().parts.pop() is some(open) {
    var part = open
    has_more = @fetch_part(edit part)
    @top().parts.push(part)
    return has_more
  }

  if @top().has_ended { return false }

  // While the stream is off the list, the methods read the one that it's made from.
  var stream = @pop_stream()
  has_more = if edit stream.decoder is some(decoder) {
    decoder.decompress(edit self, edit stream.buffer)
  } else {
    @read_file(edit stream.buffer)
  }

  stream.has_ended = not has_more
  @push_stream(stream)
  has_more
}

fn Reader.fetch_part(edit self, edit part: Part) -> Bool {
  var is_cut_short = false
  while part.end != :at(part.reach) {
    fresh = @buffered()[part.reach - @position()..]
    if part.end is :before(terminator) and terminator.find(fresh, part.fetched.size) is some(at) {
      part.end = :at(part.reach + at)
      continue
    }

    count = match part.end {
      :at(end) => min(end - part.reach, fresh.size)
      // The last few bytes may be the start of the terminator.
      :before(terminator) => if is_cut_short { fresh.size } else { fresh.size - terminator.window }
    }

    if count > 0 {
      part.fetched.add(fresh[..count])
      part.reach += count
      return true
    }

    if is_cut_short {
      @ledger.note(:damaged)
      break
    }

    is_cut_short = not @fetch()
  }

  false
}

fn Reader.read_file(self, edit buffer: streams.Buffer) -> Bool {
  at = buffer.end_position()
  piece = @file.read_exact(at, min(piece_size, @file_size - at)) else fail @file.error(:busy)
  buffer.push(piece)
  not piece.is_empty()
}
