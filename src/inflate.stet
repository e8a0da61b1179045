// Decompresses DEFLATE (RFC 1951), the compression of gzip and zip, a piece at a time.
import cursor
import cursor/low_bits
import ./huffman { Code, Length }

const farthest_match = 32 * 1024
const longest_match = 258
const end_of_block = 256

// `starved` means that it can't go on without more input than it was last given.
pub type Status = working | starved | finished | invalid

type Codes { literals: Code, distances: Code }

type Block = ended | stored(left: Size) | coded(Codes)

type Invalid {}

pub type Inflater {
  pub readonly status: Status = :working,
  block: Block = :ended,
  is_last_block: Bool = false,
  // How many bits of the input's first byte have been used.
  used_bits: Size = 0,
  window: Window = Window {},
}

// The latest output is `bytes[start..end]`. What's before it is kept for matches to refer to.
type Window { bytes: List<u8> = [], start: Size = 0, end: Size = 0 }

pub fn Inflater.new() -> Inflater { Inflater {} }

// Decompresses until it has `wanted` bytes, which its last match may exceed, or until its status
// changes. Returns how much of `input` it has finished with. The rest has to be passed again.
pub fn Inflater.run(edit self, input: [u8], wanted: Size) -> Size {
  require @status is :working | :starved

  goal = @window.make_room(wanted)
  var at = @used_bits
  @status = :working
  while @status is :working and @window.end < goal {
    @step(input, edit at, goal) catch e {
      @status = match e {
        cursor.Error(_) => :starved
        Invalid(_) => :invalid
      }
    }
  }

  @used_bits = at % 8
  if @status is :finished { at.ceil_div(8) } else { at / 8 }
}

// What the last run made, even if it then met invalid input.
pub fn Inflater.output(self) -> [u8] { @window.bytes[@window.start..@window.end] }

// `at` counts the input's bits. It moves only past a whole header or match, so that one that's cut
// off can be read again.
fn Inflater.step(edit self, input: [u8], edit at: Size, goal: Size) {
  match edit @block {
    :ended => if @is_last_block {
      @status = :finished
    } else {
      var bits = low_bits.reader(input)
      bits.skip(at)
      is_last = bits.unsigned(1) == 1
      @block = read_header(edit bits)
      @is_last_block = is_last
      at = bits.position
    }
    :stored(0) => @block = :ended
    :stored(left) => {
      piece = input[at / 8..].first_items(min(left, goal - @window.end))
      if piece.is_empty() { @status = :starved }
      @window.bytes[@window.end..@window.end + piece.size].copy_from(piece)
      @window.end += piece.size
      left -= piece.size
      at += 8 * piece.size
    }
    :coded(codes) => match @window.decode(codes, input, edit at, goal) {
      :finished => @block = :ended
      status => @status = status
    }
  }
}

fn read_header(edit bits: low_bits.Reader) -> Block {
  match bits.unsigned(2) {
    0 => {
      _ = bits.align()
      size = bits.unsigned(16)
      if bits.unsigned(16) != 0xffff - size { fail Invalid {} }
      :stored(size)
    }
    1 => :coded(fixed_codes)
    2 => :coded(read_codes(edit bits))
    else => fail Invalid {}
  }
}

table fixed_length(symbol: Int) -> Length {
  144..=255 => 9
  256..=279 => 7
  else      => 8
}

const fixed_codes = Codes {
  literals: Code.new(List.filled_by(288, fixed_length)) else panic("it's complete"),
  distances: Code.new(List.filled(32, Length(5))) else panic("it's complete"),
}

const length_order: [u8; 19] = [16, 17, 18, 0, 8, 7, 9, 6, 10, 5, 11, 4, 12, 3, 13, 2, 14, 1, 15]

// A block's own codes are given by their lengths, which are themselves coded.
fn read_codes(edit bits: low_bits.Reader) -> Codes {
  literal_count = 257 + bits.unsigned(5)
  distance_count = 1 + bits.unsigned(5)
  if literal_count > 286 or distance_count > 30 { fail Invalid {} }

  var length_lengths = [Length(0); 19]
  for at in 0..4 + bits.unsigned(4) { length_lengths[length_order[at]] = Length(bits.unsigned(3)) }
  length_code = Code.new(length_lengths) else fail Invalid {}

  var lengths = List<Length>()
  while lengths.size < literal_count + distance_count {
    symbol = length_code.decode(bits.peek())
    bits.skip(symbol.length)
    match symbol.value {
      0..=15 => lengths.push(Length(symbol.value))
      16 => lengths.grow_by(3 + bits.unsigned(2), lengths.last() else fail Invalid {})
      17 => lengths.grow_by(3 + bits.unsigned(3), 0)
      18 => lengths.grow_by(11 + bits.unsigned(7), 0)
      else => fail Invalid {}
    }
  }

  if lengths.size > literal_count + distance_count or lengths[end_of_block] == 0 { fail Invalid {} }
  Codes {
    literals: Code.new(lengths[..literal_count]) else fail Invalid {},
    distances: Code.new(lengths[literal_count..]) else fail Invalid {},
  }
}

// Starts a new piece of output, and returns where it will have `wanted` bytes.
fn Window.make_room(edit self, wanted: Size) -> Size {
  if @end > 2 * farthest_match {
    @bytes.copy_items(@end - farthest_match, 0, farthest_match)
    @end = farthest_match
  }

  @start = @end
  @bytes.grow_to(@end + wanted + longest_match + 8, 0)
  @end + wanted
}

// A length or a distance is its symbol's `base`, plus the number in the `extra` bits that follow.
data Span { base: u16, extra: u8 }

// Symbols come in groups that each have one more extra bit. The first two groups have none.
fn spans(count: Size, first: Int, group_size: Int) -> List<Span> {
  var base = first
  List.filled_by(count, symbol => {
    span = Span { base: u16(base), extra: u8(max(symbol / group_size - 1, 0)) }
    base += 1 << Int(span.extra)
    span
  })
}

const match_lengths: List<Span> = spans(28, 3, 4) + [Span { base: longest_match, extra: 0 }]
const match_distances: List<Span> = spans(30, 1, 2)

inline fn Span.read(self, bits: u64) -> Int { @base + Int(bits & ((1 << @extra) - 1)) }

// Decodes literals and matches up to `goal`. Returns the block's status, and not the whole
// stream's.
fn Window.decode(edit self, codes: Codes, input: [u8], edit at: Size, goal: Size) -> Status {
  while @end < goal {
    // These are enough for a whole match. Any that are past the input's end are zeros.
    bits = low_bits.peek_at(input, at)
    left = 8 * input.size - at
    symbol = codes.literals.decode(bits)
    var used = Int(symbol.length)
    if used > left { return :starved }

    if symbol.value < end_of_block {
      @bytes[@end] = u8(symbol.value)
      @end += 1
    } else if symbol.value == end_of_block {
      at += used
      return :finished
    } else {
      length_span = match_lengths.get(symbol.value - end_of_block - 1) else return :invalid
      length = length_span.read(bits >> used)
      used += length_span.extra

      distance_symbol = codes.distances.decode(bits >> used)
      used += distance_symbol.length
      if used > left { return :starved }
      distance_span = match_distances.get(distance_symbol.value) else return :invalid
      distance = distance_span.read(bits >> used)
      used += distance_span.extra
      if used > left { return :starved }
      if distance > @end { return :invalid }
      @repeat(distance, length)
    }

    at += used
  }

  :working
}

// A match may overlap its own output. It may also write up to 7 bytes past its end.
inline fn Window.repeat(edit self, distance: Int, length: Int) {
  from = @end - distance
  stop = @end + length
  var to = @end
  while to < stop {
    if distance >= 8 {
      @bytes.store_le64(to, @bytes.load_le64(to - distance))
      to += 8
    } else {
      count = min(stop - to, to - from)
      @bytes.copy_items(from, to, count)
      to += count
    }
  }

  @end = stop
}
