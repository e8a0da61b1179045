// DEFLATE's prefix codes (RFC 1951, section 3.2.2).

const longest = 15
const quick_bits = 10

// How many bits a symbol's code has, or 0 if it has no code.
pub type Length = u8 where it <= longest

pub data Symbol { value: u16, length: Length }

// What bits that are no symbol's code decode to. Its value is above that of any real symbol.
const no_symbol = Symbol { value: 0xffff, length: longest }

pub type Code {
  // The symbol that each pattern of `quick_bits` starts with. Its length is 0 if there's none.
  quick: [Symbol; 1 << quick_bits],
  count_of_length: [u16; longest + 1],
  in_code_order: List<u16>,
}

// Returns none if there are too many codes to tell apart, or if some patterns are left unused. The
// format allows that only where there's no code, or just one of one bit.
pub fn Code.new(lengths: [Length]) -> Code? {
  var count_of_length = [u16(0); longest + 1]
  for length in lengths { count_of_length[length] += 1 }

  var next_code = [0; longest + 1], next_place = [0; longest + 1], patterns = 0, total = 0
  for length in 1..=longest {
    next_code[length] = 2 * patterns
    next_place[length] = total
    patterns = 2 * patterns + count_of_length[length]
    total += count_of_length[length]
  }

  if patterns != 1 << longest and total > min(count_of_length[1], 1) { return none }

  var quick = [Symbol { value: 0, length: 0 }; 1 << quick_bits]
  var in_code_order = List.filled(total, u16(0))
  for value, length in lengths {
    if length == 0 { continue }
    in_code_order[next_place[length]] = u16(value)
    next_place[length] += 1
    if length > quick_bits { continue }

    // A code's highest bit comes first, and so is the lowest of a pattern.
    var pattern = Int(u16(next_code[length]).reverse_bits() >> (16 - length))
    next_code[length] += 1
    while pattern < quick.size {
      quick[pattern] = Symbol { value: u16(value), length }
      pattern += 1 << Int(length)
    }
  }

  Code { quick, count_of_length, in_code_order }
}

// Returns the symbol whose code starts at the lowest of these bits.
pub inline fn Code.decode(self, bits: u64) -> Symbol {
  symbol = @quick[Int(bits & ((1 << quick_bits) - 1))]
  if symbol.length > 0 { symbol } else { @decode_long(bits) }
}

fn Code.decode_long(self, bits: u64) -> Symbol {
  var rank = 0, shorter = 0
  for length in 1..=longest {
    rank = 2 * rank + Int((bits >> (length - 1)) & 1)
    count = @count_of_length[length]
    if rank < count {
      return Symbol { value: @in_code_order[shorter + rank], length: Length(length) }
    }

    rank -= count
    shorter += count
  }

  no_symbol
}

test "the codes are those of the RFC's example" {
  code = Code.new([3, 3, 3, 3, 3, 2, 4, 4]) else panic("it's complete")
  expect code.decode(0b00) == Symbol { value: 5, length: 2 }
  expect code.decode(0b110) == Symbol { value: 1, length: 3 }
  expect code.decode(0b0111) == Symbol { value: 6, length: 4 }
}

test "codes of every length are decoded" {
  code =
    Code.new([1, 2, 3, 4, 5, 6, 7, 8, 9, 10, 11, 12, 13, 14, 15, 15]) else panic("it's complete")
  ones = each(0..15)
  expect code.decode((1 << ones) - 1) == Symbol { value: u16(ones), length: Length(ones + 1) }
}

test "only a complete code, a single bit or no code is accepted" {
  expect Code.new([1, 1, 1]) is none and Code.new([1, 2]) is none and Code.new([2]) is none
  expect Code.new([0, 1])?.decode(0) == Symbol { value: 1, length: 1 }
  expect Code.new([0, 1])?.decode(1) == no_symbol and Code.new([0])?.decode(0) == no_symbol
}
