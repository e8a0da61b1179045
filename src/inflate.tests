import codec

// Gives the input in pieces of one size, and returns the output, the status and the unused input.
fn inflate(input: [u8], piece_size: Size, wanted: Size) -> (List<u8>, Status, List<u8>) {
  var inflater = Inflater.new(), output = List<u8>(), start = 0, end = 0
  while inflater.status is :working or (inflater.status is :starved and end < input.size) {
    if inflater.status is :starved { end = min(end + piece_size, input.size) }
    start += inflater.run(input[start..end], wanted)
    output.extend(inflater.output())
  }

  (output, inflater.status, copy input[start..])
}

// What zlib makes of the squares below, which is one block with codes of its own.
const from_zlib = `
  158ec101c0300802ff4ca3c69ab8ff623d5e240a78a1546b95a3fa7446bd9ad64b6584b2d06eb638160b9efad0b73ad5
  f849e3eb465febabd57747836fd0cbff327fec17df8e7b0966d0904955ba338bf23cbed23ef7f9ee18604c7221cad766
  80b0c21469e28a559d6855474246a2c6afebd9f376f11d270efd8686fcd0779ae61f
  `

fn sample() -> List<u8> {
  codec.from_hex(from_zlib.replace("\n", "")) else panic("it's hex")
}

fn squares() -> List<u8> { List.filled_by(60, n => "{n * n}\n").join("").into_bytes() }

test "zlib's output is read up to its last byte, however the input and the output are split" {
  expect inflate(concat([sample(), "rest"]), each(1, 2, 7, 1000), each(1, 5, 1000))
    == (squares(), :finished, copy "rest".bytes)
}

test "a stream that's cut short gives the start of its output, and waits for more" {
  (output, status, _) = inflate(sample()[..each(0..sample().size)], 1000, 1000)
  expect status is :starved and squares().starts_with(output)
}

test "whichever bit is flipped, the outcome doesn't depend on how the input is split" {
  var input = sample()
  bit = each(0..8 * input.size)
  input[bit / 8] ^= u8(1 << (bit % 8))
  expect inflate(input, 1, 1) == inflate(input, 1000, 1000)
}

// Packs fields of bits, each of which is a value and a width.
fn fields(all: [(Int, Int)]) -> List<u8> {
  var bits = low_bits.Writer.new()
  for (value, width) in all { bits.put(value, width) }
  bits.finish()
}

// A Huffman code is written from its highest bit.
fn code(value: Int, width: Int) -> (Int, Int) {
  (Int(u16(value).reverse_bits() >> (16 - width)), width)
}

test "a match reaches back to the first byte and no further, even across blocks" {
  // One block stores "ab". The next has fixed codes, and a match of length 5.
  stored = concat([[0, 2, 0, 0xfd, 0xff], "ab"])
  (distance, output, status): (Int, Str, Status) =
    each((1, "abbbbbb", :finished), (2, "abababa", :finished), (3, "ab", :invalid))
  result = inflate(stored + fields([(3, 3), code(3, 7), code(distance - 1, 5), code(0, 7)]), 1, 1)
  expect result.0 == output.bytes and result.1 == status
}

test "the longest match reaches the farthest byte, after the window has moved" {
  noise = List.filled_by(0xffff, n => u8(n * n % 251))
  stored = concat([[0, 0xff, 0xff, 0, 0], noise])
  farthest = fields([(3, 3), code(0xc5, 8), code(29, 5), (0x1fff, 13), code(0, 7)])
  expect inflate(stored + stored + farthest, 5000, each(1000, 0xffff)).0
    == concat([noise, noise, noise.last_items(32_768)[..258]])
}

test "what the format rules out is invalid" {
  wrong: List<(Int, Int)> = each(
    [(7, 3)],                                           // There's no fourth kind of block.
    [(1, 8), (1, 16), (1, 16)],                         // A stored block's two sizes disagree.
    [(3, 3), code(0xc6, 8)],                            // Length 286 is unused.
    [(3, 3), code(0x30, 8), code(1, 7), code(30, 5)],   // So is distance 30.
    [(5, 3), (30, 5), (0, 5)],                          // There are too many literals.
    [(5, 3), (0, 14), (1, 3), (1, 3), (0, 6), (0, 1)],  // The first length is a repeat.
  )
  expect inflate(fields(wrong + [(0, 32)]), 1000, 1000).1 is :invalid
}
