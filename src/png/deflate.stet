// A one-pass zlib compressor for differences between rows of a picture. Those are mostly long runs
// and small numbers, so it looks only for runs, and uses one Huffman code that's chosen in advance.
import ./zlib { Code, end_of_block, first_length_symbol, max_match, min_match }

const symbol_count = 286

// The sizes make a complete code, which zlib insists on.
table literal_bits(magnitude: Int) -> u8 {
  0      => 2
  1      => 3
  2      => 4
  3..=4  => 6
  5..=8  => 7
  9..=16 => 9
  else   => 11
}

fn symbol_bits(symbol: Int) -> u8 {
  match symbol {
    0..=255 => literal_bits(min(symbol, 256 - symbol))
    256 => 11
    257..=264 => 10
    265..=284 => 9
    else => 4
  }
}

const symbol_sizes: List<u8> = List.filled_by(symbol_count, symbol => symbol_bits(symbol))
const codes: List<Code> = zlib.huffman_codes(symbol_sizes) else panic("the sizes make a code")

// All the bits that repeat the last byte so many times: a length, and then a distance of 1, whose
// code is a single 0.
fn run_code(length: Int) -> Code {
  index = zlib.length_bases.find_last_where(base => base <= length) else panic("3 is a base")
  code = codes[first_length_symbol + index]
  extra = u32(length - zlib.length_bases[index])
  Code {
    bits: code.bits | (extra << code.size),
    size: code.size + zlib.length_extra_bits[index] + 1,
  }
}

const run_codes: List<Code> =
  List.filled_by(max_match - min_match + 1, i => run_code(min_match + i))

// Bits that don't yet fill a byte are in `pending`.
data Cursor { at: Size, pending: u64, pending_size: u8 }

// Every call stores a whole word, which is quicker than asking whether there's enough to store.
inline fn Cursor.put(edit self, edit output: [u8], code: Code) {
  @pending |= u64(code.bits) <<% (@pending_size & 7)
  size = @pending_size + code.size
  output.store_le64(@at, @pending)
  @at += size / 8
  @pending >>= size & 56
  @pending_size = size & 7
}

pub type Compressor { output: List<u8>, cursor: Cursor, checksum: u32 }

// Starts a stream that has a single block.
pub fn Compressor.new() -> Compressor {
  var stream = Compressor {
    output: [0x78, 0x01],
    cursor: Cursor { at: 2, pending: 0, pending_size: 0 },
    checksum: 1,
  }

  stream.put(1, 1)  // This is the last block.
  stream.put(2, 2)  // It brings its own codes.
  stream.put(symbol_count - first_length_symbol, 5)
  stream.put(1, 5)  // There are two distance codes.
  stream.put(zlib.header_order.size - 4, 4)

  // Each code size from 0 to 15 is sent in four bits, and the symbols for repeats are unused.
  for symbol in zlib.header_order {
    stream.put(if symbol < 16 { 4 } else { 0 }, 3)
  }

  for size in symbol_sizes + [1, 1] { stream.put(u32(size).reverse_bits() >> 28, 4) }
  stream
}

fn Compressor.make_room(edit self, byte_count: Int) {
  // No byte takes more than 11 bits, and `put` needs a word to spare.
  @output.grow_to(@cursor.at + 2 * byte_count + 8, 0)
}

fn Compressor.put(edit self, bits: Int, size: u8) {
  @make_room(1)
  @cursor.put(edit @output, Code { bits: u32(bits), size })
}

pub fn Compressor.add(edit self, bytes: [u8]) {
  @checksum = zlib.adler32(@checksum, bytes)
  @make_room(bytes.size)
  @cursor = put_bytes(edit @output, @cursor, bytes)
}

// A run of a few zeros is cheaper as literals, so a run is only used from this length on.
const shortest_run = 8

fn put_bytes(edit output: [u8], start: Cursor, bytes: [u8]) -> Cursor {
  var cursor = start, at = 0
  while at < bytes.size {
    byte = bytes[at]
    cursor.put(edit output, codes[byte])
    at += 1

    repeated = u64(byte) *% 0x0101_0101_0101_0101
    if bytes.le64(at) != repeated { continue }
    var end = at + shortest_run
    while end + 8 <= bytes.size and bytes.load_le64(end) == repeated { end += 8 }
    while end < bytes.size and bytes[end] == byte { end += 1 }
    while end - at >= min_match {
      length = min(end - at, max_match)
      cursor.put(edit output, run_codes[length - min_match])
      at += length
    }
  }

  cursor
}

pub fn Compressor.finish(take self) -> List<u8> {
  @put(codes[end_of_block].bits, codes[end_of_block].size)
  @put(0, 7)  // This pushes out the last bits.
  @output.truncate(@cursor.at)
  @output.put_be32(@checksum)
  take @output
}

expect symbol_sizes.sum(size => 1 << (11 - size)) == 1 << 11

test "a blank row takes a few bytes" {
  var blank = Compressor.new()
  blank.add(List.filled(1000, u8(0)))
  expect blank.finish().size - Compressor.new().finish().size <= 5
}
