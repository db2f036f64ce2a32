// Decompresses any zlib stream whose size is known in advance.
import ./zlib { end_of_block, first_length_symbol, max_match }

pub data Damaged {}

// At best, two bits stand for the longest match.
const max_expansion = 4 * max_match
const distance_symbols = 30

// `position` counts bits. Past the end of the input there are zeros, until `skip` notices.
type Bits { input: [u8], position: Size }

// Returns at least 56 bits.
inline fn Bits.peek(self) -> u64 {
  at = @position / 8
  (@input.le64(at) else @input[at..].load_le64_padded()) >> (@position % 8)
}

inline fn Bits.skip(edit self, count: Int) {
  @position += count
  if @position > 8 * @input.size { fail Damaged {} }
}

inline fn Bits.number(edit self, count: Int) -> Int {
  number = Int(@peek() & ((u64(1) << count) - 1))
  @skip(count)
  number
}

// Skips to the next whole byte first.
fn Bits.bytes(edit self, count: Int) -> List<u8> {
  start = @position.ceil_div(8)
  @skip(8 * (start + count) - @position)
  copy @input[start..start + count]
}

// There's an entry for each value of as many bits as the longest code has. Its size is 0 if no code
// starts that way.
data Entry { symbol: u16, size: u8 }
type Decoder { entries: List<Entry> }

fn Decoder.new(sizes: [u8]) -> Decoder {
  codes = zlib.huffman_codes(sizes) else fail Damaged {}
  var entries = List.filled(1 << (sizes.max() else 0), Entry { symbol: 0, size: 0 })
  for symbol, code in codes {
    if code.size == 0 { continue }
    for at in Int(code.bits)..entries.size by 1 << code.size {
      entries[at] = Entry { symbol: u16(symbol), size: code.size }
    }
  }

  Decoder { entries }
}

inline fn Bits.symbol(edit self, decoder: Decoder) -> Int {
  entry = decoder.entries[Int(@peek() & u64(decoder.entries.size - 1))]
  if entry.size == 0 { fail Damaged {} }
  @skip(entry.size)
  entry.symbol
}

table fixed_size(symbol: Int) -> u8 {
  144..=255 => 9
  256..=279 => 7
  else      => 8
}

const fixed_literal_sizes: List<u8> = List.filled_by(288, symbol => fixed_size(symbol))

// Reads a block's codes for literals and lengths, and for distances.
fn Bits.decoders(edit self) -> (Decoder, Decoder) {
  literal_count = @number(5) + first_length_symbol
  total = literal_count + @number(5) + 1
  var header_sizes = [u8(0); 19]
  for i in 0..@number(4) + 4 { header_sizes[zlib.header_order[i]] = u8(@number(3)) }
  header = Decoder.new(header_sizes)

  var sizes = List<u8>()
  while sizes.size < total {
    symbol = @symbol(header)
    match symbol {
      16 => sizes.grow_by(3 + @number(2), sizes.last() else fail Damaged {})
      17 => sizes.grow_by(3 + @number(3), 0)
      18 => sizes.grow_by(11 + @number(7), 0)
      else => sizes.push(u8(symbol))
    }
  }

  if sizes.size > total { fail Damaged {} }
  (Decoder.new(sizes[..literal_count]), Decoder.new(sizes[literal_count..]))
}

// Decodes a block into the output from `start` on, and returns where it ends.
fn Bits.block(
  edit self,
  literals: Decoder,
  distances: Decoder,
  edit output: [u8],
  start: Size,
) -> Size {
  var at = start
  loop {
    symbol = @symbol(literals)
    if symbol < end_of_block {
      if at >= output.size { fail Damaged {} }
      output[at] = u8(symbol)
      at += 1
      continue
    }

    if symbol == end_of_block { return at }
    index = symbol - first_length_symbol
    base = zlib.length_bases.get(index) else fail Damaged {}
    length = base + @number(zlib.length_extra_bits[index])
    distance = @distance(distances)
    if distance > at or length > output.size - at { fail Damaged {} }

    // A match may overlap its own output, and then each copy doubles what the next can take.
    (from, end) = (at - distance, at + length)
    while at < end {
      count = min(end - at, at - from)
      output.copy_items(from, at, count)
      at += count
    }
  }
}

inline fn Bits.distance(edit self, distances: Decoder) -> Int {
  symbol = @symbol(distances)
  if symbol < 4 { return symbol + 1 }
  if symbol >= distance_symbols { fail Damaged {} }
  extra_bits = symbol / 2 - 1
  ((2 + symbol % 2) << extra_bits) + 1 + @number(extra_bits)
}

// Fails unless the stream holds exactly `size` bytes.
pub fn inflate(input: [u8], size: Size) -> List<u8> {
  header = input.be16(0) else fail Damaged {}
  is_plain_deflate = header & 0x8f20 == 0x0800
  if not is_plain_deflate or header % 31 != 0 { fail Damaged {} }

  // A small file can't claim a large allocation.
  if size / max_expansion > input.size { fail Damaged {} }

  var bits = Bits { input, position: 16 }, output = List.filled(size, u8(0)), at: Size = 0
  loop {
    is_last = bits.number(1) == 1
    match bits.number(2) {
      0 => {
        lengths = bits.bytes(4)
        length = lengths.load_le16(0)
        if length != ~lengths.load_le16(2) or length > size - at { fail Damaged {} }
        output[at..at + length].copy_from(bits.bytes(length))
        at += length
      }
      1 => {
        (literals, distances) = (Decoder.new(fixed_literal_sizes), Decoder.new([5; 32]))
        at = bits.block(literals, distances, edit output, at)
      }
      2 => {
        (literals, distances) = bits.decoders()
        at = bits.block(literals, distances, edit output, at)
      }
      else => fail Damaged {}
    }

    if is_last { break }
  }

  if at != size or bits.bytes(4).load_be32(0) != zlib.adler32(1, output) { fail Damaged {} }
  output
}
