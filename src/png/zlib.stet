// What the compressor and the decompressor share (RFC 1950 and RFC 1951).

pub const end_of_block = 256
pub const first_length_symbol = 257
pub const max_code_bits = 15
pub const min_match = 3
pub const max_match = 258

// A length symbol stands for its base, plus a number that follows it in so many extra bits.
pub const length_bases: [u16; 29] = [
  3, 4, 5, 6, 7, 8, 9, 10, 11, 13, 15, 17, 19, 23, 27, 31, 35, 43, 51, 59, 67, 83, 99, 115, 131,
  163, 195, 227, 258,
]

pub const length_extra_bits: [u8; 29] = [
  0, 0, 0, 0, 0, 0, 0, 0, 1, 1, 1, 1, 2, 2, 2, 2, 3, 3, 3, 3, 4, 4, 4, 4, 5, 5, 5, 5, 0,
]

// The order in which a block's header gives the sizes of the codes for its own code sizes.
pub const header_order: [u8; 19] = [
  16, 17, 18, 0, 8, 7, 9, 6, 10, 5, 11, 4, 12, 3, 13, 2, 14, 1, 15,
]

// The bits are in the order that they're sent, with the first one lowest.
pub data Code { bits: u32, size: u8 }

// Returns the canonical Huffman code with these sizes, or none if there aren't enough codes of some
// size. A symbol whose size is 0 is unused.
pub fn huffman_codes(sizes: [u8]) -> List<Code>? {
  var codes = List.filled(sizes.size, Code { bits: 0, size: 0 }), next = 0
  for size in 1..=max_code_bits {
    next *= 2
    for symbol, its_size in sizes {
      if its_size != size { continue }
      if next >= 1 << size { return none }
      codes[symbol] = Code { bits: u32(next).reverse_bits() >> (32 - size), size: its_size }
      next += 1
    }
  }

  codes
}

const adler_modulus = 65_521

// The weighted sum of a piece this long still fits in 32 bits.
const adler_piece = 4096

// Continues an Adler-32 checksum, which starts at 1. Each byte is weighted by its distance from the
// end of its piece, so that no step of the loop waits for the one before.
pub simd fn adler32(checksum: u32, bytes: [u8]) -> u32 {
  var low = Int(checksum & 0xffff), high = Int(checksum >> 16)
  for start in 0..bytes.size by adler_piece {
    piece = bytes[start..min(start + adler_piece, bytes.size)]
    var sum = u32(0), weighted = u32(0)
    for i in 0..piece.size {
      sum +%= u32(piece[i])
      weighted +%= u32(piece[i]) *% u32.wrap(piece.size - i)
    }

    high = (high + piece.size * low + Int(weighted)) % adler_modulus
    low = (low + Int(sum)) % adler_modulus
  }

  u32(high * 65_536 + low)
}

fn plain_adler32(bytes: [u8]) -> u32 {
  var low = 1, high = 0
  for byte in bytes {
    low = (low + byte) % 65_521
    high = (high + low) % 65_521
  }

  u32(high * 65_536 + low)
}

expect adler32(1, "Wikipedia") == 0x11e6_0398

test "the checksum matches a plain version" (first: List<u8>, second: List<u8>) {
  expect adler32(adler32(1, first), second) == plain_adler32(first + second)
}

test "the largest sums don't wrap" {
  bytes = List.filled(2 * adler_piece + 1, u8(255))
  expect adler32(1, bytes) == plain_adler32(bytes)
}

test "codes are assigned in order of size, and then of symbol" {
  codes = huffman_codes([2, 1, 3, 3]) else panic("that's a complete code")
  expect codes.map(code => code.bits) == [0b01, 0b0, 0b011, 0b111]
  expect huffman_codes([1, 1, 1]) is none
}
