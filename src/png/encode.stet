// Writes PNG files with 8 bits to a sample.
import crc
import ./deflate { Compressor }

pub const signature: [u8; 8] = [0x89, 'P', 'N', 'G', '\r', '\n', 0x1a, '\n']

// A palette has three bytes, for red, green and blue, for each of 256 values.
pub type Format = rgb | indexed(palette: List<u8>)

// Each byte is stored as its difference from the one above it.
const up_filter = 2

// `fill_row` is given each y in turn, and has to set every byte of that row.
pub fn encode(width: Int, height: Int, format: Format, fill_row: fn(Int, edit [u8])) -> List<u8> {
  require width > 0, height > 0
  claim result.be32(16) == width and result.be32(20) == height

  (color_type, row_size) = match format {
    :rgb => (u8(2), 3 * width)
    :indexed(_) => (u8(3), width)
  }

  var stream = Compressor.new(), filtered = List.filled(1 + row_size, u8(up_filter))
  var above = List.filled(row_size, u8(0)), row = List.filled(row_size, u8(0))
  for y in 0..height {
    fill_row(y, edit row)
    subtract(row, above, edit filtered[1..])
    stream.add(filtered)
    swap(edit row, edit above)
  }

  var file = copy signature[..]
  header = concat([u32(width).be_bytes(), u32(height).be_bytes(), [8, color_type, 0, 0, 0]])
  add_chunk(edit file, "IHDR", header)
  if format is :indexed(palette) { add_chunk(edit file, "PLTE", palette) }
  add_chunk(edit file, "IDAT", stream.finish())
  add_chunk(edit file, "IEND", [])
  file
}

simd fn subtract(row: [u8], above: [u8], edit differences: [u8]) {
  require above.size == row.size, differences.size == row.size

  for i in 0..row.size { differences[i] = row[i] -% above[i] }
}

pub fn add_chunk(edit file: List<u8>, kind: Str, contents: [u8]) {
  claim file.size == (old file).size + 8 + kind.size + contents.size
  claim file.starts_with(old file) and appears_at(file, contents, (old file).size + 4 + kind.size)

  file.put_be32(u32(contents.size))
  start = file.size
  file.extend(kind)
  file.extend(contents)
  file.put_be32(crc.crc32(0, file[start..]))
}

test "a file has its header first, and the standard ending" {
  file = encode(3, 2, :rgb, (_, edit row) => row.fill(7))
  expect file.starts_with(signature) and file[12..16] == "IHDR".bytes
  expect file.be32(16) == 3 and file.be32(20) == 2
  expect file.ends_with([0, 0, 0, 0, 'I', 'E', 'N', 'D', 0xae, 0x42, 0x60, 0x82])
}
