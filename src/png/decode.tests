import ./deflate { Compressor }

// `rows` has each row's filter byte and then its contents.
fn file_of(
  width: u8,
  height: u8,
  kind: [u8; 3],
  rows: [u8],
  extras: [(Text, List<u8>)] = [],
) -> List<u8> {
  [depth, color, interlace] = kind
  var file = copy signature[..], stream = Compressor.new()
  header: [u8; 13] = [0, 0, 0, width, 0, 0, 0, height, depth, color, 0, 0, interlace]
  encode.add_chunk(edit file, "IHDR", header)
  for (name, contents) in extras { encode.add_chunk(edit file, name, contents) }
  stream.add(rows)
  compressed = stream.finish()
  encode.add_chunk(edit file, "IDAT", compressed[..5])
  encode.add_chunk(edit file, "IDAT", compressed[5..])
  encode.add_chunk(edit file, "IEND", [])
  file
}

fn grays(file: [u8]) -> List<u8> { decode(file).pixels.map(pixel => pixel[0]) }

test "what we write reads back" (rows: [[u8; 6]; 3]) {
  image = decode(encode.encode(2, 3, :rgb, (y, edit row) => row.copy_from(rows[y])))
  expect (image.width, image.height) == (2, 3)
  for at, pixel in image.pixels {
    expect pixel[..3] == rows[at / 2][at % 2 * 3..at % 2 * 3 + 3]
  }
}

test "each filter, worked by hand" {
  expect grays(file_of(2, 2, [8, 0, 0], [1, 10, 250, 2, 1, 2])) == [10, 4, 11, 6]
  expect grays(file_of(2, 2, [8, 0, 0], [0, 201, 250, 3, 1, 2])) == [201, 250, 101, 177]
  expect grays(file_of(2, 2, [8, 0, 0], [0, 10, 50, 4, 1, 2])) == [10, 50, 11, 52]
  expect paeth(50, 11, 10) == 50 and paeth(5, 16, 10) == 10 and paeth(8, 14, 10) == 14
}

test "samples of every depth are scaled to a byte" {
  expect grays(file_of(3, 1, [1, 0, 0], [0, 0b1010_0000])) == [255, 0, 255]
  expect grays(file_of(3, 1, [2, 0, 0], [0, 0b0110_1100])) == [85, 170, 255]
  expect grays(file_of(3, 1, [4, 0, 0], [0, 0x1f, 0x80])) == [17, 255, 136]
  expect grays(file_of(2, 1, [16, 0, 0], [0, 0xff, 0xff, 0x80, 0x80])) == [255, 128]
}

test "opacity comes from a channel, a palette or a clear color" {
  expect decode(file_of(1, 1, [8, 6, 0], [0, 1, 2, 3, 4])).pixels == [[1, 2, 3, 4]]
  expect decode(file_of(1, 1, [8, 4, 0], [0, 1, 2])).pixels == [[1, 1, 1, 2]]
  expect decode(
    file_of(2, 1, [8, 3, 0], [0, 1, 0], [("PLTE", [1, 2, 3, 4, 5, 6]), ("tRNS", [9])])
  ).pixels == [[4, 5, 6, 255], [1, 2, 3, 9]]
  expect decode(
    file_of(2, 1, [8, 2, 0], [0, 1, 2, 3, 1, 2, 4], [("tRNS", [0, 1, 0, 2, 0, 3])])
  ).pixels == [[1, 2, 3, 0], [1, 2, 4, 255]]
}

test "an interlaced file is put back in order" {
  rows: List<u8> = [0, 1, 0, 3, 0, 7, 9, 0, 2, 0, 8, 0, 4, 5, 6]
  expect grays(file_of(3, 3, [8, 0, 1], rows)) == [1, 2, 3, 4, 5, 6, 7, 8, 9]
}

test "a bad file is refused" {
  expect decode("GIF89a") fails :not_png
  expect decode(file_of(1, 1, [8, 0, 0], [5, 0])) fails :damaged
  expect decode(file_of(1, 1, [8, 3, 0], [0, 1], [("PLTE", [1, 2, 3])])) fails :damaged
  expect decode(file_of(1, 1, [8, 0, 0], [0, 0], [("WHAT", [])])) fails :damaged
  expect decode(encode.encode(16_385, 1, :rgb, (_, edit row) => row.fill(0))) fails :too_large

  file = file_of(1, 1, [8, 0, 0], [0, 7], [("tEXt", [])])
  expect grays(file) == [7]
  for size in signature.size..file.size { expect decode(file[..size]) fails :damaged }
}

test "a file with any one byte changed is refused" {
  file = file_of(1, 1, [8, 3, 0], [0, 0], [("PLTE", [1, 2, 3])])
  for at in signature.size..file.size {
    var changed = copy file
    changed[at] ^= 1
    expect decode(changed) fails :damaged
  }
}

test "a header that PNG doesn't allow is refused" {
  header: [u8; 13] = [0, 0, 0, 1, 0, 0, 0, 1, 8, 0, 0, 0, 0]
  expect read_header(header) succeeds
  expect read_header(header[..12]) fails :damaged

  // The depth, color type, compression, filtering and interlacing.
  var changed = copy header
  changed[each(8..13)] = 5
  expect read_header(changed) fails :damaged
}

test "a file with too few or too many pixels is refused" {
  expect decode(file_of(2, 1, [8, 0, 0], List.filled(each(2, 4), u8(0)))) fails :damaged
}

type Small = u8 where it <= 16
type Few = u8 where it <= 4

// Random damage seldom gets past the checksums, so this builds files whose checksums are right.
test "no header or contents cause a panic" (
  width: Small,
  height: Small,
  depth: Small,
  color: ColorType,
  is_interlaced: Bool,
  byte: Few,
  extra: List<u8>,
) {
  kind: [u8; 3] = [depth, color.code, u8(Int(is_interlaced))]
  header = read_header(file_of(width, height, kind, [])[16..29]) catch _ { return }
  size = header.scans().sum(scan => scan.rows * (1 + header.row_size(scan.columns)))
  file = file_of(width, height, kind, List.filled(size, byte), [("PLTE", extra), ("tRNS", extra)])
  _ = decode(file) catch _ { expect color is :indexed }
}
