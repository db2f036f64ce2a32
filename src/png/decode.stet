// Reads PNG files of every color type and depth. Gamma and color profiles are ignored.
import crc
import ./encode { signature }
import ./inflate

// A file can unpack to thousands of times its size, so this keeps its pixels within a gigabyte.
const max_dimension = 16_384
pub type Dimension = Int where 1 <= it <= max_dimension

// Red, green, blue and opacity.
pub type Pixel = [u8; 4]

pub data Image { width: Dimension, height: Dimension, pixels: List<Pixel> }
  where pixels.size == width * height

pub table Unreadable | message: Str {
  not_png            | "isn't a PNG file"
  damaged            | "is damaged"
  too_large          | "is more than 16,384 pixels on a side"
}

table ColorType | code: u8 | channels: Int | least_depth: Int | most_depth: Int {
  gray          | 0        | 1             | 1                | 16
  rgb           | 2        | 3             | 8                | 16
  indexed       | 3        | 1             | 1                | 8
  gray_alpha    | 4        | 2             | 8                | 16
  rgba          | 6        | 4             | 8                | 16
}

data Header {
  width: Dimension,
  height: Dimension,
  depth: u8,
  color: ColorType,
  is_interlaced: Bool,
}

data Chunks {
  header: List<u8> = [],
  palette: List<u8> = [],
  transparency: List<u8> = [],
  compressed: List<u8> = [],
}

fn read_chunks(file: [u8]) -> Chunks {
  if not file.starts_with(signature) { fail Unreadable.not_png }
  var chunks = Chunks {}, at = signature.size
  loop {
    end = at + 8 + (file.be32(at) else fail Unreadable.damaged)
    checksum = file.be32(end) else fail Unreadable.damaged
    if checksum != crc.crc32(0, file[at + 4..end]) { fail Unreadable.damaged }
    contents = file[at + 8..end]
    match file[at + 4..at + 8].utf8() else fail Unreadable.damaged {
      "IHDR" => chunks.header.extend(contents)
      "PLTE" => chunks.palette.extend(contents)
      "tRNS" => chunks.transparency.extend(contents)
      "IDAT" => chunks.compressed.extend(contents)
      "IEND" => return chunks

      // A chunk may only be skipped if its name starts in lower case.
      else => if file[at + 4] is not 'a'..='z' { fail Unreadable.damaged }
    }

    at = end + 4
  }
}

fn read_header(bytes: [u8]) -> Header {
  if bytes.size != 13 { fail Unreadable.damaged }
  [depth, color_code, 0, 0, interlace] = bytes[8..] else fail Unreadable.damaged
  color = ColorType.all.first_where(each => each.code == color_code) else fail Unreadable.damaged
  (width, height) = (Int(bytes.load_be32(0)), Int(bytes.load_be32(4)))
  is_depth_allowed = Int(depth).is_power_of_two() and color.least_depth <= depth <= color.most_depth
  if not is_depth_allowed or interlace > 1 or width == 0 or height == 0 { fail Unreadable.damaged }
  if width > max_dimension or height > max_dimension { fail Unreadable.too_large }
  Header { width, height, depth, color, is_interlaced: interlace == 1 }
}

fn Header.row_size(self, columns: Int) -> Int { (columns * @color.channels * @depth).ceil_div(8) }

// A grid of pixels that's stored together. An interlaced file has up to seven.
data Scan { left: Int, top: Int, step_x: Int, step_y: Int, columns: Int, rows: Int }

const adam7: List<(Int, Int, Int, Int)> = [
  (0, 0, 8, 8),
  (4, 0, 8, 8),
  (0, 4, 4, 8),
  (2, 0, 4, 4),
  (0, 2, 2, 4),
  (1, 0, 2, 2),
  (0, 1, 1, 2),
]

fn Header.scans(self) -> List<Scan> {
  var scans = List<Scan>()
  grids: List<(Int, Int, Int, Int)> = if @is_interlaced { adam7 } else { [(0, 0, 1, 1)] }
  for (left, top, step_x, step_y) in grids {
    if left >= @width or top >= @height { continue }
    (columns, rows) = ((@width - left).ceil_div(step_x), (@height - top).ceil_div(step_y))
    scans.push(Scan { left, top, step_x, step_y, columns, rows })
  }

  scans
}

inline fn paeth(left: u8, above: u8, corner: u8) -> u8 {
  (to_left, to_above) = ((Int(above) - corner).abs(), (Int(left) - corner).abs())
  to_corner = (Int(left) + above - 2 * Int(corner)).abs()
  nearer = if to_above <= to_corner { above } else { corner }
  if to_left <= min(to_above, to_corner) { left } else { nearer }
}

// `step` is how many bytes back the pixel to the left is. The first pixel has zeros there.
fn unfilter(filter: u8, edit row: [u8], above: [u8], step: Size) {
  require above.size == row.size, step <= row.size

  match filter {
    0 => {}
    1 => for i in step..row.size { row[i] +%= row[i - step] }
    2 => for i in 0..row.size { row[i] +%= above[i] }
    3 => {
      for i in 0..step { row[i] +%= above[i] / 2 }
      for i in step..row.size { row[i] +%= u8((Int(row[i - step]) + above[i]) / 2) }
    }
    4 => {
      for i in 0..step { row[i] +%= above[i] }
      for i in step..row.size { row[i] +%= paeth(row[i - step], above[i], above[i - step]) }
    }
    else => fail Unreadable.damaged
  }
}

inline fn sample(row: [u8], index: Int, depth: u8) -> u16 {
  if depth == 8 { return row[index] }
  if depth == 16 { return row.load_be16(2 * index) }
  bit = index * depth
  (u16(row[bit / 8]) >> (8 - depth - bit % 8)) & ((u16(1) << depth) - 1)
}

// Scales a sample to a byte.
inline fn level(row: [u8], index: Int, depth: u8) -> u8 {
  if depth == 8 { return row[index] }
  largest = (1 << depth) - 1
  u8((Int(sample(row, index, depth)) * 255 + largest / 2) / largest)
}

inline fn pixel_at(row: [u8], x: Int, header: Header, chunks: Chunks) -> Pixel {
  (depth, channels) = (header.depth, header.color.channels)
  at = x * channels
  if header.color is :indexed {
    index = Int(sample(row, at, depth))
    [red, green, blue] = chunks.palette.slice(3 * index, 3 * index + 3) else fail Unreadable.damaged
    return [red, green, blue, chunks.transparency.get(index) else 255]
  }

  var opacity: u8 = 255
  if header.color is :gray_alpha | :rgba {
    opacity = level(row, at + channels - 1, depth)
  } else if chunks.transparency.size == 2 * channels {
    // The file names one color that stands for clear.
    opacity = 0
    for i in 0..channels {
      if sample(row, at + i, depth) != chunks.transparency.load_be16(2 * i) { opacity = 255 }
    }
  }

  first = level(row, at, depth)
  if channels < 3 { return [first, first, first, opacity] }
  [first, level(row, at + 1, depth), level(row, at + 2, depth), opacity]
}

pub fn decode(file: [u8]) -> Image {
  chunks = read_chunks(file)
  header = read_header(chunks.header)
  scans = header.scans()
  size = scans.sum(scan => scan.rows * (1 + header.row_size(scan.columns)))
  var rows = inflate.inflate(chunks.compressed, size) catch _ { fail Unreadable.damaged }
  var pixels = List<Pixel>.filled(header.width * header.height, [0, 0, 0, 0]), at = 0
  for scan in scans {
    var above = List.filled(header.row_size(scan.columns), u8(0))
    for y in scan.top..header.height by scan.step_y {
      filter = rows[at]
      edit row = rows[at + 1..at + 1 + above.size]
      unfilter(filter, edit row, above, header.row_size(1))
      first = y * header.width + scan.left
      for x in 0..scan.columns {
        pixels[first + x * scan.step_x] = pixel_at(row, x, header, chunks)
      }

      above.copy_from(row)
      at += 1 + above.size
    }
  }

  Image { width: header.width, height: header.height, pixels }
}
