// Fits a line of text into a box, and works out how much of each dot it covers.
import ./font { Point, Strokes }
import ./geometry { Length }
import ./problem { Problem }
import ./shapes { cover_at }

pub type Align = left | center | right

// These are in the font's units. Every line leaves room for an accent on a capital and for a
// descender, so that its size doesn't depend on which letters it has.
const pen_radius: F32 = 0.95
const ascent: F32 = 19.0
const descent: F32 = 4.0

// Below this many dots to a unit, strokes would start to break up on the black plane.
const smallest_scale: F32 = 0.8

// Takes the font's units to dots in the box.
data Placement { scale: F32, left: F32, baseline: F32 }

fn Placement.apply(self, point: Point) -> Point {
  Point { x: @left + point.x * @scale, y: @baseline - point.y * @scale }
}

// The line is as tall as the box, or smaller if it would otherwise be too wide.
fn place(line: Strokes, width: Length, height: Length, align: Align) -> Placement {
  (left, right) = (line.left - pen_radius, line.right + pen_radius)
  (bottom, top) = (min(line.bottom, -descent) - pen_radius, max(line.top, ascent) + pen_radius)
  scale = min(F32(width) / (right - left), F32(height) / (top - bottom))
  spare = F32(width) - (right - left) * scale
  indent: F32 = match align {
    :left => 0.0
    :center => spare / 2.0
    :right => spare
  }

  Placement {
    scale,
    left: indent - left * scale,
    baseline: (F32(height) + (top + bottom) * scale) / 2.0,
  }
}

pub fn cover(text: Str, width: Length, height: Length, align: Align) -> List<u8> {
  var dots = List.filled(width * height, u8(0))
  line = font.set_line(text)
  if line.segments.is_empty() { return dots }
  placement = place(line, width, height, align)
  if placement.scale < smallest_scale {
    fail Problem { message: "'{text}' would be too small to read in {width} by {height} dots" }
  }

  for segment in line.segments {
    (from, to) = (placement.apply(segment.from), placement.apply(segment.to))
    draw_segment(edit dots, width, height, from, to, pen_radius * placement.scale)
  }

  dots
}

// Returns the dots, of `count`, that a pen could touch on its way from a to b.
fn reached(a: F32, b: F32, radius: F32, count: Int) -> (Int, Int) {
  (
    (min(a, b) - radius).to_int_clamped(0, count),
    (max(a, b) + radius + 1.0).to_int_clamped(0, count),
  )
}

simd fn draw_segment(
  edit dots: [u8],
  width: Length,
  height: Length,
  from: Point,
  to: Point,
  radius: F32,
) {
  (left, right) = reached(from.x, to.x, radius, width)
  (top, bottom) = reached(from.y, to.y, radius, height)
  (run, rise) = (to.x - from.x, to.y - from.y)
  inverse_square = 1.0 / (run * run + rise * rise)
  for y in top..bottom {
    edit row = dots[y * width..(y + 1) * width]
    down = F32(y) + 0.5 - from.y
    for x in left..right {
      across = F32(x) + 0.5 - from.x
      nearest = ((across * run + down * rise) * inverse_square).clamp(0.0, 1.0)
      (dx, dy) = (across - nearest * run, down - nearest * rise)
      row[x] = max(row[x], cover_at(radius - (dx * dx + dy * dy).sqrt()))
    }
  }
}
