// Fits a line of text into a box, and works out how much of each dot it covers.
part proofs/lettering

import ./font { Point, Segment, Strokes }
import ./geometry { Length }
import ./problem { Problem }
import ./shapes { cover_at }

pub type Align = left | center | right

// These are in the font's units. Every line leaves room for an accent on a capital and for a
// descender, so that its size doesn't depend on which letters it has.
const pen_radius: F32 = 0.95
const ascent: F32 = 19.0
const descent: F32 = 4.0

// Below this many dots to a unit, strokes would start to break up on the black plane.
const smallest_scale: F32 = 0.8

// Takes the font's units to dots in the box.
data Placement { scale: F32, left: F32, baseline: F32 }

fn Placement.apply(self, point: Point) -> Point {
  Point { x: @left + point.x * @scale, y: @baseline - point.y * @scale }
}

// The line is as tall as the box, or smaller if it would otherwise be too wide.
fn place(line: Strokes, width: Length, height: Length, align: Align) -> Placement {
  proved require line.is_within_bounds()
  claim if result.scale >= 0.8 {
    every point: Point {
      if line.takes_in(point) { pen_is_in_box(result, point, width, height) }
    }
  }

  (left, right) = (line.left - pen_radius, line.right + pen_radius)
  (bottom, top) = (min(line.bottom, -descent) - pen_radius, max(line.top, ascent) + pen_radius)
  scale = min(F32(width) / (right - left), F32(height) / (top - bottom))
  spare = F32(width) - (right - left) * scale
  indent: F32 = match align {
    :left => 0.0
    :center => spare / 2.0
    :right => spare
  }

  placement = Placement {
    scale,
    left: indent - left * scale,
    baseline: (F32(height) + (top + bottom) * scale) / 2.0,
  }

  prove every point: Point {
    if scale >= 0.8 and line.takes_in(point) { pen_is_in_box(placement, point, width, height) }
  } by {
    prove line.left <= 0.0 <= line.right and line.bottom <= 0.0 <= line.top
    prove line.left <= point.x <= line.right and line.bottom <= point.y <= line.top
    prove right - left >= 1.0 and top - bottom >= 1.0
    prove scale <= F32(width) / (right - left) and scale <= F32(height) / (top - bottom)
    quotient_bounds(F32(width), right - left, scale)
    quotient_bounds(F32(height), top - bottom, scale)
    prove line.left >= -5200.0 and line.right <= 5200.0
    prove line.bottom >= -5200.0 and line.top <= 5200.0
    prove -0.002 <= spare <= 4096.0
    prove -0.002 <= indent <= spare + 0.002
    fits_across(line.left, line.right, point.x, scale, F32(width), indent)
    fits_down(min(line.bottom, -descent), max(line.top, ascent), point.y, scale, F32(height))
  }

  placement
}

pub fn cover(text: Str, width: Length, height: Length, align: Align) -> List<u8> {
  claim if succeeds { shows(result, text, width, height) }

  var dots = List.filled(width * height, u8(0))
  line = font.set_line(text)
  placement = place(line, width, height, align)
  if line.segments.is_empty() { return dots }
  if placement.scale < smallest_scale or placement.scale.is_nan() {
    fail Problem { message: "'{text}' would be too small to read in {width} by {height} dots" }
  }

  for done, segment in line.segments {
    invariant every y in 0..height {
      every x in 0..width {
        dots[y * width + x] == inked(line.segments[..done], placement, width, height, x, y)
      }
    }

    (from, to) = (placement.apply(segment.from), placement.apply(segment.to))
    draw_segment(edit dots, width, height, from, to, pen_radius * placement.scale)
  }

  prove is_drawn(dots, line, placement, width, height)
  dots
}

// Returns the dots, of `count`, that a pen could touch on its way from a to b.
fn reached(a: F32, b: F32, radius: F32, count: Int) -> (Int, Int) {
  (
    (min(a, b) - radius).to_int_clamped(0, count),
    (max(a, b) + radius + 1.0).to_int_clamped(0, count),
  )
}

simd fn draw_segment(
  edit dots: [u8],
  width: Length,
  height: Length,
  from: Point,
  to: Point,
  radius: F32,
) {
  proved require dots.size == width * height
  claim every y in 0..height {
    every x in 0..width {
      at = y * width + x
      dots[at] == max((old dots)[at], pen_cover(from, to, radius, width, height, x, y))
    }
  }

  (left, right) = reached(from.x, to.x, radius, width)
  (top, bottom) = reached(from.y, to.y, radius, height)
  (run, rise) = (to.x - from.x, to.y - from.y)
  inverse_square = 1.0 / (run * run + rise * rise)
  for y in top..bottom {
    invariant dots.size == width * height
    invariant every j in 0..height {
      every i in 0..width {
        added = if j < y { pen_cover(from, to, radius, width, height, i, j) } else { 0 }
        dots[j * width + i] == max((old dots)[j * width + i], added)
      }
    }

    spec above = dots
    edit row = dots[y * width..(y + 1) * width]
    spec before = row
    down = F32(y) + 0.5 - from.y
    for x in left..right {
      invariant row.size == width
      invariant every i in 0..width {
        row[i] == max(
          before[i],
          if i < x { pen_cover(from, to, radius, width, height, i, y) } else { 0 },
        )
      }

      across = F32(x) + 0.5 - from.x
      nearest = ((across * run + down * rise) * inverse_square).clamp(0.0, 1.0)
      (dx, dy) = (across - nearest * run, down - nearest * rise)
      row[x] = max(row[x], cover_at(radius - (dx * dx + dy * dy).sqrt()))
    }

    prove every i in 0..width {
      dots[y * width + i]
        == max(above[y * width + i], pen_cover(from, to, radius, width, height, i, y))
    }

    prove every j in 0..height {
      every i in 0..width { j == y or dots[j * width + i] == above[j * width + i] }
    }
  }
}

// The rest says what it means for a box to show a line of text whole.

// It allows a twentieth of a dot for rounding.
spec fn pen_is_in_box(placement: Placement, point: Point, width: Length, height: Length) -> Bool {
  (center, radius) = (placement.apply(point), pen_radius * placement.scale)
  center.x - radius >= -0.05
    and center.x + radius <= F32(width) + 0.05
    and center.y - radius >= -0.05
    and center.y + radius <= F32(height) + 0.05
}

// How much of a dot a round pen covers, on its way from one point to another.
spec fn pen_cover(
  from: Point,
  to: Point,
  radius: F32,
  width: Length,
  height: Length,
  x: Int,
  y: Int,
) -> u8 {
  opaque
  (left, right) = reached(from.x, to.x, radius, width)
  (top, bottom) = reached(from.y, to.y, radius, height)
  if not (left <= x < right and top <= y < bottom) { return 0 }
  (run, rise) = (to.x - from.x, to.y - from.y)
  (across, down) = (F32(x) + 0.5 - from.x, F32(y) + 0.5 - from.y)
  nearest = ((across * run + down * rise) * (1.0 / (run * run + rise * rise))).clamp(0.0, 1.0)
  (dx, dy) = (across - nearest * run, down - nearest * rise)
  cover_at(radius - (dx * dx + dy * dy).sqrt())
}

// The most that any of the segments covers a dot.
spec fn inked(
  segments: [Segment],
  placement: Placement,
  width: Length,
  height: Length,
  x: Int,
  y: Int,
) -> u8 {
  Segment { from, to } = segments.last() else return 0
  radius = pen_radius * placement.scale
  max(
    inked(segments[..segments.size - 1], placement, width, height, x, y),
    pen_cover(placement.apply(from), placement.apply(to), radius, width, height, x, y),
  )
}

spec fn is_drawn(
  dots: [u8],
  line: Strokes,
  placement: Placement,
  width: Length,
  height: Length,
) -> Bool {
  dots.size == width * height
    and (every segment in line.segments {
      placement.scale >= 0.8
        and pen_is_in_box(placement, segment.from, width, height)
        and pen_is_in_box(placement, segment.to, width, height)
    })
    and every y in 0..height {
      every x in 0..width {
        dots[y * width + x] == inked(line.segments, placement, width, height, x, y)
      }
    }
}

// Whether the dots are every stroke of every character, at a size that can be read, and with no
// stroke over the edge of the box.
pub spec fn shows(dots: [u8], text: Str, width: Length, height: Length) -> Bool {
  opaque
  any line: Strokes {
    line.spells(text)
      and any placement: Placement { is_drawn(dots, line, placement, width, height) }
  }
}
