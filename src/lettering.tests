import unicode

fn sketch(text: Str, width: Length, align: Align) -> List<Text> {
  var rows = List<Text>()
  for row in cover(text, width, 20, align).chunks(width) {
    if row.any(amount => amount >= 128) {
      rows.push(row.map(amount => if amount >= 128 { "#" } else { "." }).join(""))
    }
  }

  rows
}

test "the smallest lettering is unbroken, and goes where it's aligned" {
  stem = List<Text>.filled(10, "##..........")
  foot = List<Text>.filled(2, "#######.....")
  expect sketch("L", 12, :left)[1..] == stem + foot
  expect sketch("L", 12, :right).last() == ".....#######"
  expect sketch("L", 12, :center).last() == "...######..."
}

test "lettering that can't be read is refused" {
  expect cover("L", 100, 19, :left) fails Problem { .. }
  expect cover("Wolfeschlegelstein", 100, 40, :left) fails Problem {
    message: "'Wolfeschlegelstein' would be too small to read in 100 by 40 dots",
  }
}

expect cover(" ", 2, 1, :left) == [0, 0]

// These reach furthest in each direction.
table Letter   | text: Str {
  wide         | "W"
  narrow       | "ï"
  stacked      | "Ễ"
  descending   | "ģ"
  space        | " "
  extra_accent | "\u{303}"
}

test "no stroke falls outside the box" (
  letters: List<Letter>,
  width: Length,
  height: Length,
  align: Align,
) {
  text = letters.map(letter => letter.text).join("")
  if " {text}".contains(" \u{303}") {
    expect font.set_line(text) fails Problem { .. }
    return
  }

  line = font.set_line(text)
  placement = place(line, width, height, align)
  reach = pen_radius * placement.scale - 0.01
  for segment in line.segments {
    expect segment.from != segment.to
    for point in [placement.apply(segment.from), placement.apply(segment.to)] {
      expect reach <= point.x <= F32(width) - reach and reach <= point.y <= F32(height) - reach
    }
  }
}

// The distance from a point to a segment, as the nearest of its ends and its side.
fn distance(from: Point, to: Point, point: Point) -> F64 {
  (ax, ay) = (F64(from.x) - F64(point.x), F64(from.y) - F64(point.y))
  (bx, by) = (F64(to.x) - F64(point.x), F64(to.y) - F64(point.y))
  (run, rise) = (bx - ax, by - ay)
  if ax * run + ay * rise < 0.0 < bx * run + by * rise {
    (ax * by - ay * bx).abs() / run.hypot(rise)
  } else {
    min(ax.hypot(ay), bx.hypot(by))
  }
}

test "the dots that the pen passes over are covered, and all of them are in the box" {
  text = each("Wÿ", "Ễg", "j_")
  (width, height, align) = each((23, 30, Align.left), (50, 25, :right), (31, 60, :center))
  dots = cover(text, width, height, align)
  line = font.set_line(text)
  placement = place(line, width, height, align)
  for y in -2..height + 2 {
    for x in -2..width + 2 {
      center = Point { x: F32(x) + 0.5, y: F32(y) + 0.5 }
      distances = line.segments.map(segment => {
        distance(placement.apply(segment.from), placement.apply(segment.to), center)
      })

      inside = F64(pen_radius * placement.scale) - (distances.min() else panic("it has strokes"))
      amount = if 0 <= x < width and 0 <= y < height { dots[y * width + x] } else { 0 }
      expect (F64(amount) - 255.0 * (inside + 0.5).clamp(0.0, 1.0)).abs() < 1.0
    }
  }
}

// 20 dots is the lowest box that's allowed, and a capital with two accents needs 24.
test "at the smallest size, no character is lost on the black plane or looks like another" {
  height = each(20, 24)
  var seen = Map<List<Bool>, Text>(), alike = List<Text>()
  for code in 32..0x2100 {
    text = "H{Char.of(u32(code)) else panic("it's below the surrogates")}"
    if unicode.nfc(text[1..]) != text[1..] or unicode.nfc(text).char_count() < 2 { continue }
    dots = cover(text, 50, height, :left) catch _ { continue }
    if seen.put(dots.map(amount => amount >= 128), text[1..]) is some(other) {
      alike.push(other + text[1..])
    }
  }

  expect seen.size > 400 and alike == [" \u{a0}", "ÐĐ"]
}

// Every character that the font can draw by itself. It has none from U+2100 on.
fn characters() -> List<Text> {
  var found = List<Text>()
  for code in 33..0x2100 {
    text = "{Char.of(u32(code)) else panic("it's below the surrogates")}"
    line = font.set_line(text) catch _ { continue }
    if not line.segments.is_empty() { found.push(text) }
  }

  found
}

// Whether a pen at this point would touch one of the strokes.
fn touches(point: Point, segments: [Segment]) -> Bool {
  segments.any(segment => distance(segment.from, segment.to, point) < 2.0 * F64(pen_radius))
}

// An accent may start on its letter, as a cedilla does.
test "every accent ends clear of the rest of its letter" {
  accent_below = each("", "\u{323}", "\u{326}", "\u{327}", "\u{328}")
  var lost = List<Text>()
  for character in characters() {
    chars = unicode.nfd(character + accent_below).char_list()
    if chars.size < 2 { continue }

    // These give up their dots, which the last accent doesn't have to clear.
    bare = chars[..chars.size - 1].map(c => "{c}").join("").replace("i", "ı").replace("j", "ȷ")
    last = font.set_line(character + accent_below).segments.last() else panic("it has strokes")
    if touches(last.to, font.set_line(bare).segments) { lost.push(character + accent_below) }
  }

  expect lost == []
}

// The leftmost and rightmost points of the pen's path.
fn extent(segments: [Segment]) -> (F32, F32) {
  xs = segments.flat_map(segment => [segment.from.x, segment.to.x])
  (xs.min() else panic("it has strokes"), xs.max() else panic("it has strokes"))
}

test "no character touches its neighbor" {
  neighbor = each("l", "ĩ", "ơ", "į")
  var touching = List<Text>()
  for character in characters() {
    for (first, second) in [(character[..], neighbor), (neighbor, character[..])] {
      count = font.set_line(first).segments.size
      both = font.set_line(first + second).segments
      gap = extent(both[count..]).0 - extent(both[..count]).1
      if gap < 2.5 * pen_radius { touching.push(first + second) }
    }
  }

  expect touching == []
}
