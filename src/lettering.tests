fn sketch(text: Str, width: Length, align: Align) -> List<Text> {
  var rows = List<Text>()
  for row in cover(text, width, 20, align).chunks(width) {
    if row.any(amount => amount >= 128) {
      rows.push(row.map(amount => if amount >= 128 { "#" } else { "." }).join(""))
    }
  }

  rows
}

test "the smallest lettering is unbroken, and goes where it's aligned" {
  stem = List<Text>.filled(10, "##..........")
  foot = List<Text>.filled(2, "#######.....")
  expect sketch("L", 12, :left)[1..] == stem + foot
  expect sketch("L", 12, :right).last() == ".....#######"
  expect sketch("L", 12, :center).last() == "...######..."
}

test "lettering that can't be read is refused" {
  expect cover("L", 100, 19, :left) fails Problem { .. }
  expect cover("Wolfeschlegelstein", 100, 40, :left) fails Problem {
    message: "'Wolfeschlegelstein' would be too small to read in 100 by 40 dots",
  }
}

expect cover(" ", 2, 1, :left) == [0, 0]

// These reach furthest in each direction.
table Letter   | text: Str {
  wide         | "W"
  narrow       | "ï"
  stacked      | "Ễ"
  descending   | "ģ"
  space        | " "
  extra_accent | "\u{303}"
}

test "no stroke falls outside the box" (
  letters: List<Letter>,
  width: Length,
  height: Length,
  align: Align,
) {
  text = letters.map(letter => letter.text).join("")
  if " {text}".contains(" \u{303}") {
    expect font.set_line(text) fails Problem { .. }
    return
  }

  line = font.set_line(text)
  placement = place(line, width, height, align)
  reach = pen_radius * placement.scale - 0.01
  for segment in line.segments {
    expect segment.from != segment.to
    for point in [placement.apply(segment.from), placement.apply(segment.to)] {
      expect reach <= point.x <= F32(width) - reach and reach <= point.y <= F32(height) - reach
    }
  }
}
