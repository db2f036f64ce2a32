// Reads the colors that a layout or a rider names.
import ./canvas { Ink }
import ./problem { Problem }
import ./row { Dye, full }
import ./rules

// Black goes to the black plane however it's spelled, and is never mixed from dyes.
pub fn parse_ink(color: Str) -> Ink {
  claim if succeeds { rules.is_ink_named(result, color) }
  claim if rules.is_black(color) or color == "white" { succeeds }

  rgb = parse_rgb(color)
    else fail Problem { message: "expected black, white or #rrggbb, but found '{color}'" }
  if rgb == 0 { return :black }
  :dye(Dye {
    yellow: full - u8(rgb & 255),
    magenta: full - u8((rgb >> 8) & 255),
    cyan: full - u8(rgb >> 16),
  })
}

fn parse_rgb(color: Str) -> Int? {
  if color == "black" { return 0 }
  if color == "white" { return 0xff_ff_ff }
  digits = try color.strip_prefix("#")
  if digits.size == 6 { digits.parse_digits(16) } else { none }
}

test "each dye takes away its own part of the light" {
  expect parse_ink("#10A0ff") == :dye(Dye { yellow: 0, magenta: 0x5f, cyan: 0xef })
  expect parse_ink("white") == :dye(row.no_dye)
  expect parse_ink("black") == :black and parse_ink("#000000") == :black
  expect parse_ink(each("", "red", "#fff", "#-00001", "#00000g", "ff0000")) fails Problem { .. }
}
