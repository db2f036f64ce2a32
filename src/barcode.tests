// The standard makes each symbol 11 modules wide, with an even number of them in bars.
test "the table has the standard's form" {
  for pattern in patterns[..stop] {
    widths = "{pattern}".bytes.map(digit => Int(digit - '0'))
    expect widths.size == 6 and widths.sum() == 11 and (widths[0] + widths[2] + widths[4]) % 2 == 0
    expect patterns.count(other => other == pattern) == 1
  }
}

// The same table, written out again with a digit for each module. The claims and `scan` both read
// `patterns`, so neither would notice two symbols changing places there.
const symbol_modules = """
  11011001100 11001101100 11001100110 10010011000 10010001100 10001001100 10011001000 10011000100
  10001100100 11001001000 11001000100 11000100100 10110011100 10011011100 10011001110 10111001100
  10011101100 10011100110 11001110010 11001011100 11001001110 11011100100 11001110100 11101101110
  11101001100 11100101100 11100100110 11101100100 11100110100 11100110010 11011011000 11011000110
  11000110110 10100011000 10001011000 10001000110 10110001000 10001101000 10001100010 11010001000
  11000101000 11000100010 10110111000 10110001110 10001101110 10111011000 10111000110 10001110110
  11101110110 11010001110 11000101110 11011101000 11011100010 11011101110 11101011000 11101000110
  11100010110 11101101000 11101100010 11100011010 11101111010 11001000010 11110001010 10100110000
  10100001100 10010110000 10010000110 10000101100 10000100110 10110010000 10110000100 10011010000
  10011000010 10000110100 10000110010 11000010010 11001010000 11110111010 11000010100 10001111010
  10100111100 10010111100 10010011110 10111100100 10011110100 10011110010 11110100100 11110010100
  11110010010 11011011110 11011110110 11110110110 10101111000 10100011110 10001011110 10111101000
  10111100010 11110101000 11110100010 10111011110 10111101110 11101011110 11110101110 11010000100
  11010010000 11010011100 1100011101011
  """

test "each symbol has its own place in the table" {
  widths = symbol_modules.words().map(symbol => {
    symbol.bytes.chunks_by(digit => digit).map(run => "{run.size}").join("")
  })

  expect widths == patterns.map(pattern => "{pattern}")
}

test "codes that were worked by hand" {
  // 104 + 48 + 2*42 + 3*42 + 4*17 + 5*18 + 6*19 + 7*35 = 879 = 8*103 + 55
  expect symbols("PJJ123C") == [104, 48, 42, 42, 17, 18, 19, 35, 55, 106]

  // 104 + 33 + 2*17 + 3*99 + 4*23 + 5*45 = 785 = 7*103 + 64
  expect symbols("A12345") == [104, 33, 17, 99, 23, 45, 64, 106]

  bits = modules("A").map(is_bar => if is_bar { "1" } else { "0" }).join("")
  expect bits == "11010010000" + "10100011000" + "10001011000" + "1100011101011"
}

// Reads a row of dots as a scanner would, and checks its quiet zones and its check symbol.
fn scan(dots: [u8]) -> Text {
  runs = dots.chunks_by(dot => dot).map(run => run.size)
  bars = runs[1..runs.size - 1]
  unit = bars[0] / 2
  expect dots[0] == 0 and runs[0] >= 10 * unit and runs[runs.size - 1] >= 10 * unit
  expect bars[bars.size - 7..] == [2, 3, 3, 1, 1, 1, 2].map(modules => modules * unit)

  var values = List<Int>()
  for symbol in bars[..bars.size - 7].chunks(6) {
    expect symbol.all(run => run % unit == 0)
    pattern = symbol.map(run => "{run / unit}").join("")
    values.push(patterns.find_where(each => "{each}" == pattern) else panic("no such symbol"))
  }

  var text = "", is_pairs = values[0] == 105, sum = values[0]
  for position in 1..values.size - 1 {
    value = values[position]
    sum += position * value
    if value == (if is_pairs { 100 } else { 99 }) {
      is_pairs = not is_pairs
    } else {
      text.add(if is_pairs { value.zero_pad(2) } else { "{Char(u8(32 + value))}" })
    }
  }

  expect values.last() == sum % 103
  text
}

type Printable = u8 where 32 <= it <= 126
type Piece = character(Printable) | number(u32)
type Spare = Int where 0 <= it <= 300

test "a code reads back as its text" (first: Piece, rest: List<Piece>, spare: Spare) {
  var text = ""
  for piece in [first] + rest.first_items(9) {
    match piece {
      :character(byte) => text.push(byte)
      :number(number) => text.add_int(number)
    }
  }

  width = 2 * (modules(text).size + 20) + spare
  dots = cover(text, width, 2)
  expect scan(dots[..width]) == text and dots[width..] == dots[..width]
}

test "a code that couldn't be scanned is refused" {
  expect cover("A", 131, 1) fails Problem { message: "the code 'A' needs a box 132 dots wide" }
  expect cover(each("", "é", "a\tb"), 1000, 1) fails Problem { .. }
}
