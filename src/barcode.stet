// Code 128 bar codes, for printable ASCII.
import ./geometry { Length }
import ./problem { Problem }
import ./row { full }

// Each symbol's digits are the widths of its bars and spaces in turn, in modules.
const patterns: [u32; 107] = [
  212222, 222122, 222221, 121223, 121322, 131222, 122213, 122312, 132212, 221213,
  221312, 231212, 112232, 122132, 122231, 113222, 123122, 123221, 223211, 221132,
  221231, 213212, 223112, 312131, 311222, 321122, 321221, 312212, 322112, 322211,
  212123, 212321, 232121, 111323, 131123, 131321, 112313, 132113, 132311, 211313,
  231113, 231311, 112133, 112331, 132131, 113123, 113321, 133121, 313121, 211331,
  231131, 213113, 213311, 213131, 311123, 311321, 331121, 312113, 312311, 332111,
  314111, 221411, 431111, 111224, 111422, 121124, 121421, 141122, 141221, 112214,
  112412, 122114, 122411, 142112, 142211, 241211, 221114, 413111, 241112, 134111,
  111242, 121142, 121241, 114212, 124112, 124211, 411212, 421112, 421211, 212141,
  214121, 412121, 111143, 111341, 131141, 114113, 114311, 411113, 411311, 113141,
  114131, 311141, 411131, 211412, 211214, 211232, 2331112,
]

// Code set B has a symbol for each character, and set C one for each pair of digits.
table CodeSet | start: Int | switch_to: Int {
  b           | 104        | 100
  c           | 105        | 99
}

const stop = 106
const quiet_modules = 10

// A module of one dot is too fine for most scanners.
const least_module_dots = 2

const digits = ascii_set("0123456789")

fn symbols(text: [u8]) -> List<Int> {
  proved require is_printable(text)
  claim spells(result, text)

  var values = List<Int>(), current: CodeSet? = none, at = 0, digits_end = 0
  while at < text.size {
    invariant 0 <= at <= text.size and digits_end <= text.size
    invariant every i in at..digits_end { '0' <= text[i] <= '9' }
    invariant (current is none) == (at == 0) and (at > 0 or values.size == 0)
    invariant if current is some(set) {
      scanned(values) is some(scan) and scan.text == text[..at] and scan.in_pairs == (set is :c)
    }

    digits_end = text.skip(max(at, digits_end), digits)
    run = digits_end - at
    wants_pairs = if current is some(:c) { run >= 2 } else { run >= 4 and run % 2 == 0 }
    set: CodeSet = if wants_pairs { :c } else { :b }
    if current != set {
      values.push(if current is none { set.start } else { set.switch_to })
    }

    current = set
    if wants_pairs {
      values.push(10 * Int(text[at] - '0') + Int(text[at + 1] - '0'))
      at += 2
    } else {
      values.push(text[at] - ' ')
      at += 1
    }
  }

  values + [check_symbol(values), stop]
}

fn check_symbol(values: [Int]) -> Int {
  proved require every value in values { value >= 0 }
  claim result == weighted_sum(values) % 103

  var check = 0
  for position, value in values { check = (check + max(position, 1) * value) % 103 }

  check
}

// Returns whether each module is a bar, from the first bar to the last.
fn modules(text: [u8]) -> List<Bool> {
  proved require is_printable(text)
  claim are_bars_of(result, text)

  var is_bar = List<Bool>()
  values = symbols(text)
  for at, symbol in values {
    invariant is_bar == values[..at].flat_map(value => symbol_bars(value))

    widths = "{patterns[symbol]}"
    spec before = is_bar
    for i, digit in widths.bytes {
      invariant is_bar == before + bars_and_spaces(widths.bytes[..i])

      is_bar.grow_by(digit - '0', i % 2 == 0)
    }
  }

  is_bar
}

// Centers the bars in a box, with a quiet zone on each side. Every module is the same whole number
// of dots wide, since uneven bars scan badly.
pub fn cover(text: Str, width: Length, height: Length) -> List<u8> {
  claim if succeeds { shows(result, text, width, height) }
  claim succeeds == (is_printable(text) and width >= 2 * (modules(text).size + 20))

  if text.is_empty() or not text.bytes.all(byte => byte is ' '..='~') {
    fail Problem { message: "a code has to be printable ASCII, but found '{text}'" }
  }

  is_bar = modules(text)
  span = is_bar.size + 2 * quiet_modules
  module_dots = width / span
  if module_dots < least_module_dots {
    fail Problem { message: "the code '{text}' needs a box {least_module_dots * span} dots wide" }
  }

  var dots = List.filled((width - is_bar.size * module_dots) / 2, u8(0))
  spec left = dots.size
  for at, bar in is_bar {
    invariant dots.size == left + at * module_dots
    invariant every x in 0..dots.size { dots[x] == bar_cover(is_bar, left, module_dots, x) }

    dots.grow_by(module_dots, if bar { full } else { 0 })
  }

  dots.grow_to(width, 0)
  prove every x in 0..width { dots[x] == bar_cover(is_bar, left, module_dots, x) }
  rows = repeat_row(dots, height)
  rows
}

fn repeat_row(row: [u8], height: Length) -> List<u8> {
  claim result.size == row.size * height
  claim every y in 0..height {
    every x in 0..row.size { result.get(y * row.size + x) == row[x] }
  }

  var rows = List<u8>()
  rows.reserve(row.size * height)
  for done in 0..height {
    invariant rows.size == row.size * done

    rows.extend(row)
  }

  rows
}

// The rest is what the standard asks of a code, said from the scanner's side.

spec fn is_printable(text: [u8]) -> Bool {
  text.size > 0 and every byte in text { 32 <= byte <= 126 }
}

spec data Scan { text: List<u8>, in_pairs: Bool }

// Reads a start symbol and the symbols after it, or returns none if one of them is out of place.
spec fn scanned(values: [Int]) -> Scan? {
  value = try values.last()
  if values.size == 1 {
    return if value is 104 | 105 { Scan { text: [], in_pairs: value == 105 } } else { none }
  }

  before = try scanned(values[..values.size - 1])
  match (before.in_pairs, value) {
    (false, 0..=94) => Scan { ..before, text: before.text + [u8(32 + value)] }
    (true, 0..=99) => Scan {
      ..before,
      text: before.text + [u8(48 + value / 10), u8(48 + value % 10)],
    }
    (false, 99) | (true, 100) => Scan { ..before, in_pairs: not before.in_pairs }
    else => none
  }
}

spec fn weighted_sum(values: [Int]) -> Int {
  if values.size <= 1 { return values.first() else 0 }
  last = values.size - 1
  weighted_sum(values[..last]) + last * values[last]
}

// Whether the symbols read as the text, and end with the right check symbol and the stop.
spec fn spells(values: [Int], text: [u8]) -> Bool {
  if values.size < 2 { return false }
  body = values[..values.size - 2]
  scanned(body) is some(scan)
    and scan.text == text
    and values[body.size] == weighted_sum(body) % 103
    and values[body.size + 1] == 106
}

spec fn bars_and_spaces(widths: [u8]) -> [Bool] {
  width = widths.last() else return []
  is_bar = widths.size % 2 == 1
  bars_and_spaces(widths[..widths.size - 1]) + range_list(0, Int(width) - '0').map(_ => is_bar)
}

spec fn symbol_bars(value: Int) -> [Bool] {
  if 0 <= value < patterns.size { bars_and_spaces(decimal(patterns[value])) } else { [] }
}

spec fn are_bars_of(is_bar: [Bool], text: [u8]) -> Bool {
  any values: List<Int> {
    spells(values, text) and is_bar == values.flat_map(value => symbol_bars(value))
  }
}

spec fn bar_cover(is_bar: [Bool], left: Int, module_dots: Int, x: Int) -> u8 {
  if module_dots > 0 and x >= left and is_bar.get((x - left) / module_dots) == true {
    255
  } else {
    0
  }
}

// Whether each row has all of the bars and nothing else, two dots or more to a module, between
// quiet zones of ten modules.
spec fn shows_bars(dots: [u8], is_bar: [Bool], width: Int, height: Int) -> Bool {
  module_dots = width / (is_bar.size + 20)
  left = (width - is_bar.size * module_dots) / 2
  module_dots >= 2
    and left >= 10 * module_dots
    and left + (is_bar.size + 10) * module_dots <= width
    and every y in 0..height {
      every x in 0..width {
        dots.get(y * width + x) == bar_cover(is_bar, left, module_dots, x)
      }
    }
}

// Whether the dots are a whole bar code that reads as the text.
pub spec fn shows(dots: [u8], text: [u8], width: Int, height: Int) -> Bool {
  opaque
  any is_bar: List<Bool> {
    are_bars_of(is_bar, text) and shows_bars(dots, is_bar, width, height)
  }
}
