// Code 128 bar codes, for printable ASCII.
import ./geometry { Length }
import ./problem { Problem }
import ./row { full }

// Each symbol's digits are the widths of its bars and spaces in turn, in modules.
const patterns: [u32; 107] = [
  212222, 222122, 222221, 121223, 121322, 131222, 122213, 122312, 132212, 221213,
  221312, 231212, 112232, 122132, 122231, 113222, 123122, 123221, 223211, 221132,
  221231, 213212, 223112, 312131, 311222, 321122, 321221, 312212, 322112, 322211,
  212123, 212321, 232121, 111323, 131123, 131321, 112313, 132113, 132311, 211313,
  231113, 231311, 112133, 112331, 132131, 113123, 113321, 133121, 313121, 211331,
  231131, 213113, 213311, 213131, 311123, 311321, 331121, 312113, 312311, 332111,
  314111, 221411, 431111, 111224, 111422, 121124, 121421, 141122, 141221, 112214,
  112412, 122114, 122411, 142112, 142211, 241211, 221114, 413111, 241112, 134111,
  111242, 121142, 121241, 114212, 124112, 124211, 411212, 421112, 421211, 212141,
  214121, 412121, 111143, 111341, 131141, 114113, 114311, 411113, 411311, 113141,
  114131, 311141, 411131, 211412, 211214, 211232, 2331112,
]

// Code set B has a symbol for each character, and set C one for each pair of digits.
table CodeSet | start: Int | switch_to: Int {
  b           | 104        | 100
  c           | 105        | 99
}

const stop = 106
const quiet_modules = 10

// A module of one dot is too fine for most scanners.
const least_module_dots = 2

const digits = ascii_set("0123456789")

fn symbols(text: [u8]) -> List<Int> {
  var values = List<Int>(), current: CodeSet? = none, at = 0, digits_end = 0
  while at < text.size {
    digits_end = text.skip(max(at, digits_end), digits)
    run = digits_end - at
    wants_pairs = if current is some(:c) { run >= 2 } else { run >= 4 and run % 2 == 0 }
    set: CodeSet = if wants_pairs { :c } else { :b }
    if current != set {
      values.push(if current is none { set.start } else { set.switch_to })
    }

    current = set
    if wants_pairs {
      values.push(10 * Int(text[at] - '0') + Int(text[at + 1] - '0'))
      at += 2
    } else {
      values.push(text[at] - ' ')
      at += 1
    }
  }

  var check = 0
  for position, value in values { check = (check + max(position, 1) * value) % 103 }
  values + [check, stop]
}

// Returns whether each module is a bar, from the first bar to the last.
fn modules(text: [u8]) -> List<Bool> {
  var is_bar = List<Bool>()
  for symbol in symbols(text) {
    for i, digit in "{patterns[symbol]}".bytes { is_bar.grow_by(digit - '0', i % 2 == 0) }
  }

  is_bar
}

// Centers the bars in a box, with a quiet zone on each side. Every module is the same whole number
// of dots wide, since uneven bars scan badly.
pub fn cover(text: Str, width: Length, height: Length) -> List<u8> {
  if text.is_empty() or not text.bytes.all(byte => byte is ' '..='~') {
    fail Problem { message: "a code has to be printable ASCII, but found '{text}'" }
  }

  is_bar = modules(text)
  span = is_bar.size + 2 * quiet_modules
  module_dots = width / span
  if module_dots < least_module_dots {
    fail Problem { message: "the code '{text}' needs a box {least_module_dots * span} dots wide" }
  }

  var dots = List.filled((width - is_bar.size * module_dots) / 2, u8(0))
  for bar in is_bar {
    dots.grow_by(module_dots, if bar { full } else { 0 })
  }

  dots.grow_to(width, 0)
  List.filled(height, dots).join([])
}
