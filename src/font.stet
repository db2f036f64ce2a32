// A font of pen strokes, which can be drawn at any size.
//
// Each line of font.txt has a character, and then its strokes with ` ; ` between them. A stroke is
// a series of points `x,y`, where `~x,y` is a corner that the pen rounds on its way from the point
// before to the point after. y runs up from the baseline, and capitals are 14 units tall. An accent
// is written as U+ and its code. It's measured from the middle of its letter, and from the letter's
// top, or its bottom if it hangs below.
import unicode
import ./problem { Problem }

pub data Point { x: F32, y: F32 }
pub data Segment { from: Point, to: Point }

// The bounds are those of the pen's path, and always take in the origin.
pub data Strokes {
  segments: List<Segment> = [],
  left: F32 = 0.0,
  right: F32 = 0.0,
  bottom: F32 = 0.0,
  top: F32 = 0.0,
}

const letter_gap: F32 = 3.6
const space_width: F32 = 4.6
const pieces_in_curve = 6

// An accent that's wider than its letter may come this close to a neighbor.
const least_gap: F32 = 2.6

const source: Str = embed "font.txt"
const glyphs: Map<Char, Strokes> = Map.of(source.lines(), line => parse_glyph(line))

// A point that isn't a number leaves bounds that aren't either.
pub spec fn Strokes.takes_in(self, point: Point) -> Bool {
  (@left <= point.x <= @right or (@left.is_nan() and @right.is_nan()))
    and (@bottom <= point.y <= @top or (@bottom.is_nan() and @top.is_nan()))
}

pub spec fn Strokes.is_within_bounds(self) -> Bool {
  @takes_in(Point { x: 0.0, y: 0.0 })
    and every segment in @segments { @takes_in(segment.from) and @takes_in(segment.to) }
}

fn Strokes.add(edit self, from: Point, to: Point) {
  claim if (old self).is_within_bounds() { @is_within_bounds() }

  @segments.push(Segment { from, to })
  @left = min(@left, min(from.x, to.x))
  @right = max(@right, max(from.x, to.x))
  @bottom = min(@bottom, min(from.y, to.y))
  @top = max(@top, max(from.y, to.y))
}

fn Strokes.add_glyph(edit self, glyph: Strokes, x: F32, y: F32) {
  claim identical(@segments, old @segments + moved(glyph.segments, Point { x, y }))
  claim if (old self).is_within_bounds() { @is_within_bounds() }

  for Segment { from, to } in glyph.segments {
    @add(Point { x: from.x + x, y: from.y + y }, Point { x: to.x + x, y: to.y + y })
  }
}

// Adds a conic arc, which is a quarter of an ellipse if the corner is square.
fn Strokes.add_curve(edit self, from: Point, corner: Point, to: Point) {
  var pen = from
  for piece in 1..=pieces_in_curve {
    t = F32(piece) / F32(pieces_in_curve)
    (a, b, c) = ((1.0 - t) * (1.0 - t), F32(2.0).sqrt() * t * (1.0 - t), t * t)
    next = Point {
      x: (a * from.x + b * corner.x + c * to.x) / (a + b + c),
      y: (a * from.y + b * corner.y + c * to.y) / (a + b + c),
    }

    @add(pen, next)
    pen = next
  }
}

fn parse_point(word: Str) -> Point? {
  (x, y) = word.trim_prefix("~").cut(',')
  Point { x: try x.to_f32(), y: try (try y).to_f32() }
}

fn parse_name(name: Str) -> Char? {
  code = name.strip_prefix("U+") else return name.char_list().first()
  Char.of(u32(try code.parse_digits(16)))
}

fn parse_glyph(line: Str) -> (Char, Strokes) {
  (name, some(strokes)) = line.cut(' ') else panic("font.txt has a glyph with no strokes")
  var glyph = Strokes {}
  for stroke in strokes.split(';') {
    words = stroke.words().list()
    points = words.map(word => parse_point(word) else panic("font.txt has a bad point"))
    for i in 1..points.size {
      if words[i - 1].starts_with("~") {
        glyph.add_curve(points[i - 2], points[i - 1], points[i])
      } else if not words[i].starts_with("~") {
        glyph.add(points[i - 1], points[i])
      }
    }
  }

  (parse_name(name) else panic("font.txt has a bad name"), glyph)
}

fn is_accent(c: Char) -> Bool { c is '\u{300}'..='\u{36f}' }
fn is_accent_above(c: Char) -> Bool { is_accent(c) and (glyphs.get(c)?.top else 0.0) > 0.0 }

// An i or a j gives up its dot to make room for an accent, and a g's cedilla is written as a turned
// comma above it.
fn form_at(chars: [Char], i: Int) -> Char {
  has_accent_above = chars.get(i + 1) is some(next) and is_accent_above(next)
  match chars[i] {
    'i' if has_accent_above => 'ı'
    'j' if has_accent_above => 'ȷ'
    '\u{327}' if chars.get(i - 1) == 'g' => '\u{312}'
    else => chars[i]
  }
}

// Where an accent hangs from. It has to miss any tail, and a y has room beside its own.
fn hook_of(letter: Char, glyph: Strokes) -> Point {
  if letter == 'y' { return Point { x: glyph.right - 0.6, y: 0.0 } }
  Point { x: glyph.right / 2.0, y: glyph.bottom }
}

// How far the accents of the letter at `i` can stick out to its left.
fn overhang(chars: [Char], i: Int, letter: Strokes) -> F32 {
  var reach = F32(0)
  for at in i + 1..chars.size {
    if not is_accent(chars[at]) { break }
    if glyphs.get(form_at(chars, at)) is some(accent) {
      reach = max(reach, -accent.left - letter.right / 2.0)
    }
  }

  reach
}

fn is_space(c: Char) -> Bool { c is ' ' | '\u{a0}' }

spec fn moved(segments: [Segment], origin: Point) -> [Segment] {
  segments.map(segment => Segment {
    from: Point { x: segment.from.x + origin.x, y: segment.from.y + origin.y },
    to: Point { x: segment.to.x + origin.x, y: segment.to.y + origin.y },
  })
}

// The strokes of the character at `i`, or none if it can't be set.
spec fn strokes_at(chars: [Char], i: Int) -> [Segment]? {
  c = try chars.get(i)
  if is_space(c) { return [] }
  if is_accent(c) and (i == 0 or is_space(chars[i - 1])) { return none }
  if chars.get(i + 1) is some(next) and is_accent_above(next) {
    if c == 'i' { return glyphs.get('ı')?.segments }
    if c == 'j' { return glyphs.get('ȷ')?.segments }
  }

  if c == '\u{327}' and chars.get(i - 1) == 'g' { return glyphs.get('\u{312}')?.segments }
  glyphs.get(c)?.segments
}

pub spec fn can_set(chars: [Char]) -> Bool {
  every i in 0..chars.size { strokes_at(chars, i) is not none }
}

// The strokes of as many characters as have an origin, in order.
spec fn strokes_from(chars: [Char], origins: [Point]) -> [Segment] {
  origin = origins.last() else return []
  last = origins.size - 1
  strokes_from(chars, origins[..last]) + moved(strokes_at(chars, last) else [], origin)
}

// Whether the line has every stroke of every character, and no others. It leaves out the spacing.
pub spec fn Strokes.spells(self, text: Str) -> Bool {
  chars = unicode.nfd(text).char_list()
  can_set(chars) and any origins: List<Point> {
    origins.size == chars.size and identical(@segments, strokes_from(chars, origins))
  }
}

// Sets a line of text. A character that the font lacks is refused, and never skipped or replaced.
pub fn set_line(text: Str) -> Strokes {
  claim succeeds == can_set(unicode.nfd(text).char_list())
  claim if succeeds { result.spells(text) and result.is_within_bounds() }

  chars = unicode.nfd(text).char_list()
  var line = Strokes {}, pen = F32(0)
  var above = Point { x: 0.0, y: 0.0 }, below = Point { x: 0.0, y: 0.0 }  // The next accent's place
  spec var origins = List<Point>()
  for i, c in chars {
    invariant origins.size == i and identical(line.segments, strokes_from(chars, origins))
    invariant every done in 0..i { strokes_at(chars, done) is not none }
    invariant line.is_within_bounds()

    if is_space(c) {
      spec origins = origins + [Point { x: pen, y: 0.0 }]
      pen += space_width
      continue
    }

    form = form_at(chars, i)
    glyph = glyphs.get(form)
      else fail Problem { message: "the font has no '{c}' (U+{Int(c).hex(4).upper_ascii()})" }

    // It would land on the nearest letter, and so change the name.
    if is_accent(c) and (i == 0 or is_space(chars[i - 1])) {
      fail Problem { message: "'{text}' has an accent that isn't on a letter" }
    }

    if is_accent_above(form) {
      line.add_glyph(glyph, above.x, above.y)
      spec origins = origins + [above]
      above.y += glyph.top
    } else if is_accent(c) {
      line.add_glyph(glyph, below.x, below.y)
      spec origins = origins + [below]
      below.y += glyph.bottom
    } else {
      if i > 0 {
        pen = max(pen, line.right + least_gap + overhang(chars, i, glyph))
      }

      line.add_glyph(glyph, pen, 0.0)
      spec origins = origins + [Point { x: pen, y: 0.0 }]
      hook = hook_of(c, glyph)
      above = Point { x: pen + glyph.right / 2.0, y: glyph.top }
      below = Point { x: pen + hook.x, y: hook.y }
      pen += glyph.right + letter_gap
    }
  }

  line
}

test "every printable ASCII character has strokes of its own" {
  lines = List.filled_by(94, i => set_line("{Char(u8(33 + i))}"))
  for line in lines {
    expect line.segments.size > 0 and lines.count(each => each == line) == 1
  }
}

test "an accent is drawn the same however it's encoded, and accents stack" {
  expect set_line("é") == set_line("e\u{301}")
  expect set_line("e").top < set_line("ê").top < set_line("ễ").top
  expect set_line("ç").bottom < 0.0
  expect set_line("í") == set_line("ı\u{301}")
}

test "a character that the font lacks is refused" {
  expect set_line("Li 李") fails Problem { message: "the font has no '李' (U+674E)" }
  expect set_line("a\nb") fails Problem { .. }
}

test "an accent that isn't on a letter is refused, and never lent to a neighbor" {
  text = each("Ana \u{303}Lee", "\u{303}Ana", "Ac\u{a0}\u{327}")
  expect set_line(text) fails Problem { message: "'{text}' has an accent that isn't on a letter" }
}

test "letters run from left to right without touching, and a space parts them further" {
  (first, second) = (each("W", "i", "l", "."), each("A", "j", "1", "’"))
  count = set_line(first).segments.size
  gaps = ["", " ", "\u{a0}"].map(between => {
    after = set_line(first + between + second).segments[count..]
    left = after.flat_map(segment => [segment.from.x, segment.to.x]).min() else panic("it's drawn")
    left - set_line(first).right
  })

  expect gaps[0] > 3.0 and gaps[1] > 2.0 * gaps[0] and gaps[2] == gaps[1]
}

test "an accent stays with its own letter" {
  letters = set_line("Ho")
  accent = set_line("Ho{each("\u{308}", "\u{327}")}H").segments[letters.segments.size]
  expect set_line("H").right + 3.0 < accent.from.x < letters.right
}

test "the accents of ģ and ỵ aren't lost in their letters' tails" {
  expect set_line("ģ").top > set_line("g").top + 3.0

  dot = set_line("ỵ").segments.last() else panic("it has a dot")
  expect dot.from.x > 6.0 and dot.from.y < 0.0
}

test "the dots of ï don't run into the l of Maïlys" {
  before = set_line("Maï")
  stem = set_line("Maïl").segments[before.segments.size]
  expect stem.from.x - before.right > 2.0
}
