// One row of a card's dots. Each ink has a list of its own, so that the loops here work on many
// dots at once, and a plane's row can be written out without a copy.
import ./geometry { Length, Span, max_length }

// An amount of ink, or how much of a dot a shape covers, runs from 0 to `full`.
pub const full: u8 = 255

// Solid black has no shades, so it takes the dots that are at least half covered.
pub const half: u8 = 128

pub data Dye { yellow: u8, magenta: u8, cyan: u8 }
pub data Dot { dye: Dye, black: u8, coat: u8 }

pub const no_dye = Dye { yellow: 0, magenta: 0, cyan: 0 }
pub const bare = Dot { dye: no_dye, black: 0, coat: 0 }

pub type Row {
  pub readonly yellow: List<u8>,
  pub readonly magenta: List<u8>,
  pub readonly cyan: List<u8>,
  pub readonly black: List<u8>,
  pub readonly coat: List<u8>,
}
  claim @yellow.size == @black.size and @magenta.size == @black.size
  claim @cyan.size == @black.size and @coat.size == @black.size

  // Black is solid, and never shares a dot with dye.
  claim every x in 0..@black.size {
    @black[x] == 0 or (@black[x] == full and @yellow[x] == 0 and @magenta[x] == 0 and @cyan[x] == 0)
  }

// Returns a row with nothing on it but clear coat.
pub fn Row.new(width: Length) -> Row {
  claim result.width() == width
  claim every x in 0..width { result.dot(x) == Dot { ..bare, coat: full } }

  empty = List.filled(width, u8(0))
  Row { yellow: empty, magenta: empty, cyan: empty, black: empty, coat: List.filled(width, full) }
}

pub fn Row.width(self) -> Size { @black.size }

pub fn Row.dot(self, x: Int) -> Dot {
  require 0 <= x < @width()

  dye = Dye { yellow: @yellow[x], magenta: @magenta[x], cyan: @cyan[x] }
  Dot { dye, black: @black[x], coat: @coat[x] }
}

pub spec fn under_black(dot: Dot, cover: u8) -> Dot {
  if cover >= 128 { Dot { dye: no_dye, black: 255, coat: dot.coat } } else { dot }
}

// Lays solid black from `left` on, in place of any dye that's there.
pub simd fn Row.lay_black(edit self, left: Size, cover: [u8]) {
  require left + cover.size <= @width()
  claim @width() == (old self).width()
  claim every x in 0..@width() {
    was = (old self).dot(x)
    @dot(x) == if left <= x < left + cover.size { under_black(was, cover[x - left]) } else { was }
  }

  end = left + cover.size
  set_where_covered(edit @yellow[left..end], cover, 0)
  set_where_covered(edit @magenta[left..end], cover, 0)
  set_where_covered(edit @cyan[left..end], cover, 0)
  set_where_covered(edit @black[left..end], cover, full)
}

inline fn set_where_covered(edit inks: [u8], cover: [u8], ink: u8) {
  require inks.size == cover.size
  claim every i in 0..inks.size {
    inks[i] == if cover[i] >= half { ink } else { (old inks)[i] }
  }

  for i in 0..inks.size {
    inks[i] = if cover[i] >= half { ink } else { inks[i] }
  }
}

// The whole amount that's nearest to `cover` 255ths of the way from one amount to the other.
spec fn mixed(below: u8, above: u8, cover: u8) -> u8 {
  u8(below + (2 * (Int(above) - below) * cover + 255).floor_div(510))
}

pub spec fn under_dye(dot: Dot, dye: Dye, cover: u8) -> Dot {
  // A dot that's missed is left alone, one that's covered takes just the dye, and the coat stays.
  claim if cover == 0 { result == dot }
  claim if cover == 255 { result.dye == dye and result.black == 0 }
  claim result.coat == dot.coat

  if dot.black > 0 {
    return if cover >= 128 { Dot { dye, black: 0, coat: dot.coat } } else { dot }
  }

  yellow = mixed(dot.dye.yellow, dye.yellow, cover)
  magenta = mixed(dot.dye.magenta, dye.magenta, cover)
  cyan = mixed(dot.dye.cyan, dye.cyan, cover)
  Dot { ..dot, dye: Dye { yellow, magenta, cyan } }
}

// Blends dye into the row from `left` on. `dye_at` is given a position in `cover`.
pub simd fn Row.lay_dye(edit self, left: Size, cover: [u8], dye_at: fn(Int) -> Dye) {
  require left + cover.size <= @width()
  claim @width() == (old self).width()
  claim every x in 0..@width() {
    (was, i) = ((old self).dot(x), x - left)
    @dot(x) == if 0 <= i < cover.size { under_dye(was, dye_at(i), cover[i]) } else { was }
  }

  for i in 0..cover.size {
    x = left + i
    dye = dye_at(i)

    // Black can't be thinned, so a black dot is either replaced whole or left alone.
    all_or_none = if cover[i] >= half { full } else { 0 }
    share = if @black[x] == 0 { cover[i] } else { all_or_none }
    @yellow[x] = blend(@yellow[x], dye.yellow, share)
    @magenta[x] = blend(@magenta[x], dye.magenta, share)
    @cyan[x] = blend(@cyan[x], dye.cyan, share)
    @black[x] = if cover[i] >= half { 0 } else { @black[x] }
  }
}

inline fn blend(below: u8, above: u8, share: u8) -> u8 {
  claim result == mixed(below, above, share)
  claim if share == 0 { result == below }
  claim if share == full { result == above }

  u8((u16(below) * u16(full - share) + u16(above) * u16(share) + 127) / 255)
}

pub spec fn blanked(dot: Dot) -> Dot { Dot { dye: no_dye, black: 0, coat: dot.coat } }

// Removes the dye and the black from the dots in start..end, and leaves their clear coat.
pub fn Row.blank(edit self, start: Int, end: Int) {
  require 0 <= start <= end <= @width()
  claim @width() == (old self).width()
  claim every x in 0..@width() {
    was = (old self).dot(x)
    @dot(x) == if start <= x < end { blanked(was) } else { was }
  }

  @yellow[start..end].fill(0)
  @magenta[start..end].fill(0)
  @cyan[start..end].fill(0)
  @black[start..end].fill(0)
}

// Removes every ink, the clear coat too, from the dots in start..end.
pub fn Row.erase(edit self, start: Int, end: Int) {
  require 0 <= start <= end <= @width()
  claim @width() == (old self).width()
  claim every x in 0..@width() {
    @dot(x) == if start <= x < end { bare } else { (old self).dot(x) }
  }

  @blank(start, end)
  @coat[start..end].fill(0)
}

// Widens the span just enough to take in every dot of this row that has dye.
pub simd fn Row.widen_to_color(self, edit span: Span) {
  require @width() <= max_length
  claim span.start <= old span.start and span.end >= old span.end
  claim every x in 0..@width() {
    if @dot(x).dye != no_dye { span.start <= x < span.end }
  }

  claim span.start == old span.start or @is_colored(span.start)
  claim span.end == old span.end or @is_colored(span.end - 1)

  var start: u16 = span.start, end: u16 = span.end
  for x in 0..@width() {
    has_dye = (@yellow[x] | @magenta[x] | @cyan[x]) != 0
    start = min(start, if has_dye { u16(x) } else { max_length })
    end = max(end, if has_dye { u16(x + 1) } else { 0 })
  }

  span = Span { start, end }
}

pub spec fn Row.is_colored(self, x: Int) -> Bool { 0 <= x < @width() and @dot(x).dye != no_dye }
