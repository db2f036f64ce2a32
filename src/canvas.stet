// A side of a card as it's being drawn. Each mark covers those before it.
import ./geometry { Area, Length, Span, no_columns }
import ./row { Dot, Dye, Row, bare, blanked, full, half, under_black, under_dye }

// A picture has a dye for each dot of its mark.
pub type Ink = black | dye(Dye) | picture(List<Dye>)

fn Ink.suits(self, dot_count: Int) -> Bool { self is not :picture(dyes) or dyes.size == dot_count }

// Something to draw. `cover` says how much of each dot in the area it covers, a row at a time.
pub data Mark { area: Area, cover: List<u8>, ink: Ink }
  where cover.size == area.width * area.height and ink.suits(cover.size)

pub fn Mark.cover_row(self, y: Int) -> [u8] {
  require @area.top <= y < @area.bottom()
  claim result.size == @area.width

  start = (y - @area.top) * @area.width
  @cover[start..start + @area.width]
}

// Whether it covers at least half of the dot at x, y, as black has to if it's to be printed there.
pub fn Mark.has(self, x: Int, y: Int) -> Bool {
  claim result == (@area.has(x, y) and @cover[@area.position(x, y)] >= 128)

  @area.has(x, y) and @cover_row(y)[x - @area.left] >= half
}

// Whether it has a dot in the area for which `is_wanted` is true.
pub fn Mark.has_dot_in(self, area: Area, is_wanted: fn(Int, Int) -> Bool) -> Bool {
  claim result == any x: Int, y: Int { @has(x, y) and area.has(x, y) and is_wanted(x, y) }

  if not @area.overlaps(area) { return false }
  for y in max(@area.top, area.top)..min(@area.bottom(), area.bottom()) {
    for x in max(@area.left, area.left)..min(@area.right(), area.right()) {
      if @has(x, y) and is_wanted(x, y) { return true }
    }
  }

  false
}

pub fn Mark.reaches(self, area: Area) -> Bool {
  claim result == any x: Int, y: Int { @has(x, y) and area.has(x, y) }

  @has_dot_in(area, (_, _) => true)
}

pub fn Mark.meets(self, other: Mark) -> Bool {
  claim result == any x: Int, y: Int { @has(x, y) and other.has(x, y) }

  @has_dot_in(other.area, (x, y) => other.has(x, y))
}

// What a mark makes of the dot at x, y. It leaves the dots outside its area alone.
pub spec fn Mark.over(self, dot: Dot, x: Int, y: Int) -> Dot {
  if not @area.has(x, y) { return dot }
  at = @area.position(x, y)
  match @ink {
    :black => under_black(dot, @cover[at])
    :dye(dye) => under_dye(dot, dye, @cover[at])
    :picture(dyes) => under_dye(dot, dyes[at], @cover[at])
  }
}

pub type Canvas { pub readonly width: Length, pub readonly rows: List<Row> }
  claim every row in @rows { row.width() == @width }

pub fn Canvas.new(width: Length, height: Length) -> Canvas {
  claim result.width == width and result.height() == height
  claim every y in 0..height {
    every x in 0..width { result.dot(x, y) == Dot { ..bare, coat: full } }
  }

  Canvas { width, rows: List.filled(height, Row.new(width)) }
}

pub fn Canvas.height(self) -> Size { @rows.size }

pub fn Canvas.dot(self, x: Int, y: Int) -> Dot {
  require 0 <= x < @width, 0 <= y < @height()

  @rows[y].dot(x)
}

pub fn Canvas.draw(edit self, mark: Mark) {
  require mark.area.fits_on(@width, @height())
  claim @width == old @width and @height() == (old self).height()

  claim every y in 0..@height() { takes_mark(@rows[y], (old @rows)[y], mark, y) }

  for y in mark.area.top..mark.area.bottom() {
    match mark.ink {
      :black => @rows[y].lay_black(mark.area.left, mark.cover_row(y))
      :dye(dye) => @rows[y].lay_dye(mark.area.left, mark.cover_row(y), _ => dye)
      :picture(dyes) => {
        row_dyes = dyes[(y - mark.area.top) * mark.area.width..]
        @rows[y].lay_dye(mark.area.left, mark.cover_row(y), i => row_dyes[i])
      }
    }
  }
}

spec fn takes_mark(row: Row, before: Row, mark: Mark, y: Int) -> Bool {
  row.width() == before.width()
    and every x in 0..row.width() { row.dot(x) == mark.over(before.dot(x), x, y) }
}

pub fn Canvas.blank(edit self, area: Area) {
  require area.fits_on(@width, @height())
  claim @width == old @width and @height() == (old self).height()
  claim every y in 0..@height() {
    every x in 0..@width {
      was = (old self).dot(x, y)
      @dot(x, y) == if area.has(x, y) { blanked(was) } else { was }
    }
  }

  for y in area.top..area.bottom() { @rows[y].blank(area.left, area.right()) }
}

pub fn Canvas.erase(edit self, area: Area) {
  require area.fits_on(@width, @height())
  claim @width == old @width and @height() == (old self).height()
  claim every y in 0..@height() {
    every x in 0..@width {
      @dot(x, y) == if area.has(x, y) { bare } else { (old self).dot(x, y) }
    }
  }

  for y in area.top..area.bottom() { @rows[y].erase(area.left, area.right()) }
}

pub spec fn Canvas.has_color_in_column(self, x: Int) -> Bool {
  any y in 0..@height() { @rows[y].is_colored(x) }
}

// Returns the narrowest span of columns that holds every dot with dye.
pub fn Canvas.colored_span(self) -> Span {
  claim every y in 0..@height() {
    every x in 0..@width {
      if @rows[y].is_colored(x) { result.start <= x < result.end }
    }
  }

  claim result.start == no_columns.start or @has_color_in_column(result.start)
  claim result.end == no_columns.end or @has_color_in_column(result.end - 1)

  var span = no_columns
  for row in @rows { row.widen_to_color(edit span) }

  span
}
