// A card as it's being drawn. Each mark covers those before it.
import ./geometry { Area, Length }
import ./row { Dot, Dye, Row, bare, full, under_black }

pub type Ink = black | dye(Dye)

// Something to draw. `cover` says how much of each dot in the area it covers, a row at a time.
pub data Mark { area: Area, cover: List<u8>, ink: Ink } where cover.size == area.width * area.height

pub fn Mark.cover_row(self, y: Int) -> [u8] {
  require @area.top <= y < @area.bottom()
  claim result.size == @area.width

  start = (y - @area.top) * @area.width
  @cover[start..start + @area.width]
}

pub type Canvas { pub readonly width: Length, pub readonly rows: List<Row> }
  claim every row in @rows { row.width() == @width }

pub fn Canvas.new(width: Length, height: Length) -> Canvas {
  claim result.width == width and result.height() == height
  claim every y in 0..height {
    every x in 0..width { result.dot(x, y) == Dot { ..bare, coat: full } }
  }

  Canvas { width, rows: List.filled(height, Row.new(width)) }
}

pub fn Canvas.height(self) -> Size { @rows.size }

pub fn Canvas.dot(self, x: Int, y: Int) -> Dot {
  require 0 <= x < @width, 0 <= y < @height()

  @rows[y].dot(x)
}

pub fn Canvas.draw(edit self, mark: Mark) {
  require mark.area.fits_on(@width, @height())
  claim @width == old @width and @height() == (old self).height()

  // A black mark puts its dots on the black plane, and adds no dye anywhere.
  claim if mark.ink is :black {
    every y in 0..@height() { takes_black(@rows[y], (old @rows)[y], mark, y) }
  }

  for y in mark.area.top..mark.area.bottom() {
    invariant @rows.size == (old @rows).size
    invariant every later in y..@rows.size { @rows[later] == (old @rows)[later] }
    invariant if mark.ink is :black {
      every done in 0..y { takes_black(@rows[done], (old @rows)[done], mark, done) }
    }

    match mark.ink {
      :black => @rows[y].lay_black(mark.area.left, mark.cover_row(y))
      :dye(dye) => @rows[y].lay_dye(mark.area.left, mark.cover_row(y), _ => dye)
    }
  }
}

spec fn takes_black(row: Row, before: Row, mark: Mark, y: Int) -> Bool {
  row.width() == before.width() and every x in 0..row.width() {
    cover = if mark.area.has(x, y) { mark.cover_row(y)[x - mark.area.left] } else { 0 }
    row.dot(x) == under_black(before.dot(x), cover)
  }
}
