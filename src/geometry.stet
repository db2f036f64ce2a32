// Positions on a card, in printer dots. x runs along the card's length, which is the way that the
// ribbon travels, and y runs down from its top edge.

// The greatest width or height that the simulated printer takes, which is about 35 cm.
pub const max_length = 4096

pub type Offset = Int where 0 <= it <= max_length
pub type Length = Int where 1 <= it <= max_length

pub type Side = front | back

// How a card is turned over: left to right like a book's page, or top to bottom.
pub type Turn = page | tumble

pub data Area { left: Offset, top: Offset, width: Length, height: Length }

// The right and bottom edges are just outside the area.
pub fn Area.right(self) -> Int { @left + @width }
pub fn Area.bottom(self) -> Int { @top + @height }

pub fn Area.has(self, x: Int, y: Int) -> Bool {
  @left <= x < @left + @width and @top <= y < @top + @height
}

// Where a dot comes in a list of the area's dots, which runs a row at a time.
pub spec fn Area.position(self, x: Int, y: Int) -> Int {
  claim if @has(x, y) { 0 <= result < @width * @height }

  (y - @top) * @width + (x - @left)
}

pub fn Area.fits_on(self, width: Int, height: Int) -> Bool {
  @right() <= width and @bottom() <= height
}

// Returns where the area comes out on the other side of a card of this size.
pub fn Area.turned(self, turn: Turn, width: Length, height: Length) -> Area {
  require @fits_on(width, height)

  match turn {
    :page => Area { ..self, left: width - @right() }
    :tumble => Area { ..self, top: height - @bottom() }
  }
}

pub fn Area.overlaps(self, other: Area) -> Bool {
  max(@left, other.left) < min(@right(), other.right())
    and max(@top, other.top) < min(@bottom(), other.bottom())
}

// Returns the strips along the four edges of a card of this size. They overlap at its corners.
pub fn margin_strips(margin: Offset, width: Length, height: Length) -> List<Area> {
  require margin <= width, margin <= height
  claim every strip in result { strip.fits_on(width, height) }
  claim every x: Int, y: Int {
    (any strip in result { strip.has(x, y) }) == is_near_edge(margin, width, height, x, y)
  }

  if margin == 0 { return [] }
  [
    Area { left: 0, top: 0, width, height: margin },
    Area { left: 0, top: height - margin, width, height: margin },
    Area { left: 0, top: 0, width: margin, height },
    Area { left: width - margin, top: 0, width: margin, height },
  ]
}

// Whether a dot of a card has fewer than `margin` others between it and the nearest edge.
pub spec fn is_near_edge(margin: Int, width: Int, height: Int, x: Int, y: Int) -> Bool {
  0 <= min(min(x, width - 1 - x), min(y, height - 1 - y)) < margin
}

// A position along the card, in a type that's narrow enough for vector loops.
type Edge = u16 where it <= max_length

// The columns start..end. It's empty unless start is less than end.
pub data Span { start: Edge, end: Edge }

pub const no_columns = Span { start: max_length, end: 0 }
