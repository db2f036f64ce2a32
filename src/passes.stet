// Separates a drawn side of a card into the five passes that the printer makes.
import ./canvas { Canvas }
import ./geometry { Area, Length, Offset, is_near_edge, margin_strips }
import ./ribbon { Panels, choose_panels, no_panels }
import ./row { Dot, Dye, bare, blanked, no_dye }

pub type Plane = yellow | magenta | cyan | black | coat

// Whether it's printed on a side that has these color panels.
pub fn Plane.is_taken(self, panels: Panels) -> Bool { self is :black | :coat or panels.length > 0 }

// One side of a card, ready to print.
// The canvas is private, so nothing can be drawn once the keep-clear areas and margin are cleared.
pub type Passes { pub readonly panels: Panels, canvas: Canvas }
  claim @panels.end() <= @canvas.width

pub fn Passes.width(self) -> Length { @canvas.width }
pub fn Passes.height(self) -> Size { @canvas.height() }

// Returns a row of a plane. A color plane is only as long as its panel, and starts where that does.
pub fn Passes.line(self, plane: Plane, y: Int) -> [u8] {
  require 0 <= y < @height()

  row = @canvas.rows[y]
  match plane {
    :yellow => row.yellow[@panels.start..@panels.end()]
    :magenta => row.magenta[@panels.start..@panels.end()]
    :cyan => row.cyan[@panels.start..@panels.end()]
    :black => row.black[..]
    :coat => row.coat[..]
  }
}

// Whether the side takes a panel for this plane.
pub fn Passes.takes(self, plane: Plane) -> Bool {
  claim every y in 0..@height() { result == (@line(plane, y).size > 0) }

  plane.is_taken(@panels)
}

fn Passes.has_ink_on(self, plane: Plane) -> Bool {
  claim result == any y in 0..@height() {
    any ink in @line(plane, y) { ink > 0 }
  }

  for y in 0..@height() {
    if @line(plane, y).any(ink => ink > 0) { return true }
  }

  false
}

pub fn Passes.has_color(self) -> Bool {
  claim result == @prints_color()

  @has_ink_on(:yellow) or @has_ink_on(:magenta) or @has_ink_on(:cyan)
}

// Clear coat isn't ink.
pub fn Passes.has_ink(self) -> Bool {
  claim result == @prints_ink()

  @has_ink_on(:black) or @has_color()
}

pub fn Passes.without_color_panels(take self) -> Passes {
  proved require not @prints_color()
  claim result.panels == no_panels and result.prints_the_same_as(old self)

  Passes { panels: no_panels, canvas: take @canvas }
}

// Returns the length of ribbon that the side takes, in dots.
pub fn Passes.ribbon_length(self) -> Int {
  claim every y in 0..@height() {
    result
      == @line(:yellow, y).size
        + @line(:magenta, y).size
        + @line(:cyan, y).size
        + @line(:black, y).size
        + @line(:coat, y).size
  }

  3 * @panels.length + 2 * @width()
}

// Returns what the printer leaves on a dot of the card, given the planes and where the panels are.
pub fn Passes.printed(self, x: Int, y: Int) -> Dot {
  require 0 <= x < @width(), 0 <= y < @height()

  // No dot is printed with both black and dye.
  claim result.black == 0 or result.dye == no_dye

  along = x - @panels.start
  dye = if 0 <= along < @panels.length {
    Dye {
      yellow: @line(:yellow, y)[along],
      magenta: @line(:magenta, y)[along],
      cyan: @line(:cyan, y)[along],
    }
  } else {
    no_dye
  }

  Dot { dye, black: @line(:black, y)[x], coat: @line(:coat, y)[x] }
}

// Returns a dot's dye and black, or none if it's off the card.
pub fn Passes.ink_at(self, x: Int, y: Int) -> (Dye, u8)? {
  if not (0 <= x < @width() and 0 <= y < @height()) { return none }
  dot = @printed(x, y)
  (dot.dye, dot.black)
}

// What a dot of the finished side should hold.
spec fn wanted(drawn: Canvas, keep_clear: [Area], margin: Int, x: Int, y: Int) -> Dot {
  if x < 0 or x >= drawn.width or y < 0 or y >= drawn.height() { return bare }
  if any area in keep_clear { area.has(x, y) } { return bare }
  dot = drawn.dot(x, y)
  if is_near_edge(margin, drawn.width, drawn.height(), x, y) { blanked(dot) } else { dot }
}

pub spec fn Passes.is_bare_over(self, area: Area) -> Bool {
  every y in area.top..area.top + area.height {
    every x in area.left..area.left + area.width { is_bare_in_every_plane(self, x, y) }
  }
}

pub spec fn is_bare_in_every_plane(passes: Passes, x: Int, y: Int) -> Bool {
  0 <= y < passes.height() and every plane: Plane {
    start = if plane is :black | :coat { 0 } else { passes.panels.start }
    (passes.line(plane, y).get(x - start) else 0) == 0
  }
}

spec fn Passes.prints_color_in(self, x: Int) -> Bool {
  0 <= x < @width() and any y in 0..@height() { @printed(x, y).dye != no_dye }
}

pub spec fn Passes.prints_color(self) -> Bool {
  any y in 0..@height() {
    any x in 0..@width() { @printed(x, y).dye != no_dye }
  }
}

pub spec fn Passes.prints_ink(self) -> Bool {
  @prints_color() or any y in 0..@height() {
    any x in 0..@width() { @printed(x, y).black > 0 }
  }
}

pub spec fn Passes.prints_the_same_as(self, other: Passes) -> Bool {
  @width() == other.width() and @height() == other.height() and every y in 0..@height() {
    every x in 0..@width() { @printed(x, y) == other.printed(x, y) }
  }
}

// Whether the panels are short just if one of that length reaches any two dots printed in color.
pub spec fn Passes.has_least_panels(self, short_length: Int) -> Bool {
  fits = every first in 0..@width() {
    every last in 0..@width() {
      if @prints_color_in(first) and @prints_color_in(last) { last - first < short_length }
    }
  }

  if fits {
    @panels.kind is :short and @panels.length == short_length
  } else {
    @panels.kind is :full and @panels.length == @width()
  }
}

pub fn separate(
  take drawn: Canvas,
  keep_clear: [Area],
  short_length: Length,
  margin: Offset,
) -> Passes {
  require short_length <= drawn.width, margin <= drawn.width, margin <= drawn.height()
  require keep_clear.all(area => area.fits_on(drawn.width, drawn.height()))
  claim result.width() == (old drawn).width and result.height() == (old drawn).height()

  // Keep-clear areas get nothing, the margin only its coat, and every other dot is as it was drawn.
  claim every y in 0..result.height() {
    every x in 0..result.width() {
      result.printed(x, y) == wanted(old drawn, keep_clear, margin, x, y)
    }
  }

  // No plane that's handed to the printer has any ink over a keep-clear area.
  claim every area in keep_clear { result.is_bare_over(area) }

  // The panels are chosen for the color that's left.
  claim result.has_least_panels(short_length)

  // Blanking and erasing come first, so that color that won't be printed can't cost a full panel.
  strips = margin_strips(margin, drawn.width, drawn.height())
  for done, strip in strips {
    invariant every y in 0..drawn.height() {
      every x in 0..drawn.width {
        was = (old drawn).dot(x, y)
        drawn.dot(x, y)
          == if any each in strips[..done] { each.has(x, y) } { blanked(was) } else { was }
      }
    }

    drawn.blank(strip)
  }

  for done, area in keep_clear {
    invariant every y in 0..drawn.height() {
      every x in 0..drawn.width {
        drawn.dot(x, y) == wanted(old drawn, keep_clear[..done], margin, x, y)
      }
    }

    drawn.erase(area)
  }

  colored = drawn.colored_span()
  panels = choose_panels(colored, drawn.width, short_length)
  Passes { panels, canvas: drawn }
}
