import ./canvas { Ink, Mark }

const faint = Dye { yellow: 0, magenta: 0, cyan: 1 }

fn columns(left: Int, width: Int) -> Area { Area { left, top: 0, width, height: 2 } }

fn drawing(marks: [(Area, Ink)]) -> Canvas {
  var canvas = Canvas.new(10, 2)
  for (area, ink) in marks {
    canvas.draw(Mark { area, cover: List.filled(area.width * area.height, u8(255)), ink })
  }

  canvas
}

test "a side with no color takes short panels" {
  expect separate(drawing([(columns(0, 10), :black)]), [], 5, margin: 0).panels.kind is :short
}

test "the faintest dye counts as color" {
  canvas = drawing([(columns(0, 1), :dye(faint)), (columns(5, 1), :dye(faint))])
  expect separate(canvas, [], 5, margin: 0).panels.kind is :full
  expect separate(canvas, [], 6, margin: 0).panels == Panels { kind: :short, start: 0, length: 6 }
}

test "color that's kept clear or hidden by black costs no ribbon" {
  canvas = drawing([(columns(0, 10), :dye(faint)), (columns(0, 3), :black)])
  passes = separate(canvas, [columns(8, 2)], 5, margin: 0)
  expect passes.panels == Panels { kind: :short, start: 3, length: 5 }
  expect passes.ribbon_length() == 35
  expect passes.line(:cyan, 0) == [1, 1, 1, 1, 1]
  expect passes.line(:yellow, 0) == [0, 0, 0, 0, 0]
  expect passes.line(:black, 0) == [255, 255, 255, 0, 0, 0, 0, 0, 0, 0]
  expect passes.line(:coat, 0) == [255, 255, 255, 255, 255, 255, 255, 255, 0, 0]
}

// Every dot of a side of 10 dots by 7 has this ink.
fn flooded(ink: Ink) -> Canvas {
  var canvas = Canvas.new(10, 7)
  area = Area { left: 0, top: 0, width: 10, height: 7 }
  canvas.draw(Mark { area, cover: List.filled(70, u8(255)), ink })
  canvas
}

test "the margin has only clear coat, along all four edges, and the rest is as drawn" {
  canvas = flooded(each(Ink.black, Ink.dye(Dye { yellow: 1, magenta: 2, cyan: 3 })))
  margin = each(0..=3)
  passes = separate(canvas, [], 5, margin)
  for y in 0..7 {
    for x in 0..10 {
      is_inside = margin <= x < 10 - margin and margin <= y < 7 - margin
      expect passes.printed(x, y)
        == if is_inside { canvas.dot(x, y) } else { Dot { ..bare, coat: 255 } }
    }
  }
}

test "color in the margin costs no ribbon, and a panel may lie over the margin" {
  canvas = flooded(:dye(faint))
  expect separate(canvas, [], 6, 1).panels == Panels { kind: :full, start: 0, length: 10 }
  expect separate(canvas, [], 6, 2).panels == Panels { kind: :short, start: 2, length: 6 }
  expect separate(canvas, [], 6, 3).line(:cyan, 3) == [0, 1, 1, 1, 1, 0]
}

test "a keep-clear area in the margin gets no coat" {
  passes = separate(flooded(:black), [columns(0, 3)], 5, 1)
  expect passes.line(:coat, 0) == [0, 0, 0, 255, 255, 255, 255, 255, 255, 255]
}

type Column = Int where 0 <= it <= 7
type Narrow = Int where 1 <= it <= 3
type ShortLength = Int where 1 <= it <= 10
data Patch { left: Column, width: Narrow, is_low: Bool }

fn Patch.area(self) -> Area {
  Area { left: @left, top: Int(@is_low), width: @width, height: 1 }
}

fn dye_or_black(dye: Dye?) -> Ink {
  if dye is some(color) { :dye(color) } else { :black }
}

test "the choice agrees with trying a short panel in every position" (
  marks: List<(Patch, Dye?)>,
  holes: List<Patch>,
  short_length: ShortLength,
) {
  canvas = drawing(marks.map(((patch, dye)) => (patch.area(), dye_or_black(dye))))
  passes = separate(canvas, holes.map(hole => hole.area()), short_length, margin: 0)
  var colored = List<Int>()
  for y in 0..2 {
    for x in 0..10 {
      is_clear = holes.any(hole => Int(hole.is_low) == y and 0 <= x - hole.left < hole.width)
      expected = if is_clear { bare } else { canvas.dot(x, y) }
      expect passes.printed(x, y) == expected
      if expected.dye != no_dye { colored.push(x) }
    }
  }

  var fits = false
  for start in 0..=10 - short_length {
    if colored.all(x => start <= x < start + short_length) { fits = true }
  }

  expect (passes.panels.kind is :short) == fits
}
