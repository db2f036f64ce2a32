import ./canvas { Canvas, Ink, Mark }
import ./geometry { Area }
import ./passes { Plane, separate }
import ./row { Dye }

const last_dot = Area { left: 9, top: 1, width: 1, height: 1 }

// A side of 10 dots by 2, with ink on its last dot. A short panel is 4 dots long.
fn passes_with(ink: Ink, keep_clear: [Area] = []) -> Passes {
  var canvas = Canvas.new(10, 2)
  canvas.draw(Mark { area: last_dot, cover: [255], ink })
  separate(canvas, keep_clear, 4, margin: 0)
}

fn white() -> Passes { passes_with(:dye(row.no_dye)) }
fn black() -> Passes { passes_with(:black) }

fn faintest_dye() -> Ink {
  dye = each(0..3)
  :dye(Dye { yellow: u8(dye == 0), magenta: u8(dye == 1), cyan: u8(dye == 2) })
}

fn colored() -> Passes { passes_with(faintest_dye()) }

// Returns the ribbon that each printed side takes. That's 32 dots with short panels, and 20 with
// none.
fn ribbon_for(front: Passes, back: Passes?) -> (Int, Int?) {
  card = Card.new(front, back)
  (card.front.ribbon_length(), card.back?.ribbon_length())
}

test "a back with no ink isn't printed, but a front is" {
  expect ribbon_for(white(), white()) == (32, none)
  expect ribbon_for(black(), none) == (32, none)
  expect ribbon_for(colored(), passes_with(each(Ink.black, faintest_dye()), [last_dot]))
    == (32, none)
}

test "only a side with color takes color panels" {
  expect ribbon_for(colored(), colored()) == (32, 32)
  expect ribbon_for(colored(), black()) == (32, 20)
}

test "a front with no color takes blank panels unless the back has color" {
  front =
    each(white(), black(), passes_with(:dye(Dye { yellow: 9, magenta: 9, cyan: 9 }), [last_dot]))
  expect ribbon_for(front, colored()) == (20, 32)
  expect ribbon_for(front, black()) == (32, 20)
}

test "a side without color panels has only its black and its coat" {
  passes = black().without_color_panels()
  expect Plane.all.filter(plane => passes.takes(plane)) == [:black, :coat]
  expect passes.printed(9, 1) == black().printed(9, 1)
}
