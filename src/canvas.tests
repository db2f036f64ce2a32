import ./row { no_dye }

const red = Dye { yellow: 255, magenta: 255, cyan: 0 }
const black_dot = Dot { dye: no_dye, black: 255, coat: 255 }

fn one_dot(ink: Ink, cover: u8) -> Mark {
  Mark { area: Area { left: 0, top: 0, width: 1, height: 1 }, cover: [cover], ink }
}

fn dot_after(marks: [Mark]) -> Dot {
  var canvas = Canvas.new(1, 1)
  for mark in marks { canvas.draw(mark) }
  canvas.dot(0, 0)
}

test "black takes a dot that's half covered, and removes its dye" {
  expect dot_after([one_dot(:dye(red), 255), one_dot(:black, 128)]) == black_dot
  expect dot_after([one_dot(:dye(red), 255), one_dot(:black, 127)]).dye == red
}

test "the soft edge of a colored mark doesn't mix with black" {
  expect dot_after([one_dot(:black, 255), one_dot(:dye(red), 127)]) == black_dot
  expect dot_after([one_dot(:black, 255), one_dot(:dye(red), 128)])
    == Dot { dye: red, black: 0, coat: 255 }
}

type Small = Int where 0 <= it <= 3
type Paint = black | dye(Dye) | picture([Dye; 6])
data Stroke { left: Small, top: Small, paint: Paint, cover: [u8; 6] }

fn Paint.ink(self) -> Ink {
  match self {
    :black => :black
    :dye(dye) => :dye(dye)
    :picture(dyes) => :picture(copy dyes[..])
  }
}

fn plain_blend(below: u8, above: u8, cover: u8) -> u8 {
  mixed = F64(below) + (F64(above) - F64(below)) * F64(cover) / 255.0
  u8(mixed.round().to_int() else panic("it's between two bytes"))
}

fn plain_draw(dot: Dot, stroke: Stroke, at: Int) -> Dot {
  cover = stroke.cover[at]
  dye = match stroke.paint {
    :black => return if cover >= 128 { black_dot } else { dot }
    :dye(flat) => flat
    :picture(dyes) => dyes[at]
  }

  if dot.black > 0 {
    return if cover >= 128 { Dot { dye, black: 0, coat: 255 } } else { dot }
  }

  mixed = Dye {
    yellow: plain_blend(dot.dye.yellow, dye.yellow, cover),
    magenta: plain_blend(dot.dye.magenta, dye.magenta, cover),
    cyan: plain_blend(dot.dye.cyan, dye.cyan, cover),
  }

  Dot { ..dot, dye: mixed }
}

test "drawing matches a version that works one dot at a time" (strokes: List<Stroke>) {
  var canvas = Canvas.new(6, 5)
  for stroke in strokes {
    area = Area { left: stroke.left, top: stroke.top, width: 3, height: 2 }
    canvas.draw(Mark { area, cover: copy stroke.cover[..], ink: stroke.paint.ink() })
  }

  for y in 0..5 {
    for x in 0..6 {
      var expected = Dot { dye: no_dye, black: 0, coat: 255 }
      for stroke in strokes {
        (across, down) = (x - stroke.left, y - stroke.top)
        if 0 <= across < 3 and 0 <= down < 2 {
          expected = plain_draw(expected, stroke, down * 3 + across)
        }
      }

      expect canvas.dot(x, y) == expected
    }
  }
}
