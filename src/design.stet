// Turns a layout and a rider's record into that rider's passes.
import ./barcode
import ./canvas { Canvas, Ink, Mark }
import ./geometry { Area, Length }
import ./layout { Content, Element, Layout }
import ./lettering
import ./passes { Passes }
import ./picture
import ./png/decode
import ./problem { Problem }
import ./row { Dye, full, no_dye }
import ./shapes

// An element that's the same for everyone is worked out once for the whole batch.
type Layer = fixed(List<Mark>) | personal(Element)

pub type Design {
  pub readonly width: Length,
  height: Length,
  short_length: Length,
  keep_clear: List<Area>,
  layers: List<Layer>,
}

// A short panel is half as long as the card, unless `short_panel` gives its length. Here and
// below, `load` returns the contents of the picture file with a given name.
pub fn Design.new(
  layout: Layout,
  short_panel: Length?,
  load: fn(Str) -> List<u8> fails Problem,
) -> Design {
  short_length = short_panel else layout.width.ceil_div(2)
  if short_length > layout.width {
    fail Problem { message: "a short panel can't be longer than the card's {layout.width} dots" }
  }

  layers: List<Layer> = layout.elements.map(element => {
    if element.content.is_fixed() {
      Layer.fixed(marks(element, [], load))
    } else {
      :personal(element)
    }
  })

  Design {
    width: layout.width,
    height: layout.height,
    short_length,
    keep_clear: layout.keep_clear,
    layers,
  }
}

pub fn Design.passes_for(self, rider: [Text], load: fn(Str) -> List<u8> fails Problem) -> Passes {
  var drawn = Canvas.new(@width, @height)
  for layer in @layers {
    match layer {
      :fixed(fixed) => for mark in fixed { drawn.draw(mark) }
      :personal(element) => for mark in marks(element, rider, load) { drawn.draw(mark) }
    }
  }

  passes.separate(drawn, @keep_clear, @short_length)
}

fn marks(element: Element, rider: [Text], load: fn(Str) -> List<u8> fails Problem) -> List<Mark> {
  content_marks(element.content, element.area, rider, load) catch problem {
    fail problem.on_line(element.line)
  }
}

fn content_marks(
  content: Content,
  area: Area,
  rider: [Text],
  load: fn(Str) -> List<u8> fails Problem,
) -> List<Mark> {
  match content {
    :box(color, radius) => {
      cover = shapes.rounded_box(area.width, area.height, radius)
      [Mark { area, cover, ink: parse_ink(color.fill(rider)) }]
    }
    :text(color, align, words) => {
      cover = lettering.cover(words.fill(rider), area.width, area.height, align)
      [Mark { area, cover, ink: parse_ink(color.fill(rider)) }]
    }

    // A scanner needs white between the bars, so the code first wipes whatever is behind it.
    :code(value) => [
      Mark { area, cover: shapes.rounded_box(area.width, area.height, 0), ink: :dye(no_dye) },
      Mark { area, cover: barcode.cover(value.fill(rider), area.width, area.height), ink: :black },
    ]
    :picture(file, is_black) => {
      name = file.fill(rider)
      contents = load(name)
      image = decode.decode(contents) catch reason {
        fail Problem { message: "the picture '{name}' {reason.message}" }
      }

      [if is_black { picture.in_black(image, area) } else { picture.in_color(image, area) }]
    }
  }
}

// Black goes to the black plane however it's spelled, and is never mixed from dyes.
fn parse_ink(color: Str) -> Ink {
  rgb = parse_rgb(color)
    else fail Problem { message: "expected black, white or #rrggbb, but found '{color}'" }
  if rgb == 0 { return :black }
  :dye(Dye {
    yellow: full - u8(rgb & 255),
    magenta: full - u8((rgb >> 8) & 255),
    cyan: full - u8(rgb >> 16),
  })
}

fn parse_rgb(color: Str) -> Int? {
  if color == "black" { return 0 }
  if color == "white" { return 0xff_ff_ff }
  digits = try color.strip_prefix("#")
  if digits.size == 6 { digits.parse_digits(16) } else { none }
}
