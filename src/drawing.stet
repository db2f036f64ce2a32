// Works out the marks that one element of a layout makes for a rider. Here and in the callers,
// `load` returns the contents of the picture file with a given name.
import ./barcode
import ./canvas { Mark }
import ./colors { parse_ink }
import ./geometry { Area }
import ./layout { Content, Element }
import ./lettering
import ./picture
import ./png/decode
import ./problem { Problem }
import ./row { no_dye }
import ./rules
import ./shapes

pub fn marks(
  element: Element,
  rider: [Text],
  load: fn(Str) -> List<u8> fails Problem,
) -> List<Mark> {
  claim if succeeds { rules.are_marks_for(result, element, rider) }

  content_marks(element.content, element.area, rider, load) catch problem {
    fail problem.on_line(element.line)
  }
}

fn content_marks(
  content: Content,
  area: Area,
  rider: [Text],
  load: fn(Str) -> List<u8> fails Problem,
) -> List<Mark> {
  match content {
    :box(color, radius) => {
      cover = shapes.rounded_box(area.width, area.height, radius)
      [Mark { area, cover, ink: parse_ink(color.fill(rider)) }]
    }
    :text(color, align, words) => {
      cover = lettering.cover(words.fill(rider), area.width, area.height, align)
      [Mark { area, cover, ink: parse_ink(color.fill(rider)) }]
    }

    // A scanner needs white between the bars, so the code first wipes whatever is behind it.
    :code(value) => [
      Mark { area, cover: shapes.rounded_box(area.width, area.height, 0), ink: :dye(no_dye) },
      Mark { area, cover: barcode.cover(value.fill(rider), area.width, area.height), ink: :black },
    ]
    :picture(file, is_black) => picture_marks(file.fill(rider), is_black, area, load)
  }
}

pub fn picture_marks(
  name: Str,
  is_black: Bool,
  area: Area,
  load: fn(Str) -> List<u8> fails Problem,
) -> List<Mark> {
  contents = load(name)
  image = decode.decode(contents) catch reason {
    fail Problem { message: "the picture '{name}' {reason.message}" }
  }

  if not is_black { return [picture.in_color(image, area)] }
  (ground, dots) = picture.in_black(image, area)
  [ground, dots]
}
