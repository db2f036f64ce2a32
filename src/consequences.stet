// Proves what follows from the definitions in rules.stet: the harm that can't come to a side that
// prints its layers.
part of rules

spec fn may_take_dye(element: Element, rider: [Text]) -> Bool {
  match element.content {
    :box(color, _) | :text(color, _, _) =>
      not is_black(color.filled(rider)) and color.filled(rider) != "white".bytes
    :code(_) => false
    :picture(_, in_black) => not in_black
  }
}

// Black lettering and codes never put dye on a card, and so never cost a color panel.
pub proof fn dye_is_only_in_colored_elements(
  passes: Passes,
  face: Face,
  rider: [Text],
  layers: [List<Mark>],
  x: Int,
  y: Int,
) {
  require prints_layers(passes, face, rider, layers),
    0 <= x < passes.width(),
    0 <= y < passes.height()
  require every element in face.elements {
    not (element.area.has(x, y) and may_take_dye(element, rider))
  }

  claim passes.printed(x, y).dye == no_dye

  stays_without_dye(layers, x, y)
}

// Whether no keep-clear area, margin or later element lies over a dot of the element at `at`.
spec fn is_on_top(passes: Passes, face: Face, at: Int, x: Int, y: Int) -> Bool {
  0 <= x < passes.width()
    and 0 <= y < passes.height()
    and 0 <= at < face.elements.size
    and face.elements[at].area.has(x, y)
    and not is_kept_clear(face, x, y)
    and not is_in_margin(face, x, y)
    and every later in at + 1..face.elements.size { not face.elements[later].area.has(x, y) }
}

// Whatever is behind it, black lettering is solid black, with no dye, where it half covers a dot.
pub proof fn black_lettering_is_solid(
  passes: Passes,
  face: Face,
  rider: [Text],
  layers: [List<Mark>],
  at: Int,
  x: Int,
  y: Int,
) {
  require prints_layers(passes, face, rider, layers), is_on_top(passes, face, at, x, y)
  require face.elements[at].content is :text(color, _, _) and is_black(color.filled(rider))
  claim layers[at] is [letters]
    and if letters.cover[letters.area.position(x, y)] >= 128 {
      passes.printed(x, y).black == 255 and passes.printed(x, y).dye == no_dye
    }

  top_layer_decides(passes, face, rider, layers, at, x, y)
}

// Whatever is behind it, a code's box has no dye, and has black just where the bars are.
pub proof fn a_code_is_black_on_white(
  passes: Passes,
  face: Face,
  rider: [Text],
  layers: [List<Mark>],
  at: Int,
  x: Int,
  y: Int,
) {
  require prints_layers(passes, face, rider, layers), is_on_top(passes, face, at, x, y)
  require face.elements[at].content is :code(_)
  claim passes.printed(x, y).dye == no_dye
  claim layers[at] is [_, bars]
    and passes.printed(x, y).black
      == if bars.cover[bars.area.position(x, y)] >= 128 { 255 } else { 0 }

  top_layer_decides(passes, face, rider, layers, at, x, y)
}

// Whatever comes later, a scanner finds a code's bars, and no other black, all over its box.
pub proof fn a_code_keeps_every_bar(
  passes: Passes,
  face: Face,
  rider: [Text],
  layers: [List<Mark>],
  at: Int,
  x: Int,
  y: Int,
) {
  require prints_layers(passes, face, rider, layers), hides_nothing_protected(face, layers)
  require 0 <= x < passes.width(), 0 <= y < passes.height(), 0 <= at < layers.size
  require face.elements[at].content is :code(_), face.elements[at].area.has(x, y)
  claim layers[at] is [_, bars]
    and passes.printed(x, y).black
      == if bars.cover[bars.area.position(x, y)] >= 128 { 255 } else { 0 }

  prove is_protected(face.elements[at], layers[at], x, y)

  later_layers_keep_black(layers, at + 1, x, y)
}

// A name in black loses none of its dots, unless the same words are written over it.
pub proof fn a_black_name_keeps_every_dot(
  passes: Passes,
  face: Face,
  rider: [Text],
  layers: [List<Mark>],
  at: Int,
  x: Int,
  y: Int,
) {
  require prints_layers(passes, face, rider, layers), hides_nothing_protected(face, layers)
  require 0 <= x < passes.width(), 0 <= y < passes.height(), 0 <= at < layers.size
  require face.elements[at].content is :text(color, _, words)
    and is_black(color.filled(rider))
    and not words.is_fixed()
  require every later in at + 1..layers.size {
    not is_shadow_of(face.elements[at], face.elements[later])
  }

  claim if covers(layers[at], x, y) { passes.printed(x, y).black == 255 }

  if covers(layers[at], x, y) {
    prove is_protected(face.elements[at], layers[at], x, y)
    later_layers_keep_black(layers, at + 1, x, y)
  }
}

// A side that had a detail to print is never blank, so no detail is lost with a back that's left
// out.
pub proof fn a_side_with_a_detail_has_ink(
  passes: Passes,
  face: Face,
  layers: [List<Mark>],
  at: Int,
  x: Int,
  y: Int,
) {
  require shows_every_detail(passes, face, layers), 0 <= at < layers.size
  require face.elements[at].content is :text(_, _, words) and not words.is_fixed()
  require covers(layers[at], x, y)
  claim passes.prints_ink()
}
