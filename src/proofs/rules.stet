// Lemmas that other proofs use.
part of rules

pub proof fn fixed_marks_suit_anyone(marks: [Mark], element: Element, rider: [Text]) {
  require element.content.is_fixed(), are_marks_for(marks, element, [])
  claim are_marks_for(marks, element, rider)

  match element.content {
    :box(color, _) => template.fixed_ignores_the_rider(color, rider)
    :text(color, _, words) => {
      // Lettering has two places for a field, and neither may have one.
      template.fixed_ignores_the_rider(color, rider)

      // The words are the second.
      template.fixed_ignores_the_rider(words, rider)
    }
    :code(value) => template.fixed_ignores_the_rider(value, rider)
    :picture(_, _) => {}
  }
}

// Leaving out blank color panels changes no dot, and so loses no code or detail.
pub proof fn the_same_dots_are_as_drawn(drawn: Passes, face: Face, rider: [Text]) {
  require prints_as_drawn(drawn, face, rider)
  claim every passes: Passes {
    if passes.prints_the_same_as(drawn) { prints_as_drawn(passes, face, rider) }
  }
}

// The rest follows one dot through the layers of a side, for consequences.stet.

spec fn keeps_dye_off(marks: [Mark], x: Int, y: Int) -> Bool {
  every mark in marks {
    not mark.area.has(x, y) or mark.ink is :black or mark.ink == :dye(no_dye)
  }
}

proof fn marks_add_no_dye(dot: Dot, marks: [Mark], x: Int, y: Int) {
  require dot.dye == no_dye, keeps_dye_off(marks, x, y)
  claim under_marks(dot, marks, x, y).dye == no_dye
}

proof fn stays_without_dye(layers: [List<Mark>], x: Int, y: Int) {
  require every marks in layers { keeps_dye_off(marks, x, y) }
  claim painted(layers, x, y).dye == no_dye

  if layers.last() is some(marks) {
    stays_without_dye(layers[..layers.size - 1], x, y)
    marks_add_no_dye(painted(layers[..layers.size - 1], x, y), marks, x, y)
  }
}

proof fn marks_miss(dot: Dot, marks: [Mark], x: Int, y: Int) {
  require every mark in marks { not mark.area.has(x, y) }
  claim under_marks(dot, marks, x, y) == dot
}

proof fn later_layers_miss(layers: [List<Mark>], count: Int, x: Int, y: Int) {
  require 0 <= count <= layers.size
  require every later in count..layers.size {
    every mark in layers[later] { not mark.area.has(x, y) }
  }

  claim painted(layers, x, y) == painted(layers[..count], x, y)

  if count < layers.size {
    last = layers.size - 1
    later_layers_miss(layers[..last], count, x, y)
    marks_miss(painted(layers[..last], x, y), layers[last], x, y)
  }
}

proof fn top_layer_decides(
  passes: Passes,
  face: Face,
  rider: [Text],
  layers: [List<Mark>],
  at: Int,
  x: Int,
  y: Int,
) {
  require prints_layers(passes, face, rider, layers), is_on_top(passes, face, at, x, y)
  claim passes.printed(x, y) == under_marks(painted(layers[..at], x, y), layers[at], x, y)

  later_layers_miss(layers, at + 1, x, y)
}

proof fn marks_keep_black(dot: Dot, marks: [Mark], x: Int, y: Int) {
  require not covers(marks, x, y)
  claim under_marks(dot, marks, x, y).black == dot.black
}

proof fn later_layers_keep_black(layers: [List<Mark>], count: Int, x: Int, y: Int) {
  require 0 <= count <= layers.size
  require every later in count..layers.size { not covers(layers[later], x, y) }
  claim painted(layers, x, y).black == painted(layers[..count], x, y).black

  if count < layers.size {
    last = layers.size - 1
    later_layers_keep_black(layers[..last], count, x, y)
    marks_keep_black(painted(layers[..last], x, y), layers[last], x, y)
  }
}
