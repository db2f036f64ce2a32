// Follows one dot through the layers of a side.
part of rules

spec fn keeps_dye_off(marks: [Mark], x: Int, y: Int) -> Bool {
  every mark in marks {
    not mark.area.has(x, y) or mark.ink is :black or mark.ink == :dye(no_dye)
  }
}

proof fn marks_add_no_dye(dot: Dot, marks: [Mark], x: Int, y: Int) {
  require dot.dye == no_dye, keeps_dye_off(marks, x, y)
  claim under_marks(dot, marks, x, y).dye == no_dye
}

proof fn stays_without_dye(layers: [List<Mark>], x: Int, y: Int) {
  require every marks in layers { keeps_dye_off(marks, x, y) }
  claim painted(layers, x, y).dye == no_dye

  if layers.last() is some(marks) {
    stays_without_dye(layers[..layers.size - 1], x, y)
    marks_add_no_dye(painted(layers[..layers.size - 1], x, y), marks, x, y)
  }
}

proof fn marks_miss(dot: Dot, marks: [Mark], x: Int, y: Int) {
  require every mark in marks { not mark.area.has(x, y) }
  claim under_marks(dot, marks, x, y) == dot
}

proof fn later_layers_miss(layers: [List<Mark>], count: Int, x: Int, y: Int) {
  require 0 <= count <= layers.size
  require every later in count..layers.size {
    every mark in layers[later] { not mark.area.has(x, y) }
  }

  claim painted(layers, x, y) == painted(layers[..count], x, y)

  if count < layers.size {
    last = layers.size - 1
    later_layers_miss(layers[..last], count, x, y)
    marks_miss(painted(layers[..last], x, y), layers[last], x, y)
  }
}

proof fn top_layer_decides(
  passes: Passes,
  face: Face,
  rider: [Text],
  layers: [List<Mark>],
  at: Int,
  x: Int,
  y: Int,
) {
  require prints_layers(passes, face, rider, layers), is_on_top(passes, face, at, x, y)
  claim passes.printed(x, y) == under_marks(painted(layers[..at], x, y), layers[at], x, y)

  later_layers_miss(layers, at + 1, x, y)
}

proof fn marks_keep_black(dot: Dot, marks: [Mark], x: Int, y: Int) {
  require not covers(marks, x, y)
  claim under_marks(dot, marks, x, y).black == dot.black
}

proof fn later_layers_keep_black(layers: [List<Mark>], count: Int, x: Int, y: Int) {
  require 0 <= count <= layers.size
  require every later in count..layers.size { not covers(layers[later], x, y) }
  claim painted(layers, x, y).black == painted(layers[..count], x, y).black

  if count < layers.size {
    last = layers.size - 1
    later_layers_keep_black(layers[..last], count, x, y)
    marks_keep_black(painted(layers[..last], x, y), layers[last], x, y)
  }
}
