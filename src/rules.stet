// Says what a card must be. Every card that's saved meets `is_card_for` and `shows_the_rider`, and
// its rider meets `is_somebody`. The rest defines their terms. Only claims use this module.
part consequences, proofs/rules

import ./barcode
import ./canvas { Ink, Mark }
import ./geometry { Area, Offset, is_near_edge }
import ./layout { Element, Face, Layout }
import ./lettering
import ./passes { Passes, is_bare_in_every_plane }
import ./ribbon { no_panels }
import ./row { Dot, bare, no_dye }
import ./sides { Card }
import ./template

pub spec fn is_card_for(card: Card, layout: Layout, short_length: Int, margin: Offset) -> Bool {
  is_side_for(card.front, layout.face(:front, margin))
    and (if card.back is some(back) {
      layout.has_back() and is_side_for(back, layout.face(:back, margin))
    })
    and has_white_margin(card.front, margin)
    and (if card.back is some(back) { has_white_margin(back, margin) })
    and keeps_both_sides_clear(card, layout)
    and has_right_panels(card, short_length)
}

// Whether both sides are drawn for this rider, and the back is only left out if it has no ink.
pub spec fn shows_the_rider(card: Card, layout: Layout, margin: Offset, rider: [Text]) -> Bool {
  prints_as_drawn(card.front, layout.face(:front, margin), rider)
    and if card.back is some(back) {
      prints_as_drawn(back, layout.face(:back, margin), rider)
    } else {
      not layout.has_back() or any blank: Passes {
        is_side_for(blank, layout.face(:back, margin))
          and prints_as_drawn(blank, layout.face(:back, margin), rider)
          and not blank.prints_ink()
      }
    }
}

// Whether the passes print what the face draws, with each code and detail whole, and with no
// detail that can't be seen.
pub spec fn prints_as_drawn(passes: Passes, face: Face, rider: [Text]) -> Bool {
  any layers: List<List<Mark>> {
    prints_layers(passes, face, rider, layers)
      and hides_nothing_protected(face, layers)
      and shows_every_detail(passes, face, layers)
  }
}

pub spec fn is_somebody(layout: Layout, rider: [Text]) -> Bool {
  (any cell in rider { is_filled_in(cell) }) and every required in layout.required {
    rider.get(required.column) is some(cell) and is_filled_in(cell)
  }
}

spec fn is_filled_in(cell: Str) -> Bool {
  any c in cell.char_list() { c != ' ' }
}

// ---- Keep-clear areas, the margin and panels

pub spec fn is_side_for(passes: Passes, face: Face) -> Bool {
  passes.width() == face.width
    and passes.height() == face.height
    and (every clear in face.keep_clear { passes.is_bare_over(clear.area) })
}

// A punch meets no ink and no coat on either side of the card.
pub spec fn keeps_both_sides_clear(card: Card, layout: Layout) -> Bool {
  every x: Int, y: Int {
    (if layout.keeps_clear(:front, x, y) { is_bare_in_every_plane(card.front, x, y) })
      and if card.back is some(back) and layout.keeps_clear(:back, x, y) {
        is_bare_in_every_plane(back, x, y)
      }
  }
}

// As the printer sees it, no plane gives it any color or black to smear near an edge.
pub spec fn has_white_margin(passes: Passes, margin: Int) -> Bool {
  every y in 0..passes.height() {
    every x in 0..passes.width() {
      (margin <= x < passes.width() - margin and margin <= y < passes.height() - margin)
        or (passes.printed(x, y).dye == no_dye and passes.printed(x, y).black == 0)
    }
  }
}

// Whether each side with color takes the least panels that will do, and a side without takes none.
// If neither side has color, the front takes short ones.
pub spec fn has_right_panels(card: Card, short_length: Int) -> Bool {
  some(back) = card.back else return card.front.has_least_panels(short_length)
  if not back.prints_color() {
    return card.front.has_least_panels(short_length) and back.panels == no_panels
  }

  back.has_least_panels(short_length)
    and if card.front.prints_color() {
      card.front.has_least_panels(short_length)
    } else {
      card.front.panels == no_panels
    }
}

pub spec fn is_kept_clear(face: Face, x: Int, y: Int) -> Bool {
  any clear in face.keep_clear { clear.area.has(x, y) }
}

pub spec fn is_in_margin(face: Face, x: Int, y: Int) -> Bool {
  is_near_edge(face.margin, face.width, face.height, x, y)
}

// ---- What's drawn

// Whether there's a layer of marks for each element, and the passes print just what they draw.
pub spec fn prints_layers(passes: Passes, face: Face, rider: [Text], layers: [List<Mark>]) -> Bool {
  layers.size == face.elements.size
    and (every at, element in face.elements { are_marks_for(layers[at], element, rider) })
    and every y in 0..passes.height() {
      every x in 0..passes.width() { passes.printed(x, y) == wanted(face, layers, x, y) }
    }
}

spec fn wanted(face: Face, layers: [List<Mark>], x: Int, y: Int) -> Dot {
  if is_kept_clear(face, x, y) { return bare }
  if is_in_margin(face, x, y) {
    Dot { dye: no_dye, black: 0, coat: 255 }
  } else {
    painted(layers, x, y)
  }
}

// A dot of a blank, coated side, once each layer of marks has been drawn.
pub spec fn painted(layers: [List<Mark>], x: Int, y: Int) -> Dot {
  marks = layers.last() else return Dot { dye: no_dye, black: 0, coat: 255 }
  under_marks(painted(layers[..layers.size - 1], x, y), marks, x, y)
}

// What a dot becomes when marks are drawn over it in turn.
pub spec fn under_marks(dot: Dot, marks: [Mark], x: Int, y: Int) -> Dot {
  mark = marks.last() else return dot
  mark.over(under_marks(dot, marks[..marks.size - 1], x, y), x, y)
}

// It leaves out the shape of a rounded corner, and a picture's dots.
pub spec fn are_marks_for(marks: [Mark], element: Element, rider: [Text]) -> Bool {
  area = element.area
  (every mark in marks { mark.area == area }) and match element.content {
    :box(color, radius) => marks is [mark]
      and is_ink_named(mark.ink, color.filled(rider))
      and (radius > 0 or is_solid(mark))
    :text(color, _, words) => marks is [mark]
      and is_ink_named(mark.ink, color.filled(rider))
      and shows_words(mark.cover, words.filled(rider), area)
    :code(value) => marks is [ground, bars]
      and ground.ink == :dye(no_dye)
      and is_solid(ground)
      and bars.ink is :black
      and barcode.shows(bars.cover, value.filled(rider), area.width, area.height)
    :picture(_, in_black) => are_picture_marks(marks, area, in_black)
  }
}

pub spec fn are_picture_marks(marks: [Mark], area: Area, in_black: Bool) -> Bool {
  (every mark in marks { mark.area == area })
    and if in_black {
      marks is [ground, dots] and ground.ink == :dye(no_dye) and dots.ink is :black
    } else {
      marks is [mark] and mark.ink is :picture(_)
    }
}

spec fn is_solid(mark: Mark) -> Bool {
  every amount in mark.cover { amount == 255 }
}

spec fn shows_words(cover: [u8], words: [u8], area: Area) -> Bool {
  any text: Text {
    text.bytes == words and lettering.shows(cover, text, area.width, area.height)
  }
}

pub spec fn is_ink_named(ink: Ink, color: [u8]) -> Bool {
  if is_black(color) { return ink is :black }
  if color == "white".bytes { return ink == :dye(no_dye) }
  color.size == 7
    and color[0] == '#'
    and ink is :dye(dye)
    and dye.cyan == 255 - value_of_digits(color[1..3], 16)
    and dye.magenta == 255 - value_of_digits(color[3..5], 16)
    and dye.yellow == 255 - value_of_digits(color[5..7], 16)
}

pub spec fn is_black(color: [u8]) -> Bool { color == "black".bytes or color == "#000000".bytes }

// ---- Codes and details are whole

// Whether no protected dot is kept clear, lost in the margin, or covered by a later element,
// shadows aside.
pub spec fn hides_nothing_protected(face: Face, layers: [List<Mark>]) -> Bool {
  layers.size <= face.elements.size and every at, marks in layers {
    stays_out_of_margin(face, face.elements[at], marks) and every x: Int, y: Int {
      if is_protected(face.elements[at], marks, x, y) {
        not is_kept_clear(face, x, y) and every later in at + 1..layers.size {
          is_shadow_of(face.elements[at], face.elements[later]) or not covers(layers[later], x, y)
        }
      }
    }
  }
}

// Whether the margin has none of a code's bars, and no protected dot of lettering. A code's white
// ground may lie there, since it comes out the same.
pub spec fn stays_out_of_margin(face: Face, element: Element, marks: [Mark]) -> Bool {
  every x: Int, y: Int {
    if is_in_margin(face, x, y) and is_protected(element, marks, x, y) {
      element.content is :code(_) and marks is [_, bars] and not covers([bars], x, y)
    }
  }
}

// Whether a dot is in a code's box, or is part of lettering whose words have a field.
pub spec fn is_protected(element: Element, marks: [Mark], x: Int, y: Int) -> Bool {
  match element.content {
    :code(_) => element.area.has(x, y)
    :text(_, _, words) => not words.is_fixed() and covers(marks, x, y)
    :box(_, _) | :picture(_, _) => false
  }
}

pub spec fn is_shadow_of(earlier: Element, later: Element) -> Bool {
  earlier.content is :text(_, _, below) and later.content is :text(_, _, above) and below == above
}

// Whether any of the marks covers at least half of a dot.
pub spec fn covers(marks: [Mark], x: Int, y: Int) -> Bool {
  any mark in marks {
    mark.area.has(x, y) and mark.cover[mark.area.position(x, y)] >= 128
  }
}

// ---- Details can be seen

pub spec fn shows_every_detail(passes: Passes, face: Face, layers: [List<Mark>]) -> Bool {
  layers.size <= face.elements.size
    and every at, marks in layers { not is_unseen(passes, face.elements[at], marks) }
}

// Whether it's lettering whose words have a field, and it has dots, of which none stands out.
pub spec fn is_unseen(passes: Passes, element: Element, marks: [Mark]) -> Bool {
  element.content is :text(_, _, words)
    and not words.is_fixed()
    and (any x: Int, y: Int { covers(marks, x, y) })
    and every x: Int, y: Int { not (covers(marks, x, y) and stands_out(passes, x, y)) }
}

pub spec fn stands_out(passes: Passes, x: Int, y: Int) -> Bool {
  differ_in_ink(passes, x, y, x, y - 1)
    or differ_in_ink(passes, x, y, x, y + 1)
    or differ_in_ink(passes, x, y, x - 1, y)
    or differ_in_ink(passes, x, y, x + 1, y)
}

// Whether the side has both dots, and they differ in dye or black. Clear coat isn't ink.
pub spec fn differ_in_ink(passes: Passes, x: Int, y: Int, other_x: Int, other_y: Int) -> Bool {
  if not is_on(passes, x, y) or not is_on(passes, other_x, other_y) { return false }
  (dot, other) = (passes.printed(x, y), passes.printed(other_x, other_y))
  dot.dye != other.dye or dot.black != other.black
}

spec fn is_on(passes: Passes, x: Int, y: Int) -> Bool {
  0 <= x < passes.width() and 0 <= y < passes.height()
}
