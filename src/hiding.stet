// Refuses a card on which part of a code, or of the rider's details, would be hidden, or on
// which a detail can't be seen.
import ./canvas { Mark }
import ./geometry { margin_strips }
import ./layout { Content, Element, Face }
import ./passes { Passes }
import ./problem { Problem }
import ./rules

// Words that have no field are the same on every card, so the layout may mean to hide them.
fn is_detail(content: Content) -> Bool {
  match content {
    :code(_) => true
    :text(_, _, words) => not words.is_fixed()
    :box(_, _) | :picture(_, _) => false
  }
}

fn is_shadow(earlier: Content, later: Content) -> Bool {
  earlier is :text(_, _, below) and later is :text(_, _, above) and below == above
}

// Checks the marks of the face's next element, and adds its entry to `details`. An entry is an
// element's marks, or is empty if the element may be hidden.
pub fn check_next(edit details: List<List<Mark>>, face: Face, marks: [Mark]) {
  require details.size < face.elements.size
  claim succeeds == fits_next(old details, face, marks)
  claim if succeeds {
    details == old details + [protected_marks(face.elements[(old details).size], marks)]
  }

  element = face.elements[details.size]
  for at, detail in details {
    earlier = face.elements[at]
    if not is_shadow(earlier.content, element.content) and share_a_dot(detail, marks) {
      fail hidden(earlier, element.line)
    }
  }

  detail: List<Mark> = if is_detail(element.content) { copy marks } else { [] }
  for clear in face.keep_clear {
    if detail.any(mark => mark.reaches(clear.area)) { fail hidden(element, clear.line) }
  }

  if is_cut_by_margin(detail, face) {
    fail Problem { message: "the margin hides part of layout line {element.line}" }
  }

  details.push(detail)
}

// The top mark is the lettering, or a code's bars. A code's white ground loses nothing in the
// margin.
fn is_cut_by_margin(detail: [Mark], face: Face) -> Bool {
  claim result == not clears_margin(detail, face)

  top = detail.last() else return false
  margin_strips(face.margin, face.width, face.height).any(strip => top.reaches(strip))
}

fn share_a_dot(below: [Mark], above: [Mark]) -> Bool {
  claim result == any x: Int, y: Int { rules.covers(below, x, y) and rules.covers(above, x, y) }

  below.any(lower => above.any(upper => lower.meets(upper)))
}

fn hidden(element: Element, by_line: Int) -> Problem {
  Problem { message: "layout line {by_line} hides part of layout line {element.line}" }
}

// Checks the finished side, once `details` has an entry for each of the face's elements.
pub fn check_seen(details: [List<Mark>], face: Face, passes: Passes) {
  require details.size == face.elements.size
  claim succeeds
    == every at, detail in details { not rules.is_unseen(passes, face.elements[at], detail) }

  for at, element in face.elements {
    if element.content is :text(_, _, _)
        and is_detail(element.content)
        and blends_in(details[at], passes) {
      fail Problem { message: "layout line {element.line} can't be seen" }
    }
  }
}

fn blends_in(detail: [Mark], passes: Passes) -> Bool {
  claim result
    == ((any x: Int, y: Int { rules.covers(detail, x, y) }) and every x: Int, y: Int {
      not (rules.covers(detail, x, y) and rules.stands_out(passes, x, y))
    })

  detail.any(mark => mark.reaches(mark.area))
    and not detail.any(mark => mark.has_dot_in(mark.area, (x, y) => is_at_an_edge(passes, x, y)))
}

// Whether a dot's ink differs from that of a dot above, below or beside it.
fn is_at_an_edge(passes: Passes, x: Int, y: Int) -> Bool {
  claim result == rules.stands_out(passes, x, y)

  ink = passes.ink_at(x, y) else return false
  [(x, y - 1), (x, y + 1), (x - 1, y), (x + 1, y)].any(((near_x, near_y)) => {
    passes.ink_at(near_x, near_y) is some(near) and near != ink
  })
}

spec fn protected_marks(element: Element, marks: [Mark]) -> [Mark] {
  if is_detail(element.content) { marks } else { [] }
}

spec fn clears_margin(detail: [Mark], face: Face) -> Bool {
  top = detail.last() else return true
  every x: Int, y: Int { not (top.has(x, y) and rules.is_in_margin(face, x, y)) }
}

// Whether the next element covers no earlier detail, and loses none to a keep-clear area or the
// margin.
spec fn fits_next(details: [List<Mark>], face: Face, marks: [Mark]) -> Bool {
  element = face.elements.get(details.size) else return false
  clears_margin(protected_marks(element, marks), face) and every x: Int, y: Int {
    if rules.covers(marks, x, y) {
      not (is_detail(element.content) and rules.is_kept_clear(face, x, y))
        and every at, detail in details {
          rules.is_shadow_of(face.elements[at], element) or not rules.covers(detail, x, y)
        }
    }
  }
}

// Whether `details` has just the protected dots of the layers.
pub spec fn are_details_of(details: [List<Mark>], face: Face, layers: [List<Mark>]) -> Bool {
  details.size == layers.size <= face.elements.size and every at, marks in layers {
    every x: Int, y: Int {
      rules.covers(details[at], x, y) == rules.is_protected(face.elements[at], marks, x, y)
    }
  }
}

// Checking each element in turn refuses just the cards that hide a detail.
pub proof fn one_more_layer(
  details: [List<Mark>],
  face: Face,
  rider: [Text],
  layers: [List<Mark>],
  marks: List<Mark>,
) {
  require are_details_of(details, face, layers), rules.hides_no_detail(face, layers)
  require face.elements.get(layers.size) is some(next) and rules.are_marks_for(marks, next, rider)
  claim rules.hides_no_detail(face, layers + [marks]) == fits_next(details, face, marks)
  claim are_details_of(
    details + [protected_marks(face.elements[layers.size], marks)],
    face,
    layers + [marks],
  )
}
