// Refuses a card on which part of a code, or of the rider's details, would be hidden, or on
// which a detail can't be seen.
import ./canvas { Mark }
import ./geometry { margin_strips }
import ./layout { Content, Element, Face }
import ./passes { Passes }
import ./problem { Problem }
import ./rules

// A rider's detail is lettering whose words have a field. Words that have none are the same on
// every card, so the layout may mean to hide them.
fn is_detail(content: Content) -> Bool { content is :text(_, _, words) and not words.is_fixed() }

fn is_protected(content: Content) -> Bool { content is :code(_) or is_detail(content) }

fn is_shadow(earlier: Content, later: Content) -> Bool {
  earlier is :text(_, _, below) and later is :text(_, _, above) and below == above
}

// Checks the marks of the face's next element, and adds its entry to `protected`. An entry is an
// element's marks, or is empty if the element may be hidden.
pub fn check_next(edit protected: List<List<Mark>>, face: Face, marks: [Mark]) {
  require protected.size < face.elements.size
  claim succeeds == fits_next(old protected, face, marks)
  claim if succeeds {
    protected == old protected + [protected_marks(face.elements[(old protected).size], marks)]
  }

  element = face.elements[protected.size]
  for at, below in protected {
    earlier = face.elements[at]
    if not is_shadow(earlier.content, element.content) and share_a_dot(below, marks) {
      fail hidden(earlier, element.line)
    }
  }

  entry: List<Mark> = if is_protected(element.content) { copy marks } else { [] }
  for clear in face.keep_clear {
    if entry.any(mark => mark.reaches(clear.area)) { fail hidden(element, clear.line) }
  }

  if is_cut_by_margin(entry, face) {
    fail Problem { message: "the margin hides part of layout line {element.line}" }
  }

  protected.push(entry)
}

// The top mark is the lettering, or a code's bars. A code's white ground loses nothing in the
// margin.
fn is_cut_by_margin(marks: [Mark], face: Face) -> Bool {
  claim result == not clears_margin(marks, face)

  top = marks.last() else return false
  margin_strips(face.margin, face.width, face.height).any(strip => top.reaches(strip))
}

fn share_a_dot(below: [Mark], above: [Mark]) -> Bool {
  claim result == any x: Int, y: Int { rules.covers(below, x, y) and rules.covers(above, x, y) }

  below.any(lower => above.any(upper => lower.meets(upper)))
}

fn hidden(element: Element, by_line: Int) -> Problem {
  Problem { message: "layout line {by_line} hides part of layout line {element.line}" }
}

// Checks the finished side, once `protected` has an entry for each of the face's elements.
pub fn check_seen(protected: [List<Mark>], face: Face, passes: Passes) {
  require protected.size == face.elements.size
  claim succeeds
    == every at, marks in protected { not rules.is_unseen(passes, face.elements[at], marks) }

  for at, element in face.elements {
    if is_detail(element.content) and blends_in(protected[at], passes) {
      fail Problem { message: "layout line {element.line} can't be seen" }
    }
  }
}

fn blends_in(detail: [Mark], passes: Passes) -> Bool {
  claim result
    == ((any x: Int, y: Int { rules.covers(detail, x, y) }) and every x: Int, y: Int {
      not (rules.covers(detail, x, y) and rules.stands_out(passes, x, y))
    })

  detail.any(mark => mark.reaches(mark.area))
    and not detail.any(mark => mark.has_dot_in(mark.area, (x, y) => is_at_an_edge(passes, x, y)))
}

// Whether a dot's ink differs from that of a dot above, below or beside it.
fn is_at_an_edge(passes: Passes, x: Int, y: Int) -> Bool {
  claim result == rules.stands_out(passes, x, y)

  ink = passes.ink_at(x, y) else return false
  [(x, y - 1), (x, y + 1), (x - 1, y), (x + 1, y)].any(((near_x, near_y)) => {
    passes.ink_at(near_x, near_y) is some(near) and near != ink
  })
}

spec fn protected_marks(element: Element, marks: [Mark]) -> [Mark] {
  if is_protected(element.content) { marks } else { [] }
}

spec fn clears_margin(marks: [Mark], face: Face) -> Bool {
  top = marks.last() else return true
  every x: Int, y: Int { not (top.has(x, y) and rules.is_in_margin(face, x, y)) }
}

// Whether the next element covers no protected dot, and loses none of its own to a keep-clear area
// or the margin.
spec fn fits_next(protected: [List<Mark>], face: Face, marks: [Mark]) -> Bool {
  element = face.elements.get(protected.size) else return false
  clears_margin(protected_marks(element, marks), face) and every x: Int, y: Int {
    if rules.covers(marks, x, y) {
      not (is_protected(element.content) and rules.is_kept_clear(face, x, y))
        and every at, below in protected {
          rules.is_shadow_of(face.elements[at], element) or not rules.covers(below, x, y)
        }
    }
  }
}

// Whether `protected` has just the protected dots of the layers.
pub spec fn are_protected_marks_of(
  protected: [List<Mark>],
  face: Face,
  layers: [List<Mark>],
) -> Bool {
  protected.size == layers.size <= face.elements.size and every at, marks in layers {
    every x: Int, y: Int {
      rules.covers(protected[at], x, y) == rules.is_protected(face.elements[at], marks, x, y)
    }
  }
}

// Checking each element in turn refuses just the cards that hide a protected dot.
pub proof fn one_more_layer(
  protected: [List<Mark>],
  face: Face,
  rider: [Text],
  layers: [List<Mark>],
  marks: List<Mark>,
) {
  require are_protected_marks_of(protected, face, layers),
    rules.hides_nothing_protected(face, layers)
  require face.elements.get(layers.size) is some(next) and rules.are_marks_for(marks, next, rider)
  claim rules.hides_nothing_protected(face, layers + [marks]) == fits_next(protected, face, marks)
  claim are_protected_marks_of(
    protected + [protected_marks(face.elements[layers.size], marks)],
    face,
    layers + [marks],
  )
}
