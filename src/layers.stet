// Gives each rider the marks of an element, and keeps those that needn't be worked out again.
import cores
import ./canvas { Mark }
import ./drawing
import ./geometry { Area }
import ./layout { Element }
import ./problem { Problem }
import ./rules
import ./template { Template }

// Kept marks are as large as their box, so riders share them and never copy them.
pub type Marks = Frozen<List<Mark>>

// What's kept of an element for the whole batch.
pub type Layer =
  | fixed(Marks)                                              // It's the same for everyone.
  | chosen_picture(file: Template, shared: Map<Text, Marks>)  // Some riders may name the same file.
  | personal                                                  // It's drawn anew for each rider.

// The most pictures that are kept for one element, so that memory doesn't grow with the batch.
const most_shared = 32

// Whether whatever is kept is right for the element.
pub spec fn Layer.suits(self, element: Element) -> Bool {
  match self {
    :fixed(marks) => element.content.is_fixed() and rules.are_marks_for(marks.value, element, [])
    :chosen_picture(file, shared) => element.content is :picture(written, is_black)
      and file == written
      and every _, marks in shared { rules.are_picture_marks(marks.value, element.area, is_black) }
    :personal => true
  }
}

// `riders` only says which pictures are worth keeping.
pub fn Layer.new(
  element: Element,
  riders: [[Text]],
  load: concurrent fn(Str) -> List<u8> fails Problem,
) -> Layer {
  claim if succeeds { result.suits(element) }

  if element.content.is_fixed() { return :fixed(Frozen.of(drawing.marks(element, [], load))) }
  :picture(file, is_black) = element.content else return :personal
  :chosen_picture(file, draw_pictures(shared_names(file, riders), is_black, element.area, load))
}

pub fn Layer.marks_for(
  self,
  element: Element,
  rider: [Text],
  load: fn(Str) -> List<u8> fails Problem,
) -> Marks {
  proved require @suits(element)
  claim if succeeds { rules.are_marks_for(result.value, element, rider) }

  match self {
    :fixed(marks) => {
      proof rules.fixed_marks_suit_anyone(marks.value, element, rider)
      return marks
    }
    :chosen_picture(file, shared) => if shared.get(file.fill(rider)) is some(marks) { return marks }
    :personal => {}
  }

  Frozen.of(drawing.marks(element, rider, load))
}

// Returns the names that more than one rider has, or as many of the commonest as are kept.
fn shared_names(file: Template, riders: [[Text]]) -> List<Text> {
  claim result.size <= most_shared

  var counts = Map<Text, Int>()
  for rider in riders { counts.increment(file.fill(rider)) }

  counts.retain((_, count) => count > 1)
  counts.entry_list()
    .sorted_by(entry => -entry.value)
    .first_items(most_shared)
    .map(entry => entry.key)
}

fn draw_pictures(
  names: [Text],
  is_black: Bool,
  area: Area,
  load: concurrent fn(Str) -> List<u8> fails Problem,
) -> Map<Text, Marks> {
  claim every _, marks in result { rules.are_picture_marks(marks.value, area, is_black) }

  drawn = cores.map(names, name => try_picture(name, is_black, area, load))
  var pictures = Map<Text, Marks>()
  for at, each in drawn {
    invariant every _, marks in pictures { rules.are_picture_marks(marks.value, area, is_black) }

    if each is some(marks) { pictures[names[at]] = marks }
  }

  pictures
}

// A picture that can't be drawn isn't kept. It's tried again for each rider, who gets the reason.
fn try_picture(
  name: Str,
  is_black: Bool,
  area: Area,
  load: fn(Str) -> List<u8> fails Problem,
) -> Marks? {
  claim if result is some(marks) { rules.are_picture_marks(marks.value, area, is_black) }

  marks = drawing.picture_marks(name, is_black, area, load) catch _ { return none }
  Frozen.of(marks)
}

test "only the commonest pictures are kept, and never a rider's own" {
  file = template.parse(`{cell}`, ["cell"])
  own: List<List<Text>> = List.filled_by(100, at => ["own {at}"])
  expect shared_names(file, own.map(rider => rider[..])).is_empty()

  pairs: List<List<Text>> = List.filled_by(200, at => ["pair {at / 2}"])
  riders = own + pairs + List.filled(3, List<Text>.filled(1, "last"))
  names = shared_names(file, riders.map(rider => rider[..]))
  expect names.size == most_shared and names.has("last")
  expect not names.any(name => name.starts_with("own"))
}
