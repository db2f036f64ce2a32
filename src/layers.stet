// Gives each rider the marks of an element, and keeps those that needn't be worked out again.
import cores
import ./canvas { Mark }
import ./drawing
import ./geometry { Area }
import ./layout { Element }
import ./problem { Problem }
import ./rules
import ./template { Template }

// What's kept of an element for the whole batch: all of one that's the same for everyone, the
// pictures that several riders choose, by name, and nothing of any other.
pub type Layer =
  | fixed(List<Mark>)
  | chosen_picture(file: Template, shared: Map<Text, List<Mark>>)
  | personal

// The most pictures that are kept for one element, so that memory doesn't grow with the batch.
const most_shared = 32

// Whether whatever is kept is right for the element.
pub spec fn Layer.suits(self, element: Element) -> Bool {
  match self {
    :fixed(marks) => element.content.is_fixed() and rules.are_marks_for(marks, element, [])
    :chosen_picture(file, shared) => element.content is :picture(written, is_black)
      and file == written
      and every _, marks in shared { rules.are_picture_marks(marks, element.area, is_black) }
    :personal => true
  }
}

// `riders` only says which pictures are worth keeping.
pub fn Layer.new(
  element: Element,
  riders: [[Text]],
  load: concurrent fn(Str) -> List<u8> fails Problem,
) -> Layer {
  claim if succeeds { result.suits(element) }

  if element.content.is_fixed() { return :fixed(drawing.marks(element, [], load)) }
  :picture(file, is_black) = element.content else return :personal
  :chosen_picture(file, draw_pictures(shared_names(file, riders), is_black, element.area, load))
}

// Kept marks are as large as their box, so a rider borrows them and never copies them.
pub type Marks = kept([Mark]) | own(List<Mark>)

pub fn Marks.list(self) -> [Mark] {
  match self {
    :kept(marks) => marks
    :own(marks) => marks
  }
}

pub fn Layer.marks_for(
  self,
  element: Element,
  rider: [Text],
  load: fn(Str) -> List<u8> fails Problem,
) -> Marks {
  proved require @suits(element)
  claim if succeeds { rules.are_marks_for(result.list(), element, rider) }

  match self {
    :fixed(marks) => {
      proof rules.fixed_marks_suit_anyone(marks, element, rider)
      return :kept(marks)
    }
    :chosen_picture(file, shared) => if shared.get(file.fill(rider)) is some(marks) {
      return :kept(marks)
    }
    :personal => {}
  }

  :own(drawing.marks(element, rider, load))
}

// Returns the names that more than one rider has, or as many of the commonest as are kept.
fn shared_names(file: Template, riders: [[Text]]) -> List<Text> {
  claim result.size <= most_shared

  var counts = Map<Text, Int>()
  for rider in riders { counts.increment(file.fill(rider)) }

  counts.retain((_, count) => count > 1)
  counts.entry_list()
    .sorted_by(entry => -entry.value)
    .first_items(most_shared)
    .map(entry => entry.key)
}

fn draw_pictures(
  names: [Text],
  is_black: Bool,
  area: Area,
  load: concurrent fn(Str) -> List<u8> fails Problem,
) -> Map<Text, List<Mark>> {
  claim every _, marks in result { rules.are_picture_marks(marks, area, is_black) }

  drawn = cores.map(names, name => try_picture(name, is_black, area, load))
  var pictures = Map<Text, List<Mark>>()
  for at, each in take drawn {
    if take each is some(marks) { pictures[names[at]] = marks }
  }

  pictures
}

// A picture that can't be drawn isn't kept. It's tried again for each rider, who gets the reason.
fn try_picture(
  name: Str,
  is_black: Bool,
  area: Area,
  load: fn(Str) -> List<u8> fails Problem,
) -> List<Mark>? {
  claim if result is some(marks) { rules.are_picture_marks(marks, area, is_black) }

  drawing.picture_marks(name, is_black, area, load) catch _ { return none }
}

test "only the commonest pictures are kept, and never a rider's own" {
  file = template.parse(`{cell}`, ["cell"])
  own: List<List<Text>> = List.filled_by(100, at => ["own {at}"])
  expect shared_names(file, own.map(rider => rider[..])).is_empty()

  pairs: List<List<Text>> = List.filled_by(200, at => ["pair {at / 2}"])
  riders = own + pairs + List.filled(3, List<Text>.filled(1, "last"))
  names = shared_names(file, riders.map(rider => rider[..]))
  expect names.size == most_shared and names.has("last")
  expect not names.any(name => name.starts_with("own"))
}
