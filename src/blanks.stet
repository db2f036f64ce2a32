// Refuses a rider whose row leaves out too much.
import unicode
import ./layout { Layout }
import ./problem { Problem }

// A no-break space counts too, since it looks just as empty in a spreadsheet and on a card.
fn is_blank(cell: Str) -> Bool {
  cell.char_list().all(c => unicode.category(c) is :space_separator)
}

pub fn check(layout: Layout, rider: [Text]) {
  // These come first, since their message also serves for a row that's all blank.
  for required in layout.required {
    if is_blank(rider[required.column]) {
      fail Problem { message: "'{required.name}' is required, but is blank" }.on_line(required.line)
    }
  }

  if rider.all(cell => is_blank(cell)) { fail Problem { message: "the row is blank" } }
}
