// Refuses a rider whose row leaves out too much.
import unicode
import ./problem { Problem }

// A no-break space counts too, since it looks just as empty in a spreadsheet and on a card.
fn is_blank(cell: Str) -> Bool {
  cell.char_list().all(c => unicode.category(c) is :space_separator)
}

pub fn check(rider: [Text]) {
  if rider.all(cell => is_blank(cell)) { fail Problem { message: "the row is blank" } }
}
