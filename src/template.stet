// Text in a layout, where {name} stands for the rider's cell in the column of that name. `{{` is a
// plain opening brace.
import ./problem { Problem }

type Piece = literal(Text) | cell(column: Int)

pub type Template { pieces: List<Piece> }

// How a piece is written in a layout.
spec fn Piece.spelling(self, columns: [Text]) -> [u8] {
  match self {
    :literal(literal) => if literal == `{` { `{{`.bytes } else { literal.bytes }
    :cell(column) => if columns.get(column) is some(name) { ['{'] + name.bytes + ['}'] } else { [] }
  }
}

pub fn parse(text: Str, columns: [Text]) -> Template {
  // None of the text is lost, and each field is the column with just that name.
  claim if succeeds {
    result.pieces.flat_map(piece => piece.spelling(columns)) == text.bytes
  }

  // No field is left to be printed as it's written.
  claim if succeeds {
    every piece in result.pieces {
      if piece is :literal(literal) { literal == `{` or not literal.has('{') }
    }
  }

  var pieces = List<Piece>(), rest = text
  loop {
    invariant pieces.flat_map(piece => piece.spelling(columns)) + rest.bytes == text.bytes

    (literal, after_brace) = rest.cut('{')
    pieces.push(:literal(literal))
    inside = after_brace else return Template { pieces }
    if inside.strip_prefix("\{") is some(after) {
      pieces.push(:literal("\{"))
      rest = after
      continue
    }

    (name, some(after)) = inside.cut('}') else fail Problem { message: "a \{ isn't closed" }
    pieces.push(:cell(find_column(name, columns)))
    rest = after
  }
}

pub fn find_column(name: Str, columns: [Text]) -> Int {
  columns.find_where(each => each == name)
    else fail Problem { message: "the riders have no column named '{name}'" }
}

// Returns the text up to the first place, outside a column's name, where `is_end` is true of the
// rest.
fn up_to(text: Str, is_end: fn([u8]) -> Bool) -> Str {
  var end = 0
  while end < text.size and not is_end(text.bytes[end..]) {
    end += match text.bytes[end..] {
      ['{', '{', ..] => 2
      ['{', ..] => text.bytes[end..].find_or_end('}')
      else => 1
    }
  }

  text[..end]
}

pub fn first_word(text: Str) -> Str { up_to(text, rest => rest[0].is_space()) }

pub fn has_comment(text: Str) -> Bool { up_to(text, rest => rest.starts_with(" #")) != text }

// Whether it's the same for every rider.
pub fn Template.is_fixed(self) -> Bool { @pieces.all(piece => piece is :literal(_)) }

pub spec fn Template.filled(self, rider: [Text]) -> [u8] {
  @pieces.flat_map(piece => match piece {
    :literal(literal) => literal.bytes
    :cell(column) => if rider.get(column) is some(cell) { cell.bytes } else { [] }
  })
}

pub proof fn fixed_ignores_the_rider(template: Template, rider: [Text]) {
  require template.is_fixed()
  claim template.filled(rider) == template.filled([])
}

pub fn Template.fill(self, rider: [Text]) -> Text {
  // Each cell goes in whole, and just as it is.
  claim result.bytes == @filled(rider)

  var text = ""
  for piece in @pieces {
    match piece {
      :literal(literal) => text.add(literal)
      :cell(column) => text.add(rider[column])
    }
  }

  text
}

test "cells are filled in once, and braces can be escaped" {
  template = parse(`{b}, {{{a}}`, ["a", "b"])
  expect template.fill(["1", `{a}`]) == `{a}, {1}`
  expect not template.is_fixed() and parse(`{{a}`, []).is_fixed()
}

test "a field has to be closed, and to name a column" {
  expect parse(`{a`, ["a"]) fails Problem { message: `a { isn't closed` }
  expect parse(`{b}`, ["a"]) fails Problem { message: "the riders have no column named 'b'" }
}
