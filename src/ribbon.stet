// Chooses a side's color panels. The black and clear-coat panels are always as long as the card.
import ./geometry { Length, Offset, Span }

pub table PanelKind | label: Str {
  short             | "short"
  full              | "full"
  omitted           | "none"
}

// The yellow, magenta and cyan panels all lie over the same columns.
pub data Panels { kind: PanelKind, start: Offset, length: Offset }

pub const no_panels = Panels { kind: :omitted, start: 0, length: 0 }

pub fn Panels.end(self) -> Int { @start + @length }

pub fn choose_panels(colored: Span, card_length: Length, short_length: Length) -> Panels {
  require short_length <= card_length, colored.end <= card_length
  claim (result.kind is :short) == (Int(colored.end) - colored.start <= short_length)
  claim result.kind is not :omitted
  claim result.length == if result.kind is :short { short_length } else { card_length }

  // The panels never hang off the card, and never miss any color.
  claim result.end() <= card_length
  claim every x in colored.start..colored.end { result.start <= x < result.end() }

  if colored.start >= colored.end {
    return Panels { kind: :short, start: 0, length: short_length }
  }

  spare = short_length - (Int(colored.end) - colored.start)
  if spare < 0 { return Panels { kind: :full, start: 0, length: card_length } }

  // Centering keeps the color as far as it can be from the seams between panels.
  centered = Int(colored.start) - spare / 2
  Panels {
    kind: :short,
    start: centered.clamp(0, card_length - short_length),
    length: short_length,
  }
}

test "short panels are centered on the color, but stay on the card" {
  expect choose_panels(Span { start: 40, end: 60 }, 100, 50).start == 25
  expect choose_panels(Span { start: 5, end: 10 }, 100, 50).start == 0
  expect choose_panels(Span { start: 90, end: 95 }, 100, 50).start == 50
}

test "one dot too many takes full panels" {
  fits = choose_panels(Span { start: 7, end: 57 }, 100, 50)
  expect fits == Panels { kind: :short, start: 7, length: 50 }

  too_long = choose_panels(Span { start: 7, end: 58 }, 100, 50)
  expect too_long == Panels { kind: :full, start: 0, length: 100 }
}
