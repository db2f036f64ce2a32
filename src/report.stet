// Says how much ribbon a batch takes.
import ./geometry { Side }
import ./passes { Passes }
import ./ribbon { PanelKind, Panels }
import ./sides { Card }

const dots_per_inch = 300

// What one printed side takes. `number` is its card's, counted from 1, and `ribbon` is in dots.
pub data Usage { number: Int, side: Side, panels: Panels, ribbon: Int }

spec fn is_usage_of(usage: Usage, number: Int, side: Side, passes: Passes) -> Bool {
  usage.number == number
    and usage.side == side
    and usage.panels == passes.panels
    and usage.ribbon == passes.ribbon_length()
}

// Whether there's one for each printed side, front first.
pub spec fn are_usages_of(usages: [Usage], number: Int, card: Card) -> Bool {
  if card.back is some(back) {
    usages is [first, second]
      and is_usage_of(first, number, :front, card.front)
      and is_usage_of(second, number, :back, back)
  } else {
    usages is [only] and is_usage_of(only, number, :front, card.front)
  }
}

fn Usage.new(number: Int, side: Side, passes: Passes) -> Usage {
  Usage { number, side, panels: passes.panels, ribbon: passes.ribbon_length() }
}

pub fn usages_of(number: Int, card: Card) -> List<Usage> {
  front = Usage.new(number, :front, card.front)
  if card.back is some(back) { [front, Usage.new(number, :back, back)] } else { [front] }
}

// A card's folder has this name too.
pub fn card_name(number: Int) -> Text { number.zero_pad(4) }

pub proof fn cards_have_different_names(number: Int, other: Int) {
  require number != other
  claim card_name(number) != card_name(other)
}

// An inch is 300 dots, or 25.4 mm. This is to the nearest tenth.
spec fn in_millimeters(dots: Int) -> [u8] {
  tenths = (2 * 254 * dots + 300) / 600
  signed_decimal(tenths / 10) + ".".bytes + signed_decimal(tenths % 10)
}

fn millimeters(dots: Int) -> Text {
  claim result.bytes == in_millimeters(dots)

  tenths = (dots * 254 + dots_per_inch / 2) / dots_per_inch
  "{tenths / 10}.{tenths % 10}"
}

spec fn side_cell(side: Side) -> [u8] {
  if side is :front { ",front".bytes } else { ",back".bytes }
}

spec fn panels_cell(kind: PanelKind) -> [u8] {
  match kind {
    :short => ",short,".bytes
    :full => ",full,".bytes
    :omitted => ",none,".bytes
  }
}

spec fn csv_row(usage: Usage, has_back: Bool) -> [u8] {
  zero_padded(usage.number, 4)
    + (if has_back { side_cell(usage.side) } else { [] })
    + panels_cell(usage.panels.kind)
    + signed_decimal(usage.panels.start)
    + ",".bytes
    + signed_decimal(usage.panels.length)
    + ",".bytes
    + signed_decimal(usage.ribbon)
    + ",".bytes
    + in_millimeters(usage.ribbon)
    + "\n".bytes
}

// Here and below, sides are only mentioned if the layout has a back, whether or not any is printed.
pub fn ribbon_csv(usages: [Usage], has_back: Bool) -> Text {
  claim result.bytes
    == (if has_back { "card,side".bytes } else { "card".bytes })
      + ",panels,color_start,color_length,ribbon_dots,ribbon_mm\n".bytes
      + usages.flat_map(usage => csv_row(usage, has_back))

  var text: Text = if has_back { "card,side" } else { "card" }
  text.add(",panels,color_start,color_length,ribbon_dots,ribbon_mm\n")
  for usage in usages {
    panels = usage.panels
    text.add(card_name(usage.number))
    if has_back { text.add(",{usage.side.name}") }
    text.add(",{panels.kind.label},{panels.start},{panels.length},")
    text.add("{usage.ribbon},{millimeters(usage.ribbon)}\n")
  }

  text
}

fn counts(usages: [Usage], has_back: Bool) -> Text {
  cards = usages.count(usage => usage.side is :front).with_noun("card", "cards")
  short = usages.count(usage => usage.panels.kind is :short)
  full = usages.count(usage => usage.panels.kind is :full)
  in_color = "{short} on short color panels, {full} on full ones"
  if not has_back { return "{cards}: {in_color}" }
  "{cards}, {usages.size.with_noun("side", "sides")}: {in_color}, {usages.size - short - full} on none"
}

pub fn summary(usages: [Usage], card_length: Int, has_back: Bool) -> Text {
  spec total = usages.sum(usage => usage.ribbon)
  claim result.bytes.ends_with(
    "\nRibbon used: ".bytes
      + in_millimeters(total)
      + " mm, which is ".bytes
      + in_millimeters(5 * card_length * usages.size - total)
      + " mm less than all full\n".bytes
  )

  used = usages.sum(usage => usage.ribbon)
  saved = 5 * card_length * usages.size - used
  "{counts(usages, has_back)}\n"
    + "Ribbon used: {millimeters(used)} mm, which is {millimeters(saved)} mm less than all full\n"
}

expect millimeters(0) == "0.0" and millimeters(300) == "25.4" and millimeters(1012) == "85.7"

test "a layout with a back is reported a side at a time" {
  panels = Panels { kind: :short, start: 506, length: 506 }
  usages = [
    Usage { number: 1, side: :front, panels, ribbon: 3542 },
    Usage { number: 1, side: :back, panels: ribbon.no_panels, ribbon: 2024 },
  ]

  expect ribbon_csv(usages, true).lines() == [
    "card,side,panels,color_start,color_length,ribbon_dots,ribbon_mm",
    "0001,front,short,506,506,3542,299.9",
    "0001,back,none,0,0,2024,171.4",
  ]
  expect summary(usages, 1012, true).lines() == [
    "1 card, 2 sides: 1 on short color panels, 0 on full ones, 1 on none",
    "Ribbon used: 471.3 mm, which is 385.6 mm less than all full",
  ]
  expect counts(usages[..1], true)
    == "1 card, 1 side: 1 on short color panels, 0 on full ones, 0 on none"
}
