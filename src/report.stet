// Says how much ribbon a batch takes.
import ./ribbon { Panels }

const dots_per_inch = 300

// `card` counts the riders from 1, and `ribbon` is in dots.
pub data Usage { card: Int, panels: Panels, ribbon: Int }

// A card's folder has this name too.
pub fn card_name(card: Int) -> Text { card.zero_pad(4) }

pub proof fn cards_have_different_names(card: Int, other: Int) {
  require card != other
  claim card_name(card) != card_name(other)
}

// An inch is 300 dots, or 25.4 mm. This is to the nearest tenth.
spec fn in_millimeters(dots: Int) -> [u8] {
  tenths = (2 * 254 * dots + 300) / 600
  signed_decimal(tenths / 10) + ".".bytes + signed_decimal(tenths % 10)
}

fn millimeters(dots: Int) -> Text {
  claim result.bytes == in_millimeters(dots)

  tenths = (dots * 254 + dots_per_inch / 2) / dots_per_inch
  "{tenths / 10}.{tenths % 10}"
}

spec fn csv_row(usage: Usage) -> [u8] {
  zero_padded(usage.card, 4)
    + (if usage.panels.kind is :short { ",short,".bytes } else { ",full,".bytes })
    + signed_decimal(usage.panels.start)
    + ",".bytes
    + signed_decimal(usage.panels.length)
    + ",".bytes
    + signed_decimal(usage.ribbon)
    + ",".bytes
    + in_millimeters(usage.ribbon)
    + "\n".bytes
}

pub fn ribbon_csv(usages: [Usage]) -> Text {
  claim result.bytes
    == "card,panels,color_start,color_length,ribbon_dots,ribbon_mm\n".bytes
      + usages.flat_map(usage => csv_row(usage))

  var text = "card,panels,color_start,color_length,ribbon_dots,ribbon_mm\n"
  for usage in usages {
    panels = usage.panels
    text.add("{card_name(usage.card)},{panels.kind.name},{panels.start},{panels.length},")
    text.add("{usage.ribbon},{millimeters(usage.ribbon)}\n")
  }

  text
}

pub fn summary(usages: [Usage], card_length: Int) -> Text {
  spec total = usages.sum(usage => usage.ribbon)
  claim result.bytes.ends_with(
    "\nRibbon used: ".bytes
      + in_millimeters(total)
      + " mm, which is ".bytes
      + in_millimeters(5 * card_length * usages.size - total)
      + " mm less than all full\n".bytes
  )

  short = usages.count(usage => usage.panels.kind is :short)
  used = usages.sum(usage => usage.ribbon)
  saved = 5 * card_length * usages.size - used
  cards = usages.size.with_noun("card", "cards")
  "{cards}: {short} on short color panels, {usages.size - short} on full ones\n"
    + "Ribbon used: {millimeters(used)} mm, which is {millimeters(saved)} mm less than all full\n"
}

expect millimeters(0) == "0.0" and millimeters(300) == "25.4" and millimeters(1012) == "85.7"
