// Says how much ribbon a batch takes.
import ./ribbon { Panels }

const dots_per_inch = 300

// `card` counts the riders from 1, and `ribbon` is in dots.
pub data Usage { card: Int, panels: Panels, ribbon: Int }

// A card's folder has this name too.
pub fn card_name(card: Int) -> Text { card.zero_pad(4) }

fn millimeters(dots: Int) -> Text {
  tenths = (dots * 254 + dots_per_inch / 2) / dots_per_inch
  "{tenths / 10}.{tenths % 10}"
}

pub fn ribbon_csv(usages: [Usage]) -> Text {
  var text = "card,panels,color_start,color_length,ribbon_dots,ribbon_mm\n"
  for usage in usages {
    panels = usage.panels
    text.add("{card_name(usage.card)},{panels.kind.name},{panels.start},{panels.length},")
    text.add("{usage.ribbon},{millimeters(usage.ribbon)}\n")
  }

  text
}

pub fn summary(usages: [Usage], card_length: Int) -> Text {
  short = usages.count(usage => usage.panels.kind is :short)
  used = usages.sum(usage => usage.ribbon)
  saved = 5 * card_length * usages.size - used
  cards = usages.size.with_noun("card", "cards")
  "{cards}: {short} on short color panels, {usages.size - short} on full ones\n"
    + "Ribbon used: {millimeters(used)} mm, which is {millimeters(saved)} mm less than all full\n"
}

expect millimeters(0) == "0.0" and millimeters(300) == "25.4" and millimeters(1012) == "85.7"
