// Puts the sides of a card together, and leaves out the panels that it doesn't need.
import ./passes { Passes }

// It has a back only if that's to be printed.
pub type Card { pub readonly front: Passes, pub readonly back: Passes? }
  // No ribbon goes on a blank back.
  claim if @back is some(back) { back.prints_ink() }

  // A second set of color panels is only taken if both sides have color.
  claim if @back is some(back) and @front.takes(:cyan) and back.takes(:cyan) {
    @front.prints_color() and back.prints_color()
  }

// Each side comes with color panels, which are blank short ones if it has no color.
pub fn Card.new(take front: Passes, take drawn_back: Passes?) -> Card {
  some(back) = take drawn_back else return Card { front, back: none }
  if not back.has_ink() { return Card { front, back: none } }
  if not back.has_color() { return Card { front, back: back.without_color_panels() } }
  if not front.has_color() { return Card { front: front.without_color_panels(), back } }
  Card { front, back }
}
