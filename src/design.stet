// Turns a layout and a rider's record into that rider's card.
import ./canvas { Canvas, Mark }
import ./geometry { Length, Offset }
import ./hiding
import ./layers { Layer }
import ./layout { Face, Layout }
import ./passes { Passes, separate }
import ./problem { Problem }
import ./rules
import ./sides { Card }

// One side of the card, with a layer for each of its elements.
type Artwork { face: Face, layers: List<Layer> }
  claim @layers.size == @face.elements.size

  // The marks that are kept for the whole batch are right for any rider.
  claim every at, layer in @layers {
    @face.elements.get(at) is some(element) and layer.suits(element)
  }

pub type Design {
  pub readonly layout: Layout,
  pub readonly short_length: Length,
  pub readonly margin: Offset,
  front: Artwork,
  back: Artwork?,
}
  claim @front.face == @layout.face(:front, @margin)
  claim if @back is some(back) { back.face == @layout.face(:back, @margin) }
  claim (@back is not none) == @layout.has_back()

// A short panel is half as long as the card, unless `short_panel` gives its length. `riders` only
// says which pictures are worth keeping, and a card can be made for anyone.
pub fn Design.new(
  layout: Layout,
  short_panel: Length?,
  margin: Offset,
  load: concurrent fn(Str) -> List<u8> fails Problem,
  riders: [[Text]] = [],
) -> Design {
  claim if succeeds {
    result.layout == layout and result.short_length == (short_panel else (layout.width + 1) / 2)
  }

  claim if succeeds {
    result.margin == margin and 2 * margin < min(layout.width, layout.height)
  }

  short_length = short_panel else layout.width.ceil_div(2)
  if short_length > layout.width {
    fail Problem { message: "a short panel can't be longer than the card's {layout.width} dots" }
  }

  if 2 * margin >= min(layout.width, layout.height) {
    size = "{layout.width} by {layout.height} dots"
    fail Problem { message: "a margin of {margin} leaves nothing of the card, which is {size}" }
  }

  front = Artwork.new(layout.face(:front, margin), riders, load)
  back: Artwork? = if layout.has_back() {
    Artwork.new(layout.face(:back, margin), riders, load)
  } else {
    none
  }

  Design { layout, short_length, margin, front, back }
}

pub fn Design.card_for(self, rider: [Text], load: fn(Str) -> List<u8> fails Problem) -> Card {
  claim if succeeds { rules.is_card_for(result, @layout, @short_length, @margin) }
  claim if succeeds { rules.shows_the_rider(result, @layout, @margin, rider) }

  front = @front.passes_for(rider, @short_length, load)
  some(back_artwork) = @back else return Card.new(front, none)
  back = back_artwork.passes_for(rider, @short_length, load)

  // Either side may lose its color panels, which changes none of its dots.
  proof rules.the_same_dots_are_as_drawn(front, @front.face, rider)
  proof rules.the_same_dots_are_as_drawn(back, back_artwork.face, rider)
  Card.new(front, back)
}

fn Artwork.new(
  take face: Face,
  riders: [[Text]],
  load: concurrent fn(Str) -> List<u8> fails Problem,
) -> Artwork {
  layers: List<Layer> = face.elements.map(element => Layer.new(element, riders, load))
  Artwork { face, layers }
}

fn Artwork.passes_for(
  self,
  rider: [Text],
  short_length: Length,
  load: fn(Str) -> List<u8> fails Problem,
) -> Passes {
  claim if succeeds {
    rules.is_side_for(result, @face) and result.has_least_panels(short_length)
  }

  claim if succeeds { rules.prints_as_drawn(result, @face, rider) }

  var drawn = Canvas.new(@face.width, @face.height), protected = List<List<Mark>>()
  spec var done = List<List<Mark>>()
  for at, element in @face.elements {
    invariant done.size == at
    invariant hiding.are_protected_marks_of(protected, @face, done)
      and rules.hides_nothing_protected(@face, done)
    invariant every i in 0..at { rules.are_marks_for(done[i], @face.elements[i], rider) }
    invariant every y in 0..drawn.height() {
      every x in 0..drawn.width { drawn.dot(x, y) == rules.painted(done, x, y) }
    }

    marks = @layers[at].marks_for(element, rider, load)

    // If these marks pass the check, the side so far still hides no protected dot.
    proof hiding.one_more_layer(protected, @face, rider, done, marks.list())
    hiding.check_next(edit protected, @face, marks.list())
    draw_marks(edit drawn, marks.list())
    spec done = done + [marks.list()]
  }

  passes = separate(drawn, @face.clear_areas(), short_length, @face.margin)
  hiding.check_seen(protected, @face, passes)
  passes
}

fn draw_marks(edit drawn: Canvas, marks: [Mark]) {
  claim drawn.width == (old drawn).width and drawn.height() == (old drawn).height()
  claim every y in 0..drawn.height() {
    every x in 0..drawn.width {
      drawn.dot(x, y) == rules.under_marks((old drawn).dot(x, y), marks, x, y)
    }
  }

  for mark in marks { drawn.draw(mark) }
}
