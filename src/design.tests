import ./barcode
import ./geometry { Area }
import ./lettering
import ./passes { Plane }
import ./png/encode
import ./ribbon
import ./row { full }
import ./shapes

// The one picture is a black pixel and then a white one.
fn load(name: Str) -> List<u8> {
  if name != "logo.png" { return copy "text".bytes }
  encode.encode(2, 1, :rgb, (_, edit pixels) => pixels.copy_from([0, 0, 0, 255, 255, 255]))
}

// The riders have one column, named `cell`.
fn front_of(layout_text: Str, cell: Str = "", margin: Offset = 0) -> Passes {
  Design.new(layout.parse(layout_text, ["cell"]), none, margin, load).card_for([cell], load).front
}

fn refusal(layout_text: Str, cell: Str = "", margin: Offset = 0) -> Text {
  _ = front_of(layout_text, cell, margin) catch problem { return problem.message }
  "it was accepted"
}

test "the ribbon depends on the rider" {
  text = "card 9 1\nbox 0 0 2 1 #ff0000\nbox 7 0 2 1 \{cell}"
  expect front_of(text, "#00ff00").panels.kind is :full
  expect front_of(text, "black").panels.kind is :short
  expect front_of(text, "white").panels.length == 5
  expect refusal(text, "teal")
    == "layout line 3: expected black, white or #rrggbb, but found 'teal'"
}

test "later elements cover earlier ones, but never a keep-clear area" {
  passes = front_of("card 4 1\nkeep-clear 3 0 1 1\nbox 0 0 4 1 \{cell}\nbox 1 0 1 1 white", "black")
  expect passes.line(:black, 0) == [255, 0, 255, 0]
}

test "a short panel can't be longer than the card" {
  expect Design.new(layout.parse("card 4 1", []), 5, 0, load) fails Problem { .. }
}

fn ink_count(passes: Passes, plane: Plane) -> Int {
  var count = 0
  for y in 0..passes.height() { count += passes.line(plane, y).count(ink => ink > 0) }
  count
}

test "black lettering goes only on the black plane, and other lettering never does" {
  text = "card 40 20\ntext 0 0 40 20 \{cell} left Zoë"
  black = front_of(text, each("black", "#000000"))
  expect ink_count(black, :black) > 50
  expect ink_count(black, :yellow) + ink_count(black, :magenta) + ink_count(black, :cyan) == 0

  gray = front_of(text, "#010101")
  expect ink_count(gray, :black) == 0 and ink_count(gray, :cyan) > 50
}

test "color is measured by its dots, and not by its box" {
  text = "card 80 20\ntext 0 0 80 20 #ff0000 right \{cell}"
  expect front_of(text, "Al").panels == ribbon.Panels { kind: :short, start: 40, length: 40 }
  expect front_of(text, "Alexandra").panels.kind is :full
}

test "a code is black on bare card, whatever is behind it" {
  passes = front_of("card 132 1\nbox 0 0 132 1 \{cell}\ncode 0 0 132 1 A", each("black", "#123456"))
  expect passes.line(:black, 0) == barcode.cover("A", 132, 1)
  expect ink_count(passes, :yellow) + ink_count(passes, :magenta) + ink_count(passes, :cyan) == 0
  expect passes.panels.kind is :short
}

test "a picture goes on the color planes, unless it's asked for in black" {
  in_color = front_of("card 2 1\npicture 0 0 2 1 \{cell}.png", "logo")
  expect in_color.line(:cyan, 0) == [255] and in_color.line(:black, 0) == [0, 0]

  in_black = front_of("card 2 1\nblack-picture 0 0 2 1 logo.png")
  expect in_black.line(:cyan, 0) == [0] and in_black.line(:black, 0) == [255, 0]

  expect refusal("picture 0 0 2 1 my notes")
    == "layout line 1: the picture 'my notes' isn't a PNG file"
}

fn black_plane(passes: Passes) -> List<Bool> {
  List.filled_by(passes.height(), y => passes.line(:black, y).map(ink => ink == 255)).join([])
}

test "lettering is aligned, and a box is rounded, as the layout says" (align: lettering.Align) {
  expect black_plane(front_of("card 40 20\ntext 0 0 40 20 black {align.name} L"))
    == lettering.cover("L", 40, 20, align).map(amount => amount >= 128)
  expect black_plane(front_of("card 40 20\nbox 0 0 40 20 black 7"))
    == shapes.rounded_box(40, 20, 7).map(amount => amount >= 128)
}

test "a picture is asked for by just the name that the rider has" {
  expect refusal(`picture 0 0 2 1 {cell}`, " Logo.PNG")
    == "layout line 1: the picture ' Logo.PNG' isn't a PNG file"
}

test "an element with no fields is refused before any rider's card is made" {
  line =
    each("box 0 0 9 9 teal", "text 0 0 9 9 black left A", "code 0 0 9 9 A", "picture 0 0 9 9 a")
  expect Design.new(layout.parse(line, []), none, 0, load) fails Problem { .. }
}

test "a picture in black shows on a black box, and color that it hides costs no ribbon" {
  on_black = front_of("card 2 1\nbox 0 0 2 1 black\nblack-picture 0 0 2 1 logo.png")
  expect on_black.line(:black, 0) == [255, 0]

  on_red = front_of("card 4 1\nbox 0 0 4 1 #ff0000\nblack-picture 0 0 2 1 logo.png")
  expect on_red.panels == ribbon.Panels { kind: :short, start: 2, length: 2 }
}

// A PNG file of one pixel.
fn swatch(color: [u8; 3], opacity: u8) -> List<u8> {
  var file = encode.encode(1, 1, :indexed(copy color[..]), (_, edit pixels) => pixels.fill(0))
  ending = file.split_off(file.size - 12)
  encode.add_chunk(edit file, "tRNS", [opacity])
  file + ending
}

// Every dot of a card that's as small as a code allows, and whose pictures are all `file`.
fn dots_of(elements: Str, file: [u8]) -> List<row.Dot> {
  parsed = layout.parse("card 132 2\n{elements}", [])
  passes = Design.new(parsed, none, 0, _ => copy file).card_for([], _ => copy file).front
  List.filled_by(132 * 2, at => passes.printed(at % 132, at / 132))
}

fn backdrop() -> Text { "box 0 0 132 2 {each("black", "#204080")}\n" }

test "nothing shows through a box, a code or an opaque picture" (color: [u8; 3]) {
  element = each(
    "box 0 0 132 2 #{color.map(level => Int(level).hex(2)).join("")}",
    "code 0 0 132 2 A",
    "picture 0 0 132 2 a",
    "black-picture 0 0 132 2 a",
  )

  file = swatch(color, 255)
  expect dots_of(backdrop() + element, file) == dots_of(element, file)
}

test "a clear picture leaves what's behind it alone" (color: [u8; 3]) {
  (behind, file) = (backdrop(), swatch(color, 0))
  element = "{each("picture", "black-picture")} 0 0 132 2 a"
  expect dots_of(behind + element, file) == dots_of(behind, file)
}

test "the soft edge of a logo in black leaves no pale rim" (opacity: u8) {
  (behind, file) = (backdrop(), swatch([0, 0, 0], opacity))
  dots = dots_of(behind + "black-picture 0 0 132 2 a", file)
  expect dots == dots_of(if opacity >= 128 { "box 0 0 132 2 black" } else { behind }, file)
}

// The rest is a plain model of which cards hide a code or a detail. Its card is 180 dots by 56, its
// rider's cell is "Al", and each picture is white, with the opacity that's its name.
table Kind    | statement: Str  | width: Length | operands: Str {
  keep_clear  | "keep-clear"    | 9             | ""
  white_box   | "box"           | 9             | "white"
  disk        | "box"           | 20            | "#ff0000 10"
  name        | "text"          | 40            | `black left {cell}`
  gray_name   | "text"          | 40            | `#888888 right {cell}`
  longer_name | "text"          | 40            | `white left {cell}.`
  fixed_words | "text"          | 40            | "black left Al"
  fixed_code  | "code"          | 132           | "A"
  faint       | "picture"       | 20            | "127"
  half_opaque | "picture"       | 20            | "128"
  faint_logo  | "black-picture" | 20            | "127"
  logo        | "black-picture" | 20            | "128"
}

type Left = Int where 0 <= it <= 8
type Top = Int where 0 <= it <= 2
data Placed { kind: Kind, left: Left, top: Top }
type Sketch = List<Placed> where it.size <= 5

fn Placed.area(self) -> Area {
  Area { left: 6 * @left, top: 18 * @top, width: @kind.width, height: 20 }
}

fn Placed.statement(self) -> Text {
  area = @area()
  "{@kind.statement} {area.left} {area.top} {area.width} {area.height} {@kind.operands}\n"
}

fn Placed.dots(self) -> Set<(Int, Int)> {
  area = @area()
  amounts: List<u8> = match @kind {
    :keep_clear | :white_box | :fixed_code | :half_opaque | :logo =>
      List.filled(area.width * 20, u8(255))
    :faint | :faint_logo => []
    :disk => shapes.rounded_box(20, 20, 10)
    :name | :fixed_words => lettering.cover("Al", 40, 20, :left)
    :gray_name => lettering.cover("Al", 40, 20, :right)
    :longer_name => lettering.cover("Al.", 40, 20, :left)
  }

  half_covered(area, amounts)
}

// The dots that would be missed in the margin, where a code's white comes out the same.
fn Placed.inked_dots(self) -> Set<(Int, Int)> {
  if @kind is :fixed_code { half_covered(@area(), barcode.cover("A", 132, 20)) } else { @dots() }
}

fn is_inside(margin: Int, x: Int, y: Int) -> Bool {
  margin <= x < 180 - margin and margin <= y < 56 - margin
}

fn half_covered(area: Area, amounts: [u8]) -> Set<(Int, Int)> {
  var dots = Set<(Int, Int)>()
  for at, amount in amounts {
    if amount >= 128 {
      dots.add((area.left + at % area.width, area.top + at / area.width))
    }
  }

  dots
}

// Returns each message that would be a true reason to refuse the card.
fn model_refusals(sketch: [Placed], first_line: Int = 2, margin: Offset = 0) -> List<Text> {
  var messages = List<Text>()
  for at, hidden in sketch {
    if hidden.kind is not :name | :gray_name | :longer_name | :fixed_code { continue }
    if hidden.inked_dots().any(((x, y)) => not is_inside(margin, x, y)) {
      messages.push("the margin hides part of layout line {first_line + at}")
    }

    for other, hider in sketch {
      is_on_top = other > at or hider.kind is :keep_clear
      is_shadow = (hidden.kind is :name | :gray_name and hider.kind is :name | :gray_name)
        or (hidden.kind is :longer_name and hider.kind is :longer_name)
      if is_on_top and not is_shadow and hidden.dots().has_any(hider.dots()) {
        messages.push(
          "layout line {first_line + other} hides part of layout line {first_line + at}"
        )
      }
    }
  }

  if not messages.is_empty() { return messages }
  at = first_unseen(sketch, margin) else return []
  ["layout line {first_line + at} can't be seen"]
}

// Fixed lettering may be invisible, so writing the cell out shows what the side would have been.
fn first_unseen(sketch: [Placed], margin: Offset) -> Int? {
  parsed = layout.parse("card 180 56\n{statements(sketch).replace(`{cell}`, "Al")}", [])
  passes = Design.new(parsed, none, margin, load_white).card_for([], load_white).front
  sketch.find_where(placed => {
    placed.kind is :name | :gray_name | :longer_name
      and placed.dots().all(((x, y)) => is_like_its_neighbors(passes, x, y))
  })
}

fn is_like_its_neighbors(passes: Passes, x: Int, y: Int) -> Bool {
  for near_y in max(y - 1, 0)..min(y + 2, passes.height()) {
    for near_x in max(x - 1, 0)..min(x + 2, passes.width()) {
      near = row.Dot { ..passes.printed(near_x, near_y), coat: full }
      if (near_x == x or near_y == y) and near != passes.printed(x, y) { return false }
    }
  }

  true
}

fn load_white(opacity: Str) -> List<u8> {
  swatch([255, 255, 255], u8(opacity.to_int() else panic("the name is a number")))
}

fn statements(sketch: [Placed]) -> Text { sketch.map(placed => placed.statement()).join("") }

fn check_against_model(sketch: [Placed]) {
  check_refusal(statements(sketch), model_refusals(sketch))
}

fn check_refusal(text: Str, reasons: [Text], margin: Offset = 0) {
  plan = Design.new(layout.parse("card 180 56\n{text}", ["cell"]), none, margin, load_white)
  _ = plan.card_for(["Al"], load_white) catch problem {
    expect reasons.has(problem.message)
    return
  }

  expect reasons.is_empty()
}

test "a card is refused just when a code or a detail is hidden, and with a true reason" (
  sketch: Sketch,
) {
  check_against_model(sketch)
}

test "each side is judged by itself, and either can refuse the card" (front: Sketch, back: Sketch) {
  reasons = model_refusals(front) + model_refusals(back, front.size + 3)
  check_refusal("{statements(front)}back\n{statements(back)}", reasons)
}

test "any kind of statement, over any other, is judged as the model says" {
  below = Placed { kind: each(Kind.all), left: 3, top: 0 }
  for kind in Kind.all {
    for left in [0, 3, 7] { check_against_model([below, Placed { kind, left, top: 0 }]) }
  }
}

test "lettering in any color is protected on just the dots that it would print in black" {
  (color, hider) = (each("black", "white"), each(("box", "white"), ("keep-clear", "")))
  otherwise = if color == "white" { "layout line 2 can't be seen" } else { "it was accepted" }
  for at, is_black in black_plane(front_of("card 14 20\ntext 0 0 14 20 black left \{cell}", "é")) {
    text = "card 14 20\ntext 0 0 14 20 {color} left \{cell}\n"
      + "{hider.0} {at % 14} {at / 14} 1 1 {hider.1}"
    expect refusal(text, "é")
      == if is_black { "layout line 3 hides part of layout line 2" } else { otherwise }
  }
}

test "a code is protected to the corners of its box, and no further" {
  (x, y) = (each(0, 1, 132, 133), each(0..4))
  text = "card 134 4\ncode 1 1 132 2 \{cell}\nbox {x} {y} 1 1 white"
  expect (refusal(text, "A") != "it was accepted") == (1 <= x <= 132 and 1 <= y <= 2)
}

test "only a field in its words protects lettering, and only the same words make a shadow" {
  tinted = "text 0 0 60 20 \{cell} left \{\{cell}\nbox 0 0 60 20 white"
  expect refusal(tinted, "black") == "it was accepted"

  // The two lines read the same on this card, but aren't written the same.
  twins = layout.parse("text 0 0 60 20 black left \{a}\ntext 0 0 60 20 black left \{b}", ["a", "b"])
  expect Design.new(twins, none, 0, load).card_for(["Al", "Al"], load) fails Problem { .. }
}

test "a margin has to leave some of the card, both ways" {
  (roomy, tight) = each(("card 7 9", "6 9"), ("card 9 7", "9 6"))
  expect refusal(roomy, margin: 3) == "it was accepted"
  expect refusal("card {tight}", margin: 3)
    == "a margin of 3 leaves nothing of the card, which is {tight.replace(" ", " by ")} dots"
}

type Margin = Int where 0 <= it <= 27

test "the margin refuses just the cards that would lose part of a code or a detail" (
  front: Sketch,
  back: Sketch,
  margin: Margin,
) {
  reasons = model_refusals(front, 2, margin) + model_refusals(back, front.size + 3, margin)
  check_refusal("{statements(front)}back\n{statements(back)}", reasons, margin)
}

test "any kind of statement is refused as the model says, or else is only trimmed" {
  placed = Placed { kind: each(Kind.all), left: each(0, 8), top: each(0..=2) }
  parsed = layout.parse("card 180 56\n{placed.statement()}", ["cell"])
  for margin in [1, 5, 18, 19] {
    reasons = model_refusals([placed], 2, margin)
    check_refusal(placed.statement(), reasons, margin)
    if not reasons.is_empty() { continue }
    whole = Design.new(parsed, none, 0, load_white).card_for(["Al"], load_white).front
    trimmed = Design.new(parsed, none, margin, load_white).card_for(["Al"], load_white).front
    for y in 0..56 {
      for x in 0..180 {
        dot = whole.printed(x, y)
        expect trimmed.printed(x, y)
          == if is_inside(margin, x, y) { dot } else { row.Dot { ..row.bare, coat: dot.coat } }
      }
    }
  }
}

// The code's box is 132 dots wide, and its quiet zones take 20 of them at each end.
test "a code's quiet zone may lie in the margin, but no dot of a bar" {
  (left, top) = (each(0..=2), each(20..=22))
  expect refusal("card 134 44\ncode {left} {top} 132 2 \{cell}", "A", 21)
    == if (left, top) == (1, 21) {
      "it was accepted"
    } else {
      "the margin hides part of layout line 2"
    }
}

test "one dot of other ink shows lettering, just if it's above, below or beside one of its dots" {
  (ink, speck) = each(("white", "black"), ("black", "white"), ("#204080", "black"))
  dots = half_covered(
    Area { left: 1, top: 1, width: 14, height: 20 },
    lettering.cover("é", 14, 20, :left),
  )

  for at in 0..16 * 22 {
    (x, y) = (at % 16, at / 16)
    text =
      "card 16 22\nbox 0 0 16 22 {ink}\nbox {x} {y} 1 1 {speck}\ntext 1 1 14 20 {ink} left \{cell}"
    is_beside = [(x, y - 1), (x, y + 1), (x - 1, y), (x + 1, y)].any(near => dots.has(near))
    expect refusal(text, "é")
      == if is_beside and not dots.has((x, y)) {
        "it was accepted"
      } else {
        "layout line 4 can't be seen"
      }
  }
}

// The letter's dots reach the card's first column, and no other edge.
test "lettering shows against the margin or a keep-clear area, but not the card's edge" {
  dots = half_covered(
    Area { left: 0, top: 0, width: 14, height: 20 },
    lettering.cover("W", 14, 20, :left),
  )
  expect dots.any(((x, _)) => x == 0)
  expect refusal("card 14 20\nbox 0 0 14 20 black\ntext 0 0 14 20 black left \{cell}", "W")
    == "layout line 3 can't be seen"

  inset = "card 16 22\nbox 0 0 16 22 black\ntext 1 1 14 20 black left \{cell}"
  expect refusal(inset, "W") == "layout line 3 can't be seen"
  expect refusal(inset, "W", margin: 1) == "it was accepted"
  expect refusal(inset + "\nkeep-clear 0 0 1 22", "W") == "it was accepted"
}

test "a side's other reasons come before a detail that can't be seen, but the back's come after" {
  unseen = "text 0 0 60 20 white left \{cell}\n"
  (other, reason) = each(
    ("box 0 30 9 9 \{cell}", "expected black, white or #rrggbb"),
    ("code 0 30 200 9 A\nbox 0 30 9 9 white", "hides part of"),
  )

  expect refusal(unseen + other, "Al").contains(reason)
  expect refusal("{unseen}back\n{other}", "Al") == "layout line 1 can't be seen"
}
