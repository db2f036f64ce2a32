// Reads a layout, which has one statement on each line. README.md describes them.
import ./geometry { Area, Length, Offset, Side, Turn, max_length }
import ./lettering { Align }
import ./problem { Problem }
import ./template { Template }

pub type Content =
  | box(color: Template, radius: Offset)
  | text(color: Template, align: Align, words: Template)
  | code(value: Template)
  | picture(file: Template, is_black: Bool)

pub data Element { line: Int, side: Side, area: Area, content: Content }

// A hole goes through the card. Its area is as it's seen from `side`.
pub data KeepClear { line: Int, side: Side, area: Area, is_hole: Bool }

// A column that no rider may leave blank.
pub data Required { line: Int, name: Text, column: Int }

// The default size is a bank card's, at 300 dots to the inch.
pub type Layout {
  pub readonly width: Length = 1012,
  pub readonly height: Length = 638,
  pub readonly turn: Turn? = none,  // It's none if the layout has no back.
  pub readonly keep_clear: List<KeepClear> = [],
  pub readonly required: List<Required> = [],
  pub readonly elements: List<Element> = [],
}
  claim every clear in @keep_clear { clear.area.fits_on(@width, @height) }

pub fn Layout.has_back(self) -> Bool { @turn is not none }

// All that decides how one side of the card is drawn, warned about and refused. The margin is the
// operator's choice, and the rest is the layout's.
pub data Face {
  width: Length,
  height: Length,
  margin: Offset,
  keep_clear: List<KeepClear>,
  elements: List<Element>,
}

pub fn Face.clear_areas(self) -> List<Area> { @keep_clear.map(clear => clear.area) }

fn Layout.seen_from(self, side: Side, clear: KeepClear) -> KeepClear? {
  if clear.side == side { return clear }
  if not clear.is_hole { return none }
  KeepClear { ..clear, side, area: clear.area.turned(try @turn, @width, @height) }
}

// Whether a dot of a side lies in an area that's written on that side, or over a hole.
pub spec fn Layout.keeps_clear(self, side: Side, x: Int, y: Int) -> Bool {
  0 <= x < @width and 0 <= y < @height and any clear in @keep_clear {
    if clear.side == side {
      clear.area.has(x, y)
    } else {
      clear.is_hole and match @turn {
        some(:page) => clear.area.has(@width - 1 - x, y)
        some(:tumble) => clear.area.has(x, @height - 1 - y)
        none => false
      }
    }
  }
}

pub fn Layout.face(self, side: Side, margin: Offset) -> Face {
  claim result.width == @width and result.height == @height and result.margin == margin

  // A side has all of its own elements, in order. Holes are all that comes through from the other.
  claim result.elements == @elements.filter(element => element.side == side)
  claim every x: Int, y: Int {
    (any clear in result.keep_clear { clear.area.has(x, y) }) == @keeps_clear(side, x, y)
  }

  Face {
    width: @width,
    height: @height,
    margin,
    keep_clear: @keep_clear.filter_map(clear => @seen_from(side, clear)),
    elements: @elements.filter(element => element.side == side),
  }
}

table Statement | name_in_layout: Str | operands: Str {
  card          | "card"              | "WIDTH HEIGHT"
  back          | "back"              | "[tumble]"
  keep_clear    | "keep-clear"        | "X Y WIDTH HEIGHT"
  hole          | "hole"              | "X Y WIDTH HEIGHT"
  required      | "require"           | "COLUMN"
  box           | "box"               | "X Y WIDTH HEIGHT COLOR [RADIUS]"
  text          | "text"              | "X Y WIDTH HEIGHT COLOR left|center|right WORDS"
  code          | "code"              | "X Y WIDTH HEIGHT VALUE"
  picture       | "picture"           | "X Y WIDTH HEIGHT FILE"
  black_picture | "black-picture"     | "X Y WIDTH HEIGHT FILE"
}

// `columns` are the names that the layout's fields may use.
pub fn parse(text: Str, columns: [Text]) -> Layout {
  spec written = text.trim_prefix("\u{feff}").lines()

  // The back line says how the card is turned, and the elements after it are the back's.
  claim if succeeds {
    result.turn == turn_in(written) and every element in result.elements {
      1 <= element.line <= written.size and element.side == side_after(written[..element.line - 1])
    }
  }

  // No keep-clear or hole line is dropped, misread or put on the wrong side, and no other line
  // makes a keep-clear area.
  claim if succeeds { result.clearings() == clearings_in(written) }

  // The same goes for the require lines, and each is tied to the column with just that name.
  claim if succeeds {
    result.required_names() == written.filter_map(line => name_required_by(line.trim()))
      and every each in result.required { columns.get(each.column) == each.name }
  }

  var layout = Layout {}, is_first = true
  lines = text.trim_prefix("\u{feff}").lines()
  for index, line in lines {
    invariant not is_first or layout.keep_clear.is_empty()
    invariant layout.turn == turn_in(lines[..index])
    invariant every element in layout.elements {
      1 <= element.line <= index and element.side == side_after(lines[..element.line - 1])
    }

    invariant layout.clearings() == clearings_in(lines[..index])
    invariant layout.required_names()
      == lines[..index].filter_map(each => name_required_by(each.trim()))
    invariant every each in layout.required { columns.get(each.column) == each.name }

    trimmed = line.trim()

    // It looks like the end of a line, but a comment would run on past it.
    if trimmed.has('\r') {
      fail Problem { message: "a CR isn't followed by an LF" }.on_line(index + 1)
    }

    if trimmed.is_empty() or trimmed.starts_with("#") { continue }
    layout.add(trimmed, index + 1, is_first, columns) catch problem {
      fail problem.on_line(index + 1)
    }

    is_first = false
  }

  layout
}

spec fn turn_given_by(line: [u8]) -> Turn? {
  words = line.word_list()
  if words.first() != "back".bytes { return none }
  if words.get(1) == "tumble".bytes { :tumble } else { :page }
}

spec fn turn_in(lines: [Str]) -> Turn? {
  last = try lines.last()
  turn_in(lines[..lines.size - 1]) else turn_given_by(last.trim())
}

spec fn side_after(lines: [Str]) -> Side {
  if turn_in(lines) is none { :front } else { :back }
}

// The line, the side and the area of each keep-clear area, and whether it's a hole.
spec fn Layout.clearings(self) -> [(Int, Side, Area, Bool)] {
  @keep_clear.map(clear => (clear.line, clear.side, clear.area, clear.is_hole))
}

spec fn clearings_in(lines: [Str]) -> [(Int, Side, Area, Bool)] {
  last = lines.last() else return []
  earlier = lines[..lines.size - 1]
  area = area_kept_clear_by(last.trim()) else return clearings_in(earlier)
  clearings_in(earlier) + [(lines.size, side_after(earlier), area, is_hole_line(last.trim()))]
}

spec fn is_hole_line(line: [u8]) -> Bool { line.word_list().first() == "hole".bytes }

spec fn area_kept_clear_by(line: [u8]) -> Area? {
  words = line.word_list()
  if words.first() == "keep-clear".bytes or is_hole_line(line) { area_in(words[1..]) } else { none }
}

spec fn area_in(words: [List<u8>]) -> Area? {
  if words.size < 4 { return none }
  left = try Offset.of(value_of_digits(words[0], 10))
  top = try Offset.of(value_of_digits(words[1], 10))
  width = try Length.of(value_of_digits(words[2], 10))
  height = try Length.of(value_of_digits(words[3], 10))
  Area { left, top, width, height }
}

spec fn name_required_by(line: [u8]) -> [u8]? {
  if line.word_list().first() != "require".bytes { return none }
  (try line.strip_prefix("require")).trim_start()
}

spec fn Layout.required_names(self) -> [[u8]] { @required.map(each => each.name.bytes) }

spec fn starts_at_a_word(text: [u8]) -> Bool { text.size == 0 or not text[0].is_space() }

fn Layout.add(edit self, text: Str, line: Int, is_first: Bool, columns: [Text]) {
  proved require text.size > 0 and starts_at_a_word(text)
  proved require not is_first or @keep_clear.is_empty()
  spec side_before = if (old @turn) is none { Side.front } else { Side.back }
  claim if succeeds { @turn == (old @turn else turn_given_by(text)) }
  claim if succeeds {
    @elements == old @elements
      or (@elements.last() is some(added)
        and @elements == old @elements + [added]
        and added.line == line
        and added.side == side_before)
  }

  claim if succeeds {
    if area_kept_clear_by(text) is some(area) {
      @keep_clear
        == old @keep_clear
          + [KeepClear { line, side: side_before, area, is_hole: is_hole_line(text) }]
    } else {
      @keep_clear == old @keep_clear
    }
  }

  claim if succeeds {
    if name_required_by(text) is some(heading) {
      @required.last() is some(added)
        and @required == old @required + [added]
        and added.name.bytes == heading
        and columns.get(added.column) == added.name
    } else {
      @required == old @required
    }
  }

  name = text.words().first() else panic("blank lines are skipped")
  statement = Statement.all.first_where(each => each.name_in_layout == name)
    else fail Problem { message: "there's no statement named '{name}'" }
  var operands = Operands { statement, rest: text[name.size..].trim_start() }
  side: Side = if @has_back() { :back } else { :front }
  match statement {
    :card => {
      if not is_first {
        fail Problem { message: "card has to be the first statement" }
      }

      @width = operands.number(1)
      @height = operands.number(1)
    }
    :back => {
      if @has_back() { fail Problem { message: "the card already has a back" } }
      @turn = operands.turn()
    }
    :keep_clear | :hole => {
      area = operands.area(@width, @height)
      @keep_clear.push(KeepClear { line, side, area, is_hole: statement is :hole })
    }
    :required => {
      heading = operands.remainder()
      @required.push(Required {
        line,
        name: heading,
        column: template.find_column(heading, columns),
      })
    }
    else => {
      area = operands.area(@width, @height)
      @elements.push(Element { line, side, area, content: operands.content(columns) })
    }
  }

  if not operands.rest.is_empty() { fail operands.usage() }
}

// The part of a line that's still to be read.
type Operands { statement: Statement, rest: Str }

fn Operands.usage(self) -> Problem {
  Problem { message: "expected {@statement.name_in_layout} {@statement.operands}" }
}

fn Operands.word(edit self) -> Text {
  claim if succeeds and starts_at_a_word(old @rest) {
    (old @rest).word_list() == [result.bytes] + @rest.word_list() and starts_at_a_word(@rest)
  }

  word: Text = @rest.words().first() else fail @usage()
  @rest = @rest[word.size..].trim_start()
  word
}

fn Operands.turn(edit self) -> Turn {
  if @rest.is_empty() { return :page }
  if @word() != "tumble" { fail @usage() }
  :tumble
}

fn Operands.color(edit self, columns: [Text]) -> Template {
  word: Text = template.first_word(@rest)
  if word.is_empty() { fail @usage() }
  @rest = @rest[word.size..].trim_start()
  template.parse(word, columns)
}

// Takes the rest of the line, which may have spaces in it.
fn Operands.remainder(edit self) -> Text {
  claim if succeeds { result == old @rest }

  if @rest.is_empty() { fail @usage() }
  remainder: Text = @rest
  @rest = ""
  remainder
}

fn Operands.number(edit self, least: Int) -> Offset {
  claim if succeeds and starts_at_a_word(old @rest) {
    words = (old @rest).word_list()
    words.size > 0
      and result == value_of_digits(words[0], 10)
      and @rest.word_list() == words[1..]
      and starts_at_a_word(@rest)
  }

  word = @word()
  if word.parse_digits(10) is some(number) and least <= number <= max_length { return number }
  fail Problem { message: "expected a number from {least} to {max_length}, but found '{word}'" }
}

fn Operands.area(edit self, card_width: Int, card_height: Int) -> Area {
  claim if succeeds and starts_at_a_word(old @rest) { area_in((old @rest).word_list()) == result }

  area = Area { left: @number(0), top: @number(0), width: @number(1), height: @number(1) }
  if not area.fits_on(card_width, card_height) {
    fail Problem { message: "this runs off the card, which is {card_width} by {card_height} dots" }
  }

  area
}

fn Operands.content(edit self, columns: [Text]) -> Content {
  match @statement {
    :card | :back | :keep_clear | :hole | :required => panic("these statements draw nothing")
    :box => {
      color = @color(columns)
      :box(color, if @rest.is_empty() { 0 } else { @number(0) })
    }
    :text => {
      color = @color(columns)
      align = Align.from_name(@word()) else fail @usage()
      :text(color, align, template.parse(@remainder(), columns))
    }
    :code => {
      value = @remainder()
      if template.has_comment(value) {
        fail Problem { message: "a comment needs a line of its own, or it would go into the code" }
      }

      :code(template.parse(value, columns))
    }
    :picture => :picture(template.parse(@remainder(), columns), false)
    :black_picture => :picture(template.parse(@remainder(), columns), true)
  }
}

// Whether it's the same on every rider's card.
pub fn Content.is_fixed(self) -> Bool {
  match self {
    :box(color, _) => color.is_fixed()
    :text(color, _, words) => color.is_fixed() and words.is_fixed()
    :code(value) => value.is_fixed()
    :picture(file, _) => file.is_fixed()
  }
}

// Whether something other than more lettering over lettering lies over a dot of an element.
spec fn Face.may_hide(self, at: Int, x: Int, y: Int) -> Bool {
  @elements.get(at) is some(element)
    and element.area.has(x, y)
    and ((any clear in @keep_clear { clear.area.has(x, y) }) or any later in @elements[at + 1..] {
      later.area.has(x, y)
        and not (element.content is :text(_, _, _) and later.content is :text(_, _, _))
    })
}

pub fn Layout.warnings(self) -> List<Text> {
  // Neither side's warnings are left out.
  claim every side: Side { result.size >= @face(side, margin: 0).warnings().size }

  // Running into the margin gets no warning, so any margin would give the same ones.
  @face(:front, margin: 0).warnings() + @face(:back, margin: 0).warnings()
}

// Finds lettering and codes that may come out unreadable. It goes by their boxes, so it refuses
// nobody: hiding.stet judges each card by its dots.
fn Face.warnings(self) -> List<Text> {
  // No part of a name or a code is hidden without a warning.
  claim every at, element in @elements {
    every x: Int, y: Int {
      if element.content is :text(_, _, _) | :code(_) and @may_hide(at, x, y) { result.size > 0 }
    }
  }

  var warnings = List<Text>()
  for at, element in @elements {
    if element.content is not :text(_, _, _) | :code(_) { continue }
    if @keep_clear.any(clear => clear.area.overlaps(element.area)) {
      warnings.push("layout line {element.line} runs into a keep-clear area, which stays empty")
    }

    // The boxes of two lines often share their margins, so lettering may overlap lettering.
    is_code = element.content is :code(_)
    covering = @elements[at + 1..].first_where(later => {
      later.area.overlaps(element.area) and (is_code or later.content is not :text(_, _, _))
    })

    if covering is some(later) {
      hidden = if is_code { "code" } else { "lettering" }
      warnings.push("layout line {later.line} is drawn over the {hidden} on line {element.line}")
    }
  }

  warnings
}
