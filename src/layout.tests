fn mistake_in(text: Str) -> Text {
  _ = parse(text, ["name"]) catch problem { return problem.message }
  "it was accepted"
}

test "a layout has a size, keep-clear areas and elements" {
  layout = parse("# A pass\r\n\r\ncard 40 30\r\n keep-clear\t1 2  3 4\r\nbox 0 0 40 30 black 5", [])
  expect (layout.width, layout.height) == (40, 30)
  expect layout.keep_clear == [
    KeepClear {
      line: 4,
      side: :front,
      area: Area { left: 1, top: 2, width: 3, height: 4 },
      is_hole: false,
    },
  ]
  expect layout.elements is [Element { line: 5, content: :box(_, 5), .. }]
}

test "an empty layout is a blank bank card" {
  layout = parse("", [])
  expect (layout.width, layout.height) == (1012, 638) and layout.elements.is_empty()
}

test "a mistake is reported with its line" {
  expect mistake_in("\noval 1 1 1 1") == "layout line 2: there's no statement named 'oval'"
  expect mistake_in("card 10") == "layout line 1: expected card WIDTH HEIGHT"
  expect mistake_in("card 10 10 10") == "layout line 1: expected card WIDTH HEIGHT"
  expect mistake_in("card 0 10") == "layout line 1: expected a number from 1 to 4096, but found '0'"
  expect mistake_in("keep-clear -1 0 1 1")
    == "layout line 1: expected a number from 0 to 4096, but found '-1'"
  expect mistake_in("keep-clear 0 0 1 1\ncard 9 9")
    == "layout line 2: card has to be the first statement"
  expect mistake_in("card 9 8\nkeep-clear 0 1 9 8")
    == "layout line 2: this runs off the card, which is 9 by 8 dots"
  expect mistake_in(each("text 0 0 1 1 black left", "text 0 0 1 1 black middle Hello"))
    == "layout line 1: expected text X Y WIDTH HEIGHT COLOR left|center|right WORDS"
  expect mistake_in("box 0 0 1 1") == "layout line 1: expected box X Y WIDTH HEIGHT COLOR [RADIUS]"
  expect mistake_in(`box 0 0 1 1 {name 4`) == `layout line 1: a { isn't closed`
  expect mistake_in(`box 0 0 1 1 {tint}`) == "layout line 1: the riders have no column named 'tint'"
}

test "lettering or a code that may be spoiled gets a warning" {
  text = """
    keep-clear 10 10 10 10
    box 0 0 99 99 black
    text 0 0 10 99 white left beside it
    text 0 0 11 11 white left over it
    code 50 50 10 10 A
    box 60 50 5 5 black
    box 59 59 5 5 black
    """
  expect parse(text, []).warnings() == [
    "layout line 4 runs into a keep-clear area, which stays empty",
    "layout line 7 is drawn over the code on line 5",
  ]
}

type Word = short | long | field | brace | two_spaces

test "the rest of a line is kept whole" (words: List<Word>) {
  var written = "A", wanted = "A"
  for word in words {
    (spelling, meaning) = match word {
      :short => ("#", "#")
      :long => ("Llanfairpwllgwyngyll–Holyhead", "Llanfairpwllgwyngyll–Holyhead")
      :field => (`{name}`, "Zoë")
      :brace => (`{{`, `{`)
      :two_spaces => ("  .", "  .")
    }

    written.add(spelling)
    wanted.add(meaning)
  }

  start = each("text 1 2 3 4 black left", "code 1 2 3 4", "picture 1 2 3 4")
  [element] = parse("{start} {written} ", ["name2", "name"]).elements else panic("it has one line")
  expect element.area == Area { left: 1, top: 2, width: 3, height: 4 }
  expect element.content is :text(_, _, rest) | :code(rest) | :picture(rest, _)
    and rest.fill(["other", "Zoë"]) == wanted
}

test "a box over the end of a name gets a warning" {
  text = "text 0 0 500 60 black left \{name}\nbox 190 0 400 60 white"
  expect parse(text, ["name"]).warnings() == ["layout line 2 is drawn over the lettering on line 1"]
}

test "a comment that ends in a lone CR doesn't swallow the lines after it" {
  expect mistake_in("card 40 30\n# The chip\rkeep-clear 1 2 3 4\r")
    == "layout line 2: a CR isn't followed by an LF"
}

table Ending | text: Str {
  lf         | "\n"
  cr_lf      | "\r\n"
  cr         | "\r"
}

table Line | text: Str {
  blank    | ""
  comment  | "# The chip"
  area     | "keep-clear 1 2 3 4"
}

test "however its lines end, a layout keeps every area clear or stops the run" (
  lines: List<(Line, Ending)>,
) {
  text = lines.map(((line, ending)) => line.text + ending.text).join("")
  layout = parse(text, []) catch _ {
    expect lines.any(((_, ending)) => ending is :cr)
    return
  }

  expect layout.keep_clear.size == lines.count(((line, _)) => line is :area)
}

test "a color can come from a column whose name has a space" {
  layout = parse(`box 0 0 9 9 {Badge color} 4`, ["Badge color"])
  expect layout.elements is [Element { content: :box(color, 4), .. }]
    and color.fill(["black"]) == "black"
}

table Bit | text: Str {
  letter  | "é"
  space   | " "
  tab     | "\t"
  hash    | "#"
  digit   | "4"
}

test "a field can name any column, in any operand that takes one" (bits: List<Bit>) {
  name = bits.map(bit => bit.text).join("")
  field = `#{{{` + name + `}{` + name + `}`
  text = """
    box 0 0 9 9 {field}
    box 0 0 9 9 {field} 4
    text 0 0 9 9 {field} left {field}
    code 0 0 9 9 {field}
    picture 0 0 9 9 {field}
    """
  for element in parse(text, ["other", name]).elements {
    templates: List<Template> = match element.content {
      :box(only, _) | :code(only) | :picture(only, _) => [only]
      :text(color, _, words) => [color, words]
    }

    expect templates.all(operand => operand.fill(["no", "yes"]) == `#{yesyes`)
  }
}

// `outside` is what's left if each field is replaced with a letter.
table Part   | written: Str | outside: Str {
  letter     | "é"          | "é"
  space      | " "          | " "
  tab        | "\t"         | "\t"
  hash       | "#"          | "#"
  comment    | " # x"       | " # x"
  opening    | `{{`         | `{`
  closing    | `}`          | `}`
  field      | `{a #}`      | "f"
  open_ended | `{#b }`      | "f"
}

test "a code stops the run just if it has a space and a # outside its fields" (parts: List<Part>) {
  written = parts.map(each => each.written).join("").trim() + "Z"
  has_comment = parts.map(each => each.outside).join("").trim().contains(" #")
  start = each("code 0 0 9 9", "back\ncode 0 0 9 9", "text 0 0 9 9 black left", "picture 0 0 9 9")
  _ = parse("{start} {written}", ["a #", "#b "]) catch problem {
    expect has_comment and start.contains("code")
    expect problem.message.starts_with("layout line {start.lines().size}: a comment needs a line")
    return
  }

  expect not (has_comment and start.contains("code"))
}

test "a comment after a code is called one, whatever braces it has" {
  expect mistake_in(`code 0 0 9 9 {name} # ` + each(`was {number}`, `a { opens a field`))
    == "layout line 1: a comment needs a line of its own, or it would go into the code"
}

test "require takes the rest of its line as a column's name" {
  text = "require  Pass  holder \nbox 0 0 1 1 black\nrequire\tname"
  expect parse(text, ["name", "Pass holder", "Pass  holder"]).required == [
    Required { line: 1, name: "Pass  holder", column: 2 },
    Required { line: 3, name: "name", column: 0 },
  ]
}

test "require needs a column, without braces, and comes after card" {
  expect parse("\nrequire ", [""]) fails Problem {
    message: "layout line 2: expected require COLUMN",
  }

  expect mistake_in(`require {name}`) == `layout line 1: the riders have no column named '{name}'`
  expect mistake_in("require name\ncard 9 9") == "layout line 2: card has to be the first statement"
}

test "what comes after back is the back's, but a require is the whole card's" {
  (statement, turn) = each(("back"[..], Turn.page), (" back \t tumble "[..], Turn.tumble))
  both = "box 0 0 1 1 black\nkeep-clear 1 2 3 4\n"
  layout = parse("card 40 30\n{both}{statement}\n{both}require name", ["name"])
  expect layout.turn == turn and layout.required is [Required { line: 7, .. }]
  expect layout.face(:front, margin: 0) is Face {
    width: 40,
    height: 30,
    margin: 0,
    elements: [Element { line: 2, .. }],
    keep_clear: [KeepClear { line: 3, .. }],
  }

  expect layout.face(:back, margin: 0) is Face {
    width: 40,
    height: 30,
    margin: 0,
    elements: [Element { line: 5, .. }],
    keep_clear: [KeepClear { line: 6, .. }],
  }
}

test "there's one back, which takes no word but tumble" {
  expect mistake_in("{each("back", "back tumble")}\n\n{each("back", "back tumble")}")
    == "layout line 3: the card already has a back"
  expect mistake_in("back {each("page", "Tumble", "tumble tumble", "# the stripe")}")
    == "layout line 1: expected back [tumble]"
  expect mistake_in("back\ncard 9 9") == "layout line 2: card has to be the first statement"
}

test "each side gets its own warnings, and none about the other" {
  (code, hiders) = ("code 0 0 9 9 A\n", "box 0 0 9 9 white\nkeep-clear 0 0 9 9\n")
  expect parse("{code}back\n{hiders}", []).warnings().is_empty()
  expect parse("{hiders}back\n{code}", []).warnings().is_empty()
  expect parse("{code}{hiders}back\n{code}{hiders}", []).warnings() == [
    "layout line 1 runs into a keep-clear area, which stays empty",
    "layout line 2 is drawn over the code on line 1",
    "layout line 5 runs into a keep-clear area, which stays empty",
    "layout line 6 is drawn over the code on line 5",
  ]
}

fn clear_on(side: Side, text: Str) -> List<(Int, Offset, Offset)> {
  parse("card 40 30\n{text}", []).face(side, margin: 0).keep_clear.map(clear => {
    expect (clear.area.width, clear.area.height) == (3, 4)
    (clear.line, clear.area.left, clear.area.top)
  })
}

test "a hole on either side comes out on the other, as the card is turned" {
  page = "hole 1 2 3 4\nback\nhole 37 26 3 4"
  expect clear_on(:front, page) == [(2, 1, 2), (4, 0, 26)]
  expect clear_on(:back, page) == [(2, 36, 2), (4, 37, 26)]

  tumble = page.replace("back", "back tumble")
  expect clear_on(:front, tumble) == [(2, 1, 2), (4, 37, 0)]
  expect clear_on(:back, tumble) == [(2, 1, 24), (4, 37, 26)]
}

test "a hole has to be on the card" {
  expect mistake_in("hole 1 2 3") == "layout line 1: expected hole X Y WIDTH HEIGHT"
  expect mistake_in("card 9 8\nback\nhole 1 0 9 8")
    == "layout line 3: this runs off the card, which is 9 by 8 dots"
}

test "lettering that runs into a hole from the other side gets a warning" {
  text = "card 40 30\nhole 0 0 5 5\nback\ntext 0 0 35 20 black left A\ntext 0 0 36 20 black left A"
  expect parse(text, []).warnings()
    == ["layout line 5 runs into a keep-clear area, which stays empty"]
}
