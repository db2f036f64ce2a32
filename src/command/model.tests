// Compares all that the command saves and prints with a plain model, for generated layouts of
// boxes, keep-clear areas and holes.
import server/scenarios { read_file_bytes }
import ../geometry { Turn }
import ../main { files_in, messages, report_rows, run_layout, totals, with_tool }
import ../png/decode

// The model's card is 12 dots by 3. Its inks are yellow, magenta, cyan, black and coat.
type Inks = [u8; 5]
type Column = Int where 0 <= it <= 8
type Extent = Int where 1 <= it <= 4
type PanelLength = Int where 1 <= it <= 12
data Patch { left: Column, width: Extent, is_low: Bool }
type Margin = Int where 0 <= it <= 1
type Paint = keep_clear | hole | fixed(Tint) | personal
type Script = List<(Patch, Paint)> where it.size <= 6
type Tints = List<Tint?> where it.size <= 3

table Tint | spelling: Str | inks: Inks {
  black    | "black"       | [0, 0, 0, 255, 255]
  zeros    | "#000000"     | [0, 0, 0, 255, 255]
  white    | "white"       | [0, 0, 0, 0, 255]
  faint    | "#fffffe"     | [1, 0, 0, 0, 255]
  navy     | "#102080"     | [127, 223, 239, 0, 255]
}

fn Patch.has(self, x: Int, y: Int) -> Bool { 0 <= x - @left < @width and 0 <= y - Int(@is_low) < 2 }

fn statements(script: Script) -> Text {
  var text = ""
  for (patch, paint) in script {
    area = "{patch.left} {Int(patch.is_low)} {patch.width} 2"
    text.add(match paint {
      :keep_clear => "keep-clear {area}\n"
      :hole => "hole {area}\n"
      :fixed(tint) => "box {area} {tint.spelling}\n"
      :personal => "box {area} \{tint}\n"
    })
  }

  text
}

fn model_inks(script: Script, riders_tint: Tint, x: Int, y: Int) -> Inks {
  var inks = Tint.white.inks
  for (patch, paint) in script {
    if not patch.has(x, y) { continue }
    inks = match paint {
      :keep_clear | :hole => return [0; 5]
      :fixed(tint) => tint.inks
      :personal => riders_tint.inks
    }
  }

  inks
}

// The inks of each dot of a side, a row at a time. `other` is what's on the other side.
fn model_side(
  script: Script,
  other: Script,
  tumbles: Bool,
  tint: Tint,
  margin: Margin,
) -> List<Inks> {
  List.filled_by(12 * 3, at => {
    (x, y) = (at % 12, at / 12)
    (other_x, other_y) = if tumbles { (x, 2 - y) } else { (11 - x, y) }
    is_cut_out = other.any(((patch, paint)) => paint is :hole and patch.has(other_x, other_y))
    inks: Inks = if is_cut_out { [0; 5] } else { model_inks(script, tint, x, y) }
    if margin <= x < 12 - margin and margin <= y < 3 - margin {
      inks
    } else {
      [0, 0, 0, 0, inks[4]]
    }
  })
}

fn has_dye(side: [Inks]) -> Bool { side.any(inks => inks[..3].any(ink => ink > 0)) }

const plane_names: [Str; 5] = ["yellow", "magenta", "cyan", "black", "coat"]

// Checks a side's files against the model and its row of the report. Returns the planes' length.
// `short_length` is none if the side should take no color panels.
fn check_side(name: Str, wanted: [Inks], short_length: Int?, row: [Text]) -> Int {
  [kind, start_text, length_text, _, _] = row.last_items(5) else panic("a row has these cells")
  start = start_text.to_int() else panic("it's a number")
  var total = 0, colored = List<Int>()
  for plane, plane_name in plane_names {
    file = read_file_bytes("out/{name}/{plane_name}.png")
    if plane < 3 and short_length is none {
      expect file is none
      continue
    }

    image = decode.decode(file else panic("it's saved"))
    (left, width) = if plane < 3 { (start, length_text.to_int()) } else { (0, some(12)) }
    expect image.width == width and image.height == 3 and left + image.width <= 12
    total += image.width
    for y in 0..3 {
      for x in 0..12 {
        is_on_panel = 0 <= x - left < image.width
        [red, green, blue, _] = if is_on_panel {
          image.pixels[y * image.width + x - left]
        } else {
          [255; 4]
        }

        coat = if red == 255 { u8(0) } else { 255 }
        ink = [255 - blue, 255 - green, 255 - red, 255 - red, coat][plane]
        expect ink == wanted[12 * y + x][plane]
        if plane < 3 and ink > 0 { colored.push(x) }
      }
    }
  }

  if short_length is some(short) {
    fits = colored.all(first => colored.all(last => last - first < short))
    expect (kind, length_text) == if fits { ("short", "{short}"[..]) } else { ("full", "12") }
  } else {
    expect (kind, start_text, length_text) == ("none", "0", "0")
  }

  total
}

fn in_mm(dots: Int) -> Text { ((F64(dots) * 254.0 / 300.0).round() / 10.0).to_fixed(1) }

// Returns the sides that the model prints, and whether each takes color panels.
fn model_card(
  front: Script,
  back: Script,
  tumbles: Bool,
  tint: Tint,
  margin: Margin,
) -> List<(Text, List<Inks>, Bool)> {
  ahead = model_side(front, back, tumbles, tint, margin)
  behind = model_side(back, front, tumbles, tint, margin)
  var printed: List<(Text, List<Inks>, Bool)> = [
    ("front", ahead, has_dye(ahead) or not has_dye(behind)),
  ]
  if has_dye(behind) or behind.any(inks => inks[3] > 0) {
    printed.push(("back", behind, has_dye(behind)))
  }

  printed
}

// Runs the command, and checks all that it saves and prints. `turn` is none if the layout has no
// back, and a rider whose tint is none has a color that doesn't exist.
fn check_against_model(
  front: Script,
  turn: Turn?,
  back: Script,
  riders: Tints,
  short_panel: PanelLength?,
  margin: Margin,
) {
  back_line = match turn {
    some(:page) => "back\n"
    some(:tumble) => "back tumble\n"
    none => ""
  }

  result = run_layout(
    "card 12 3\n{statements(front)}{back_line}{statements(back)}",
    "tint\n" + riders.map(tint => "{tint?.spelling else "teal"}\n").join(""),
    model_options(short_panel, margin),
  )

  rows = report_rows()
  var made = 0, printed = 0, files = 1, total = 0
  for at, tint in riders {
    if tint is none and (front + back).any(((_, paint)) => paint is :personal) { continue }
    made += 1
    name = "000{at + 1}"
    printed_sides = model_card(front, back, turn == :tumble, tint else :white, margin)
    for (side, wanted, takes_color) in printed_sides {
      row = rows[printed]
      folder = if side == "back" { "{name}/back" } else { name }
      short_length: Int? = if takes_color { short_panel else 6 } else { none }
      ribbon = check_side(folder, wanted, short_length, row)
      first_cells: List<Text> = if turn is none { [name] } else { [name, side] }
      expect row.size == first_cells.size + 5 and row[..first_cells.size] == first_cells
      expect row.last_items(2) == ["{ribbon}", in_mm(ribbon)]
      printed += 1
      files += if takes_color { 6 } else { 3 }
      total += ribbon
    }
  }

  counts = model_counts(made, rows, has_back: turn is not none)
  expect rows.size == printed and files_in("out").size == files
  expect result.stdout == totals(counts, in_mm(total), in_mm(5 * 12 * printed - total))
  expect messages(result).size == riders.size - made
  expect result.exit_code == if made == riders.size { 0 } else { 1 }
}

fn model_options(short_panel: PanelLength?, margin: Margin) -> Text {
  panel_option = if short_panel is some(length) { " --short-panel {length}" } else { "" }
  if margin > 0 { "{panel_option} --margin {margin}" } else { panel_option }
}

// The first line of the summary.
fn model_counts(made: Int, rows: [List<Text>], has_back: Bool) -> Text {
  on = ["short", "full", "none"].map(kind => rows.count(row => row[row.size - 5] == kind))
  in_color = "{on[0]} on short color panels, {on[1]} on full ones"
  if not has_back { return "{made.with_noun("card")}: {in_color}" }
  "{made.with_noun("card")}, {rows.size.with_noun("side")}: {in_color}, {on[2]} on none"
}

test "the saved planes and the report agree with a plain model" (
  script: Script,
  riders: Tints,
  short_panel: PanelLength?,
  margin: Margin,
) with scenarios {
  with_tool(() => check_against_model(script, none, [], riders, short_panel, margin))
}

test "both sides' planes and the report agree with a plain model" (
  front: Script,
  turn: Turn,
  back: Script,
  riders: Tints,
  short_panel: PanelLength?,
  margin: Margin,
) with scenarios {
  with_tool(() => check_against_model(front, turn, back, riders, short_panel, margin))
}
