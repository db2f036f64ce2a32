// Blank rows, and required columns.
import server/scenarios
import ../main { files_in, made_and_refused, refusal, run_layout, stopped, with_tool }

test "a row of blank cells gets no card" with scenarios {
  with_tool(() => {
    (made, refusals) =
      made_and_refused("text 0 0 600 60 black left \{name}\n", "name,number\nAl,1\n,2\n, \n")
    expect made == ["0001", "0002"]
    expect refusals == [refusal(3, "the row is blank")]
  })
}

test "a required column needn't be printed, and other cells may be blank" with scenarios {
  with_tool(() => {
    text = "card 1012 638\nrequire Pass holder\ntext 0 0 600 60 black left \{badge}\n"
    (made, refusals) = made_and_refused(text, "Pass holder,badge\nAl,\n  ,NIGHT\n")
    expect made == ["0001"]
    expect refusals == [refusal(2, "layout line 2: 'Pass holder' is required, but is blank")]
  })
}

test "requiring a column that isn't there stops the run" with scenarios {
  with_tool(() => {
    expect run_layout("text 0 0 600 60 black left \{name}\nrequire surname\n", "name\nAl\n")
      == stopped("layout line 2: the riders have no column named 'surname'")
    expect files_in("out").is_empty()
  })
}

table Cell | in_csv: Str       | is_blank: Bool {
  empty    | ""                | true
  quoted   | `""`              | true
  spaces   | "   "             | true
  wide     | "\u{a0} \u{3000}" | true
  padded   | " é "             | false
  zero     | "0"               | false
  tab      | "\t"              | false
}

type Sheet = List<[Cell; 3]> where it.size <= 4

type Heading = Int where 0 <= it < 3
type Headings = List<Heading> where it.size <= 3
const headings: [Str; 3] = ["a", "b c", "d"]

fn sheet_text(sheet: Sheet) -> Text {
  "a,b c,d\n" + sheet.map(cells => cells.map(cell => cell.in_csv).join(",") + "\n").join("")
}

test "a row gets a card just if it has something, and all that's required" (
  sheet: Sheet,
  required: Headings,
) with scenarios {
  with_tool(() => {
    var cards = List<Text>(), refusals = List<Text>()
    for at, cells in sheet {
      if required.find_where(column => cells[column].is_blank) is some(first) {
        name = headings[required[first]]
        reason = "layout line {first + 2}: '{name}' is required, but is blank"
        refusals.push(refusal(at + 1, reason))
      } else if cells.all(cell => cell.is_blank) {
        refusals.push(refusal(at + 1, "the row is blank"))
      } else {
        cards.push("000{at + 1}")
      }
    }

    text = "card 2 1\n" + required.map(column => "require {headings[column]}\n").join("")
    expect made_and_refused(text, sheet_text(sheet)) == (cards, refusals)
  })
}
