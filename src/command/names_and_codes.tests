// Names and codes are printed as they're written, or not at all.
import server/scenarios { CommandResult, read_file_bytes }
import ../barcode
import ../lettering
import ../main { files_in, has_card, messages, refusal, run_layout, stopped, totals, with_tool }
import ../png/decode

fn black_dots(name: Str) -> List<Bool> {
  file = read_file_bytes("out/{name}/black.png") else panic("the card was made")
  decode.decode(file).pixels.map(pixel => pixel[0] == 0)
}

test "a name and a code get from the riders' file to the black plane unchanged" with scenarios {
  with_tool(() => {
    (name, number) = (`Zoë "Z"  Åström-{name}, Jr.`, ` 00123456789, {{a}  "b" `)
    text = """
      card 900 22
      text 0 0 900 20 black right No  \{name}
      code 0 20 900 2 A  \{number}Z
      """
    cells = ["other", name, number].map(cell => `"` + cell.replace(`"`, `""`) + `"`)
    expect run_layout(text, "name2,name,number\n{cells.join(",")}\n").exit_code == 0

    wanted = lettering.cover("No  {name}", 900, 20, :right) + barcode.cover("A  {number}Z", 900, 2)
    expect black_dots("0001") == wanted.map(amount => amount >= 128)
  })
}

test "a name or a code that won't fit costs the rider's card, and not its end" with scenarios {
  with_tool(() => {
    text = "card 132 21\ntext 0 0 132 20 black left \{name}\ncode 0 20 132 1 \{id}"
    long = "Wolfeschlegelsteinhausen"
    result = run_layout(text, "name,id\n{long},A\nAl,AB\nAl,é\nAl,A\n")
    expect result.exit_code == 1
    expect result.stdout
      == totals("1 card: 1 on short color panels, 0 on full ones", "39.1", "16.8")
    expect messages(result) == [
      refusal(1, "layout line 2: '{long}' would be too small to read in 132 by 20 dots"),
      refusal(2, "layout line 3: the code 'AB' needs a box 154 dots wide"),
      refusal(3, "layout line 3: a code has to be printable ASCII, but found 'é'"),
    ]
    expect has_card("0004") and files_in("out").size == 7
  })
}

test "a comment after a code stops the run" with scenarios {
  with_tool(() => {
    expect run_layout("code 24 478 572 84 \{number} # pass number\n", "number\n402718550193\n")
      == stopped("layout line 1: a comment needs a line of its own, or it would go into the code")
    expect files_in("out").is_empty()
  })
}

test "a # may start a code, and be in a cell, a column's name or lettering" with scenarios {
  with_tool(() => {
    text = "code 0 0 1000 60 #\{Pass #}\ntext 0 100 600 60 black left Bus #5\n"
    expect run_layout(text, "Pass #\n12 #3\n") == CommandResult {
      stdout: totals("1 card: 1 on short color panels, 0 on full ones", "299.9", "128.5"),
    }

    expect black_dots("0001")[..1000]
      == barcode.cover("#12 #3", 1000, 1).map(amount => amount >= 128)
  })
}
