// The white margin that --margin asks for.
import server/scenarios { CommandResult, read_file, read_file_bytes, run_command }
import ../main { files_in, has_card, header, run_layout, stopped, totals, with_tool }
import ../png/decode

test "a margin can bring a band of color within a short panel" with scenarios {
  with_tool(() => {
    text = """
      keep-clear 100 212 152 142
      box 500 0 512 638 #0b5d8c
      text 44 384 440 78 black left \{name}
      code 44 478 440 84 \{number}
      """
    expect run_layout(text, "name,number\nAmara Okafor,402718550193\n", "--margin 6")
      == CommandResult {
        stdout: totals("1 card: 1 on short color panels, 0 on full ones", "299.9", "128.5"),
      }

    expect read_file("out/ribbon.csv") == header + "0001,short,500,506,3542,299.9\n"
    expect run_command("layout riders -o other --margin 5") == CommandResult {
      stdout: totals("1 card: 0 on short color panels, 1 on full ones", "428.4", "0.0"),
    }
  })
}

test "color just inside the margin counts, and color in it doesn't" with scenarios {
  with_tool(() => {
    text = """
      box 0 0 1012 12 #ff0000
      box 0 626 1012 12 #ff0000
      box 0 0 12 638 #ff0000
      box 620 0 392 638 #0b5d8c
      box 12 12 1 1 \{first}
      box 12 625 1 1 \{last}
      """
    riders = "first,last\nblack,white\n#ff0000,white\nblack,#ff0000\n"
    expect run_layout(text, riders, "--margin 12") == CommandResult {
      stdout: totals("3 cards: 1 on short color panels, 2 on full ones", "1156.7", "128.5"),
    }
  })
}

test "a back whose ink is all in the margin isn't printed" with scenarios {
  with_tool(() => {
    text = """
      box 0 0 10 638 #ff0000
      box 100 100 50 50 black
      back
      box 0 628 1012 10 \{strip}
      box 100 100 50 50 \{mark}
      """
    riders = "strip,mark\n#ff0000,white\nblack,white\n#ff0000,black\n#ff0000,#0000ff\n"
    counts = "4 cards, 6 sides: 4 on short color panels, 0 on full ones, 2 on none"
    expect run_layout(text, riders, "--margin 10")
      == CommandResult { stdout: totals(counts, "1542.3", "1028.2") }
    expect files_in("out/0001/back").is_empty() and files_in("out/0002/back").is_empty()
  })
}

test "the widest margin leaves one row, and the preview shows the rest white" with scenarios {
  with_tool(() => {
    text = "card 100 41\nbox 0 0 100 41 #ff0000\n"
    expect run_layout(text, "name\nAl\n", "--margin 20 --short-panel 60") == CommandResult {
      stdout: totals("1 card: 1 on short color panels, 0 on full ones", "32.2", "10.2"),
    }

    preview = decode.decode(read_file_bytes("out/0001/preview.png") else panic("it's saved"))
    for at, pixel in preview.pixels[..100 * 41] {
      is_inside = at / 100 == 20 and 20 <= at % 100 < 80
      expect pixel == if is_inside { [255, 0, 0, 255] } else { [255; 4] }
    }
  })
}

test "a margin of 0 changes nothing" with scenarios {
  with_tool(() => {
    result = run_layout("box 0 0 1012 1 #ff0000\n", "name\nAl\n", "--margin 0")
    expect result == CommandResult {
      stdout: totals("1 card: 0 on short color panels, 1 on full ones", "428.4", "0.0"),
    }

    expect run_command("layout riders -o other") == result and files_in("other") == files_in("out")
  })
}

test "a margin that's too wide, or isn't a whole number, stops the run" with scenarios {
  with_tool(() => {
    text = "card 100 40\nbox 0 0 100 40 #ff0000\n"
    expect run_layout(text, "name\nAl\n", "--margin 20")
      == stopped("a margin of 20 leaves nothing of the card, which is 100 by 40 dots")
    for value in ["2.5", "-1", "six", "319", "4097", "99999999999999999999", ""] {
      result = run_layout("box 0 0 1012 40 #ff0000\n", "name\nAl\n", "--margin {value}")
      expect result.exit_code == 2 and result.stdout.is_empty()
      expect result.stderr.lines()[0].contains("margin")
    }

    expect files_in("out").is_empty()
  })
}

test "only the rider whose name runs into the margin is refused, on either side" with scenarios {
  with_tool(() => {
    text = "{each("#", "back")}\ntext 0 100 1012 60 black center \{name}\ntext 0 0 300 60 black left Riverline"
    result =
      run_layout(text, "name\nMaximiliana Featherstonehaugh-Cholmondeley\nAl\n", "--margin 30")
    expect result.exit_code == 1
    expect result.stderr
      == "farecards: card 0001 (riders line 2) wasn't made: the margin hides part of layout line 2\n"
    expect files_in("out/0001").is_empty() and has_card("0002")
  })
}
