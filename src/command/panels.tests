// The choice between short and full color panels.
import server/scenarios { CommandResult, read_file, run_command }
import ../main { files_in, header, run_layout, stopped, totals, with_tool }

test "the operator can say how long a short panel is" with scenarios {
  with_tool(() => {
    expect run_command("layout one -o out --short-panel 4").exit_code == 0
    expect read_file("out/ribbon.csv") == header + "0001,short,0,4,72,6.1\n"
  })
}

test "half of an odd length is rounded up, and the faintest dye is color" with scenarios {
  with_tool(() => {
    text = "card 101 10\nbox 0 0 51 10 #ff0000\nbox 51 0 1 10 \{edge}\n"
    expect run_layout(text, "edge\nwhite\n#fffffe\n#000000\n#000001\n") == CommandResult {
      stdout: totals("4 cards: 2 on short color panels, 2 on full ones", "145.6", "25.4"),
    }
  })
}

test "color that's under solid black or is kept clear costs no ribbon" with scenarios {
  with_tool(() => {
    text = "box 0 0 1012 40 #ff0000\nbox 0 0 300 40 \{cover}\nkeep-clear 806 0 206 40\n"
    expect run_layout(text, "cover\nblack\n#010101\nwhite\n") == CommandResult {
      stdout: totals("3 cards: 2 on short color panels, 1 on full ones", "1028.2", "257.0"),
    }
  })
}

test "a short panel that's longer than the default card stops the run" with scenarios {
  with_tool(() => {
    expect run_layout("text 20 20 600 60 black left \{name}\n", "name\nAl\n", "--short-panel 1013")
      == stopped("a short panel can't be longer than the card's 1012 dots")
    expect files_in("out").is_empty()
  })
}
