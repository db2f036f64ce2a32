// A card is refused if a code or a detail would be hidden, or a detail couldn't be seen.
import server/scenarios { CommandResult }
import ../main { files_in, has_card, made_and_refused, refusal, run_layout, totals, with_tool }

test "a warning doesn't stop a card" with scenarios {
  with_tool(() => {
    text = "card 20 20\nkeep-clear 0 0 5 5\ntext 0 0 20 20 black left A"
    result = run_layout(text, "tint\nwhite\n")
    expect result.exit_code == 0 and has_card("0001")
    expect result.stderr
      == "farecards: warning: layout line 3 runs into a keep-clear area, which stays empty\n"
  })
}

test "a code that a keep-clear area cuts is refused, even if that's every card" with scenarios {
  with_tool(() => {
    text = "code 0 100 600 60 {each(`{number}`, "402718550193")}\nkeep-clear 300 100 20 60\n"
    (made, refusals) = made_and_refused(text, "name,number\nAl,402718550193\n")
    expect made.is_empty()
    expect refusals == [refusal(1, "layout line 2 hides part of layout line 1")]
  })
}

test "only the rider whose name runs under a box is refused" with scenarios {
  with_tool(() => {
    text = "text 0 0 600 60 black left \{name}\nbox 300 0 100 60 #ff0000\n"
    (made, refusals) = made_and_refused(text, "name\nAl\nMaximiliana Featherstonehaugh\nBo\n")
    expect made == ["0001", "0003"]
    expect refusals == [refusal(2, "layout line 2 hides part of layout line 1")]
  })
}

test "a name in color that runs into a keep-clear area is refused" with scenarios {
  with_tool(() => {
    text = "keep-clear 300 0 100 60\ntext 0 0 600 60 #0b5d8c left \{name}\n"
    (made, refusals) = made_and_refused(text, "name\nMaximiliana Featherstonehaugh\nAl\n")
    expect made == ["0002"]
    expect refusals == [refusal(1, "layout line 1 hides part of layout line 2")]
  })
}

test "a name is refused only if later lettering really runs over it" with scenarios {
  with_tool(() => {
    text = "text 0 0 600 60 black left \{name}\ntext 300 0 300 60 black left \{fare}\n"
    long = "Maximiliana Featherstonehaugh"
    (made, refusals) = made_and_refused(text, "name,fare\nAl,ADULT\n{long},\n{long},ADULT\n")
    expect made == ["0001", "0002"]
    expect refusals == [refusal(3, "layout line 2 hides part of layout line 1")]
  })
}

test "hidden fixed lettering, a shadow and boxes that only overlap refuse nobody" with scenarios {
  with_tool(() => {
    text = """
      text 0 0 400 60 black left Riverline
      box 50 0 100 60 #ff0000
      text 2 202 400 60 #888888 left \{name}
      text 0 200 400 60 black left \{name}
      code 0 100 600 60 \{number}
      text 0 156 600 44 black center \{number}
      """
    (made, refusals) = made_and_refused(text, "name,number\nAl,402718550193\n")
    expect made == ["0001"] and refusals.is_empty()
  })
}

test "a name that a white box covers is said to be hidden" with scenarios {
  with_tool(() => {
    text = "text 20 20 600 60 black left \{name}\nbox 0 0 700 100 white\n"
    expect made_and_refused(text, "name\nAl\n").1
      == [refusal(1, "layout line 2 hides part of layout line 1")]
  })
}

fn unseen(number: Int, line: Int) -> Text { refusal(number, "layout line {line} can't be seen") }

test "a white name on a white ground is refused, but a faint one or none isn't" with scenarios {
  with_tool(() => {
    text = "box 0 0 700 100 \{color}\ntext 20 20 600 60 white left \{name}\n"
    riders = "name,color\nAl,white\nBo,#0b5d8c\n,white\nCy,#fffffe\n"
    expect run_layout(text, riders) == CommandResult {
      exit_code: 1,
      stdout: totals("3 cards: 1 on short color panels, 2 on full ones", "1156.7", "128.5"),
      stderr: "farecards: {unseen(1, 2)}\n",
    }

    expect files_in("out/0001").is_empty()
  })
}

test "a name in the very black or color of its ground is refused" with scenarios {
  with_tool(() => {
    text = "box 0 0 500 100 \{ground}\ntext 20 20 460 60 \{ink} left \{name}\n"
    riders =
      "name,ground,ink\nAl,black,#000000\nBo,#0b5d8c,#0b5d8c\nCy,black,white\nI,#0b5d8c,black\n"
    (made, refusals) = made_and_refused(text, riders)
    expect made == ["0003", "0004"] and refusals == [unseen(1, 2), unseen(2, 2)]
  })
}

test "a name that its white copy wipes out is refused, by its first line" with scenarios {
  with_tool(() => {
    text = "text 20 20 600 60 black left \{name}\ntext 20 20 600 60 \{ink} left \{name}\n"
    (made, refusals) = made_and_refused(text, "name,ink\nAl,white\nBo,black\n")
    expect made == ["0002"] and refusals == [unseen(1, 1)]
  })
}

test "a white shadow, and fixed lettering that can't be seen, refuse nobody" with scenarios {
  with_tool(() => {
    text = """
      text 22 22 600 60 white left \{name}
      text 20 20 600 60 black left \{name}
      text 20 200 600 60 white left Riverline
      """
    (made, refusals) = made_and_refused(text, "name\nAmara Okafor\n")
    expect made == ["0001"] and refusals.is_empty()
  })
}

test "a detail that can't be seen is refused on a back that wouldn't be printed" with scenarios {
  with_tool(() => {
    text = "text 20 20 600 60 black left \{name}\nback\ntext 20 20 600 60 white left \{note}\n"
    (made, refusals) = made_and_refused(text, "name,note\nAl,\nBo,Carer\n")
    expect made == ["0001"] and refusals == [unseen(2, 3)]
  })
}
