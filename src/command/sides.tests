// Cards with a back, and the holes that go through them.
import server/scenarios { CommandResult, read_file, read_file_bytes, run_command, write_file }
import ../main { files_in, has_card, run_layout, sides_header, stopped, totals, with_tool }

test "a black back takes no color panels, and has its own folder" with scenarios {
  with_tool(() => {
    text = """
      keep-clear 100 212 152 142
      box 620 0 392 638 #0b5d8c
      text 44 384 550 78 black left \{name}
      back
      keep-clear 0 56 1012 150
      code 24 330 572 140 \{number}
      """
    expect run_layout(text, "name,number\nAmara Okafor,402718550193\n") == CommandResult {
      stdout: totals(
        "1 card, 2 sides: 1 on short color panels, 0 on full ones, 1 on none",
        "471.3",
        "385.6",
      ),
    }

    expect read_file("out/ribbon.csv")
      == sides_header + "0001,front,short,506,506,3542,299.9\n0001,back,none,0,0,2024,171.4\n"
    expect has_card("0001")
    expect files_in("out/0001/back").keys().sorted() == ["black.png", "coat.png", "preview.png"]
  })
}

test "each side of each rider's card takes the panels that it needs" with scenarios {
  with_tool(() => {
    text = "box 0 0 1012 40 \{front}\nback\nbox 0 0 506 40 \{back}\n"
    riders = "front,back\nblack,black\nblack,#ff0000\n#ff0000,#ff0000\n#ff0000,black\nblack,white\n"
    expect run_layout(text, riders) == CommandResult {
      stdout: totals(
        "5 cards, 9 sides: 4 on short color panels, 2 on full ones, 3 on none",
        "2570.5",
        "1285.2",
      ),
    }

    expect read_file_bytes("out/0002/cyan.png") is none and has_card("0002/back")
    expect files_in("out/0005/back").is_empty()
  })
}

test "a rider who's refused on the back gets no front either" with scenarios {
  with_tool(() => {
    text = "box 0 0 1012 40 #ff0000\nback\nrequire name\ntext 0 0 600 60 black left \{note}\n"
    result = run_layout(text, "name,note\nAl,\n,Carer\nBo,東\n")
    expect result.exit_code == 1
    expect result.stdout == totals(
      "1 card, 1 side: 0 on short color panels, 1 on full ones, 0 on none",
      "428.4",
      "0.0",
    )
    expect result.stderr.lines() is [blank, unknown]
      and blank.contains("card 0002 (riders line 3) wasn't made: layout line 3:")
      and unknown.contains("card 0003 (riders line 4) wasn't made: layout line 4:")
    expect has_card("0001") and files_in("out").size == 7
  })
}

test "a rider who's refused on both sides gets one message, about the front" with scenarios {
  with_tool(() => {
    result = run_layout("box 0 0 9 9 \{tint}\nback\nbox 0 0 9 9 \{tint}\n", "tint\nteal\n")
    expect result.stderr.lines() is [only] and only.contains("layout line 1:")
    expect files_in("out").keys() == ["ribbon.csv"] and read_file("out/ribbon.csv") == sides_header
  })
}

test "a second back, or a back that can't be drawn for anyone, stops the run" with scenarios {
  with_tool(() => {
    expect run_layout("text 0 0 600 60 black left \{name}\nback\nback tumble\n", "name\nAl\n")
      == stopped("layout line 3: the card already has a back")
    expect run_layout("back\nbox 0 0 9 9 teal\n", "name\nAl\n")
      == stopped("layout line 2: expected black, white or #rrggbb, but found 'teal'")
    expect files_in("out").is_empty()
  })
}

test "color over a hole from the other side costs no ribbon" with scenarios {
  with_tool(() => {
    text = """
      hole 912 0 100 100
      box 0 200 100 100 #00ff00
      back
      box 0 0 100 100 #ff0000
      box 100 0 1 100 \{edge}
      box 600 200 400 100 #0000ff
      """
    counts = "2 cards, 4 sides: 3 on short color panels, 1 on full ones, 0 on none"
    expect run_layout(text, "edge\nblack\n#ff0000\n")
      == CommandResult { stdout: totals(counts, "1328.1", "385.6") }
  })
}

test "a name that runs into a hole on a tumbled card is refused" with scenarios {
  with_tool(() => {
    text = """
      hole 0 0 200 60
      text 0 100 600 60 black left \{name}
      back tumble
      text 0 578 600 60 black right \{name}
      """
    result = run_layout(text, "name\nAl\nMaximiliana Featherstonehaugh\n")
    counts = "1 card, 2 sides: 1 on short color panels, 0 on full ones, 1 on none"
    expect result.exit_code == 1 and result.stdout == totals(counts, "471.3", "385.6")
    expect result.stderr.lines() == [
      "farecards: warning: layout line 4 runs into a keep-clear area, which stays empty",
      "farecards: card 0002 (riders line 3) wasn't made: layout line 1 hides part of layout line 4",
    ]
    expect files_in("out/0002").is_empty()
  })
}

test "a hole that's written on the back can spoil a code on the front" with scenarios {
  with_tool(() => {
    text = "code 0 100 600 60 \{number}\nback\nhole 400 159 13 20\n"
    result = run_layout(text, "number\n402718550193\n")
    counts = "0 cards, 0 sides: 0 on short color panels, 0 on full ones, 0 on none"
    expect result.exit_code == 1 and result.stdout == totals(counts, "0.0", "0.0")
    expect result.stderr.ends_with("wasn't made: layout line 3 hides part of layout line 1\n")

    // A dot narrower, it just misses.
    write_file("layout", text.replace("13 20", "12 20"))
    expect run_command("layout riders -o other") is CommandResult { exit_code: 0, stderr: "", .. }
  })
}

test "without a back, a hole is just a keep-clear area" with scenarios {
  with_tool(() => {
    text = "hole 0 0 100 100\nbox 0 0 100 100 #ff0000\nbox 600 200 400 100 #0000ff\n"
    counts = "1 card: 1 on short color panels, 0 on full ones"
    result = run_layout(text, "name\nAl\n")
    expect result == CommandResult { stdout: totals(counts, "299.9", "128.5") }

    write_file("layout", text.replace("hole", "keep-clear"))
    expect run_command("layout riders -o other") == result and files_in("other") == files_in("out")
  })
}
