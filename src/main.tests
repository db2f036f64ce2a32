// These tests run the real main on a simulated machine. This file has the shared helpers, and tries
// a run as a whole. Each rule's tests are in a file of their own, in command/.
import server/scenarios { CommandResult, main_host, read_file, read_file_bytes, run_command }
import server/scenarios { write_file }
import ./png/decode

pub const two_boxes = "card 30 2\nkeep-clear 10 0 2 2\nbox 0 0 4 2 #ff0000\nbox 26 0 4 2 \{tint}\n"
pub const header = "card,panels,color_start,color_length,ribbon_dots,ribbon_mm\n"
pub const sides_header = "card,side,panels,color_start,color_length,ribbon_dots,ribbon_mm\n"

// The machine starts with the files `layout`, `riders` and `one`, which has a single rider.
pub fn with_tool(scene: fn()) {
  scenarios.run(
    main,
    autostart: false,
    files: [("layout", two_boxes), ("riders", "tint\nblack\n#00ff00\n"), ("one", "tint\nwhite\n")],
    scene,
  )
}

// Writes the layout and the riders, and runs the command on them into the folder `out`.
pub fn run_layout(layout_text: Str, riders: Str, options: Str = "") -> CommandResult {
  write_file("layout", layout_text)
  write_file("riders", riders)
  run_command("layout riders -o out {options}")
}

pub fn totals(counts: Str, used: Str, saved: Str) -> Text {
  "{counts}\nRibbon used: {used} mm, which is {saved} mm less than all full\n"
}

// What a run that can't start gives.
pub fn stopped(message: Str) -> CommandResult {
  CommandResult { exit_code: 2, stderr: "farecards: {message}\n" }
}

// Returns each file below a folder, by its path from there.
pub fn files_in(folder: Str) -> Map<Text, List<u8>> {
  var files = Map<Text, List<u8>>()
  main_host().edit_disk((edit disk) => {
    for path, contents in disk.files {
      if path.strip_prefix("{folder}/") is some(name) { files[name] = contents }
    }
  })

  files
}

pub fn has_card(name: Str) -> Bool {
  ["yellow", "magenta", "cyan", "black", "coat", "preview"].all(file => {
    read_file_bytes("out/{name}/{file}.png") is some(bytes) and bytes.size > 0
  })
}

// Returns the cells of each row of out/ribbon.csv, after its header.
pub fn report_rows() -> List<List<Text>> {
  text = read_file("out/ribbon.csv") else panic("it's saved")
  text.lines()[1..].map(line => line.split(',').map(cell => "{cell}"))
}

// Returns each line of standard error, without the program's name.
pub fn messages(result: CommandResult) -> List<Text> {
  result.stderr.lines().map(line => "{line.trim_prefix("farecards: ")}")
}

// Runs a layout on some riders. Returns the names of the cards that were made, and the messages
// about those that weren't, once it has checked that the exit code and the folder agree with them.
pub fn made_and_refused(layout_text: Str, riders: Str) -> (List<Text>, List<Text>) {
  result = run_layout(layout_text, riders)
  made: List<Text> = report_rows().map(row => row[0])
  refusals = messages(result).filter(message => not message.starts_with("warning: "))
  expect result.exit_code == if refusals.is_empty() { 0 } else { 1 }
  expect made.all(name => has_card(name)) and files_in("out").size == 6 * made.size + 1
  (made, refusals)
}

// The message about a refused rider, if the riders' file has one line for each.
pub fn refusal(number: Int, reason: Str) -> Text {
  "card 000{number} (riders line {number + 1}) wasn't made: {reason}"
}

test "each rider gets planes and a preview, and the ribbon is reported" with scenarios {
  with_tool(() => {
    summary = totals("2 cards: 1 on short color panels, 1 on full ones", "21.6", "3.8")
    expect run_command("layout riders --out out") == CommandResult { stdout: summary }
    expect read_file("out/ribbon.csv")
      == header + "0001,short,0,15,105,8.9\n0002,full,0,30,150,12.7\n"
    expect has_card("0001") and has_card("0002")
  })
}

test "a refused rider takes no ribbon, and doesn't hold up the others" with scenarios {
  with_tool(() => {
    result = run_layout(two_boxes, "tint\n\nteal\nblack\n")
    expect result.exit_code == 1
    expect result.stderr
      == "farecards: card 0001 (riders line 3) wasn't made: "
        + "layout line 4: expected black, white or #rrggbb, but found 'teal'\n"
    expect read_file("out/ribbon.csv") == header + "0002,short,0,15,105,8.9\n"
    expect read_file_bytes("out/0001/black.png") is none and has_card("0002")
  })
}

test "bad input stops the run before anything is written" with scenarios {
  with_tool(() => {
    write_file("ragged", "tint\nblack,white\n")
    expect run_command("nope riders -o out") == stopped("nope: no such file or folder")
    expect run_command("one one -o out")
      == stopped("layout line 1: there's no statement named 'tint'")
    expect run_command("layout ragged -o out")
      == stopped("riders line 2: a row has a different number of cells than the header")
    expect run_command("layout one -o out --short-panel 31")
      == stopped("a short panel can't be longer than the card's 30 dots")
    expect read_file("out/ribbon.csv") is none
  })
}

test "a black back takes no color panels, and has its own folder" with scenarios {
  with_tool(() => {
    text = """
      keep-clear 100 212 152 142
      box 620 0 392 638 #0b5d8c
      text 44 384 550 78 black left \{name}
      back
      keep-clear 0 56 1012 150
      code 24 330 572 140 \{number}
      """
    expect run_layout(text, "name,number\nAmara Okafor,402718550193\n") == CommandResult {
      stdout: totals(
        "1 card, 2 sides: 1 on short color panels, 0 on full ones, 1 on none",
        "471.3",
        "385.6",
      ),
    }

    expect read_file("out/ribbon.csv")
      == sides_header + "0001,front,short,506,506,3542,299.9\n0001,back,none,0,0,2024,171.4\n"
    expect has_card("0001")
    expect files_in("out/0001/back").keys().sorted() == ["black.png", "coat.png", "preview.png"]
  })
}

test "each side of each rider's card takes the panels that it needs" with scenarios {
  with_tool(() => {
    text = "box 0 0 1012 40 \{front}\nback\nbox 0 0 506 40 \{back}\n"
    riders = "front,back\nblack,black\nblack,#ff0000\n#ff0000,#ff0000\n#ff0000,black\nblack,white\n"
    expect run_layout(text, riders) == CommandResult {
      stdout: totals(
        "5 cards, 9 sides: 4 on short color panels, 2 on full ones, 3 on none",
        "2570.5",
        "1285.2",
      ),
    }

    expect read_file_bytes("out/0002/cyan.png") is none and has_card("0002/back")
    expect files_in("out/0005/back").is_empty()
  })
}

test "a rider who's refused on the back gets no front either" with scenarios {
  with_tool(() => {
    text = "box 0 0 1012 40 #ff0000\nback\nrequire name\ntext 0 0 600 60 black left \{note}\n"
    result = run_layout(text, "name,note\nAl,\n,Carer\nBo,東\n")
    expect result.exit_code == 1
    expect result.stdout == totals(
      "1 card, 1 side: 0 on short color panels, 1 on full ones, 0 on none",
      "428.4",
      "0.0",
    )
    expect result.stderr.lines() is [blank, unknown]
      and blank.contains("card 0002 (riders line 3) wasn't made: layout line 3:")
      and unknown.contains("card 0003 (riders line 4) wasn't made: layout line 4:")
    expect has_card("0001") and files_in("out").size == 7
  })
}

test "a rider who's refused on both sides gets one message, about the front" with scenarios {
  with_tool(() => {
    result = run_layout("box 0 0 9 9 \{tint}\nback\nbox 0 0 9 9 \{tint}\n", "tint\nteal\n")
    expect result.stderr.lines() is [only] and only.contains("layout line 1:")
    expect files_in("out").keys() == ["ribbon.csv"] and read_file("out/ribbon.csv") == sides_header
  })
}

test "color over a hole from the other side costs no ribbon" with scenarios {
  with_tool(() => {
    text = """
      hole 912 0 100 100
      box 0 200 100 100 #00ff00
      back
      box 0 0 100 100 #ff0000
      box 100 0 1 100 \{edge}
      box 600 200 400 100 #0000ff
      """
    counts = "2 cards, 4 sides: 3 on short color panels, 1 on full ones, 0 on none"
    expect run_layout(text, "edge\nblack\n#ff0000\n")
      == CommandResult { stdout: totals(counts, "1328.1", "385.6") }
  })
}

test "a name that runs into a hole on a tumbled card is refused" with scenarios {
  with_tool(() => {
    text = """
      hole 0 0 200 60
      text 0 100 600 60 black left \{name}
      back tumble
      text 0 578 600 60 black right \{name}
      """
    result = run_layout(text, "name\nAl\nMaximiliana Featherstonehaugh\n")
    counts = "1 card, 2 sides: 1 on short color panels, 0 on full ones, 1 on none"
    expect result.exit_code == 1 and result.stdout == totals(counts, "471.3", "385.6")
    expect result.stderr.lines() == [
      "farecards: warning: layout line 4 runs into a keep-clear area, which stays empty",
      "farecards: card 0002 (riders line 3) wasn't made: layout line 1 hides part of layout line 4",
    ]
    expect files_in("out/0002").is_empty()
  })
}

test "a hole that's written on the back can spoil a code on the front" with scenarios {
  with_tool(() => {
    text = "code 0 100 600 60 \{number}\nback\nhole 400 159 13 20\n"
    result = run_layout(text, "number\n402718550193\n")
    counts = "0 cards, 0 sides: 0 on short color panels, 0 on full ones, 0 on none"
    expect result.exit_code == 1 and result.stdout == totals(counts, "0.0", "0.0")
    expect result.stderr.ends_with("wasn't made: layout line 3 hides part of layout line 1\n")

    // A dot narrower, it just misses.
    write_file("layout", text.replace("13 20", "12 20"))
    expect run_command("layout riders -o other") is CommandResult { exit_code: 0, stderr: "", .. }
  })
}

test "without a back, a hole is just a keep-clear area" with scenarios {
  with_tool(() => {
    text = "hole 0 0 100 100\nbox 0 0 100 100 #ff0000\nbox 600 200 400 100 #0000ff\n"
    counts = "1 card: 1 on short color panels, 0 on full ones"
    result = run_layout(text, "name\nAl\n")
    expect result == CommandResult { stdout: totals(counts, "299.9", "128.5") }

    write_file("layout", text.replace("hole", "keep-clear"))
    expect run_command("layout riders -o other") == result and files_in("other") == files_in("out")
  })
}

test "a second back, or a back that can't be drawn for anyone, stops the run" with scenarios {
  with_tool(() => {
    expect run_layout("text 0 0 600 60 black left \{name}\nback\nback tumble\n", "name\nAl\n")
      == stopped("layout line 3: the card already has a back")
    expect run_layout("back\nbox 0 0 9 9 teal\n", "name\nAl\n")
      == stopped("layout line 2: expected black, white or #rrggbb, but found 'teal'")
    expect files_in("out").is_empty()
  })
}

test "a margin can bring a band of color within a short panel" with scenarios {
  with_tool(() => {
    text = """
      keep-clear 100 212 152 142
      box 500 0 512 638 #0b5d8c
      text 44 384 440 78 black left \{name}
      code 44 478 440 84 \{number}
      """
    expect run_layout(text, "name,number\nAmara Okafor,402718550193\n", "--margin 6")
      == CommandResult {
        stdout: totals("1 card: 1 on short color panels, 0 on full ones", "299.9", "128.5"),
      }

    expect read_file("out/ribbon.csv") == header + "0001,short,500,506,3542,299.9\n"
    expect run_command("layout riders -o other --margin 5") == CommandResult {
      stdout: totals("1 card: 0 on short color panels, 1 on full ones", "428.4", "0.0"),
    }
  })
}

test "color just inside the margin counts, and color in it doesn't" with scenarios {
  with_tool(() => {
    text = """
      box 0 0 1012 12 #ff0000
      box 0 626 1012 12 #ff0000
      box 0 0 12 638 #ff0000
      box 620 0 392 638 #0b5d8c
      box 12 12 1 1 \{first}
      box 12 625 1 1 \{last}
      """
    riders = "first,last\nblack,white\n#ff0000,white\nblack,#ff0000\n"
    expect run_layout(text, riders, "--margin 12") == CommandResult {
      stdout: totals("3 cards: 1 on short color panels, 2 on full ones", "1156.7", "128.5"),
    }
  })
}

test "a back whose ink is all in the margin isn't printed" with scenarios {
  with_tool(() => {
    text = """
      box 0 0 10 638 #ff0000
      box 100 100 50 50 black
      back
      box 0 628 1012 10 \{strip}
      box 100 100 50 50 \{mark}
      """
    riders = "strip,mark\n#ff0000,white\nblack,white\n#ff0000,black\n#ff0000,#0000ff\n"
    counts = "4 cards, 6 sides: 4 on short color panels, 0 on full ones, 2 on none"
    expect run_layout(text, riders, "--margin 10")
      == CommandResult { stdout: totals(counts, "1542.3", "1028.2") }
    expect files_in("out/0001/back").is_empty() and files_in("out/0002/back").is_empty()
  })
}

test "the widest margin leaves one row, and the preview shows the rest white" with scenarios {
  with_tool(() => {
    text = "card 100 41\nbox 0 0 100 41 #ff0000\n"
    expect run_layout(text, "name\nAl\n", "--margin 20 --short-panel 60") == CommandResult {
      stdout: totals("1 card: 1 on short color panels, 0 on full ones", "32.2", "10.2"),
    }

    preview = decode.decode(read_file_bytes("out/0001/preview.png") else panic("it's saved"))
    for at, pixel in preview.pixels[..100 * 41] {
      is_inside = at / 100 == 20 and 20 <= at % 100 < 80
      expect pixel == if is_inside { [255, 0, 0, 255] } else { [255; 4] }
    }
  })
}

test "a margin of 0 changes nothing" with scenarios {
  with_tool(() => {
    result = run_layout("box 0 0 1012 1 #ff0000\n", "name\nAl\n", "--margin 0")
    expect result == CommandResult {
      stdout: totals("1 card: 0 on short color panels, 1 on full ones", "428.4", "0.0"),
    }

    expect run_command("layout riders -o other") == result and files_in("other") == files_in("out")
  })
}

test "a margin that's too wide, or isn't a whole number, stops the run" with scenarios {
  with_tool(() => {
    text = "card 100 40\nbox 0 0 100 40 #ff0000\n"
    expect run_layout(text, "name\nAl\n", "--margin 20")
      == stopped("a margin of 20 leaves nothing of the card, which is 100 by 40 dots")
    for value in ["2.5", "-1", "six", "319", "4097", "99999999999999999999", ""] {
      result = run_layout("box 0 0 1012 40 #ff0000\n", "name\nAl\n", "--margin {value}")
      expect result.exit_code == 2 and result.stdout.is_empty()
      expect result.stderr.lines()[0].contains("margin")
    }

    expect files_in("out").is_empty()
  })
}

test "only the rider whose name runs into the margin is refused, on either side" with scenarios {
  with_tool(() => {
    text = "{each("#", "back")}\ntext 0 100 1012 60 black center \{name}\ntext 0 0 300 60 black left Riverline"
    result =
      run_layout(text, "name\nMaximiliana Featherstonehaugh-Cholmondeley\nAl\n", "--margin 30")
    expect result.exit_code == 1
    expect result.stderr
      == "farecards: card 0001 (riders line 2) wasn't made: the margin hides part of layout line 2\n"
    expect files_in("out/0001").is_empty() and has_card("0002")
  })
}

test "files may have CR LF, a byte-order mark, empty lines and quoted cells" with scenarios {
  with_tool(() => {
    text = "# A season pass\r\n\r\ntext 20 20 600 60 black left \{name}\r\n"
    riders = "\u{feff}name,note\r\n\"Okafor, Amara\",\r\n\r\nAl,\"two\r\nlines\"\r\n"
    expect run_layout(text, riders) == CommandResult {
      stdout: totals("2 cards: 2 on short color panels, 0 on full ones", "599.8", "257.0"),
    }
  })
}

test "a bad row stops the run, even after a good one" with scenarios {
  with_tool(() => {
    expect run_layout("text 20 20 600 60 black left \{name}\n", "name,number\nAl,1\nBo,2,3\n")
      == stopped("riders line 3: a row has a different number of cells than the header")
    expect files_in("out").is_empty()
  })
}
