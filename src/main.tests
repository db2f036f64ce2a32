// These tests run the real main on a simulated machine.
import server/scenarios { CommandResult, check_concurrent, read_file, read_file_bytes, run_command }
import server/scenarios { write_file }
import ./png/encode

const two_boxes = "card 30 2\nkeep-clear 10 0 2 2\nbox 0 0 4 2 #ff0000\nbox 26 0 4 2 \{tint}\n"
const header = "card,panels,color_start,color_length,ribbon_dots,ribbon_mm\n"

fn with_tool(scene: fn()) {
  scenarios.run(
    main,
    autostart: false,
    files: [("layout", two_boxes), ("riders", "tint\nblack\n#00ff00\n"), ("one", "tint\nwhite\n")],
    scene,
  )
}

fn has_card(name: Str) -> Bool {
  ["yellow", "magenta", "cyan", "black", "coat", "preview"].all(file => {
    read_file_bytes("out/{name}/{file}.png") is some(bytes) and bytes.size > 0
  })
}

fn refused(message: Str) -> CommandResult {
  CommandResult { exit_code: 2, stderr: "farecards: {message}\n" }
}

test "each rider gets planes and a preview, and the ribbon is reported" with scenarios {
  with_tool(() => {
    summary = "2 cards: 1 on short color panels, 1 on full ones\n"
      + "Ribbon used: 21.6 mm, which is 3.8 mm less than all full\n"
    expect run_command("layout riders --out out") == CommandResult { stdout: summary }
    expect read_file("out/ribbon.csv")
      == header + "0001,short,0,15,105,8.9\n0002,full,0,30,150,12.7\n"
    expect has_card("0001") and has_card("0002")
  })
}

test "the operator can say how long a short panel is" with scenarios {
  with_tool(() => {
    expect run_command("layout one -o out --short-panel 4").exit_code == 0
    expect read_file("out/ribbon.csv") == header + "0001,short,0,4,72,6.1\n"
  })
}

test "a refused rider takes no ribbon, and doesn't hold up the others" with scenarios {
  with_tool(() => {
    write_file("riders", "tint\n\nteal\nblack\n")
    result = run_command("layout riders -o out")
    expect result.exit_code == 1
    expect result.stderr
      == "farecards: card 0001 (riders line 3) wasn't made: "
        + "layout line 4: expected black, white or #rrggbb, but found 'teal'\n"
    expect read_file("out/ribbon.csv") == header + "0002,short,0,15,105,8.9\n"
    expect read_file_bytes("out/0001/black.png") is none and has_card("0002")
  })
}

test "bad input stops the run before anything is written" with scenarios {
  with_tool(() => {
    write_file("ragged", "tint\nblack,white\n")
    expect run_command("nope riders -o out") == refused("nope: no such file or folder")
    expect run_command("one one -o out")
      == refused("layout line 1: there's no statement named 'tint'")
    expect run_command("layout ragged -o out")
      == refused("riders line 2: a row has a different number of cells than the header")
    expect run_command("layout one -o out --short-panel 31")
      == refused("a short panel can't be longer than the card's 30 dots")
    expect read_file("out/ribbon.csv") is none
  })
}

test "a folder that's in use is left alone" with scenarios {
  with_tool(() => {
    expect run_command("layout one -o out").exit_code == 0
    expect run_command("layout riders -o out") == refused("out: the folder isn't empty")
    expect read_file("out/ribbon.csv") == header + "0001,short,0,15,105,8.9\n"
  })
}

test "two runs at once don't mix their cards" with scenarios {
  with_tool(() => check_concurrent("layout one -o out --short-panel 4", "layout riders -o out"))
}

test "whatever fails, a folder that has a report has its cards" with scenarios {
  with_tool(() => {
    var exit_code = -1
    simulate(() => { exit_code = run_command("layout one -o out").exit_code })
    scenarios.power_loss()
    ribbon = read_file("out/ribbon.csv")
    if exit_code == 0 or ribbon is not none {
      expect ribbon == header + "0001,short,0,15,105,8.9\n" and has_card("0001")
    }
  })
}

test "a rider's photo comes from the pictures folder, and nowhere else" with scenarios {
  with_tool(() => {
    photo = encode.encode(1, 1, :rgb, (_, edit pixels) => pixels.fill(99))
    write_file("art/ann.png", photo)
    write_file("secret.png", photo)
    write_file("layout", "card 30 2\npicture 28 0 2 2 \{photo}")
    write_file("riders", "photo\nann.png\n../secret.png\nbob.png\n\"\"\n")
    result = run_command("layout riders -o out --pictures art")
    expect result.exit_code == 1
    expect result.stderr.lines().map(line => line.cut_text("layout line 2: ").1 else line) == [
      "the picture '../secret.png' isn't inside the pictures folder",
      "art/bob.png: no such file or folder",
      "the picture's name is empty",
    ]
    expect read_file("out/ribbon.csv") == header + "0001,short,15,15,105,8.9\n"

    write_file("layout", "picture 0 0 2 2 ann.png")
    expect run_command("layout riders -o other")
      == refused("layout line 1: a picture needs --pictures FOLDER")
  })
}

test "a warning doesn't stop a card" with scenarios {
  with_tool(() => {
    write_file("layout", "card 20 20\nkeep-clear 0 0 5 5\ntext 0 0 20 20 black left A")
    result = run_command("layout one -o out")
    expect result.exit_code == 0 and has_card("0001")
    expect result.stderr
      == "farecards: warning: layout line 3 runs into a keep-clear area, which stays empty\n"
  })
}
