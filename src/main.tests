// These tests run the real main on a simulated machine. This file has the shared helpers, and tries
// a run as a whole. Each rule's tests are in a file of their own, in command/.
import server/scenarios { CommandResult, main_host, read_file, read_file_bytes, run_command }
import server/scenarios { write_file }

pub const two_boxes = "card 30 2\nkeep-clear 10 0 2 2\nbox 0 0 4 2 #ff0000\nbox 26 0 4 2 \{tint}\n"
pub const header = "card,panels,color_start,color_length,ribbon_dots,ribbon_mm\n"
pub const sides_header = "card,side,panels,color_start,color_length,ribbon_dots,ribbon_mm\n"

// The machine starts with the files `layout`, `riders` and `one`, which has a single rider.
pub fn with_tool(scene: fn()) {
  scenarios.run(
    main,
    autostart: false,
    files: [("layout", two_boxes), ("riders", "tint\nblack\n#00ff00\n"), ("one", "tint\nwhite\n")],
    scene,
  )
}

// Writes the layout and the riders, and runs the command on them into the folder `out`.
pub fn run_layout(layout_text: Str, riders: Str, options: Str = "") -> CommandResult {
  write_file("layout", layout_text)
  write_file("riders", riders)
  run_command("layout riders -o out {options}")
}

pub fn totals(counts: Str, used: Str, saved: Str) -> Text {
  "{counts}\nRibbon used: {used} mm, which is {saved} mm less than all full\n"
}

// What a run that can't start gives.
pub fn stopped(message: Str) -> CommandResult {
  CommandResult { exit_code: 2, stderr: "farecards: {message}\n" }
}

// Returns each file below a folder, by its path from there.
pub fn files_in(folder: Str) -> Map<Text, List<u8>> {
  var files = Map<Text, List<u8>>()
  main_host().edit_disk((edit disk) => {
    for path, contents in disk.files {
      if path.strip_prefix("{folder}/") is some(name) { files[name] = contents }
    }
  })

  files
}

pub fn has_card(name: Str) -> Bool {
  ["yellow", "magenta", "cyan", "black", "coat", "preview"].all(file => {
    read_file_bytes("out/{name}/{file}.png") is some(bytes) and bytes.size > 0
  })
}

// Returns the cells of each row of out/ribbon.csv, after its header.
pub fn report_rows() -> List<List<Text>> {
  text = read_file("out/ribbon.csv") else panic("it's saved")
  text.lines()[1..].map(line => line.split(',').map(cell => "{cell}"))
}

// Returns each line of standard error, without the program's name.
pub fn messages(result: CommandResult) -> List<Text> {
  result.stderr.lines().map(line => "{line.trim_prefix("farecards: ")}")
}

// Runs a layout on some riders. Returns the names of the cards that were made, and the messages
// about those that weren't, once it has checked that the exit code and the folder agree with them.
pub fn made_and_refused(layout_text: Str, riders: Str) -> (List<Text>, List<Text>) {
  result = run_layout(layout_text, riders)
  made: List<Text> = report_rows().map(row => row[0])
  refusals = messages(result).filter(message => not message.starts_with("warning: "))
  expect result.exit_code == if refusals.is_empty() { 0 } else { 1 }
  expect made.all(name => has_card(name)) and files_in("out").size == 6 * made.size + 1
  (made, refusals)
}

// The message about a refused rider, if the riders' file has one line for each.
pub fn refusal(number: Int, reason: Str) -> Text {
  "card 000{number} (riders line {number + 1}) wasn't made: {reason}"
}

test "each rider gets planes and a preview, and the ribbon is reported" with scenarios {
  with_tool(() => {
    summary = totals("2 cards: 1 on short color panels, 1 on full ones", "21.6", "3.8")
    expect run_command("layout riders --out out") == CommandResult { stdout: summary }
    expect read_file("out/ribbon.csv")
      == header + "0001,short,0,15,105,8.9\n0002,full,0,30,150,12.7\n"
    expect has_card("0001") and has_card("0002")
  })
}

test "a refused rider takes no ribbon, and doesn't hold up the others" with scenarios {
  with_tool(() => {
    result = run_layout(two_boxes, "tint\n\nteal\nblack\n")
    expect result.exit_code == 1
    expect result.stderr
      == "farecards: card 0001 (riders line 3) wasn't made: "
        + "layout line 4: expected black, white or #rrggbb, but found 'teal'\n"
    expect read_file("out/ribbon.csv") == header + "0002,short,0,15,105,8.9\n"
    expect read_file_bytes("out/0001/black.png") is none and has_card("0002")
  })
}

test "bad input stops the run before anything is written" with scenarios {
  with_tool(() => {
    write_file("ragged", "tint\nblack,white\n")
    expect run_command("nope riders -o out") == stopped("nope: no such file or folder")
    expect run_command("one one -o out")
      == stopped("layout line 1: there's no statement named 'tint'")
    expect run_command("layout ragged -o out")
      == stopped("riders line 2: a row has a different number of cells than the header")
    expect run_command("layout one -o out --short-panel 31")
      == stopped("a short panel can't be longer than the card's 30 dots")
    expect read_file("out/ribbon.csv") is none
  })
}

test "files may have CR LF, a byte-order mark, empty lines and quoted cells" with scenarios {
  with_tool(() => {
    text = "# A season pass\r\n\r\ntext 20 20 600 60 black left \{name}\r\n"
    riders = "\u{feff}name,note\r\n\"Okafor, Amara\",\r\n\r\nAl,\"two\r\nlines\"\r\n"
    expect run_layout(text, riders) == CommandResult {
      stdout: totals("2 cards: 2 on short color panels, 0 on full ones", "599.8", "257.0"),
    }
  })
}

test "a bad row stops the run, even after a good one" with scenarios {
  with_tool(() => {
    expect run_layout("text 20 20 600 60 black left \{name}\n", "name,number\nAl,1\nBo,2,3\n")
      == stopped("riders line 3: a row has a different number of cells than the header")
    expect files_in("out").is_empty()
  })
}
