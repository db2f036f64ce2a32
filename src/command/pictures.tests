// Where pictures come from, and how riders share them.
import server/scenarios { CommandResult, read_file, run_command, write_file }
import ../main { files_in, header, messages, refusal, run_layout, stopped, totals, with_tool }
import ../png/encode

test "a rider's photo comes from the pictures folder, and nowhere else" with scenarios {
  with_tool(() => {
    photo = encode.encode(1, 1, :rgb, (_, edit pixels) => pixels.fill(99))
    write_file("art/ann.png", photo)
    write_file("secret.png", photo)
    riders = "photo,id\nann.png,1\n../secret.png,2\nbob.png,3\n\"\",4\n"
    result = run_layout("card 30 2\npicture 28 0 2 2 \{photo}", riders, "--pictures art")
    expect result.exit_code == 1
    expect messages(result) == [
      refusal(2, "layout line 2: the picture '../secret.png' isn't inside the pictures folder"),
      refusal(3, "layout line 2: art/bob.png: no such file or folder"),
      refusal(4, "layout line 2: the picture's name is empty"),
    ]
    expect read_file("out/ribbon.csv") == header + "0001,short,15,15,105,8.9\n"

    write_file("layout", "picture 0 0 2 2 ann.png")
    expect run_command("layout riders -o other")
      == stopped("layout line 1: a picture needs --pictures FOLDER")
  })
}

test "each rider who shares a picture that can't be drawn gets the reason" with scenarios {
  with_tool(() => {
    write_file("art/notes.png", "not a picture\n")
    riders = "photo\nnotes.png\n../riders\nnotes.png\n"
    result = run_layout("picture 0 0 100 100 \{photo}\n", riders, "--pictures art")
    expect result.exit_code == 1
    expect result.stdout == totals("0 cards: 0 on short color panels, 0 on full ones", "0.0", "0.0")
    expect messages(result) == [
      refusal(1, "layout line 1: the picture 'notes.png' isn't a PNG file"),
      refusal(2, "layout line 1: the picture '../riders' isn't inside the pictures folder"),
      refusal(3, "layout line 1: the picture 'notes.png' isn't a PNG file"),
    ]
  })
}

// The last two can't be drawn.
type Art = red | green | blue | damaged | missing
type Choices = List<(Art, Art)> where it.size <= 6

fn write_art() {
  for at, art in [Art.red, :green, :blue] {
    write_file("art/{art.name}.png", encode.encode(3, 1, :rgb, (_, edit pixels) => {
      pixels.copy_from(List.filled_by(9, i => if i % 3 == at { u8(120 * (i / 3)) } else { 40 }))
    }))
  }

  write_file("art/damaged.png", encode.signature)
}

// The same names go in boxes of different sizes, in color and in black, and on both sides.
fn art_layout(one: Str, other: Str) -> Text {
  """
    card 8 4
    picture 0 0 6 2 {one}.png
    picture 2 2 3 1 {other}.png
    back
    black-picture 0 0 8 4 {one}.png
    """
}

fn run_art(riders: Choices) -> CommandResult {
  rows = riders.map(((one, other)) => "{one.name},{other.name}\n").join("")
  run_layout(art_layout(`{one}`, `{other}`), "one,other\n{rows}", "-p art")
}

test "each element reads a picture just once, however many riders have it, in any order" (
  drawn: Choices,
) with scenarios {
  with_tool(() => {
    write_art()
    riders =
      drawn.filter(((one, other)) => Int(one) <= Int(Art.blue) and Int(other) <= Int(Art.blue))
    reads_before = Fs.read.calls.size
    expect run_art(riders).exit_code == 0

    // The layout and the riders are read too.
    (ones, others) = (Set.of(riders.map(pair => pair.0)), Set.of(riders.map(pair => pair.1)))
    expect Fs.read.calls.size - reads_before == 2 + 2 * ones.size + others.size
  })
}

test "each rider gets the files, or the reason, that writing their pictures out would give" (
  riders: Choices,
) with scenarios {
  with_tool(() => {
    write_art()
    result = run_art(riders)
    write_file("riders", "name\nAl\n")
    var reasons = ""
    for at, (one, other) in riders {
      write_file("layout", art_layout(one.name, other.name))
      alone = run_command("layout riders -p art -o alone{at}")
      expect files_in("out/000{at + 1}") == files_in("alone{at}/0001")
      reasons.add(alone.stderr.replace("farecards: ", "farecards: {refusal(at + 1, "")}"))
    }

    expect result.stderr == reasons
  })
}
