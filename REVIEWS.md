# Reviews

## 2027-01-09, at 5e56222
Two bugs, and neither spoils a card. I saw no panic, and no wrong plane, panel or report.

### Bugs
1. **A large picture that's chosen by a field makes a batch 14 times slower.**
   - Input: 1,200 riders with the columns `name,fare`, whose fare is always `adult`. adult.png is a
     card's background at 1200 dots to the inch (4048 by 2552, RGB, 18 MB). The layout is
     `picture 0 0 1012 638 {fare}.png`, and then `text 20 20 600 60 black left {name}`.
   - Right: seconds. With `adult.png` written in place of `{fare}.png`, the very same files take
     7.5 s. A background for each fare is an ordinary use of a field.
   - Seen: 102 s on four cores. With a picture of 2024 by 1276 and 1,000 riders, 27 s against 5 s.
2. **`./logo.png` is said to be outside the pictures folder** (minor).
   - Input: `picture 0 0 100 100 ./logo.png`, with logo.png in the `--pictures` folder.
   - Right: the card, as for `logo.png`. NOTES.md only rules out a name that leads out of the folder.
   - Seen: exit 2, with "the picture './logo.png' isn't inside the pictures folder", which is untrue.
     A rider whose cell has such a name is refused with the same words.

### For the owner to decide
The rules allow each of these, but they could hurt. The first five exit with 0 and no warning.
- **A name can be invisible.** After `box 0 0 700 100 {color}`, `text 20 20 600 60 white left {name}`
  gives a rider whose color is `white` a card with no name. Black on a black box is lost too.
- **A "shadow" can wipe a name out.** `text 20 20 600 60 black left {name}`, and then the same line
  in `white`, leaves no black at all. A second black copy 100 dots to the right is printed over it.
- **The margin can change what fixed lettering says.** With `--margin 22`,
  `text 0 20 300 60 black left 18+ only` prints a clean "8+ only". Should that get a warning?
- **A blank cell can become a code.** Without `require number`, `code … {number}` refuses an empty
  cell, but prints the code for a space if the cell holds one.
- **Color that's cropped off a picture can cost full panels.** Take a white picture of 600 by 400,
  with 100 red columns at each end. As `picture 0 0 100 100` on `card 100 100`, all the red is cropped
  off, yet two columns are tinted, and the card takes full panels.
- **A picture that's just under half opaque may dye a code.** Black at opacity 127 turns its white to
  mid gray, and three such pictures turn it nearly black (223 of 255). There's a warning, but the card
  is made.
- **The margin refuses a code that it would only make shorter.** `code 20 0 600 100 {number}` with
  `--margin 6` refuses every card, though each bar would keep 94 of its 100 rows. This bears on the
  first open question in NOTES.md.

### What I tried, on the built program
- 2,874 random layouts of boxes, black lettering, codes, holes, keep-clear areas, backs, margins and
  short panels, against a model of my own. Refusals, panels, planes and the card in each preview all
  agreed. The model took the shape of each line or code from a run with that element alone.
- PNG files of every color type, depth and filter, with and without interlacing and transparency. Over
  3,000 cut or altered ones, and pictures of the largest size.
- 600 codes, read back by a decoder of my own. It used the program's table, so that's still untried.
- The accented Latin letters, by eye. At the smallest sizes, no two print alike but Ð and Đ.
- Odd CSV files, layout lines and values of both numeric options; cells of a megabyte; 5,000 elements;
  12,000 riders.
- Input from pipes, links in and to the folders, output inside the pictures or an earlier batch, a
  preview as a picture, two runs at once, a kill and a rerun, and writes that fail.

## 2027-01-09, again, at d2a218a
Two more bugs, and the first can lose a finished batch. The two above are still open. I saw no panic,
and no wrong plane, panel or report in a run whose folder was left alone.

### Bugs
1. **If the output folder is replaced during a run, the run overwrites another batch, and exits 0.**
   - Input: demo/pass.layout, with a.csv and b.csv, which hold 10,000 copies of the demo's first and
     fourth rider. Start a.csv with `--out cards`, and suspend it after a second, as Ctrl-Z does.
     `mv cards cards.old`, run b.csv to its end with `--out cards`, and then resume the first run.
   - Right: the first run finishes in the folder that it reserved, or stops with exit 3. By rule 6 in
     NOTES.md, nothing is overwritten or mixed in, and the report is that of the planes in the folder.
   - Seen, six times in six: both runs exit 0, with no warning. About 8,600 of b.csv's cards are
     overwritten, and so is its ribbon.csv. The other 1,400 or so remain, with full panels, and the
     new report lists them as short.
   - It needs no suspending. With `--out cur`, where cur is a link, pointing the link at a finished
     batch during the run overwrote that batch from about card 2100 on, with exit 0.
   - Nor does it need a second batch. After just `mv cards cards.old` during a run, a new `cards` had
     7,735 cards and a ribbon.csv of 10,000, with exit 0. README.md says that a folder with a
     ribbon.csv is complete. That was one try in five, and the others rightly exited 3. `rm -rf cards`
     during a run left 7,721 cards under a report of 10,000, also with exit 0.
2. **`--out cards/.` is refused** (minor).
   - Input: the first demo with `--out cards/.`, where cards is new or empty.
   - Right: the cards, as for `--out cards`, `--out cards/` and `--out .`, which all work.
   - Seen: exit 2, with "(an invalid path, such as one with a name that's empty, . or .., or contains
     a slash): the path or the operation is invalid". That names neither the option nor the folder.

### For the owner to decide
The rules allow each of these, or can be read so, but they could hurt. All but the last exit with 0
and no warning.
- **A rider's picture isn't protected.** `black-picture 0 0 290 290 {qr}`, the only way to print a QR
  code, is made with a `hole` or a `keep-clear` through its middle. So is a `picture … {photo}` that
  a later box hides altogether.
- **A picture of a code comes out blurred.** A black and white grid of 29 by 29 pixels, as a
  `black-picture` of 290 by 290, has half-tone smudges for squares. Even at its own size, a picture
  that's one pixel wider than its box is smeared: stripes one pixel wide turn into a checkerboard.
- **A half-clear picture turns black to pure white.** Under a white picture at opacity 128, a `black`
  box comes out as bare card, while a `#010101` one comes out mid gray. At opacity 127 it stays solid
  black. Neither README.md nor NOTES.md gives this rule.
- **Color under black of the same shape can cost full panels.** With `box 900 0 112 638 #0b5d8c`,
  `box 86 158 180 42 #c81e32 21` and then the same box in `black`, 40 faint red dots are left around
  the corners, and the card takes full panels. Lettering does the same. NOTES.md says that color
  that's hidden by black never costs a full panel.
- **A name can be printed on top of fixed lettering.** `text 20 20 600 60 black left Valid until 2027`
  and then `{name}` in the same box gives a card with one over the other. Only later lettering counts
  as hiding a name, though black on black is the same in either order.
- **A comment at a line's end goes into the code.** `code 0 0 1000 60 {number} # pass number` is taken
  with the comment as part of its value, which nobody can see in the preview.
- **Mistakes in the riders' file that are still valid CSV pass unseen.** Two files that are joined give
  a card for the second header, with the name "name". A row that's there twice gets two cards. A note
  that starts with a stray `"`, and a later one that ends with `"`, make three riders into one.
- **Ctrl-C leaves cards with some of their planes or sides missing.** There's no ribbon.csv, so the
  batch shows as incomplete, but rule 8 says that a card is made whole or not at all.

### What I tried, on the built program
- 2,074 random layouts of scaled, cropped and partly clear pictures, black pictures, rounded boxes and
  colored lettering, with margins and short panels, against a model of my own. Refusals, panels, black
  and previews agreed exactly, and dyes to within 2 of 255. The model took each line's shape from a
  run with that line alone, and follows the program's choice of filter and dot pattern. I left out 426
  more layouts, in which some dot was exactly half opaque.
- 49 PNG files from Go's test data, including its copy of PngSuite, against Go's decoder. All agreed,
  and Go read every file that the program wrote. Five files named as invalid were refused.
- 3,000 altered copies of the two-sided demo's layout and riders, for panics.
- Options in each order and spelling, and given twice. Folder names with line breaks, dots and bytes
  that aren't UTF-8. Pictures in subfolders and behind links.
- The output folder moved, removed, swapped and relinked during a run. SIGINT, SIGTERM and SIGHUP, a
  low limit on open files, and a standard output that's full or closed.
- 100,000 small cards among as many refusals, a million refusals, 100,000 columns, and a letter with
  400,000 accents. Every refusal of the million got its message.
