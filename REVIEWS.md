# Reviews

## 2027-01-09, at 5e56222
Two bugs, and neither spoils a card. I saw no panic, and no wrong plane, panel or report.

### Bugs
1. **A large picture that's chosen by a field makes a batch 14 times slower.**
   - Input: 1,200 riders with the columns `name,fare`, whose fare is always `adult`. adult.png is a
     card's background at 1200 dots to the inch (4048 by 2552, RGB, 18 MB). The layout is
     `picture 0 0 1012 638 {fare}.png`, and then `text 20 20 600 60 black left {name}`.
   - Right: seconds. With `adult.png` written in place of `{fare}.png`, the very same files take
     7.5 s. A background for each fare is an ordinary use of a field.
   - Seen: 102 s on four cores. With a picture of 2024 by 1276 and 1,000 riders, 27 s against 5 s.
2. **`./logo.png` is said to be outside the pictures folder** (minor).
   - Input: `picture 0 0 100 100 ./logo.png`, with logo.png in the `--pictures` folder.
   - Right: the card, as for `logo.png`. NOTES.md only rules out a name that leads out of the folder.
   - Seen: exit 2, with "the picture './logo.png' isn't inside the pictures folder", which is untrue.
     A rider whose cell has such a name is refused with the same words.

### For the owner to decide
The rules allow each of these, but they could hurt. The first five exit with 0 and no warning.
- **A name can be invisible.** After `box 0 0 700 100 {color}`, `text 20 20 600 60 white left {name}`
  gives a rider whose color is `white` a card with no name. Black on a black box is lost too.
- **A "shadow" can wipe a name out.** `text 20 20 600 60 black left {name}`, and then the same line
  in `white`, leaves no black at all. A second black copy 100 dots to the right is printed over it.
- **The margin can change what fixed lettering says.** With `--margin 22`,
  `text 0 20 300 60 black left 18+ only` prints a clean "8+ only". Should that get a warning?
- **A blank cell can become a code.** Without `require number`, `code … {number}` refuses an empty
  cell, but prints the code for a space if the cell holds one.
- **Color that's cropped off a picture can cost full panels.** Take a white picture of 600 by 400,
  with 100 red columns at each end. As `picture 0 0 100 100` on `card 100 100`, all the red is cropped
  off, yet two columns are tinted, and the card takes full panels.
- **A picture that's just under half opaque may dye a code.** Black at opacity 127 turns its white to
  mid gray, and three such pictures turn it nearly black (223 of 255). There's a warning, but the card
  is made.
- **The margin refuses a code that it would only make shorter.** `code 20 0 600 100 {number}` with
  `--margin 6` refuses every card, though each bar would keep 94 of its 100 rows. This bears on the
  first open question in NOTES.md.

### What I tried, on the built program
- 2,874 random layouts of boxes, black lettering, codes, holes, keep-clear areas, backs, margins and
  short panels, against a model of my own. Refusals, panels, planes and the card in each preview all
  agreed. The model took the shape of each line or code from a run with that element alone.
- PNG files of every color type, depth and filter, with and without interlacing and transparency. Over
  3,000 cut or altered ones, and pictures of the largest size.
- 600 codes, read back by a decoder of my own. It used the program's table, so that's still untried.
- The accented Latin letters, by eye. At the smallest sizes, no two print alike but Ð and Đ.
- Odd CSV files, layout lines and values of both numeric options; cells of a megabyte; 5,000 elements;
  12,000 riders.
- Input from pipes, links in and to the folders, output inside the pictures or an earlier batch, a
  preview as a picture, two runs at once, a kill and a rerun, and writes that fail.
