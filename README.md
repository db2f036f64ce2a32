# farecards

farecards is a command for a fare office that prints its own cards. It takes a layout and a list of
riders, draws a card for each rider, and splits it into the yellow, magenta, cyan, solid black and
clear-coat planes that a simulated card printer lays down from successive panels of its ribbon. It
saves the planes, a preview of each card, and a report of the ribbon used. It follows three rules:

1. Black lettering and codes go only on the solid black plane.
2. Every plane is empty over a keep-clear area, such as a chip's contacts.
3. Short color panels, which save ribbon, are chosen exactly when all of a side's colored dots fit
   within their length.

## Making a batch
From the top of this project, build the program and run it on the demo. The folder `cards` has to be
new or empty.

    stet build -o farecards
    ./farecards demo/pass.layout demo/riders.csv --pictures demo/pictures --out cards

That prints:

    4 cards: 3 on short color panels, 1 on full ones
    Ribbon used: 1328.1 mm, which is 385.6 mm less than all full

Look at cards/0001/preview.png, and then at cards/0004/preview.png, whose red badge is too far from
its photo for a short panel. A short panel is half the card's length, or `--short-panel DOTS`.

The second demo has a lanyard slot, and a stripe and a code on its back:

    ./farecards demo/two-sided.layout demo/riders.csv --pictures demo/pictures --out two-sided

That prints:

    4 cards, 8 sides: 4 on short color panels, 0 on full ones, 4 on none
    Ribbon used: 1885.0 mm, which is 1542.3 mm less than all full

In two-sided/0001, compare preview.png with back/preview.png. The slot is written once, and is
clear on both. The back is all black, so it takes no color panels.

## Input
The riders are a CSV file with a header. The layout has one statement on each line, and a line that
starts with `#` is a comment. Sizes are in dots, at 300 to the inch, from the top left corner.

| Statement | What it does |
|-|-|
| `card WIDTH HEIGHT` | Sets the card's size, up to 4096 on a side. It comes first, and the default is 1012 by 638. |
| `keep-clear X Y WIDTH HEIGHT` | Keeps all ink and clear coat off an area, such as a chip's contacts. |
| `hole X Y WIDTH HEIGHT` | Is a keep-clear area that goes through the card, such as a lanyard slot. It may be written on either side. |
| `back [tumble]` | Ends the front. The elements and keep-clear areas after it are the back's. There can only be one. |
| `require COLUMN` | Refuses each rider whose cell in that column is blank. COLUMN is the rest of the line, without braces, and needn't be printed. |
| `box X Y WIDTH HEIGHT COLOR [RADIUS]` | Fills a box, with rounded corners if there's a radius. |
| `text X Y WIDTH HEIGHT COLOR ALIGN WORDS` | Draws a line as tall as the box, or smaller to fit its width. ALIGN is `left`, `center` or `right`. |
| `code X Y WIDTH HEIGHT VALUE` | Draws a Code 128 bar code in black, on a white ground. |
| `picture X Y WIDTH HEIGHT FILE` | Fills the box with a PNG from the `--pictures` folder, cropped evenly to the box's shape. |
| `black-picture X Y WIDTH HEIGHT FILE` | Does the same in patterns of black dots, which take no color panel. |

Each element covers those before it, except where a picture is transparent. A COLOR is `black`,
`white` or `#rrggbb`, and `#000000` is the same as `black`. In a COLOR, WORDS, VALUE or FILE, `{name}`
is a field, which stands for the rider's cell in that column. Write `{{` for a brace.

A `black-picture` of a QR code stays sharp. If it isn't being shrunk, and each of its pixels is opaque
black, opaque white or wholly clear, each dot takes the pixel under its center. On a boundary, that's
the right or lower one. Other pictures are smoothed as they're scaled.

A comment needs a line of its own. If a code's VALUE has a space and then `#`, outside a field's braces,
the run doesn't start. Cells, column names and lettering may hold `#`, and a VALUE may start with it.

## Two sides
The back is measured from its top left corner as you look at it, and is never mirrored. The card is
turned left to right, like a book's page, so on the other side a hole's X becomes the card's width −
X − WIDTH. With `back tumble` it's turned top to bottom, and the hole's Y becomes the card's height −
Y − HEIGHT instead. Nothing else on one side affects what's drawn on the other. The card's size, the
short panel's length and every `require` apply to the whole card.

The front is always printed, and the back is if it has any black or color for this rider. Each
printed side takes a black panel, and a panel of clear coat for every dot that isn't kept clear. Each
side with color takes its own color panels. If neither side has color, the front takes blank short ones.

## A white margin
For a printer that smears ink at a card's edge, `--margin DOTS` leaves the outermost DOTS rows and
columns white, along all four edges of each side. With `--margin 6` on the default card, ink can go
in columns 6 to 1005 and rows 6 to 631. DOTS is a whole number, and the default is 0. Twice DOTS has
to be less than both the card's width and its height, or the run doesn't start.

Color and black that the layout draws in the margin are left off, and nothing is moved or shrunk. The
clear coat still goes to the edge. Only the ink that's left decides a side's color panels, and whether
a back is printed. Panels are as long as ever, and a short one may lie over the margin.

A code or a rider's details are never cut, so a card that would lose part of one is refused.

## Cards that are refused
A refused rider gets a message, takes no ribbon, and doesn't hold up the others. If either side is
refused, so is the whole card.

A cell is blank if it's empty or holds only spaces. A row whose cells are all blank is refused, and
so is one with a blank cell in a column that the layout requires. Other cells may be blank.

Lettering whose WORDS have a field is one of the rider's *details*. Its dots are protected, and so is
every dot of a code's box. A card is refused if a protected dot lies in a keep-clear area, or a later
element covers at least half of it:

    farecards: card 0002 (riders line 3) wasn't made: layout line 2 hides part of layout line 1

A box covers its rounded shape, a code its whole box, and a picture the dots where it's at least half
opaque. Lettering's dots, whatever its color, are those that it would print in black. So boxes that
merely overlap refuse nobody. To allow for shadows, lettering may cover earlier lettering whose WORDS
are written the same.

A card is also refused if a detail, or any of a code's bars, reaches into the margin. The white at
each end of a code may lie there, since it comes out the same.

    farecards: card 0002 (riders line 3) wasn't made: the margin hides part of layout line 1

A detail also has to be seen. It can't be if it has dots, and on the finished side each of them has
exactly the ink of the dots above, below, left and right of it, where the card has those. That catches
white on white, black on black, and a name that its shadow wipes out, even on a back that wouldn't be
printed. A side's other reasons come first, and the first such line is named:

    farecards: card 0002 (riders line 3) wasn't made: layout line 2 can't be seen

The run gives a warning if the box of any lettering or code runs into a keep-clear area, or a later
element overlaps it, whether or not a card is refused. Lettering over lettering gets no warning.

## Output
The `--out` folder has to be new or empty. Each rider gets a numbered folder in it, which holds:
- yellow.png, magenta.png, cyan.png, black.png and coat.png. A pixel's palette index is its amount of
  ink, from 0 to 255. A color plane is only as wide as its panel.
- preview.png, which is the card as printed from those planes. Keep-clear areas are gray, and three
  stripes below the card show where the color panels lie.
- back, if the back is printed, which is a folder with the same files for that side.

A side without color panels has no yellow.png, magenta.png or cyan.png, and no stripes.

ribbon.csv is written last. For each card, it says whether the panels are short or full, the column
where they start, their length, and the ribbon that the card takes. If the layout has a `back`, there's
a row for each printed side, and the summary's "all full" is five full panels for each of them:

    card,side,panels,color_start,color_length,ribbon_dots,ribbon_mm
    0001,front,short,506,506,3542,299.9
    0001,back,none,0,0,2024,171.4

If the folder is moved during a run, or a link to it is repointed, the run finishes in the folder
where it began. If the folder or any card's file is removed, the run exits with 3 and writes no report.

The exit code is 0 if every card was made, 1 if some riders were refused and the rest were made, 2 if
the run couldn't start, and 3 if the output is incomplete.

On four cores it makes about 300 of the first demo's cards a second. A picture that several riders
share, such as `{fare}.png`, is read and scaled just once for its line of the layout. Each line keeps up
to 32 of them, the commonest first. Any others, and a rider's own photo, are read for each card.

## Limits
**Scan a first card before you print a batch.** No code has been tried on a real scanner.

**Don't print a folder that has no ribbon.csv.** An interrupted run leaves partial cards, and no report.
Before it writes the report, a run looks for each card's files by name, so it doesn't notice one that
was altered, or one that's removed by itself after it has been found.

Look at the previews too, since nothing warns of these:
- The margin can cut fixed lettering, so "18+ only" may print as "8+ only".
- A name can be printed over earlier fixed lettering.
- Lettering that's faint, or only partly lost in what's around it, is printed. So is white on `#fffffe`,
  and a white name with just one letter over color. Fixed lettering may be invisible.
- A picture, even of a QR code, isn't protected from holes or later elements. A picture that's at
  least half opaque removes the solid black under it.
- Faint dye is left around a rounded box or lettering under black of the same shape. That dye, or
  color that's cropped off a picture, can cost full panels.
- A cell of one space becomes a code, unless its column is required.
- A repeated header or row in the riders' file passes unseen, and so does a pair of stray quotes.

When you write a layout, keep these in mind:
- The picture `./logo.png` is refused, so write `logo.png`.
- A picture's EXIF rotation and color profile are ignored. Save it upright, and in sRGB.
- A code's bars aren't always the shortest that Code 128 allows, so it may need a wider box than
  another program's would. For example, `12345A` needs 242 dots where 220 could do.
- A code can't have a space and then `#` written in the layout, so put that text in a cell. Only that
  form of comment is caught: `{number}# note` goes into the bars, and a comment after WORDS is printed.

## What's proved
These hold for each side of every card that the command saves, whatever the layout and the riders.
They're about the planes before they're encoded as PNG files. src/rules.stet has the main definitions.

1. **Black.** Lettering in `black` or `#000000`, and a code's bars, are drawn in solid black and add no
   dye. No dot has both black and dye. A code's box has black just where its bars are, and no dye
   unless a later element overlaps it, as a picture that's less than half opaque may.
2. **Keep-clear areas.** Every plane, the clear coat too, is empty over the side's own `keep-clear` and
   `hole` lines, and over the other side's holes.
3. **Panels.** A side with color takes short panels exactly when all its colored dots fit within their
   length, and otherwise full ones. A side without color takes none, except that the front takes
   short ones if neither side has color.

The rest of the proofs protect the rider and the report:
- The margin has no color or black. Outside it and the keep-clear areas, every dot is printed as that
  side's elements draw it, in their order and their colors, from one rider's unchanged cells. A back
  is saved exactly when it has black or color.
- Lettering is drawn with every stroke, inside its box to within a twentieth of a dot. A code has
  every bar of a Code 128 that reads as its whole text, with its check symbol and quiet zones.
- No protected dot is kept clear or half covered by a later element, shadows aside, and no detail or
  bar reaches into the margin. Each detail that has dots can be seen, in the sense given above. The
  checks that see to this refuse no other card.
- A layout gets a warning if a keep-clear area or a later element overlaps the box of any lettering
  or code, unless it's lettering over lettering.
- A card's row has more than plain spaces in each required cell, and in at least one cell.
- ribbon.csv has a row for each saved side, with its panels and the length of its planes. The summary
  gives the total of those lengths, rounded just once. A refused rider leaves nothing in the folder.
- Files are only saved in the folder that was found empty, and never over another. The report only gets
  its name once the cards have been saved, synced and found again.

The proofs don't rule out a crash, since some indexes and arithmetic are only checked at run time. They
rely on the claims of Stet's own libraries, such as csv and unicode.

## What's only tested
- **Who gets a card.** The proofs would allow anyone to be refused. Tests compare generated layouts and
  riders with plain models of who's refused and why, and try other kinds of space as blank cells.
- **Reading the input.** Tests cover the card's size, each element's kind, box, operands and order,
  the mistakes that stop a run, and that the files' text is what gets parsed.
- **Shapes.** Which dots a picture or a rounded box covers is only tested, wherever a rule above depends
  on it. So are the font's shapes, spacing, alignment and accents, and the pen's formula.
- **The table of Code 128 patterns.** It's compared with a second copy, but both were written from memory.
- **Pictures.** Tests cover decoding and scaling them, and that a shared one is read once, and goes to
  just the riders who name it.
- **The output.** Tests cover the PNG files and their names, the preview, the centering of short panels,
  the summary's counts, which warnings are printed, and the exit code. For generated layouts of boxes
  and holes, the saved planes and the report are compared with a plain model.
- **The folder.** Tests check that two runs don't mix their cards, and that a folder with a ribbon.csv is
  complete, even after a crash or a power cut, or if the folder is moved or emptied during the run.

## Working on it
src/main.stet shows the order of a run, and src/design.stet turns a rider's record into a card. The
command's tests are in src/command, with a file for each rule, and the scripts in test/ try the built
program. NOTES.md has the rules that a change has to keep. To check a change, run these:

    stet prove --thorough
    stet test --thorough --scripts
