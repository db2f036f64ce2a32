# farecards

Splits fare cards into yellow, magenta, cyan, solid black and clear-coat passes for a simulated card
printer. When all of a card's color fits under short color panels it uses those, and saves ribbon.

    stet build -o farecards
    ./farecards demo/pass.layout demo/riders.csv --pictures demo/pictures --out cards

That prints:

    4 cards: 3 on short color panels, 1 on full ones
    Ribbon used: 1328.1 mm, which is 385.6 mm less than all full

Look at cards/0001/preview.png, and then at cards/0004/preview.png, whose red badge is too far from
its photo for a short panel. A short panel is half the card's length, or `--short-panel DOTS`.

The second demo has a lanyard slot, and a stripe and a code on its back:

    ./farecards demo/two-sided.layout demo/riders.csv --pictures demo/pictures --out two-sided

    4 cards, 8 sides: 4 on short color panels, 0 on full ones, 4 on none
    Ribbon used: 1885.0 mm, which is 1542.3 mm less than all full

In two-sided/0001, compare preview.png with back/preview.png. The slot is written once, and is
clear on both. The back is all black, so it takes no color panels.

## Input
The riders are a CSV file with a header. The layout has one statement on each line, and a line that
starts with `#` is a comment. Sizes are in dots, at 300 to the inch, from the top left corner.

| Statement | What it does |
|-|-|
| `card WIDTH HEIGHT` | Sets the card's size, up to 4096 on a side. It comes first, and the default is 1012 by 638. |
| `keep-clear X Y WIDTH HEIGHT` | Keeps all ink and clear coat off an area, such as a chip's contacts. |
| `hole X Y WIDTH HEIGHT` | Is a keep-clear area that goes through the card, such as a lanyard slot. It may be written on either side. |
| `back [tumble]` | Ends the front. The elements and keep-clear areas after it are the back's. There can only be one. |
| `require COLUMN` | Refuses each rider whose cell in that column is blank. COLUMN is the rest of the line, without braces, and needn't be printed. |
| `box X Y WIDTH HEIGHT COLOR [RADIUS]` | Fills a box, with rounded corners if there's a radius. |
| `text X Y WIDTH HEIGHT COLOR ALIGN WORDS` | Draws a line as tall as the box, or smaller to fit its width. ALIGN is `left`, `center` or `right`. |
| `code X Y WIDTH HEIGHT VALUE` | Draws a Code 128 bar code in black, on a white ground. |
| `picture X Y WIDTH HEIGHT FILE` | Fills the box with a PNG from the `--pictures` folder, cropped evenly to the box's shape. |
| `black-picture X Y WIDTH HEIGHT FILE` | Does the same in patterns of black dots, which take no color panel. |

Each element covers those before it, except where a picture is transparent. A COLOR is `black`,
`white` or `#rrggbb`, and `#000000` is the same as `black`. In a COLOR, WORDS, VALUE or FILE, `{name}`
is a field, which stands for the rider's cell in that column. Write `{{` for a brace.

A `black-picture` of a QR code stays sharp. If it isn't being shrunk, and each of its pixels is opaque
black, opaque white or wholly clear, each dot takes the pixel under its center. On a boundary, that's
the right or lower one. Other pictures are smoothed as they're scaled.

A comment needs a line of its own. If a code's VALUE has a space and then `#`, outside a field's braces,
the run doesn't start. Cells, column names and lettering may hold `#`, and a VALUE may start with it.

## Two sides
The back is measured from its top left corner as you look at it, and is never mirrored. The card is
turned left to right, like a book's page, so on the other side a hole's X becomes the card's width −
X − WIDTH. With `back tumble` it's turned top to bottom, and the hole's Y becomes the card's height −
Y − HEIGHT instead. Nothing else on one side affects what's drawn on the other. The card's size, the
short panel's length and every `require` apply to the whole card.

The front is always printed, and the back is if it has any black or color for this rider. Each
printed side takes a black panel, and a coat panel that coats every dot that isn't kept clear. Each side
with color takes its own color panels. If neither side has color, the front takes blank short ones.

## A white margin
For a printer that smears ink at a card's edge, `--margin DOTS` leaves the outermost DOTS rows and
columns white, along all four edges of each side. With `--margin 6` on the default card, ink can go
in columns 6 to 1005 and rows 6 to 631. DOTS is a whole number, and the default is 0. Twice DOTS has
to be less than both the card's width and its height, or the run doesn't start.

Color and black that the layout draws in the margin are left off, and nothing is moved or shrunk. The
clear coat still goes to the edge. Only the ink that's left decides a side's color panels, and whether
a back is printed. Panels are as long as ever, and a short one may lie over the margin.

A code or a rider's details are never cut, so a card that would lose part of one is refused.

## Cards that are refused
A refused rider gets a message, takes no ribbon, and doesn't hold up the others. If either side is
refused, so is the whole card.

A cell is blank if it's empty or holds only spaces. A row whose cells are all blank is refused, and
so is one with a blank cell in a column that the layout requires. Other cells may be blank.

Lettering whose WORDS have a field is one of the rider's *details*. Its dots are protected, and so is
every dot of a code's box. A card is refused if a protected dot lies in a keep-clear area, or a later
element covers at least half of it:

    farecards: card 0002 (riders line 3) wasn't made: layout line 2 hides part of layout line 1

A box covers its rounded shape, a code its whole box, and a picture the dots where it's at least half
opaque. Lettering's dots, whatever its color, are those that it would print in black. So boxes that
merely overlap refuse nobody. To allow for shadows, lettering may cover earlier lettering whose WORDS
are written the same.

A card is also refused if a detail, or any of a code's bars, reaches into the margin. The
white at each end of a code may lie there, since it comes out the same.

    farecards: card 0002 (riders line 3) wasn't made: the margin hides part of layout line 1

A detail also has to be seen. It can't be if it has dots, and on the finished
side each of them has exactly the ink of the dots above, below, left and right of it, where the card
has those. That catches white on white, black on black, and a name that its shadow wipes out, even on
a back that wouldn't be printed. A side's other reasons come first, and the first such line is named:

    farecards: card 0002 (riders line 3) wasn't made: layout line 2 can't be seen

The run gives a warning if the box of any lettering or code runs into a keep-clear area, or a later
element overlaps it, whether or not a card is refused. Lettering over lettering gets no warning.

## Output
The `--out` folder has to be new or empty. Each rider gets a numbered folder in it, which holds:
- yellow.png, magenta.png, cyan.png, black.png and coat.png. A pixel's palette index is its amount of
  ink, from 0 to 255. A color plane is only as wide as its panel.
- preview.png, which is the card as printed from those planes. Keep-clear areas are gray, and three
  stripes below the card show where the color panels lie.
- back, if the back is printed, which is a folder with the same files for that side.

A side without color panels has no yellow.png, magenta.png or cyan.png, and no stripes.

ribbon.csv is written last. For each card, it says whether the panels are short or full, the column
where they start, their length, and the ribbon that the card takes. If the layout has a `back`, there's
a row for each printed side, and the summary's "all full" is five full panels for each of them:

    card,side,panels,color_start,color_length,ribbon_dots,ribbon_mm
    0001,front,short,506,506,3542,299.9
    0001,back,none,0,0,2024,171.4

If the folder is moved during a run, or a link to it is repointed, the run finishes in the folder
where it began. If the folder or any card's file is removed, the run exits with 3 and writes no report.

The exit code is 0 if every card was made, 1 if some riders were refused and the rest were made, 2 if
the run couldn't start, and 3 if the output is incomplete.

On four cores it makes about 300 of the first demo's cards a second. A picture that several riders
share, such as `{fare}.png`, is read and scaled just once for its line of the layout. Each line keeps up
to 32 of them, the commonest first. Any others, and a rider's own photo, are read for each card.

## Limits
**Scan a first card before you print a batch.** No code has been tried on a real scanner.

**Don't print a folder that has no ribbon.csv.** An interrupted run leaves partial cards, and no report.
Before it writes the report, a run looks for each card's files by name, so it doesn't notice one that
was altered, or one that's removed by itself after it has been found.

Look at the previews too, since nothing warns of these:
- The margin can cut fixed lettering, so "18+ only" may print as "8+ only".
- A name can be printed over earlier fixed lettering.
- Lettering that's faint, or only partly lost in what's around it, is printed. So is white on `#fffffe`,
  and a white name with just one letter over color. Fixed lettering may be invisible.
- A picture, even of a QR code, isn't protected from holes or later elements. A picture that's at
  least half opaque removes the solid black under it.
- Faint dye is left around a rounded box or lettering under black of the same shape. That dye, or
  color that's cropped off a picture, can cost full panels.
- A cell of one space becomes a code, unless its column is required.
- A repeated header or row in the riders' file passes unseen, and so does a pair of stray quotes.

When you write a layout, keep these in mind:
- The picture `./logo.png` is refused, so write `logo.png`.
- A picture's EXIF rotation and color profile are ignored. Save it upright, and in sRGB.
- A code's bars aren't always the shortest that Code 128 allows, so it may need a wider box than
  another program's would. For example, `12345A` needs 242 dots where 220 could do.
- A code can't have a space and then `#` written in the layout, so put that text in a cell. Only that
  form of comment is caught: `{number}# note` goes into the bars, and a comment after WORDS is printed.

## What's proved
These hold for each side of every card that the command saves, whatever the layout and the riders.
They're about the planes before they're written as PNG files. Which dots a picture or a rounded box
covers is only tested, wherever a rule depends on it. src/rules.stet has the main definitions.

**Black**
- Lettering is drawn in solid black exactly when its color is `black` or `#000000`. No dot has both
  black and dye.
- A code's box has black just where its bars are, whatever is behind it. It has no dye either, except
  where a later element overlaps it. A picture that's less than half opaque can tint it there.
- Dye appears only inside the box of a color picture, or of a box or lettering that's neither black
  nor white. So black lettering and codes never count as color.

**Keep-clear areas, the margin and panels**
- A side's keep-clear areas are just those on its own `keep-clear` and `hole` lines, and the other
  side's holes, turned as the `back` line says. Every plane, the clear coat too, is empty over them.
- The margin that the operator asked for has no color or black. It's coated wherever it isn't kept
  clear.
- A side with color takes short panels exactly when all its colored dots fit within the operator's
  length, or half the card's if none is given, and otherwise full ones. The panels stay on the card.
- A side without color takes no color panels, except that the front takes short ones if neither side
  has color. So a card takes a second set only if both sides have color.
- Every dot outside the keep-clear areas and the margin is printed as the elements draw it, in their
  order and in the colors that they name. Drawing changes nothing outside an element's box, and
  leaves the clear coat alone.

**Two sides**
- No element from before the `back` line is drawn on the back, and none from after it on the front.
- Both sides are drawn from the same rider's cells. The back is saved exactly when it has black or
  color. The rules for names and codes, below, also hold for a back that's left out.

**Names and codes**
- A rider's cells are read from the CSV, and put in the fields that name their columns, unchanged.
- Lettering has every stroke of every character, at no less than the smallest size, or the card is
  refused. No stroke passes the edge of its box by more than a twentieth of a dot.
- A code has every bar of a Code 128 that reads as its whole text, with its check symbol and quiet
  zones, or the card is refused.
- No dot of a code's box or of a rider's details lies in a keep-clear area, or is half covered by a
  later element. Neither the bars nor the details reach into the margin. The check that sees to all
  this refuses no other card.
- So details that are written in black have every dot on the black plane.
- Those two rules make an exception for shadows. Later lettering with the same WORDS may cover a
  rider's details.
- Shadows or not, each line of a rider's details that has dots has one whose ink differs from the dot
  above, below or beside it. So a back with such a line is never left out. The check that sees to
  this refuses no other card.
- If a keep-clear area or a later element overlaps the box of any lettering or code on its side, the
  layout gets a warning. The exception is lettering that's drawn over other lettering.

**Blank cells**
- The required columns are just those on the layout's `require` lines.
- A card's row has something other than plain spaces in each required cell, and in at least one
  cell. That other kinds of space count as blank is only tested.

**The report and the folder**
- ribbon.csv has one row for each side that was saved, front first, with that side's panels and the
  total length of its planes, in dots and in millimeters. A plane is saved just if it takes a panel,
  and its file gives its size.
- The ribbon used, as printed at the end, is the total of those rows' dots, in millimeters. It's
  rounded just once, so the rows' own millimeters may add up a little differently.
- No two cards have the same number, and a refused rider leaves nothing in the folder.
- Files are only saved in the output folder that was opened and found empty, and never over another.
- The report only gets its name after all of the cards have been saved and synced, and each file of
  each side that it lists has been found again.

The proofs don't rule out a crash, and they rely on the claims of Stet's own libraries, such as csv
and unicode.

## What's only tested
- Reading the rest of the layout: the card's size, each element's kind, box and operands, and that
  no element is dropped or put out of order. So is refusing a box that runs off the card, a second
  `back`, a wrong word after one, or a comment after a code.
- That short panels are centered on the color.
- That the input files' text is what gets parsed, that warnings are printed, and the exit code.
- Which values of `--margin` stop the run, and that the dots inside a margin are the very same as in
  a run without one.
- That nothing but a hole causes a warning on the other side.
- That a rider with nothing wrong gets a card. The proofs would allow anyone to be refused. Generated
  layouts and sheets are compared with plain models of who's refused, and of the lines and the
  column that the message names.
- That the message about lettering that can't be seen names the first such line.
- The font's shapes, the spacing and alignment of letters, and where accents go. The proof shares the
  pen's formula with the code, so a test checks its shape.
- The table of Code 128 patterns. It's compared with a second copy, but both were written from
  memory, and no code has been tried on a real scanner.
- The shape of a rounded box, which dots a picture becomes, and that an opaque picture hides what's
  behind it.
- That a shared picture is read once, and goes to just the riders who name it.
- Reading and writing PNG files, the names of files and folders, the preview, and the summary's
  counts of cards and sides. Generated layouts of boxes and holes, with one side and with two, and
  with and without a margin, are run through the command, and its files compared with a plain model.
- That the folder's lock keeps two runs from mixing their cards, and that a folder with a ribbon.csv
  is complete, even after a crash or a power cut. The folder is also moved, replaced, relinked,
  removed and emptied before each of a run's file operations.

Indexes and arithmetic that aren't proved safe are checked at run time.
