# farecards

Splits fare cards into yellow, magenta, cyan, solid black and clear-coat passes for a simulated card
printer. When all of a card's color fits under short color panels it uses those, and saves ribbon.

    stet build -o farecards
    ./farecards demo/pass.layout demo/riders.csv --pictures demo/pictures --out cards

That prints:

    4 cards: 3 on short color panels, 1 on full ones
    Ribbon used: 1328.1 mm, which is 385.6 mm less than all full

Look at cards/0001/preview.png, and then at cards/0004/preview.png, whose red badge is too far from
its photo for a short panel. A short panel is half the card's length, or `--short-panel DOTS`.

## Input
The riders are a CSV file with a header. The layout has one statement on each line, and a line that
starts with `#` is a comment. Sizes are in dots, at 300 to the inch, from the top left corner.

| Statement | What it does |
|-|-|
| `card WIDTH HEIGHT` | Sets the card's size, up to 4096 on a side. It comes first, and the default is 1012 by 638. |
| `keep-clear X Y WIDTH HEIGHT` | Keeps all ink and clear coat off an area, such as a chip's contacts. |
| `box X Y WIDTH HEIGHT COLOR [RADIUS]` | Fills a box, with rounded corners if there's a radius. |
| `text X Y WIDTH HEIGHT COLOR ALIGN WORDS` | Draws a line as tall as the box, or smaller to fit its width. ALIGN is `left`, `center` or `right`. |
| `code X Y WIDTH HEIGHT VALUE` | Draws a Code 128 bar code in black, on a white ground. |
| `picture X Y WIDTH HEIGHT FILE` | Fills the box with a PNG from the `--pictures` folder, cropped evenly to the box's shape. |
| `black-picture X Y WIDTH HEIGHT FILE` | Does the same in patterns of black dots, which take no color panel. |

Each element covers those before it. A COLOR is `black`, `white` or `#rrggbb`. In a COLOR, WORDS,
VALUE or FILE, `{name}` stands for the rider's cell in that column, and `{{` for a brace.

## Output
The `--out` folder has to be new or empty. Each rider gets a numbered folder in it, which holds:
- yellow.png, magenta.png, cyan.png, black.png and coat.png. A pixel's palette index is its amount of
  ink, from 0 to 255. A color plane is only as wide as its panel.
- preview.png, which is the card as printed from those planes. Keep-clear areas are gray, and three
  stripes below the card show where the color panels lie.

ribbon.csv is written last. For each card, it says whether the panels are short or full, the column
where they start, their length, and the ribbon that the card takes.

The exit code is 0 if every card was made, 1 if some riders were refused and the rest were made, 2 if
the run couldn't start, and 3 if the output is incomplete.

On four cores it makes about 300 of the demo's cards a second.

## What's proved
For any drawn card:
- Every plane, the clear coat too, is empty over a keep-clear area.
- Short color panels are chosen exactly when all the colored dots that will be printed fit within
  their length.
- The panels stay on the card, and every dot outside the keep-clear areas is printed as it was drawn.
- Drawing in black puts dots on the black plane and adds no dye, and no dot has both black and dye.
- A card's ribbon length, in dots, is the total length of its five planes.

## What's only tested
- Reading the layout and the riders, which includes finding the keep-clear areas, and giving black
  ink to codes and to black lettering.
- The shapes of boxes, letters and bars, that lettering stays in its box, and scaling and blending.
  Codes are read back by a decoder in the tests, and haven't been tried on a real scanner.
- Reading and writing PNG files, the preview, and the report's totals and millimeters.
- That a folder in use is left alone, and that a folder with a ribbon.csv is complete, even after a
  crash or a power cut.

Indexes and arithmetic that aren't proved safe are checked at run time.
