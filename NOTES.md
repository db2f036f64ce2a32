# Notes

## Open questions about the spec
None.

## Rules that must always hold
1. Black lettering and codes go only on the solid black plane.
2. Every plane, the clear coat too, is empty over a keep-clear area. Over a hole, that goes for both
   sides. Nothing else on one side covers, hides or warns about anything on the other.
3. A side that takes color panels takes short ones exactly when all its colored dots fit within their
   length. A card takes a second set only if both sides have color.
4. No color or black is printed in the margin of either side. Outside the margin and the keep-clear
   areas, every dot is printed as drawn, so saving ribbon never spoils a card. Only a back with
   neither black nor color is left unprinted, and so uncoated.
5. On every card that's made, each code and each of the rider's details is whole, shadows aside, and
   is never cut short or altered to fit its box. Each detail can be seen, and no required cell is
   blank. A rider whose card would break this rule is refused, and the rule refuses nobody else.
6. A card is made whole or not at all. Every side that needs printing comes from the same rider, and
   a refused rider leaves neither side in the folder, and takes no ribbon. Only a run that's cut short
   can leave part of a card, and it leaves no report.
7. A run writes only in the folder that it found empty, and never overwrites or mixes in another
   file. Its report lists only cards that are there, with exactly the ribbon that their planes take.

## Other rules

**Color and black**
- Any dye at all counts as color, even that of `#fffffe`. White is bare card, and takes no dye.
- Grays, and the blacks in a `picture`, are mixed from dyes.
- No dye goes under a black dot. Only the dye and black that are left on the finished side, outside
  its keep-clear areas, decide its panels and whether a back is printed.

**Ribbon**
- A short panel spans the card's height, and can start at any dot along its length. It's centered on
  the color, as far as the card's ends allow. With no color, it starts at the side's left edge.
- If a card's length is odd, the default short panel is half of it rounded up.
- The black and clear-coat panels are as long as the card, and no gaps between panels are counted.

**The layout**
- A layout's lines end in LF or CR LF. A lone CR in the middle of one stops the run.
- The run doesn't start if a box, keep-clear area or hole isn't wholly on the card, or if an element
  that has no fields can't be drawn. But a code with no fields that's hidden, or cut by the margin,
  refuses each card in turn.
- The font has ASCII and most accented Latin letters. A character that it lacks is refused. So is an
  accent that starts a line or follows a space, and a line whose capitals would be under about 11
  dots tall. Empty text draws nothing.
- A code is printable ASCII and isn't empty. Its box has to allow two dots for the thinnest bar, and
  a quiet zone of ten such bars on each side.

**Pictures**
- A picture is at most 16,384 pixels on a side, and its name can't lead out of the pictures folder.
- A `black-picture` is black dots on white wherever it's at least half opaque, and clear elsewhere.
- A `black-picture` is shrunk only if it's both wider and taller than its box. Whether it stays sharp
  goes by all of its pixels, even those that are cropped off, once they're rounded to 8 bits.
- The shared pictures that are kept are read before the first card is made, so changing one during a
  run doesn't change its cards.

**Riders, refusals and warnings**
- Malformed CSV stops the run. A line with nothing at all on it isn't a row, so it's skipped.
- A blank cell's spaces are Unicode's space separators, so a no-break space is one. A tab, a line
  break and a zero-width character aren't.
- A refusal gives one reason. It's the first required cell that's blank, if there is one, and the
  front's reason comes before the back's. A back can be refused even if it has no ink to print.
- A shadow whose WORDS have a field is protected too, from all but lettering with the same WORDS.
- A detail in white is refused in the margin too, since the color behind it is gone.
- Clear coat isn't ink, so bordering a keep-clear area doesn't save a white name on a white ground.
- A warning about running into a hole names only the element's line. A refusal names the hole's too.

**Output**
- Cards are numbered by their rider's position, so a refused rider leaves a gap.
- A preview with no stripes keeps its dark band, so that all of a batch's previews are the same size.
- The summary's counts of cards and sides have commas from 1,000 up, and its counts of panels don't.
- The report is written as ribbon.draft, and renamed once the cards have been found. A run that's
  killed just then leaves the draft behind.
