# Notes

## Open questions about the spec
None.

## Rules that must always hold
1. Black lettering and codes go only on the solid black plane.
2. Every plane, the clear coat too, is empty over a keep-clear area. Over a hole, that goes for both
   sides. Nothing else on one side covers, hides or warns about anything on the other.
3. A side that takes color panels takes short ones exactly when all its colored dots fit within their
   length. A card takes a second set only if both sides have color.
4. Saving ribbon never spoils a card: outside the keep-clear areas and the margin, every dot is
   printed as drawn, and so just as it would be with no margin. Only a back with neither black nor
   color is left unprinted, and so uncoated.
5. A rider's name or code is never cut short or altered to fit its box. The card is refused instead.
6. The ribbon that's reported is exactly that of the planes in the output folder, and no file that was
   already there is overwritten or mixed in with them.
7. On every card that's made, each code and each of the rider's printed details is whole, shadows
   aside, and no required cell is blank. These rules refuse nobody else.
8. A card is made whole or not at all. Every side that needs printing comes from the same rider, and
   a refused rider leaves neither side in the folder, and takes no ribbon.
9. No color or black is printed in the margin of either side.
10. A run writes only in the folder that it found empty, and its report lists only cards that are
    there.
11. No card is made with a rider's detail that can't be seen.

## Other rules
- A side with no color takes no color panels, unless neither side has any. Then the front takes short
  panels, and leaves them blank. Color and ink are what's left outside keep-clear areas, holes and
  the margin.
- Ribbon is chosen for each side of each card, and not for the batch. A back's panels are placed from
  its own left edge, as you look at it.
- A short panel is half the card by default. It can start at any dot along the card's length, and
  spans the card's height.
- No dye goes under black, so color that's hidden by black never costs a full panel.
- Any dye at all counts as color, even that of `#fffffe`. White is bare card, and takes no dye.
- `#000000` is the same as `black`. Grays, and the blacks in a `picture`, are mixed from dyes.
- A `black-picture` is black dots on white wherever it's at least half opaque, and clear elsewhere.
- A `black-picture` is shrunk only if it's both wider and taller than its box. Whether it stays sharp
  goes by all of its pixels, even those that are cropped off, once they're rounded to 8 bits.
- Short panels are centered on the color, as far as the card's ends allow. With no color, they start
  at its left edge. Half of an odd length is rounded up.
- The black and clear-coat panels are as long as the card, and no gaps between panels are counted.
- The clear coat covers every dot of a printed side that isn't kept clear, in the margin too.
- A preview with no stripes keeps its dark band, so that all of a batch's previews are the same size.
- A layout's lines end in LF or CR LF. It's refused if there's a lone CR in the middle of one.
- Every box, keep-clear area and hole has to lie wholly on the card.
- If the box of any lettering or code runs into a keep-clear area, or a later element overlaps it,
  there's a warning, whether or not a card is refused. Lettering over lettering gets none, and nor
  does running into the margin.
- A warning about running into a hole names only the element's line. A refusal names the hole's too.
- A shadow whose WORDS have a field is protected too, from all but lettering with the same WORDS.
- Clear coat isn't ink, so bordering a keep-clear area doesn't save a white name on a white ground.
- A rider's details in white are refused in the margin too, since the color behind them is gone.
- The font has ASCII and most accented Latin letters. A character that it lacks is refused. So is an
  accent that starts a line or follows a space, and a line whose capitals would be under about 11
  dots tall. Empty text draws nothing.
- A code is printable ASCII and isn't empty. Its box has to allow two dots for the thinnest bar, and
  a quiet zone of ten such bars on each side. The bars aren't always the shortest that Code 128
  allows, so `12345A` needs 242 dots where 220 could do.
- A tab and then `#` in a code's VALUE isn't called a comment. It's refused as any tab in a code is.
- A picture is at most 16,384 pixels on a side, and its name can't lead out of the pictures folder.
  Its color profile and any EXIF rotation are ignored.
- The shared pictures that are kept are read before the first card is made, so changing one during a
  run doesn't change its cards.
- A blank cell's spaces are Unicode's space separators, so a no-break space is one. A tab, a line
  break and a zero-width character aren't.
- A refusal gives one reason. It's the first required cell that's blank, if there is one, and the
  front's reason comes before the back's. A back can be refused even if it has no ink to print.
- A line of the riders' file with nothing at all on it isn't a row, so it's skipped and not refused.
- The summary's counts of cards and sides have commas from 1,000 up, and its counts of panels don't.
- Cards are numbered by their rider's position, so a refused rider leaves a gap. If an element that
  has no fields can't be drawn, or the CSV is malformed, the run doesn't start. A code with no fields
  that's hidden, or cut by the margin, refuses each card in turn.
- The report is written as ribbon.draft, and renamed once the cards have been found. A run that's
  killed just then leaves the draft behind.
