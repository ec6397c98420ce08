# Notes

## Open questions
- **Should a longer line have to stay longer?** SPEC.md doesn't ask it, so two lines of different
  lengths can come out the same, with no flag. With the example parts, ⿰言⿰土土 and ⿰言⿰士士 are
  the same bitmap at 12 and 16 px. Keeping such lines apart would take more pixels, and more flags.
- **Should strokes that aren't parallel be allowed to touch?** SPEC.md only keeps parallel ones
  apart. But closing another gap can make a different character, as 己 becomes 巳. So any two lines
  that are separate in a component must stay separate, and a size is flagged if they can't. That
  flags some sizes that the spec's words alone would pass.
- **Do parallel strokes need a blank along their whole length?** One blank pixel between them, in
  any row or column, is taken to be enough, since strokes that join them have to cross the gap.
  So a flat slant from one bar to the next can lie along both, with no flag.
- **May a size be flagged when a smaller one isn't?** It can be, since the search gives up on some
  parts whose strokes nearly meet. That happens to about 1 in 400 of bench/collection.py's
  characters, and to none of the examples. The smaller glyph could be centered in the square instead.
- **Does a flagged glyph belong in the packed file?** It's written, as well as it could be drawn,
  with its flag beside it, so that whoever uses the file can choose.

## Rules that must always hold
1. Strokes that I drew apart have a blank pixel between them, or the size is flagged.
2. Strokes that I drew joined are still joined, or the size is flagged.
3. Every stroke that I drew can be seen, or the size is flagged.
4. The parts of a character don't run into each other, or the size is flagged.
5. A crowded part gets the rows that it needs before a sparse part gets any to spare.
6. The packed file and the proof sheet show the glyphs that were checked, with every flag.
7. A mistake in my files is reported with its line, and leaves my last build as it was.

## Other rules
- Strokes are one pixel thick at every size. Pixels that meet at a corner count as touching.
- Two separate lines count as parallel if they're within 14 degrees, and overlap along an axis.
- A glyph fills its whole square. For a blank between characters, build one size smaller.
- An end that goes past a joint keeps at least a pixel, as in 土 against 工, and a slant stays a
  slant, unless it's a short dot that's joined to nothing. A part with too little room for that is
  flagged too.
- A part's density along an axis grows with the pixels that it needs there, and with its strokes.
- A room keeps the proportions that it was drawn with, and grows when what's in it needs more.
- If parts don't fit with a blank row or column between them, they're put next to each other, and
  flagged only if their ink touches. If they still don't fit, they shrink in proportion to their
  needs. Parts that can't have a row or a column each are all drawn on one pixel, and flagged.
- A part that has a fault is reported by its worst one. A stroke that's drawn wholly on top of
  another is flagged as hidden at every size.
- A part has at most one room, and the outside of an enclosure is a single part. ⿻ (overlaid) and
  the mirroring operators are refused. A description nests at most 64 deep.
- A description names parts, never other described characters.
- Once its input has been accepted, a build that fails or is stopped may leave no proof sheet, but
  never one of other glyphs.
