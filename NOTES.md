# Notes

## Open questions
- **Should strokes that aren't parallel be allowed to touch?** SPEC.md only keeps parallel ones
  apart. But closing another gap can make a different character, as 己 becomes 巳. So any two lines
  that are separate in a component must stay separate, and a size is flagged if they can't. That
  flags some sizes that the spec's words alone would pass.
- **Does a flagged glyph belong in the packed file?** It's written, as well as it could be drawn,
  with its flag beside it, so that whoever uses the file can choose.

## Rules that must always hold
1. Strokes that I drew apart have a blank pixel between them, or the size is flagged.
2. Strokes that I drew joined are still joined, or the size is flagged.
3. Every stroke that I drew can be seen, or the size is flagged.
4. The parts of a character don't run into each other, or the size is flagged.
5. A crowded part gets the rows that it needs before a sparse part gets any to spare.
6. The packed file and the proof sheet show the glyphs that were checked, with every flag.
7. A mistake in my files is reported with its line, and leaves my last build as it was.
