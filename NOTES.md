# Notes

## Open questions
- **Should a difference in length give way to the blank between parts?** It counts in a part's need,
  and needs come before blanks. So a character that had no pixel to spare can now be flagged because
  its parts touch, as the example 峯 is at 16 px. It could be laid out as before and flagged for the
  lost difference, but then a part would go short while there are pixels for all, against rule 5.
- **Should a sheet stay private after a build that was stopped while saving?** That may leave no
  sheet, so the next one is a new file. It could take the permissions of glyphs.bin instead.

## Rules that must always hold
1. Strokes that I drew apart have a blank pixel between them, or the size is flagged.
2. Strokes that I drew joined are still joined, or the size is flagged.
3. Every stroke that I drew can be seen, or the size is flagged.
4. The parts of a character don't run into each other, or the size is flagged.
5. A crowded part gets the rows that it needs before a sparse part gets any to spare.
6. The packed file and the proof sheet show the glyphs that were checked, with every flag.
7. A mistake in my files is reported with its line, and leaves my last build as it was.
8. In a glyph with no flag, the long stroke of every long and short pair is longer than the short one.
9. A build that's stopped before it begins saving leaves my last build as it was.
10. A finished rebuild keeps the permissions of the files that it replaces.

## Other rules
- Strokes are one pixel thick at every size. Pixels that meet at a corner count as touching.
- All separate strokes stay apart, parallel or not, since closing any gap can turn 己 into 巳.
- Two separate lines count as parallel if they're within 14 degrees, and overlap along an axis. One
  blank pixel anywhere between them is enough.
- A size may be flagged when a smaller one isn't. The smaller glyph is never put in its place.
- Flagged glyphs are packed, with their flag.
- A glyph fills its whole square. For a blank between characters, build one size smaller.
- An end that goes past a joint keeps at least a pixel, as in 土 against 工, and a slant stays a
  slant, unless it's a short dot that's joined to nothing. A part with too little room for that is
  flagged too.
- A part's need counts one pixel of difference for a long and short pair. Setting a centered short
  stroke in at its other end too only uses pixels that the part has to spare.
- A short stroke is centered if it's exactly as far from both ends of the long one. A stroke whose
  two points are the same is a dot, and is in no pair.
- A part that can't keep all of its differences in length may lose any of them.
- A part's density along an axis grows with the pixels that it needs there, and with its strokes.
- A room keeps the proportions that it was drawn with, and grows when what's in it needs more.
- If parts don't fit with a blank row or column between them, they're put next to each other, and
  flagged only if their ink touches. If they still don't fit, they shrink in proportion to their
  needs. Parts that can't have a row or a column each are all drawn on one pixel, and flagged.
- A part that has a fault is reported by its worst one. A stroke that's drawn wholly on top of
  another is flagged as hidden at every size. A lost difference in length ranks below every other
  reason that names a stroke, and above "has too little room to keep its shape".
- A part has at most one room, and the outside of an enclosure is a single part. ⿻ (overlaid) and
  the mirroring operators are refused. A description nests at most 64 deep.
- A description names parts, never other described characters.
- Until the glyphs are drawn and saving begins, a build that fails or is stopped leaves both files
  as they were. Later it may leave no proof sheet, but never one of other glyphs.
- A file that isn't there is made with the usual permissions, even if a stopped build removed it.
- A read-only glyphs.bin is refused, but a read-only proof.html is replaced. A link named proof.html
  is replaced by a file whose mode gives others no more than the one that it led to.
