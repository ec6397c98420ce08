# Notes

## Open questions
- **May a part that has only lost a difference in length be a pixel short of its box?** A flagged
  part is to be shown at its box's size, but this one is also to keep every other rule. Very rarely
  it can only do that in a pixel less, and then it's drawn so, with its flag.

## Rules that must always hold
1. Strokes that I drew apart have a blank pixel between them, or the size is flagged.
2. Strokes that I drew joined are still joined, or the size is flagged.
3. Every stroke that I drew can be seen, or the size is flagged.
4. The parts of a character don't run into each other, or the size is flagged.
5. A crowded part gets the rows that it needs before a sparse part gets any to spare.
6. The packed file and the proof sheet show the glyphs that were checked, with every flag.
7. A mistake in my files is reported with its line, and leaves my last build as it was.
8. In a glyph with no flag, the long stroke of every long and short pair is longer than the short one.
9. A build that's stopped before it begins saving leaves my last build as it was.
10. A finished rebuild keeps the permissions of the files that it replaces.
11. A font shows exactly the pixels that were checked, and takes a flagged glyph only when I ask,
    with the flag in its name.
12. Adding to my font never changes or loses a glyph that isn't ours, even if it fails or is
    stopped.
13. Adding the same characters again changes no byte.
14. Bold only adds ink. Every pixel of the plain glyph is still there, and none falls outside the
    square.
15. A glyph that's flagged without `--bold` is still flagged with it.
16. Without `--bold`, every answer and every file is as it would be if there were no such option.
17. In a glyph with no flag, every part fills its box to within one pixel each way.
18. A build never replaces one that read its files later.
19. No part goes short if giving up blanks between parts would let them all fit.

## Other rules
- Strokes are one pixel thick at every size, unless they're bold. Pixels that meet at a corner count
  as touching.
- Bold gets no more room. A glyph that breaks a rule once it's thickened is flagged.
- A bold glyph is judged by its bold strokes. A part is reported by their worst fault, or if they
  have none, as it is without `--bold`. The lines in red are bold too.
- A bold end sticks out if either of its two pixels does. A slant that lies in the square's last two
  columns turns upright in bold, so its part "has too little room to keep its shape".
- All separate strokes stay apart, parallel or not, since closing any gap can turn 己 into 巳.
- Two separate lines count as parallel if they're within 14 degrees, and overlap along an axis. One
  blank pixel anywhere between them is enough.
- A size may be flagged when a smaller one isn't. The smaller glyph is never put in its place.
- Flagged glyphs are packed, with their flag.
- A part's grid is stretched over its whole box. If no faultless drawing is found there, it may be a
  pixel narrower, shorter or both, with the blank on its right or below it. If none is found that
  large either, it's flagged, and drawn over its whole box.
- No blank is kept around a glyph. For a blank between characters, build one size smaller.
- An end that goes past a joint keeps at least a pixel, as in 土 against 工, and a slant stays a
  slant, unless it's a short dot that's joined to nothing. A part with too little room for that is
  flagged too.
- A part's need counts one pixel of difference for a long and short pair. Setting a centered short
  stroke in at its other end too only uses pixels that the part has to spare.
- A short stroke is centered if it's exactly as far from both ends of the long one. A stroke whose
  two points are the same is a dot, and is in no pair.
- A part that can't keep all of its differences in length may lose any of them.
- A part's density along an axis grows with the pixels that it needs there, and with its strokes.
- A room keeps the proportions that it was drawn with, and grows when what's in it needs more.
- A part's need comes before the blank between parts, however they nest, so 峯 is flagged at 16 px.
  An enclosure with its contents counts as one part, whose need includes the blanks inside it.
- If parts don't fit with a blank row or column between them, they're put next to each other, and
  flagged only if their ink touches. The blanks between groups go before those inside them.
- If parts don't fit even with no blanks, each side of an operator shrinks in proportion to its
  need, with its own blanks counted. Parts that can't have a row or a column each are all drawn on
  one pixel, and flagged.
- A part that has a fault is reported by its worst one. A lost difference in length ranks below
  every other reason that names a stroke, and above "has too little room to keep its shape".
- A stroke that lies exactly on other strokes of its part, all along its length, is flagged as
  hidden at every size, in bold too, and before any other fault. Of several, the lowest number is
  named. One that's only near another, or only partly on it, is judged by its pixels.
- A part has at most one room, and the outside of an enclosure is a single part. ⿻ (overlaid) and
  the mirroring operators are refused. A description nests at most 64 deep.
- A description names parts, never other described characters.
- Until the glyphs are drawn and saving begins, a build that fails or is stopped leaves both files
  as they were. Later it may leave no proof sheet, but never one of other glyphs.
- Builds into one folder take turns, and each reads its files in its turn, so it may wait before it
  reports a mistake. A build into a new folder reads them first, and again if another is saved there
  meanwhile. If one of them is a pipe, it then saves nothing and exits with 3.
- A file that isn't there is made with the usual permissions. But a new sheet beside old glyphs
  gives others no more access than they do: it takes their group and access list, or is private.
- A read-only glyphs.bin is refused, but a read-only proof.html is replaced. A link named proof.html
  that stays in the folder is replaced by a file whose mode gives others no more than the one that
  it led to.
- `font` has no default size. The same size given twice counts as one, as it does in `build`.
- `font` lists skipped characters and then flags, once the font is written. If that list is lost, it
  exits with 3. A skipped character's flag isn't listed, and doesn't count for the exit code.
- A glyph is ours only by its exact name, with the code in capitals and at least four digits. All
  from its STARTCHAR to its ENDCHAR goes with it, even a comment. Comments between glyphs stay.
- If the glyphs to add are exactly the ones that would go, they stay where they are.
- If my font has both our glyph and another for a described code, ours goes and the other stays.
- The private-use codes are U+E000 to U+F8FF, U+F0000 to U+FFFFD and U+100000 to U+10FFFD.
- A font's lines may end with LF, CR LF or CR. Comments and blank lines may be anywhere, and what
  follows ENDFONT is kept unread. If a property is given twice, the last one counts.
- A font isn't BDF unless it has a FONTBOUNDINGBOX, its numbers fit in 32 bits, and each glyph has
  one ENCODING, a BBX and a BITMAP with that many rows.
- In CHARS and FONTBOUNDINGBOX, only the numbers that change are written again.
- Commands that add to the same font in place take turns, so each one's characters are kept. Each
  reads its files in its turn, so a code gets the description that was read last.
