# Notes

## Rules that must always hold
1. Strokes that I drew apart have a blank pixel between them, or the size is flagged.
2. Strokes that I drew joined are still joined, or the size is flagged.
3. Every stroke that I drew can be seen, or the size is flagged.
4. The parts of a character don't run into each other, or the size is flagged.
5. The long stroke of every long and short pair is longer than the short one, or the size is
   flagged.
6. Every part fills its box to within one pixel each way, or the size is flagged.
7. A part's need comes first. A crowded part gets the pixels that it needs before a sparse part gets
   any to spare, and no part goes short if giving up blanks between parts would let them all fit,
   however they nest. An enclosure with its contents counts as one part, whose need includes the
   blanks inside it.
8. The packed file and the proof sheet show the glyphs that were checked, with every flag.
9. A mistake in my files is reported with its line. My last build stays as it was after a mistake,
   and after any failure or stop that comes before the glyphs are drawn and saving begins. A later
   one may leave no proof sheet, but never one of other glyphs.
10. A build never replaces one that read its files later.
11. A finished rebuild keeps the permissions of the files that it replaces.
12. A font shows exactly the pixels that were checked, and takes a flagged glyph only when I ask,
    with the flag in its name.
13. Adding to my font never changes or loses a glyph that isn't ours, even if it fails or is
    stopped.
14. Adding the same characters again changes no byte.
15. Bold only adds ink. Every pixel of the thin glyph is still there, none falls outside the square,
    and a glyph that's flagged without `--bold` is still flagged with it.

## Other rules

### Descriptions
- A description names parts, never other described characters, and nests at most 64 deep. ⿻
  (overlaid) and the mirroring operators are refused.
- A part has at most one room, and the outside of an enclosure is a single part.

### Strokes
- All separate strokes stay apart, parallel or not, since closing any gap can turn 己 into 巳.
- Two separate lines count as parallel if they're within 14 degrees, and overlap along an axis. One
  blank pixel anywhere between them is enough.
- An end that goes past a joint keeps at least a pixel, as in 土 against 工, and a slant stays a
  slant, unless it's a short dot that's joined to nothing. A part with too little room for that is
  flagged.
- A short stroke is centered if it's exactly as far from both ends of the long one. Setting it in at
  its second end only uses pixels that the part has to spare.
- A stroke whose two points are the same is a dot, and is in no long and short pair.
- A part that can't keep all of its differences in length may lose any of them.

### Sharing out the square
- No blank is kept around a glyph. For a blank between characters, build one size smaller.
- A part's density along an axis grows with the pixels that it needs there, and with its strokes.
- A room keeps the proportions that it was drawn with, and grows when what's in it needs more.
- When pixels run short, the blanks between groups go first, and then those inside them. Parts that
  are put next to each other are flagged only if their ink touches. If they don't fit even then,
  each side of an operator shrinks in proportion to its need, with its own blanks counted. Parts
  that can't have a row or a column each are all drawn on one pixel, and flagged.
- If no faultless drawing of a part fills its box, it may be a pixel narrower, shorter or both, with
  the blank on its right or below it. So may a part that has only lost a difference in length, with
  its flag. Any other part that has no faultless drawing is flagged, and drawn over its whole box.

### Flags
- A size may be flagged when a smaller one isn't. The smaller glyph is never put in its place.
- A part that has a fault is reported by its worst one. A lost difference in length ranks below
  every other reason that names a stroke, and above "has too little room to keep its shape".
- A stroke that lies exactly on other strokes of its part, all along its length, is flagged as
  hidden at every size, in bold too, and before any other fault. Of several, the lowest number is
  named. One that's only near another, or only partly on it, is judged by its pixels.
- A bold part is reported by the worst fault of its bold strokes, or if they have none, as it is
  without `--bold`. The lines in red are bold too.
- A slant that lies in the square's last two columns turns upright in bold, so its part "has too
  little room to keep its shape".

### Saving a build
- Builds into one folder take turns, and each reads its files in its turn, so it may wait before it
  reports a mistake. A build into a new folder reads them first, and again if another is saved there
  meanwhile. If one of them is a pipe, it then saves nothing and exits with 3.
- A file that isn't there is made with the usual permissions. But a new sheet beside old glyphs
  gives others no more access than they do: it takes their group and access list, or is private.
- A read-only glyphs.bin is refused, but a read-only proof.html is replaced. A link named proof.html
  that stays in the folder is replaced by a file whose mode gives others no more than the one that
  it led to.

### Fonts
- `font` has no default size. The same size given twice counts as one, as it does in `build`.
- `font` lists skipped characters and then flags, once the font is written. A skipped character's
  flag isn't listed, and doesn't count for the exit code.
- A glyph is ours only by its exact name, with the code in capitals and at least four digits. All
  from its STARTCHAR to its ENDCHAR goes with it, even a comment. Comments between glyphs stay.
- If the glyphs to add are exactly the ones that would go, they stay where they are.
- If my font has both our glyph and another for a described code, ours goes and the other stays.
- The private-use codes are U+E000 to U+F8FF, U+F0000 to U+FFFFD and U+100000 to U+10FFFD.
- A font's lines may end with LF, CR LF or CR. Comments and blank lines may be anywhere, and what
  follows ENDFONT is kept unread. If a property is given twice, the last one counts.
- A font isn't BDF unless it has a FONTBOUNDINGBOX, its numbers fit in 32 bits, and each glyph has
  one ENCODING, a BBX and a BITMAP with that many rows.
- In CHARS and FONTBOUNDINGBOX, only the numbers that change are written again.
- Commands that add to the same font in place take turns, so each one's characters are kept. Each
  reads its files in its turn, so a code gets the description that was read last.
