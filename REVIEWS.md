# Reviews

## 2027-01-07, at f43958f

### Bugs, worst first

**1. A smaller glyph is put in place of the size that was asked for, with no flag.** This is the
examples' 水, with stroke 4 starting at 46,28 in place of 50,28, and their 文 with its bar tilted:

    part 水
      stroke 50,0 50,100 30,100
      stroke 0,32 28,32 0,85
      stroke 95,20 66,47
      stroke 46,28 100,85
    part 文
      stroke 50,0 50,22
      stroke 0,22 100,13
      stroke 78,22 50,70 0,100
      stroke 22,22 50,70 100,100
    char 水 水

- Run: `show 水 FILE --size 8 --size 12 --size 16`, and `show 文 FILE --size 18 --size 32`.
- Right: a glyph that fills its square, or a flag. NOTES.md says "A glyph fills its whole square"
  and "The smaller glyph is never put in its place", and the owner's ticket (ba6d4fc) says "Never
  substitute the smaller glyph".
- Seen: 水 at 12 and 16 px is the 8 px glyph, pixel for pixel, in the middle of a blank square. 文
  at 32 px is the 18 px glyph. Nothing is flagged. `build` exits with 0, and `font --size 16` takes
  the half-size 水 as `rare-6C34`. Moving one point of an example part by up to 15 units gave 57
  such glyphs, from 11,768 parts at 12, 16, 24 and 32 px. No example part does it alone, as it's
  drawn now.

**2. In a nested description, a part goes short while a blank is kept between two others.**
- Run: `show ⿱丰⿱艹凵 examples/parts.txt --size 12`.
- Right: 丰 gets the 7 rows that it needs, and there's no flag. The three parts' needs come to 12,
  and `⿳丰艹凵` is drawn that way, unflagged. NOTES.md says "A part's need comes before the blank
  between parts", and that parts only shrink if they don't fit next to each other.
- Seen: 丰 gets 6 rows, a blank row stays between 艹 and 凵, and the glyph is flagged with "strokes 2
  and 3 of 丰 touch", so `font` would leave it out. `⿱毛⿱勹山` at 16 px does the same. Where both
  forms are flagged, the nested one damages a part for nothing: `⿱目⿱口口` at 13 px runs two bars of
  目 together, and keeps a blank row between the 口s.

**3. A stroke that's drawn wholly on top of a slant isn't flagged.**

    part 丿
      stroke 50,0 0,100
      stroke 40,20 20,60

- Run: `show 丿 FILE --size 12 --size 16`.
- Right: "stroke 2 of 丿 is hidden". NOTES.md says "A stroke that's drawn wholly on top of another
  is flagged as hidden at every size".
- Seen: no flag at any size from 4 to 64 px. At 12 and 16 px the slant has stray pixels beside it,
  which pass for stroke 2. A slant that's entered twice, once backward (`0,100 50,0`), also passes
  at 60 of the 64 sizes.

### For the owner to decide
- **Adding in bold can take characters out of a font.** Make a font of the examples at 32 px, and
  add them to it again with `--bold`. It goes from 31 glyphs to 26, since a plain glyph goes even
  when its bold one is left out. README.md warns of it, but the command lists only the flags, and
  doesn't say that five glyphs were removed.
- **Bold flags many glyphs at the sizes that it's meant for.** For bench/collection.py at 24 and 32
  px it's 54%, against 10% without it. The examples' 魚 is flagged by itself at every size from 8 to
  32 px, and ⿰魚土 even at 64 px. This is the open question in NOTES.md.
- **`font --out FILE` without `--into` replaces a font that's there, with no warning.** Forgetting
  `--into my.bdf` in README.md's command loses every glyph that my.bdf had.
- **A bar with a point in its middle is in no long and short pair.** Give 土 the top bar
  `12,40 50,40 88,40`, and 士 the bars `0,40 50,40 100,40` and `12,100 88,100`. Then ⿰魚土 and ⿰魚士
  are one bitmap at 12 px, with no flag. That's as the ticket defines a pair, but nothing tells a
  volunteer that the extra point matters.

### Tried, and found nothing
- 145 random collections at sizes from 1 to 64: no panic. Each bold glyph was the plain one
  thickened and kept its flag, `font` agreed with `build`, and no glyph depended on the other sizes.
  In 12 of them the sheet had the packed pixels and flags, with red only on ink.
- Every pair of example parts, side by side, stacked and enclosed. At 12, 15, 16, 24 and 32 px, no
  two unflagged glyphs of different parts were the same, apart from the forms of 口.
- A part of 3,000 lines, enclosures 60 deep, a description of 16,000 parts and 60,000 characters:
  each took under a second. Empty input, a file given twice and markup in a name were handled.
- 1,500 damaged fonts with each kind of line end. Each was refused, or kept its other glyphs and
  didn't change when the characters were added again.
- Fonts through links and pipes, twelve commands adding to one font at once, 60 stopped runs, six
  file modes, and a full or closed standard output. All of it ran as root, so read-only files and
  other owners weren't really tried.
