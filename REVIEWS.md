# Reviews

Everything in these two reviews has since been mended, or is given in README.md or NOTES.md as a
limit.

## 2027-01-07, at f43958f

### Bugs, worst first

**1. A smaller glyph is put in place of the size that was asked for, with no flag.** This is the
examples' 水, with stroke 4 starting at 46,28 in place of 50,28, and their 文 with its bar tilted:

    part 水
      stroke 50,0 50,100 30,100
      stroke 0,32 28,32 0,85
      stroke 95,20 66,47
      stroke 46,28 100,85
    part 文
      stroke 50,0 50,22
      stroke 0,22 100,13
      stroke 78,22 50,70 0,100
      stroke 22,22 50,70 100,100
    char 水 水

- Run: `show 水 FILE --size 8 --size 12 --size 16`, and `show 文 FILE --size 18 --size 32`.
- Right: a glyph that fills its square, or a flag. NOTES.md says "A glyph fills its whole square"
  and "The smaller glyph is never put in its place", and the owner's ticket (ba6d4fc) says "Never
  substitute the smaller glyph".
- Seen: 水 at 12 and 16 px is the 8 px glyph, pixel for pixel, in the middle of a blank square. 文
  at 32 px is the 18 px glyph. Nothing is flagged. `build` exits with 0, and `font --size 16` takes
  the half-size 水 as `rare-6C34`. Moving one point of an example part by up to 15 units gave 57
  such glyphs, from 11,768 parts at 12, 16, 24 and 32 px. No example part does it alone, as it's
  drawn now.

**2. In a nested description, a part goes short while a blank is kept between two others.**
- Run: `show ⿱丰⿱艹凵 examples/parts.txt --size 12`.
- Right: 丰 gets the 7 rows that it needs, and there's no flag. The three parts' needs come to 12,
  and `⿳丰艹凵` is drawn that way, unflagged. NOTES.md says "A part's need comes before the blank
  between parts", and that parts only shrink if they don't fit next to each other.
- Seen: 丰 gets 6 rows, a blank row stays between 艹 and 凵, and the glyph is flagged with "strokes 2
  and 3 of 丰 touch", so `font` would leave it out. `⿱毛⿱勹山` at 16 px does the same. Where both
  forms are flagged, the nested one damages a part for nothing: `⿱目⿱口口` at 13 px runs two bars of
  目 together, and keeps a blank row between the 口s.

**3. A stroke that's drawn wholly on top of a slant isn't flagged.**

    part 丿
      stroke 50,0 0,100
      stroke 40,20 20,60

- Run: `show 丿 FILE --size 12 --size 16`.
- Right: "stroke 2 of 丿 is hidden". NOTES.md says "A stroke that's drawn wholly on top of another
  is flagged as hidden at every size".
- Seen: no flag at any size from 4 to 64 px. At 12 and 16 px the slant has stray pixels beside it,
  which pass for stroke 2. A slant that's entered twice, once backward (`0,100 50,0`), also passes
  at 60 of the 64 sizes.

### For the owner to decide
- **Adding in bold can take characters out of a font.** Make a font of the examples at 32 px, and
  add them to it again with `--bold`. It goes from 31 glyphs to 26, since a plain glyph goes even
  when its bold one is left out. README.md warns of it, but the command lists only the flags, and
  doesn't say that five glyphs were removed.
- **Bold flags many glyphs at the sizes that it's meant for.** For bench/collection.py at 24 and 32
  px it's 54%, against 10% without it. The examples' 魚 is flagged by itself at every size from 8 to
  32 px, and ⿰魚土 even at 64 px. This is the open question in NOTES.md.
- **`font --out FILE` without `--into` replaces a font that's there, with no warning.** Forgetting
  `--into my.bdf` in README.md's command loses every glyph that my.bdf had.
- **A bar with a point in its middle is in no long and short pair.** Give 土 the top bar
  `12,40 50,40 88,40`, and 士 the bars `0,40 50,40 100,40` and `12,100 88,100`. Then ⿰魚土 and ⿰魚士
  are one bitmap at 12 px, with no flag. That's as the ticket defines a pair, but nothing tells a
  volunteer that the extra point matters.

### Tried, and found nothing
- 145 random collections at sizes from 1 to 64: no panic. Each bold glyph was the plain one
  thickened and kept its flag, `font` agreed with `build`, and no glyph depended on the other sizes.
  In 12 of them the sheet had the packed pixels and flags, with red only on ink.
- Every pair of example parts, side by side, stacked and enclosed. At 12, 15, 16, 24 and 32 px, no
  two unflagged glyphs of different parts were the same, apart from the forms of 口.
- A part of 3,000 lines, enclosures 60 deep, a description of 16,000 parts and 60,000 characters:
  each took under a second. Empty input, a file given twice and markup in a name were handled.
- 1,500 damaged fonts with each kind of line end. Each was refused, or kept its other glyphs and
  didn't change when the characters were added again.
- Fonts through links and pipes, twelve commands adding to one font at once, 60 stopped runs, six
  file modes, and a full or closed standard output. All of it ran as root, so read-only files and
  other owners weren't really tried.

## 2027-01-07, a second review, at 20bf187

The code is as it was for the review above. This one looked at enclosures, builds that overlap,
links and permissions in `build`'s folder, and fonts as FreeType reads them.

### Bugs, worst first

**1. A build of older input can replace a build of newer input, with no warning.** It takes two
builds that are waiting for a third, as when an editor rebuilds on every save. Here `flock` stands
in for the third:

    mkdir out; flock out sleep 1.5 & sleep 0.1
    echo 'char U+E000 ⿰木木' > my.txt
    ./rarechars build examples/parts.txt my.txt --out out & sleep 0.3
    echo 'char U+E000 ⿱水土' > my.txt
    ./rarechars build examples/parts.txt my.txt --out out; wait

- Right: U+E000 is ⿱水土. That's what the file says, and what the last build was given. README.md
  says "After changing a component, just build again".
- Seen: the folder ends up with ⿰木木 in 5 runs of 6, and both builds report success. Without
  `flock`, three builds of bench/collection.py's 60,000 characters at seven sizes were started 0.15 s
  apart, with an edit before each. The last edit was lost in 3 runs of 10.

**2. Characters that are added to a gray font come out as a smear, with no warning.** BASE is an
ordinary 16-pixel font, except that it has 8 bits for each pixel: it begins `STARTFONT 2.3`, and its
SIZE line is `SIZE 16 72 72 8`. my.txt is `char U+E100 ⿰木木`.
- Run: `font examples/parts.txt my.txt --size 16 --into BASE --out new.bdf`.
- Right: a refusal with the SIZE line, or rows at the font's depth. Rule 11 of NOTES.md says "A font
  shows exactly the pixels that were checked".
- Seen: it exits with 0, and writes rows of one bit for each pixel. FreeType draws BASE's own glyph
  properly, but draws U+E100 as an upright band, 2 pixels wide and 16 tall.

**3. A part keeps a row that it can do without, while its neighbor goes short.** Unlike bug 2 of the
first review, this needs no nesting, and no blank is kept.
- Run: `show ⿱火魚 examples/parts.txt --size 16`, and the same for `⿳火宀毛` and `⿱火⿱宀毛`.
- Right: 火 gets 4 rows, and 魚 its 12. The program itself draws 火 without a fault in 4 rows of that
  width, in ⿱火⿱宀毛, which isn't flagged. Rule 5 says "A crowded part gets the rows that it needs
  before a sparse part gets any to spare".
- Seen: 火 gets 5 rows and 魚 11, and the glyph is flagged with "strokes 1 and 3 of 魚 touch".
  ⿳火宀毛 also gives 火 5 rows, and is flagged with "strokes 2 and 3 of 毛 touch", though ⿱火⿱宀毛
  stacks the same three parts cleanly.

**4. `build` fails if proof.html is a link that leads out of the folder.**
- Run: build into `out`, then `mv out/proof.html sheet.html; ln -s ../sheet.html out/proof.html`,
  and build again.
- Right: a new build. NOTES.md says "A link named proof.html is replaced by a file whose mode gives
  others no more than the one that it led to".
- Seen: it exits with 3 and saves neither file, even as root. It says "access is denied", after
  telling the volunteer to edit package.stet. A link within the folder is replaced as it should be.

### For the owner to decide
- **Two volunteers who pick the same private-use code overwrite each other.** Make a font with
  `char U+E000 ⿰木木`, and add another file's `char U+E000 ⿱水土` to it. The first glyph is ours, so
  it goes, with no message and exit code 0, and records then show the wrong character. That's as the
  ticket says, but nothing tells it apart from a correction.
- **A short dot can become a level dash, so 戌 and 戍 can be one bitmap with no flag.** Give both the
  strokes `12,22 100,22`, `12,22 12,70 0,100`, `55,0 68,65 100,100 100,82`, `88,42 45,100` and
  `78,0 88,10`. Add the bar `26,55 46,55` to 戌, and the dot `26,48 44,62` to 戍. At 16 px they're
  the same on top of 43 of the example parts, such as 口 and 土. NOTES.md lets a short dot lose its
  slant.
- **In ⿲ and ⿳, one spare row goes to a part, even if a blank there would save the glyph.**
  ⿳人土囗 at 12 px is flagged because 土 touches 囗, while 囗 has a row to spare. ⿱人⿱土囗 uses that
  row as a blank, and isn't flagged. Of 40,000 random stacks of three example parts at 16 px, 1,350
  were flagged only for touching, and were clean when nested.
- **The blank around a room comes before the need of what's in it.** ⿴囗言 at 12 px keeps a blank
  row above and below 言, and runs its bars together. NOTES.md says "A part's need comes before the
  blank between parts", and makes no exception for a room. This glyph is flagged either way.
- **A glyphs.bin that's a link out of the folder is refused too,** with the same advice about
  package.stet. Nothing says whether that should work. `font` does follow such a link.

### Tried, and found nothing
- 1,583 random collections with rooms and nested enclosures, plain and bold, at sizes from 1 to 64:
  no panic. Every flagged glyph had some red. No glyph or reason that was compared depended on the
  other characters, or on the order of the parts.
- Every example part in every example room, with the room's corners given in all four ways.
- 54 hand-drawn parts, with look-alikes such as 己已巳, 未末, 干千于, 王壬玉 and 天夭夫, alone and
  beside, above and between others. Only 戌 and 戍 came out the same without a flag.
- Parts that were traced with up to 20 points for each line: 30,000 glyphs took 7 s at most.
- 384 new fonts, at every size, with three cells and both weights. FreeType read each with the
  pixels of glyphs.bin.
- With root's overrides on files dropped: read-only files and folders, other owners and groups, and
  a sticky folder. Also pipes and hard links in place of the files, and a limit on their size. Each
  run kept the modes or was refused. A colleague's file becomes yours, and in a sticky folder a
  refusal can come after the old sheet has gone.
- Builds that were stopped while saving. The hidden draft of the sheet stays until the next build
  removes it. One core gives the same bytes as four.
- Big5 file names, UTF-16, control characters, and a dozen kinds of mistyped line and option.
- Not tried: the sheet in a browser, since there's none here.
