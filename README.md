# rarechars

Builds small bitmaps of Chinese characters that fonts lack. You draw components as simple strokes,
and describe each character as components side by side, stacked or enclosed. It divides the square
by each part's density, and snaps the strokes to pixels so that separate strokes keep a blank
between them, joined strokes stay joined, every stroke shows and 土 stays different from 士. Where it
finds no way to do that, it flags the size and says why.

    stet build -o rarechars
    ./rarechars build examples/parts.txt examples/characters.txt --out tmp/font
    ./rarechars show ⿰氵井 examples/parts.txt --size 12 --size 16
    ./rarechars font examples/parts.txt examples/characters.txt --size 15 --cell 16 --out rare.bdf

`build` writes glyphs.bin and proof.html in the folder, and lists the flagged glyphs:

    U+691A ⿰木門 at 12 px: 門 touches another part

The proof sheet is a web page with every glyph, enlarged and at its true size, and the lines to
blame in red. `show` draws one description in the terminal. The sizes are 12, 16 and 24 unless you
give others, from 1 to 64. After changing a component, just build again: 60,000 characters from
2,000 components take about 0.8 s and 60 MB at seven sizes, on four cores. Over a third of that time
goes to their 310 MB proof sheet. bench/collection.py prints such a collection. If builds overlap,
the folder ends up with the successful one that read its files last.

The exit code is 0 if nothing is flagged, 1 if something is (the files are still written), 2 for a
mistake in the input (nothing is written), and 3 if the files couldn't be saved or standard output
couldn't be written. The list of flags is printed last, so both files are saved even if it's lost. A
reader that closes the pipe early, as `head` does, ends the command quietly.

## Fonts
    rarechars font FILES --size N [--cell C | --into BASE] [--allow-flagged] [--out FILE]

`font` prints a BDF font, or saves it as FILE, with the bitmaps and flags that `build` gives at that
size. This adds the examples to your own 16-pixel font, with a blank between neighbors:

    ./rarechars font examples/parts.txt examples/characters.txt --size 15 --into my.bdf --out my.bdf

Glyphs are named by their codes, as in `rare-E000`. A flagged one is left out, or with
`--allow-flagged` goes in as `rare-E000-flagged`. Either way it's listed on standard error.

Each glyph advances by the font's cell. It's centered across that, and between the ascent and the
descent, with an odd column on its right and an odd row below it. A size that doesn't fit is
refused. A new font's cell is C, from N to 255, or else N. Its descent is an eighth of that, rounded
down.

With `--into`, the cell is BASE's PIXEL_SIZE. BASE also needs FONT_ASCENT, FONT_DESCENT and a
CHARSET_REGISTRY of ISO10646, and is refused with a line if it's damaged. So is a gray font, whose
SIZE line has a fourth number other than 1.
- A glyph that has either name above for its own code is *ours*. If you describe that code, the old
  glyph goes, even if the new one is left out.
- Every other glyph stays. If you describe its code, your character is skipped and listed: "U+571F
  is already in the font". For a private-use code that's a mistake, since records would show the
  wrong character.
- New glyphs go just before ENDFONT, in order of code, and their lines end as BASE's first does.
  CHARS is corrected and FONTBOUNDINGBOX grows to hold them. Every other byte is kept, and adding
  the same characters again changes none.

FILE may be BASE, but not one of FILES. It's replaced whole or not at all, and keeps its
permissions. The exit code is 1 if a glyph was listed as flagged, 2 for a mistake or a refusal (no
font is written), 3 if the font or the list couldn't be written, and otherwise 0. Adding 60,000
characters to a 16-pixel font of 60,000 takes about half a second.

## Bold
`--bold` on `build`, `show` or `font` thickens every glyph at every size, to match Ming type at 24
and 32 px. This makes a bold font of the examples at 32 px:

    ./rarechars font examples/parts.txt examples/characters.txt --size 32 --bold --out bold.bdf

Each glyph is drawn as usual. Then its ink spreads one pixel to the right, or from the square's last
column to the left. Uprights, slants and dots become two pixels wide, and level strokes stay one
pixel thick.

A glyph that's flagged without `--bold` is still flagged. **So is one that breaks a rule once it's
thickened,** as when a gap of one pixel closes. Of the 31 examples, that's 12 at 24 px and 5 at 32
px, so the command above lists those 5, leaves them out and exits with 1. Look at them with
`build --bold`. Then draw their strokes further apart, or take them with `--allow-flagged`.

A new font's FONT line says `bold` in place of `medium`. Glyphs keep their names, squares and
advances, so with `--into` a bold glyph replaces our thin one, and the other way around. If the
bold one is left out for its flag, the thin one still goes. BASE's FONT line stays as it is.

The 60,000 characters above take about a third longer in bold, and 110 MB.

## Input
Files are UTF-8 text, and can be given in any order. A line ends with LF, CR LF or CR, and `#`
starts a comment.

    part 囗
      stroke 0,0 0,100
      stroke 0,0 100,0 100,100
      stroke 0,100 100,100
      room ⿴ 18,18 82,82

    part thin-十
      stroke 25,50 75,50
      stroke 50,0 50,100

    char U+E000 ⿴囗⿱{thin-十}囗

- A `stroke` is the points that the pen passes through, from 0,0 at the top left to 100,100. One
  point makes a dot. The whole grid is stretched over the part's box, to within a pixel, so margins
  are kept.
- Strokes are joined where they cross, or where a point of one is less than one unit from the other.
  Everything else is separate, and takes pixels to keep apart. So make ends meet, and draw a curve
  with few points.
- A `room` lets a part enclose others. It gives the operator (⿴ ⿵ ⿶ ⿷ ⿸ ⿹ ⿺ ⿼ or ⿽) and two
  opposite corners of the space inside.
- A `char` has a code, or the character itself, and a description. ⿰ and ⿲ put two or three parts
  side by side, and ⿱ and ⿳ stack them. They nest. A name of several characters goes in braces.

## Differences in length
Two strokes of a part are a *long and short pair*, like the bars of 土, if all of this holds:
- Each has just two points, and both are exactly level or both exactly upright.
- They aren't joined to each other, but some one line (a straight piece of a stroke) is joined to
  both.
- Along their direction, the short one lies within the long one's extent, ends included, and is at
  least 20 units shorter.

The long one is drawn at least one pixel longer, or the size is flagged. That pixel counts in what
the part needs. Where there's room, a centered short stroke is set in at both ends. If only the
difference can't be managed, the part keeps every other rule, and the flag reads:

    U+5DE5 工 at 3 px: strokes 1 and 3 of 工 have lost their difference in length

**Any other difference in length may be lost, with no flag.** That includes the bars of 二, which
nothing joins, slants, strokes that turn, and strokes in different parts.

## Limits
- A part's need can be more than the least that it could be drawn in. In ⿱火魚 at 16 px, 火 keeps a
  row that it could do without, and 魚 goes short.
- In ⿲ and ⿳, a single spare pixel goes to a part, and not to a blank. Nesting may avoid a flag:
  ⿳人土囗 is flagged at 12 px, and ⿱人⿱土囗 isn't.
- The blank around a room comes before the need of what's in it, as in ⿴囗言 at 12 px.
- A short dot can become a dash, so 戌 can match 戍, with no flag. An extra point in a bar takes it
  out of its long and short pair, so 土 can then match 士.
- `build` refuses a glyphs.bin or a proof.html that's a link out of its folder, and exits with 3.
- `font --out` replaces whatever is there, and a newly described code replaces our old glyph, both
  without a message. So remember `--into`, and agree on who has which private-use codes.

## glyphs.bin
Numbers are little-endian.

| Bytes | Holds |
|-|-|
| 4 | `RCG1` |
| 4 | the number of characters |
| 1 | the number of sizes |
| 1 for each size | the sizes, ascending |
| 4 for each character | the codes, ascending |
| the rest | for each size, a glyph for each character |

A glyph is one byte that's 1 if it's flagged and 0 if not, and then its rows from the top. A row
takes a whole number of bytes, with the leftmost pixel in the highest bit and 1 for ink.

## What's proved and what's tested
The rules are in NOTES.md. A search proposes where strokes go, and **on every run, each drawing of a
part is then inspected pixel by pixel, and each glyph is checked for parts that touch.** The proofs
are of those checks, and of all that lies between them and glyphs.bin. The search isn't proved, so
a flag means that no way was found, and not that none exists. Below, a line is one straight piece
of a stroke. src/sketch.stet states the rules for a part, src/thick.stet for a bold part,
src/glyph.stet for a glyph and src/pack.stet for the file. Their lemmas are in src/proofs/.

Proved of the code that runs, for a build that doesn't crash:
- **In a glyph that has no flag,** thin or bold:
  - Any two lines of a part share a pixel if they're joined. If they're separate, they don't touch,
    even at a corner.
  - Two separate parallel lines have a blank pixel between them, in some row or column.
  - Each stroke has at least one pixel that no other stroke has.
  - A line's end is never drawn on another line, unless you put it there. In bold an end is two
    pixels, and at least one of them is clear.
  - The long stroke of every long and short pair is in each column (or row) that the short one is
    in, and in at least one more. Exactly the pairs that are defined above are found, leaving out
    any stroke whose two points are the same.
  - No two parts touch.
  - Each part's grid is stretched over its box, to within one pixel each way. This holds because
    it's checked as each part is drawn. That the boxes divide up the square is only tested.
- **Every glyph, flagged or not,** has every stroke of every part that its description names, and
  no other ink. A line's pixels are the nearest ones from each of its snapped points to the next,
  and in bold also those that they spread to.
- **Thickening a glyph only adds ink,** none of it outside the square, and never clears a flag. That
  `--bold` starts from the same glyph as a thin build is only tested.
- **glyphs.bin** has the header that's described above, then the flag and rows of every glyph, and
  nothing else. That its sizes and codes are in ascending order is only tested.
- **When two or three parts are side by side or stacked,** each gets at least the pixels that it
  needs, if there are enough for them all. If there aren't, none gets more than it needs. This is
  proved of one operator at a time: a nested group counts as one part, and the blanks inside it
  count in its need. It isn't proved of enclosures. A group that goes short is never dealt less than
  the floor that's found for it. That this is its need with no blanks, when all of those needs fit,
  is only tested.
- **`build`** only reads files and takes a lock until it has read its input without a mistake, and
  removes none until every glyph has been drawn. Then it removes a file, saves the glyphs, and last
  saves a sheet from the same build. That the file it removes is the old sheet is only tested.
- **Each glyph that `font` adds** has just the rows that were checked. A flagged one is only added
  when you allow it, and then its name ends in `-flagged`. The place that's worked out for it is
  centered, and there is such a place whenever the size fits the font's cell and height.
- **Adding to a font** keeps every byte after its CHARS line, in order, except our glyphs for the
  codes that you describe. Finding where each glyph begins and ends, and whether it's ours, is only
  tested. `font` only saves a file by replacing it whole.
- No command ends as usual until standard output has been flushed without an error. That every lost
  write causes such an error, and the exit code that follows, are only tested.

Checked as it runs, and the build crashes if one fails:
- The search keeps a part's points in order and inside its box, and fills that box to within a
  pixel. The layout keeps the box inside the square. The tables of lines are checked in the same
  way, as the program is compiled.

Only tested:
- Which lines count as joined or parallel, and which ends count as put on another line. It's proved
  that two lines which pass through the same grid point are joined, and that two bars or two
  uprights are parallel if they overlap along their length. Crossings between grid points, the
  margin of one unit and the 14 degrees that slants may differ by are compared with floating-point
  geometry.
- Reading the input. The proofs start from the strokes and descriptions that were read.
- That a part with enough room is only flagged if the search finds no drawing that fills its box,
  since flagging them all would keep the rules.
- That every part gets its need if they'd all fit with no blanks, however they nest. Generated
  descriptions are compared with every choice of their parts' needs.
- What each part needs, how spare pixels are shared, and that an unflagged glyph has its parts in
  the order described.
- That a centered short stroke is set in at both ends where there's room, and that a part which
  loses a difference in length keeps its other rules.
- That a stroke which lies wholly on others is flagged, even if rounding gives it its own pixel.
- That a joined slant stays a slant, so that its own pixel can't pass for more of a bar or upright.
- That `--bold` flags a slant that it turns upright, and flags nothing without a reason.
- That a glyph is the same whatever other sizes are built, so that `font` and `build` agree.
- The proof sheet and `show`, which are given the proved glyphs and turn them into text. So are
  each flag's reason, the lines in red, the list of flags, their count and the exit code.
- Saving both files through crashes, disk failures and two builds at once, which never leave a sheet
  of other glyphs, or the older of two edits. test/stop.py kills a large build before it begins
  saving.
- That a rebuild keeps the mode, owner and group of both files, and that a new sheet gives others no
  more access than the old glyphs do.
- The rest of `font`: the header, the wording of a glyph's other lines, which fonts are refused,
  which characters are skipped, and that all the others are added. So is that the font which was
  made is the one that's written, and that adding the same characters again changes no byte.
  Generated fonts are compared with the rules above, and their bitmaps with src/plain/.
- That a font keeps its permissions and survives crashes, disk failures and two commands at once,
  which leave the later of two edits. test/font.py adds 60,000 characters to a font of 60,000, and
  kills that at several moments.
- That `build` writes the same bytes as src/plain/, a slow, plain version of the whole build that
  only the tests run. They're compared on the examples and on generated input, and test/rebuild.py
  checks the digests of a build of 60,000 characters. The two share src/component.stet and
  src/geometry.stet, but each has its own way to find long and short pairs, and strokes that lie on
  others.
- test/large.py builds 20,000 characters. It checks that each unflagged glyph has as many islands of
  ink as its parts have groups of joined strokes, and that the packed file, the sheet and the list
  of flags agree. It does the same in bold, where each glyph has to be the thin one thickened, and
  keep its flag.
