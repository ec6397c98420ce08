# rarechars

rarechars makes small bitmaps of Chinese characters that your fonts lack. You draw components, or
*parts*, as simple strokes, and describe each character as parts that are side by side, stacked or
enclosed. The program divides the square into a *box* for each part, with more room for the crowded
ones, and puts every stroke on whole pixels, one pixel thick. Separate strokes keep a blank between
them, joined strokes stay joined, every stroke shows, and 土 stays different from 士. Where it finds
no way to do that, it *flags* the glyph and says why.

## A first glyph
Build the program with `stet build -o rarechars`, and save this as my.txt:

    part 口
      stroke 0,0 0,100
      stroke 0,0 100,0 100,100
      stroke 0,100 100,100

    part 土
      stroke 12,40 88,40
      stroke 50,0 50,100
      stroke 0,100 100,100

    char U+E000 ⿱口土

Each stroke lists the points that the pen passes through, from 0,0 at the top left to 100,100 at the
bottom right. The last line says that the character U+E000 is 口 above 土. The `show` command draws
a description in the terminal:

    $ ./rarechars show ⿱口土 my.txt --size 8
    8 px
    ████████████████
    ██ . . . . . .██
    ████████████████
     . . . . . . . .
     . . . .██ . . .
     .████████████ .
     . . . .██ . . .
    ████████████████

The `build` command does the main job. It draws every character in your files, at 12, 16 and 24
pixels unless you give other sizes:

    $ ./rarechars build my.txt --out out
    3 glyphs built, 0 flagged

The folder now has two files. out/glyphs.bin has the bitmaps, packed for other programs to read.
out/proof.html is the *proof sheet*, a web page that shows every glyph enlarged and at its true
size. After you change a part, just build again.

## When a glyph is flagged
The same character doesn't fit in 7 pixels, so `build` lists it:

    $ ./rarechars build my.txt --out out --size 7 --size 12
    U+E000 ⿱口土 at 7 px: 土 touches another part
    2 glyphs built, 1 flagged

A flagged glyph is still drawn and saved, with its flag, but it may be misread. Open the proof
sheet, where the lines to blame are red, or look at it with `show`. Strokes are numbered from 1, in
the order that their part lists them. Then do one of these:
- Use a larger size. This character needs 8 pixels.
- Redraw the part that's named. Make ends meet if they should, move separate strokes further apart,
  remove a stroke that lies on another, or draw a simpler form of the part for small sizes.
- Keep the glyph, if you can still read it. A font only takes it if you give `--allow-flagged`.

## Input
Files are UTF-8 text, and can be given in any order. A line ends with LF, CR LF or CR, and `#`
starts a comment. examples/ has parts and characters to start from.

    part 囗
      stroke 0,0 0,100
      stroke 0,0 100,0 100,100
      stroke 0,100 100,100
      room ⿴ 18,18 82,82

    part narrow-十
      stroke 25,50 75,50
      stroke 50,0 50,100

    char U+E000 ⿴囗⿱{narrow-十}囗

- A `stroke` is the points that the pen passes through, from 0,0 at the top left to 100,100. One
  point makes a dot. The whole grid is stretched over the part's box, to within a pixel, so margins
  are kept.
- Strokes are joined where they cross, or where a point of one is less than one unit from the other.
  Everything else is separate, and takes pixels to keep apart. So make ends meet, and draw a curve
  with few points.
- A `room` lets a part enclose others. It gives the operator (⿴ ⿵ ⿶ ⿷ ⿸ ⿹ ⿺ ⿼ or ⿽) and two
  opposite corners of the space inside.
- A `char` has a code, or the character itself, and a description. ⿰ and ⿲ put two or three parts
  side by side, and ⿱ and ⿳ stack them. They nest. A name of several characters goes in braces.

## Differences in length
Two strokes of a part are a *long and short pair*, like the bars of 土, if all of this holds:
- Each has just two points, and both are exactly level or both exactly upright.
- They aren't joined to each other, but some one line (a straight piece of a stroke) is joined to
  both.
- Along their direction, the short one lies within the long one's extent, ends included, and is at
  least 20 units shorter.

The long one is drawn at least one pixel longer, or the size is flagged. That pixel counts in what
the part needs. Where there's room, a centered short stroke is set in at both ends. If only the
difference can't be managed, the part keeps every other rule, and the flag reads:

    U+5DE5 工 at 3 px: strokes 1 and 3 of 工 have lost their difference in length

**Any other difference in length may be lost, with no flag.** That includes the bars of 二, which
nothing joins, slants, strokes that turn, and strokes in different parts.

## Building
    rarechars build FILES --out FOLDER [--size N]... [--bold]
    rarechars show DESCRIPTION FILES [--size N]... [--bold]

Both use the sizes 12, 16 and 24 unless you give others, from 1 to 64. If builds overlap, the folder
ends up with the successful one that read its files last.

The exit code is 0 if nothing is flagged, and 1 if something is, though the files are still written.
It's 2 for a mistake in the input, and then nothing is written. It's 3 if the files couldn't be
saved, or if standard output couldn't be written. The list of flags is printed last, so both files
are saved even if it's lost. A reader that closes the pipe early, as `head` does, ends the command
quietly.

Building 60,000 characters from 2,000 parts takes about 0.8 s and 60 MB at seven sizes, on four
cores. Over a third of that time goes to their 310 MB proof sheet. bench/collection.py prints such a
collection.

## Fonts
    rarechars font FILES --size N [--cell C | --into BASE] [--allow-flagged] [--out FILE]

`font` prints a BDF font, or saves it as FILE, with the bitmaps and flags that `build` gives at that
size. This adds the examples to your own 16-pixel font, with a blank between neighbors:

    ./rarechars font examples/parts.txt examples/characters.txt --size 15 --into my.bdf --out my.bdf

Glyphs are named by their codes, as in `rare-E000`. A flagged one is left out, or with
`--allow-flagged` goes in as `rare-E000-flagged`. Either way it's listed on standard error.

Each glyph advances by the font's cell. It's centered across that, and between the ascent and the
descent, with an odd column on its right and an odd row below it. A size that doesn't fit is
refused. A new font's cell is C, from N to 255, or else N. Its descent is an eighth of that, rounded
down.

With `--into`, the cell is BASE's PIXEL_SIZE. BASE also needs FONT_ASCENT, FONT_DESCENT and a
CHARSET_REGISTRY of ISO10646, and is refused with a line if it's damaged. So is a gray font, whose
SIZE line has a fourth number other than 1.
- A glyph that has either name above for its own code is *ours*. If you describe that code, the old
  glyph goes, even if the new one is left out.
- Every other glyph stays. If you describe its code, your character is skipped and listed: "U+571F
  is already in the font". For a private-use code that's a mistake, since records would show the
  wrong character.
- New glyphs go just before ENDFONT, in order of code, and their lines end as BASE's first does.
  CHARS is corrected and FONTBOUNDINGBOX grows to hold them. Every other byte is kept, and adding
  the same characters again changes none.

FILE may be BASE, but not one of FILES. It's replaced whole or not at all, and keeps its
permissions. The exit code is 1 if a glyph was listed as flagged, 2 for a mistake or a refusal (no
font is written), 3 if the font or the list couldn't be written, and otherwise 0. Adding 60,000
characters to a 16-pixel font of 60,000 takes about half a second.

## Bold
`--bold` on `build`, `show` or `font` thickens every glyph at every size, to match Ming type at 24
and 32 px. This makes a bold font of the examples at 32 px:

    ./rarechars font examples/parts.txt examples/characters.txt --size 32 --bold --out bold.bdf

Each glyph is first drawn *thin*, just as it is without `--bold`, so it gets no more room. Then its
ink spreads one pixel to the right, or from the square's last column to the left. Uprights, slants
and dots become two pixels wide, and level strokes stay one pixel thick.

A glyph that's flagged without `--bold` is still flagged. **So is one that breaks a rule once it's
thickened,** as when a gap of one pixel closes. Of the 31 examples, that's 12 at 24 px and 5 at 32
px, so the command above lists those 5, leaves them out and exits with 1. Look at them with
`build --bold`. Then draw their strokes further apart, or take them with `--allow-flagged`.

A new font's FONT line says `bold` in place of `medium`. Glyphs keep their names, squares and
advances, so with `--into` a bold glyph replaces our thin one, and the other way around. If the
bold one is left out for its flag, the thin one still goes. BASE's FONT line stays as it is.

The 60,000 characters above take about a third longer in bold, and 110 MB.

## Limits
- A part's need can be more than the least that it could be drawn in. In ⿱火魚 at 16 px, 火 keeps a
  row that it could do without, and 魚 goes short.
- In ⿲ and ⿳, a single spare pixel goes to a part, and not to a blank. Nesting may avoid a flag:
  ⿳人土囗 is flagged at 12 px, and ⿱人⿱土囗 isn't.
- The blank around a room comes before the need of what's in it, as in ⿴囗言 at 12 px.
- A short dot can become a dash, so 戌 can match 戍, with no flag. An extra point in a bar takes it
  out of its long and short pair, so 土 can then match 士.
- `build` refuses a glyphs.bin or a proof.html that's a link out of its folder, and exits with 3.
- `font --out` replaces whatever is there, and a newly described code replaces our old glyph, both
  without a message. So remember `--into`, and agree on who has which private-use codes.

## glyphs.bin
Numbers are little-endian.

| Bytes | Holds |
|-|-|
| 4 | `RCG1` |
| 4 | the number of characters |
| 1 | the number of sizes |
| 1 for each size | the sizes, ascending |
| 4 for each character | the codes, ascending |
| the rest | for each size, a glyph for each character |

A glyph is one byte that's 1 if it's flagged and 0 if not, and then its rows from the top. A row
takes a whole number of bytes, with the leftmost pixel in the highest bit and 1 for ink.

## What's proved and what's tested
Each rule has one or more of three kinds of check.
- **Proved** means that the compiler has shown it for every input, in a run that doesn't crash.
- **Checked as it runs** means that the program tests it each time, and crashes if it's false.
- **Tested** means that it has only been tried, on examples and on generated input.

The program searches for a way to draw each part, and then inspects what it found, pixel by pixel.
The inspection is proved, and so is the way from there to glyphs.bin. The search isn't, so a flag
means that no way was found, and not that none exists. Reading your files is only tested, and the
proofs start from the strokes and descriptions that were read.

Below, a *line* is one straight piece of a stroke, and the numbers are those of the rules in
NOTES.md.

### A glyph that has no flag, thin or bold
- **Separate strokes stay apart, and joined strokes stay joined (1 and 2).**
  - Proved: Two joined lines of a part share a pixel. Two separate lines don't touch, even at a
    corner, and if they're parallel there's a blank pixel between them in some row or column.
  - Proved: Lines that pass through the same grid point count as joined. Two bars or two uprights
    count as parallel if they overlap along their length.
  - Tested: Which other lines count as joined or parallel. That takes in crossings between grid
    points, the margin of one unit, and the angle that slants may differ by.
- **Every stroke can be seen (3).**
  - Proved: Each stroke has a pixel that no other stroke has. A line's end is never drawn on another
    line, unless you put it there. In bold an end is two pixels, and at least one of them is clear.
  - Tested: Which ends count as put on another line. A stroke that lies wholly on others is flagged,
    even if rounding gives it its own pixel. A joined slant stays a slant.
- **Parts don't run into each other (4).**
  - Proved: No two parts touch.
  - Tested: The parts are in the order that you described.
- **A long stroke stays longer than a short one (5).**
  - Proved: The long stroke is in each column (or row) that the short one is in, and in at least one
    more. Exactly the pairs that are defined above are found, leaving out any stroke whose two
    points are the same.
  - Tested: A centered short stroke is set in at both ends where there's room. A part that loses a
    difference in length keeps its other rules.
- **Each part fills its box (6).**
  - Checked as it runs: A part's points are in order and inside its box, they fill that box to
    within a pixel each way, and the box is inside the square.
  - Proved: The glyph has that same drawing.
  - Tested: The boxes divide up the square.

### Every glyph
- **No stroke is dropped.**
  - Proved: A glyph has every stroke of every part that its description names, and no other ink,
    even if it's flagged. A line's pixels are the nearest ones from each of its points to the next,
    once those are on whole pixels. In bold it also has the pixels that they spread to. The tables
    that lines are drawn from are checked as the program is compiled.
- **A part's need comes first (7).**
  - Proved: Two or three parts that are side by side or stacked each get the pixels that they need,
    if there are enough for them all. If there aren't, none gets more than it needs, or less than
    the minimum that was worked out for it. This is proved of one operator at a time, so a nested
    group counts as one part, with its blanks. It isn't proved of enclosures.
  - Tested: Every part gets its need if they'd all fit with no blanks, however they nest. What a
    part needs, its minimum, and how spare pixels are shared are also only tested.
- **Bold only adds ink (15).**
  - Proved: Thickening a glyph keeps all of its ink, adds none outside the square, and never clears
    a flag.
  - Tested: `--bold` starts from the thin glyph. It flags a slant that it turns upright, and flags
    nothing without a reason.
- **A glyph isn't flagged needlessly, and doesn't depend on the other sizes.**
  - Tested: A part with enough room is only flagged if the search finds no drawing that fills its
    box. A glyph is the same whatever other sizes are built, so `font` and `build` agree.

### What `build` saves
- **The files show the glyphs that were checked (8).**
  - Proved: glyphs.bin has the header that's described above, then the flag and rows of every glyph,
    and nothing else.
  - Tested: Its sizes and codes are in ascending order. The proof sheet, `show`, each flag's reason,
    the lines in red, the list of flags, their count and the exit code are also only tested.
- **Your last build is safe (9 and 10).**
  - Proved: `build` only reads files and takes a lock until it has read your input without a
    mistake, and it removes no file until every glyph has been drawn. Then it removes one, saves the
    glyphs, and last saves a sheet from the same build.
  - Tested: The file that it removes is the old sheet, and a mistake is reported with its line.
    Crashes, disk failures and two builds at once never leave a sheet of other glyphs, and builds
    that overlap keep the later of two edits.
- **Permissions are kept (11).**
  - Tested: A rebuild keeps the mode, owner and group of both files. A new sheet gives others no
    more access than the old glyphs do.
- **Lost output is noticed, in every command.**
  - Proved: No command ends as usual until standard output has been flushed without an error.
  - Tested: Every lost write causes such an error, and the exit code is then 3.

### What `font` writes
- **A font shows the pixels that were checked (12).**
  - Proved: Each glyph that's added has just those rows. A flagged one is only added when you allow
    it, and then its name ends in `-flagged`. The place that's worked out for it is centered, and
    there is such a place whenever the size fits the font's cell and height.
  - Tested: The header and a glyph's other lines are right, and so is the choice of fonts to refuse
    and characters to skip. All the others are added, and the font that was made is the one that's
    written.
- **Your own glyphs are safe (13).**
  - Proved: Adding to a font keeps every byte after its CHARS line, in order, except our glyphs for
    the codes that you describe. A file is only saved by replacing it whole.
  - Tested: Where each glyph begins and ends, and whether it's ours. A font keeps its permissions,
    and survives crashes, disk failures and two commands at once, which keep the later of two edits.
- **Adding the same characters again changes no byte (14).** This is only tested.

### Where the checks are
`stet prove` proves the claims, and `stet test --scripts` runs the tests.
- src/sketch.stet states the rules for a part, src/thick.stet for a bold part, src/glyph.stet for a
  glyph and src/pack.stet for glyphs.bin. The longer proofs are in src/proofs/.
- The tests in src/end_to_end/ run the commands on a simulated machine, with a file for each
  subject.
- src/plain/ is a slow, plain version of the whole build, which only the tests run. The program has
  to write the same bytes, for the examples and for generated input. The two share
  src/component.stet and src/geometry.stet, but each has its own way to find long and short pairs,
  and strokes that lie on others. Which lines are joined or parallel is compared with floating-point
  geometry.
- The scripts in test/ run the built program. rebuild.py checks the digests of a build of 60,000
  characters, and stop.py kills one before it begins saving. font.py adds them to a font of 60,000,
  and kills that at several moments. large.py builds 20,000 characters, thin and bold, and checks
  that each unflagged glyph has as many islands of ink as its parts have groups of joined strokes.
  It also checks that the two files and the list of flags agree, and that each bold glyph is the
  thin one thickened, with its flag.
