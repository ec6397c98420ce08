# rarechars

Builds small bitmaps of Chinese characters that fonts lack. You draw components as simple strokes,
and describe each character as components side by side, stacked or enclosed. It divides the square
by each part's density, and snaps the strokes to pixels so that separate strokes keep a blank
between them, joined strokes stay joined and every stroke shows. Where it finds no way to do that,
it flags the size and says why.

    stet build -o rarechars
    ./rarechars build examples/parts.txt examples/characters.txt --out tmp/font
    ./rarechars show ⿰氵井 examples/parts.txt --size 12 --size 16

`build` writes glyphs.bin and proof.html in the folder, and lists the flagged glyphs:

    U+691A ⿰木門 at 12 px: 門 touches another part

The proof sheet is a web page with every glyph, enlarged and at its true size, and the lines to
blame in red. `show` draws one description in the terminal. The sizes are 12, 16 and 24 unless you
give others, from 1 to 64. After changing a component, just build again: 60,000 characters from
2,000 components take about 0.8 s and 60 MB at seven sizes, on four cores. Over a third of that time
goes to their 310 MB proof sheet. bench/collection.py prints such a collection.

The exit code is 0 if nothing is flagged, 1 if something is (the files are still written), 2 for a
mistake in the input (nothing is written), and 3 if the files couldn't be saved.

## Input
Files are UTF-8 text, and can be given in any order. `#` starts a comment.

    part 囗
      stroke 0,0 0,100
      stroke 0,0 100,0 100,100
      stroke 0,100 100,100
      room ⿴ 18,18 82,82

    part thin-十
      stroke 25,50 75,50
      stroke 50,0 50,100

    char U+E000 ⿴囗⿱{thin-十}囗

- A `stroke` is the points that the pen passes through, from 0,0 at the top left to 100,100. One
  point makes a dot. The whole grid is stretched over the part's box, so margins are kept.
- Strokes are joined where they cross, or where a point of one is less than one unit from the other.
  Everything else is separate, and takes pixels to keep apart. So make ends meet, and draw a curve
  with few points.
- A `room` lets a part enclose others. It gives the operator (⿴ ⿵ ⿶ ⿷ ⿸ ⿹ ⿺ ⿼ or ⿽) and two
  opposite corners of the space inside.
- A `char` has a code, or the character itself, and a description. ⿰ and ⿲ put two or three parts
  side by side, and ⿱ and ⿳ stack them. They nest. A name of several characters goes in braces.

## glyphs.bin
Numbers are little-endian.

| Bytes | Holds |
|-|-|
| 4 | `RCG1` |
| 4 | the number of characters |
| 1 | the number of sizes |
| 1 for each size | the sizes, ascending |
| 4 for each character | the codes, ascending |
| the rest | for each size, a glyph for each character |

A glyph is one byte that's 1 if it's flagged and 0 if not, and then its rows from the top. A row
takes a whole number of bytes, with the leftmost pixel in the highest bit and 1 for ink.

## What's proved and what's tested
The rules are in NOTES.md. A search proposes where strokes go, and **on every run, each drawing of a
part is then inspected pixel by pixel, and each glyph is checked for parts that touch.** The search
isn't proved, so a flag means that no way was found, and not that none exists. Below, a line is one
straight piece of a stroke.

src/plain/ has a slow, plain version of the whole build. Only the tests run it.

Proved:
- When pixels are shared out among parts, each gets at least the number asked for it, and the
  shares add up.
- `build` changes no file until its input has been parsed. It saves the glyphs only after a
  removal, which is of the old sheet, and the new sheet only after the glyphs.

Proved of the plain version alone:
- If its inspection finds no fault in a part, then each pair of lines listed as joined shares a
  pixel, no pair listed as separate touches, even at a corner, and each stroke has a pixel that no
  other stroke of the part has. The part's bitmap is exactly the pixels of its lines.

Only tested:
- That the command's own inspection finds the same faults and pixels as that one, and that the
  command writes the same bytes as the plain version. They're compared on the examples and on
  generated input, and test/rebuild.py checks the digests of a build of 60,000 characters.
- Listing which lines are joined, separate and parallel; drawing a line; and the check that a third
  stroke hasn't filled the blank between two parallel ones.
- That a fault, or two parts that touch, becomes a flag, and that glyphs with enough room aren't
  flagged. That includes working out what each part needs.
- Reading the input and writing both files, with crashes, disk failures and two builds at once.
- test/large.py builds 20,000 characters. It checks that each unflagged glyph has as many islands of
  ink as its parts have groups of joined strokes, and that the packed file, the sheet and the list
  of flags agree.
