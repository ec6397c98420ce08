// Writes the proof sheet, a web page with each glyph enlarged and at its true size.
import markup
import parallel
import ./bitmap
import ./font { Font }
import ./glyph { Glyph }
import ./source { Character, code_text }
import ./wording

const head: Html = embed "sheet.html"
const zoom = 4

// Passes the page to `add` in pieces, since the whole of it can be far larger than the font.
pub fn write<E>(font: Font, add: fn([u8]) fails E) {
  summary: Html = """
    <p>{font.summary(font.flagged_count())}. In a flagged glyph, the lines to blame are red.</p>
    <input type="checkbox" id="only-flagged"> <label for="only-flagged">Only show characters with a flag</label>

    """

  add(head.text())
  add(summary.text())
  for batches in font.batches.chunks(64) {
    pieces = parallel.map(batches, batch => {
      var piece = ""
      for at, glyphs in font.glyphs(batch) {
        piece.add(section(font.source.characters[batch.first + at], glyphs, font).text())
      }

      piece
    })

    for piece in pieces { add(piece) }
  }
}

fn section(entry: Character, glyphs: [Glyph], font: Font) -> Html {
  code = code_text(entry.code)
  figures = List.filled_by(
    glyphs.size,
    at => figure(
      glyphs[at],
      Int(entry.code),
      wording.reasons(glyphs[at], font.source.parts, font.parts),
    ),
  )
  state = if glyphs.any(glyph => glyph.is_flagged()) { "has-flag" } else { "clean" }
  """
    <section class="{state}"><h2>{code} <span lang="zh-Hant">{entry.written}</span></h2>
    {figures}</section>

    """
}

fn figure(glyph: Glyph, code: Int, reasons: Str) -> Html {
  size = glyph.size
  var blamed: Html = "", caption: Html = "{size} px"
  if glyph.is_flagged() {
    blamed = "<path class='blamed' d='{path(rows_of(glyph, glyph.marked))}'/>"
    caption = "{size} px, flagged: {reasons}"
  }

  // A row's pixels are a line of width 1 along its middle, so the view starts half a pixel up.
  view = "0 -.5 {size} {size}"
  large: Html = "<svg width='{size * zoom}' height='{size * zoom}' viewBox='{view}'><path id='g{code}-{size}' d='{path(rows_of(glyph, glyph.ink))}'/>{blamed}</svg>"
  small: Html =
    "<svg width='{size}' height='{size}' viewBox='{view}'><use href='#g{code}-{size}'/></svg>"
  state = if glyph.is_flagged() { "flagged" } else { "passed" }
  "<figure class='{state}'>{large}{small}<figcaption>{caption}</figcaption></figure>\n"
}

fn rows_of(glyph: Glyph, words: [u64]) -> List<u64> {
  List.filled_by(glyph.size, y => bitmap.row(words, glyph.pitch, y))
}

// Returns an SVG path with a line for each run of pixels.
fn path(rows: [u64]) -> Text {
  var text = ""
  for y, row in rows {
    var rest = row
    while rest != 0 {
      start = rest.trailing_zeros()
      text.add("M{start} {y}h{(~(rest >> start)).trailing_zeros()}")

      // Adding the lowest bit carries through its run, and so clears it.
      rest &= rest +% (u64(1) << start)
    }
  }

  text
}
