// Writes the proof sheet, a web page with each glyph enlarged and at its true size.
import markup
import parallel
import ./glyph_set { Entry, GlyphSet }
import ./glyph { Glyph }
import ./source { code_text }

const head: Html = embed "../sheet.html"
const zoom = 4

// Passes the page to `add` in pieces, since the whole of it can be far larger than the glyphs.
pub fn write<E>(built: GlyphSet, add: fn([u8]) fails E) {
  summary: Html = """
    <p>{built.summary()}. In a flagged glyph, the lines to blame are red.</p>
    <input type="checkbox" id="only-flagged"> <label for="only-flagged">Only show characters with a flag</label>

    """

  add(head.text())
  add(summary.text())
  for batch in built.entries.chunks(4096) {
    for piece in parallel.map(batch, entry => section(entry)) { add(piece.text()) }
  }
}

fn section(entry: Entry) -> Html {
  code = code_text(entry.code)
  figures = List.filled_by(
    entry.glyphs.size,
    at => figure(entry.glyphs[at], Int(entry.code), entry.reasons[at]),
  )
  state = if entry.glyphs.any(glyph => glyph.is_flagged()) { "has-flag" } else { "clean" }
  """
    <section class="{state}"><h2>{code} <span lang="zh-Hant">{entry.written}</span></h2>
    {figures}</section>

    """
}

fn figure(glyph: Glyph, code: Int, reasons: Str) -> Html {
  size = glyph.rows.size
  var blamed: Html = "", caption: Html = "{size} px"
  if glyph.is_flagged() {
    blamed = "<path class='blamed' d='{path(glyph.marked)}'/>"
    caption = "{size} px, flagged: {reasons}"
  }

  // A row's pixels are a line of width 1 along its middle, so the view starts half a pixel up.
  view = "0 -.5 {size} {size}"
  large: Html = "<svg width='{size * zoom}' height='{size * zoom}' viewBox='{view}'><path id='g{code}-{size}' d='{path(glyph.rows)}'/>{blamed}</svg>"
  small: Html =
    "<svg width='{size}' height='{size}' viewBox='{view}'><use href='#g{code}-{size}'/></svg>"
  state = if glyph.is_flagged() { "flagged" } else { "passed" }
  "<figure class='{state}'>{large}{small}<figcaption>{caption}</figcaption></figure>\n"
}

// Returns an SVG path with a line for each run of pixels.
fn path(rows: [u64]) -> Text {
  var text = ""
  for y, row in rows {
    var rest = row
    while rest != 0 {
      start = rest.trailing_zeros()
      text.add("M{start} {y}h{(~(rest >> start)).trailing_zeros()}")

      // Adding the lowest bit carries through its run, and so clears it.
      rest &= rest +% (u64(1) << start)
    }
  }

  text
}
