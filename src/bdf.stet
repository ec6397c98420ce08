// The text of a BDF font: a header, and then each glyph's name, place and rows.
import ./glyph { GlyphSize }
import ./shape { Weight }

// The cell of a new font.
pub type Cell = Int where 1 <= it <= 255

// Every glyph advances by the cell. The ascent is above the baseline, and the descent below it.
pub data Metrics { cell: i32, ascent: i32, descent: i32 }

// Where a glyph's bottom left corner is, counted rightward from the pen and up from the baseline.
pub data Square { size: GlyphSize, left: Int, bottom: Int }

// What all the glyphs that go into a font share.
pub data Style { square: Square, advance: Int, line_end: Text }

const hex_digits = "0123456789ABCDEF"

pub fn Metrics.of_cell(cell: Cell) -> Metrics {
  Metrics { cell: i32(cell), ascent: i32(cell - cell / 8), descent: i32(cell / 8) }
}

pub fn Metrics.height(self) -> Int { Int(@ascent) + @descent }

// Centers a glyph. Returns none if it doesn't fit.
pub fn Metrics.square(self, size: GlyphSize) -> Square? {
  claim (result is none) == (size > @cell or size > Int(@ascent) + @descent)
  claim if result is some(square) {
    (right, above) = (@cell - square.left - size, @ascent - square.bottom - size)
    below = square.bottom + @descent
    square.size == size
      and 0 <= square.left <= right <= square.left + 1
      and 0 <= above <= below <= above + 1
  }

  if size > @cell or size > @height() { return none }
  Square { size, left: (@cell - size) / 2, bottom: (@height() - size).ceil_div(2) - @descent }
}

// These are the words that a font's name uses.
table weight_name(weight: Weight) -> Str {
  :thin => "medium"
  :bold => "bold"
}

// Returns a new font with no glyphs.
pub fn empty_font(cell: Cell, weight: Weight) -> Text {
  Metrics { ascent, descent, .. } = Metrics.of_cell(cell)
  """
    STARTFONT 2.1
    FONT -rarechars-rare-{weight_name(weight)}-r-normal--{cell}-{10 * cell}-72-72-c-{10 * cell}-iso10646-1
    SIZE {cell} 72 72
    FONTBOUNDINGBOX {cell} {cell} 0 {-descent}
    STARTPROPERTIES 6
    FAMILY_NAME "rare"
    PIXEL_SIZE {cell}
    FONT_ASCENT {ascent}
    FONT_DESCENT {descent}
    CHARSET_REGISTRY "ISO10646"
    CHARSET_ENCODING "1"
    ENDPROPERTIES
    CHARS 0
    ENDFONT

    """
}

pub fn glyph_name(code: Int, is_flagged: Bool) -> Text {
  claim if is_flagged { result.ends_with("-flagged") }

  "rare-{code.hex(4).upper_ascii()}{if is_flagged { "-flagged" } else { "" }}"
}

// Two hex digits for each byte, and a line end after each row.
pub spec fn rows_in_hex(rows: [u8], style: Style) -> [u8] {
  opaque

  last = rows.last() else return []
  rows_in_hex(rows[..rows.size - 1], style)
    + [hex_digit(last / 16), hex_digit(last % 16)]
    + if rows.size % ((style.square.size + 7) / 8) == 0 { style.line_end.bytes } else { [] }
}

spec fn hex_digit(value: u8) -> u8 {
  if value < 10 { '0' + value } else { 'A' + (value - 10) % 6 }
}

// The rows are packed as they are in glyphs.bin, which is also BDF's order.
pub fn glyph_text(code: Int, is_flagged: Bool, rows: [u8], style: Style) -> List<u8> {
  claim result
    == opening(glyph_name(code, is_flagged), code, style).bytes
      + rows_in_hex(rows, style)
      + "ENDCHAR".bytes
      + style.line_end.bytes

  var text = opening(glyph_name(code, is_flagged), code, style).into_bytes()
  spec start = text
  row_size = style.square.size.ceil_div(8)
  for at, byte in rows {
    invariant text == start + rows_in_hex(rows[..at], style)

    text.extend([hex_digits[byte / 16], hex_digits[byte % 16]])
    if (at + 1) % row_size == 0 { text.extend(style.line_end) }
  }

  text.extend("ENDCHAR")
  text.extend(style.line_end)
  text
}

// A glyph's lines, up to its rows.
pub fn opening(name: Str, code: Int, style: Style) -> Text {
  Square { size, left, bottom } = style.square
  """
    STARTCHAR {name}
    ENCODING {code}
    SWIDTH 1000 0
    DWIDTH {style.advance} 0
    BBX {size} {size} {left} {bottom}
    BITMAP

    """.replace("\n", style.line_end)
}
