// Decides which of the described characters go into a BDF font, and puts them there.
import ./bdf { Cell, Metrics, Style }
import ./font { Font }
import ./glyph { GlyphSize }
import ./listing { Listing }
import ./output { Output }
import ./pack
import ./source { Mistakes, Source }

pub data Request { size: GlyphSize, allows_flagged: Bool }

// `report` has the lines for standard error.
pub data Export { bytes: List<u8>, report: List<u8>, has_flags: Bool }

pub fn new_font(input: Source, cell: Cell, request: Request) -> Export fails Mistakes {
  style = style_for(Metrics.of_cell(cell), request.size)
  built = font.build(input, [request.size])
  var texts = List<List<u8>>(), flags = Listing(0), has_flags = false
  for character, code in built.codes {
    record = pack.record(built, character, 0)
    is_flagged = record[0] == 1
    if is_flagged {
      flags.add(character, request.size, built.glyph(character, 0).flags)
      has_flags = true
    }

    if request.allows_flagged or not is_flagged {
      texts.push(bdf.glyph_text(Int(code), is_flagged, record[1..], style))
    }
  }

  var report = Output()
  flags.add_lines(built, listing.names(built), edit report)
  bytes = concat([bdf.header(cell, texts.size), texts.join([]), "ENDFONT\n"])
  Export { bytes, report: copy report.bytes(), has_flags }
}

fn style_for(metrics: Metrics, size: GlyphSize) -> Style fails Mistakes {
  square = metrics.square(size) else fail Mistakes {
    messages: [
      "{size} px is too large for a font whose cell is {metrics.cell}, and whose ascent and "
        + "descent come to {metrics.height()}",
    ],
  }

  Style { square, advance: metrics.cell, line_end: "\n" }
}
