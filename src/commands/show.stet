// The `show` command, which draws one description in the terminal.
import /src/glyph { GlyphSize }
import /src/glyph_set
import /src/listing
import /src/output { Output }
import /src/shape { Weight }
import /src/source { mistake }
import /src/wording
import ./input_files { Files }
import ./outcome { Outcome }

pub fn run(written: Str, files: Files, sizes: [GlyphSize], weight: Weight) -> Outcome {
  input = input_files.read(files)
  described = source.of_one(input.parts, input.names, written) catch e { fail mistake(e.message) }

  built = glyph_set.build(described, sizes, weight: weight)
  glyphs = List.filled_by(sizes.size, at => built.glyph(0, at))
  for glyph in glyphs {
    size = glyph.size
    var words = Output()
    wording.add_reasons(glyph.flags, listing.names(built), edit words)
    reasons = words.bytes().utf8_lossy()
    Console.print(if glyph.is_flagged() { "{size} px, flagged: {reasons}" } else { "{size} px" })

    // A terminal's cells are about twice as tall as they're wide.
    for row in glyph.picture(glyph.ink) { Console.print(row.replace("#", "██").replace(".", " .")) }
  }

  if glyphs.any(glyph => glyph.is_flagged()) { :flagged } else { :clean }
}
