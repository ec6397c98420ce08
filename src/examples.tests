// The example files are real components and characters, so they show whether the search is good
// enough to be useful, which no rule about flags can.
import ./font { Font }
import ./glyph { Glyph, GlyphSize }
import ./samples { characters, parts }
import ./source { File }

fn built(sizes: [GlyphSize], batch_size: Int) -> Font {
  files = [File { name: "parts", text: parts }, File { name: "characters", text: characters }]
  font.build(source.parse(files), sizes, batch_size)
}

fn flagged_at(size: GlyphSize) -> Text {
  all = built([size], 1)
  var flagged = ""
  for at, code in all.codes {
    if all.glyph(at, 0).is_flagged() { flagged.push_char(code) }
  }

  flagged
}

fn glyphs_of(all: Font, size_at: Int) -> List<Glyph> {
  List.filled_by(all.codes.size, at => all.glyph(at, size_at))
}

test "only the most crowded example is flagged at 16 pixels, and none from 21 up" {
  expect flagged_at(16) == "鑫"

  // 金 needs ten rows, and 鑫 stacks two of them.
  expect flagged_at(20) == "鑫"
  for size in [21, 24, 32, 48, 64] { expect flagged_at(size) == "" }
}

test "a glyph doesn't depend on the batches, or on the other sizes" {
  alone = glyphs_of(built([16], 1), 0)
  for batch_size in [1, 3, 40] {
    expect glyphs_of(built([12, 16, 24], batch_size), 1) == alone
  }
}
