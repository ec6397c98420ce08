// The example files are real components and characters, so they show whether the search is good
// enough to be useful, which no rule about flags can.
import ./font { Font }
import ./glyph { GlyphSize }
import ./samples { characters, parts }
import ./source { File }

fn built(sizes: [GlyphSize], workers: Int) -> Font {
  files = [File { name: "parts", text: parts }, File { name: "characters", text: characters }]
  font.build(source.parse(files), sizes, workers)
}

fn flagged_at(size: GlyphSize) -> Text {
  built([size], 1).entries
    .filter(entry => entry.glyphs[0].is_flagged())
    .map(entry => "{entry.code}")
    .join("")
}

test "only the most crowded example is flagged at 16 pixels, and none from 21 up" {
  expect flagged_at(16) == "鑫"

  // 金 needs ten rows, and 鑫 stacks two of them.
  expect flagged_at(20) == "鑫"
  for size in [21, 24, 32, 48, 64] { expect flagged_at(size) == "" }
}

test "a glyph doesn't depend on the workers, or on the other sizes" {
  alone = built([16], 1).entries.map(entry => entry.glyphs[0].rows)
  for workers in [1, 3, 40] {
    expect built([12, 16, 24], workers).entries.map(entry => entry.glyphs[1].rows) == alone
  }
}
