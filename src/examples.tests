// The example files are real components and characters, so they show whether the search is good
// enough to be useful, which no rule about flags can.
import ./fitting { Library, Workbench }
import ./glyph { GlyphSize }
import ./layout
import ./source { File }

const parts: Str = embed "../examples/parts.txt"
const characters: Str = embed "../examples/characters.txt"

fn flagged_at(size: GlyphSize) -> Text {
  input = source.parse([
    File { name: "parts", text: parts },
    File { name: "characters", text: characters },
  ])
  library = Library(input.parts)
  var bench = Workbench(), flagged = ""
  for character in input.characters {
    if layout.glyphs(character.description, [size], library, edit bench)[0].is_flagged() {
      flagged.push_char(character.code)
    }
  }

  flagged
}

test "only the most crowded example is flagged at 16 pixels, and none from 21 up" {
  expect flagged_at(16) == "鑫"

  // 金 needs ten rows, and 鑫 stacks two of them.
  expect flagged_at(20) == "鑫"
  for size in [21, 24, 32, 48, 64] { expect flagged_at(size) == "" }
}
