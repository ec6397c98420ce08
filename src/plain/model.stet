// This folder is the whole build, written plainly and slowly. It defines the right answers, and the
// tests compare the fast code with it. To change a rule, change it here first.
import printf
import ./glyph_set
import ./glyph { GlyphSize }
import ./pack
import ./sheet
import ./source { File, code_text }

// All that a build writes. If the text has mistakes, it has only those.
pub data Output {
  packed: List<u8> = [],
  page: List<u8> = [],
  listed: List<u8> = [],
  mistakes: List<Text> = [],
}

pub fn build(name: Str, text: Str, sizes: [GlyphSize], is_bold: Bool) -> Output {
  input = source.parse([File { name, text }]) catch e { return Output { mistakes: e.messages } }
  built = glyph_set.build(input, sizes, is_bold, 1)
  var output = Output { packed: pack.pack(built) }
  sheet.write(built, piece => output.page.extend(piece))
  for entry in built.entries {
    for at, glyph in entry.glyphs {
      if not glyph.is_flagged() { continue }
      line = "{code_text(entry.code)} {entry.written} at {sizes[at]} px: {entry.reasons[at]}"
      output.listed.extend("{printf.replace_control_chars(line)}\n")
    }
  }

  output
}
