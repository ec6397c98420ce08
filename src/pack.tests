import ./glyph_set
import ./glyph { GlyphSize }
import ./source { File }

const text = """
  part L
    stroke 0,0 0,100 100,100
  char U+20000 ⿰LL
  char L L
  """

fn built_at(sizes: [GlyphSize]) -> GlyphSet {
  glyph_set.build(source.parse([File { name: "f", text }]), sizes, 1)
}

fn whole_file(built: GlyphSet) -> List<u8> {
  var out = Output()
  for section in sections(built) { _ = add_section(built, section, edit out) }
  header(built) + out.bytes()
}

test "the format, worked by hand" {
  header: List<u8> = ['R', 'C', 'G', '1', 2, 0, 0, 0, 1, 4]
  codes: List<u8> = [0x4c, 0, 0, 0, 0, 0, 2, 0]
  clean: List<u8> = [0, 0x80, 0x80, 0x80, 0xf0]
  flagged: List<u8> = [1, 0xa0, 0xa0, 0xa0, 0xf0]
  expect whole_file(built_at([4])) == header + codes + clean + flagged
}

test "every pixel and flag can be read back" (first: GlyphSize, second: GlyphSize) {
  built = built_at([first, second])
  bytes = whole_file(built)
  var at = 9 + 2 + 2 * 4
  for number, size in built.sizes {
    for character in 0..2 {
      glyph = built.glyph(character, number)
      expect bytes[at] == Int(glyph.is_flagged())
      at += 1
      for y in 0..size {
        row = bitmap.row(glyph.ink, glyph.pitch, y)
        for x in 0..size.round_up(8) {
          expect u64((bytes[at + x / 8] >> (7 - x % 8)) & 1) == (row >> x) & 1
        }

        at += size.ceil_div(8)
      }
    }
  }

  expect at == bytes.size
}
