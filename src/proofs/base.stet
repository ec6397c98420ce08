// What the pieces of a font come to, before and after characters are added.
part of base

// All that follows the head, as it was read.
spec fn Base.body(self) -> [u8] { whole(@glyphs) + @gap + @tail }

spec fn Base.new_body(self, described: Set<Int>, added: [List<u8>]) -> [u8] {
  kept(@glyphs, described) + @gap + added.flat_map(text => text) + @tail
}

spec fn whole(glyphs: [Entry]) -> [u8] { glyphs.flat_map(glyph => glyph.gap + glyph.text) }

spec fn kept(glyphs: [Entry], described: Set<Int>) -> [u8] {
  glyphs.flat_map(glyph => {
    glyph.gap + if glyph.is_ours and described.has(glyph.code) { [] } else { glyph.text }
  })
}

spec fn holds(bytes: [u8], text: [u8]) -> Bool {
  opaque

  any at in 0..=bytes.size { appears_at(bytes, text, at) }
}

proof fn other_glyph_stays(bytes: [u8], start: Int, glyphs: [Entry], described: Set<Int>, at: Int) {
  require appears_at(bytes, kept(glyphs, described), start), 0 <= at < glyphs.size
  claim glyphs[at].is_ours or holds(bytes, glyphs[at].text)

  (glyph, before) = (glyphs[at], kept(glyphs[..at], described))
  if not glyph.is_ours {
    prove appears_at(bytes, glyph.text, start + before.size + glyph.gap.size)
  }
}
