// Builds every character at every size, on all cores.
import parallel
import ./fitting { Library, Workbench }
import ./glyph { Glyph, GlyphSize }
import ./layout
import ./source { Source }
import ./wording

// `glyphs` has one for each of the sizes, and `reasons` says why each is flagged, if it is.
pub data Entry { code: Char, written: Text, glyphs: List<Glyph>, reasons: List<Text> }

// The entries are in the order of their codes.
pub data GlyphSet { sizes: List<GlyphSize>, entries: List<Entry> }

// The number of workers only affects the speed.
pub fn build(source: Source, sizes: [GlyphSize], is_bold: Bool, workers: Int) -> GlyphSet {
  require workers > 0

  library = Library(source.parts)
  count = source.characters.size
  batches = parallel.filled_by(workers, worker => {
    var bench = Workbench()
    source.characters[count * worker / workers..count * (worker + 1) / workers].map(character => {
      glyphs = layout.glyphs(character.description, sizes, is_bold, library, edit bench)
      reasons = glyphs.map(glyph => wording.reasons(glyph, source.parts, library.shapes))
      Entry { code: character.code, written: character.written, glyphs, reasons }
    })
  })

  var entries = List<Entry>()
  for batch in take batches { entries.append(batch) }
  GlyphSet { sizes: copy sizes, entries }
}

pub fn GlyphSet.flagged_count(self) -> Int {
  @entries.sum(entry => entry.glyphs.count(glyph => glyph.is_flagged()))
}

pub fn GlyphSet.summary(self) -> Text {
  glyphs = (@entries.size * @sizes.size).with_noun("glyph", "glyphs")
  "{glyphs} built, {@flagged_count().with_commas()} flagged"
}
