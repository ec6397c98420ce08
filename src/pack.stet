// Writes the packed glyphs. README.md has the format. Every record of a size has the same length,
// so a reader finds a glyph by one binary search of the codes.
import ./bitmap { max_bytes }
import ./font { Font }
import ./glyph { Glyph }
import ./output { Output }

const magic = "RCG1"
const batches_per_section = 16

// The glyphs of some batches at one size. Each can be made on a different core.
pub data Section { size_at: Int, start: Int, end: Int }

pub fn header(font: Font) -> List<u8> {
  var bytes = copy magic.bytes
  bytes.put_le32(u32(font.codes.size))
  bytes.push(u8(font.sizes.size))
  for size in font.sizes { bytes.push(u8(size)) }
  bytes.put_le32s(font.codes, code => u32(Int(code)))
  bytes
}

// Returns what follows the header, in order.
pub fn sections(font: Font) -> List<Section> {
  var all = List<Section>()
  for size_at in 0..font.sizes.size {
    for start in 0..font.batches.size by batches_per_section {
      all.push(Section { size_at, start, end: min(start + batches_per_section, font.batches.size) })
    }
  }

  all
}

// Returns how many of the section's glyphs are flagged.
pub simd fn add_section(font: Font, section: Section, edit out: Output) -> Int {
  var flagged = 0, glyph = Glyph()
  for batch in section.start..section.end {
    for character in 0..font.batches[batch].count() {
      font.draw(batch, character, section.size_at, edit glyph, is_marking: false)
      flagged += Int(glyph.is_flagged())
      out.add_with(1 + max_bytes, (edit record) => {
        record[0] = u8(Int(glyph.is_flagged()))
        store_rows(glyph, edit record[1..])
        1 + glyph.size * glyph.size.ceil_div(8)
      })
    }
  }

  flagged
}

inline fn store_rows(glyph: Glyph, edit rows: [u8]) {
  for at, word in glyph.ink[..glyph.pitch.words_for(glyph.pitch.bits)] {
    rows.store_le64(8 * at, mirror_bytes(word))
  }

  // The file's rows may be shorter than the bitmap's.
  (row_size, pitch) = (glyph.size.ceil_div(8), Int(glyph.pitch.bits) / 8)
  if row_size == pitch { return }
  for y in 0..glyph.size {
    rows.store_le64(y * row_size, mirror_bytes(bitmap.row(glyph.ink, glyph.pitch, y)))
  }
}

// In the file, a byte's leftmost pixel is its highest bit.
inline fn mirror_bytes(word: u64) -> u64 { word.reverse_bits().swap_bytes() }
