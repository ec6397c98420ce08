// Writes the packed glyphs. README.md has the format. Every record of a size has the same length,
// so a reader finds a glyph by one binary search of the codes.
import ./glyph_set { GlyphSet }
import ./glyph { Glyph }

const magic = "RCG1"

pub fn pack(built: GlyphSet) -> List<u8> {
  var bytes = copy magic.bytes
  bytes.put_le32(u32(built.entries.size))
  bytes.push(u8(built.sizes.size))
  for size in built.sizes { bytes.push(u8(size)) }
  for entry in built.entries { bytes.put_le32(u32(Int(entry.code))) }
  for at in 0..built.sizes.size {
    for entry in built.entries { put_glyph(entry.glyphs[at], edit bytes) }
  }

  bytes
}

fn put_glyph(glyph: Glyph, edit bytes: List<u8>) {
  bytes.push(if glyph.is_flagged() { 1 } else { 0 })

  // In the file, the leftmost pixel is the highest bit.
  row_size = glyph.rows.size.ceil_div(8)
  for row in glyph.rows { bytes.extend(row.reverse_bits().be_bytes()[..row_size]) }
}
