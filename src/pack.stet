// Writes the packed glyphs. README.md has the format. Every record of a size has the same length,
// so a reader finds a glyph by one binary search of the codes.
import ./bitmap
import ./font { Font }
import ./glyph { Glyph }

const magic = "RCG1"

pub fn pack(font: Font) -> List<u8> {
  var bytes = copy magic.bytes
  bytes.put_le32(u32(font.source.characters.size))
  bytes.push(u8(font.sizes.size))
  for size in font.sizes { bytes.push(u8(size)) }
  for entry in font.source.characters { bytes.put_le32(u32(Int(entry.code))) }
  for at in 0..font.sizes.size {
    for batch in font.batches {
      placements = font.placements(batch, at)
      var glyph = Glyph()
      for character in 0..batch.count() {
        glyph.draw(font.parts, placements.of(character), font.sizes[at], is_marking: false)
        put_glyph(glyph, edit bytes)
      }
    }
  }

  bytes
}

fn put_glyph(glyph: Glyph, edit bytes: List<u8>) {
  bytes.push(if glyph.is_flagged() { 1 } else { 0 })

  // In the file, the leftmost pixel is the highest bit.
  row_size = glyph.size.ceil_div(8)
  for y in 0..glyph.size {
    bytes.extend(bitmap.row(glyph.ink, glyph.pitch, y).reverse_bits().be_bytes()[..row_size])
  }
}
