// Writes the packed glyphs. README.md has the format. Every record of a size has the same length,
// so a reader finds a glyph by one binary search of the codes.
part proofs/pack

import parallel

import ./bitmap { Pitch, has_pixel, max_bytes, max_size }
import ./glyph_set { GlyphSet, start_of, starts_rise }
import ./glyph { Glyph, GlyphSize, Placed, has_ink, is_clean }
import ./output { Output }

const magic = "RCG1"
const batches_per_section = 16

// The glyphs of some batches at one size. Each can be made on a different core.
pub data Section { size_at: Int, start: Int, end: Int }

// A section's bytes, and how many of its glyphs are flagged.
pub data PackedSection { out: Output, flagged: Int }

// The whole file, as README.md describes it.
pub spec fn packed(built: GlyphSet) -> [u8] {
  header_of(built) + records_before(built, built.sizes.size)
}

spec fn header_of(built: GlyphSet) -> [u8] {
  opaque

  "RCG1".bytes
    + four_bytes(built.codes.size)
    + [u8(built.sizes.size % 256)]
    + built.sizes.map(size => u8(size))
    + built.codes.flat_map(code => four_bytes(Int(code)))
}

spec fn four_bytes(number: Int) -> [u8] {
  require number >= 0

  [
    u8(number % 256),
    u8(number / 0x100 % 256),
    u8(number / 0x1_0000 % 256),
    u8(number / 0x100_0000 % 256),
  ]
}

// Every character at the first size, then at the next, and so on, up to this many sizes.
spec fn records_before(built: GlyphSet, sizes: Int) -> [u8] {
  opaque

  range_list(0, sizes).flat_map(size_at => records(built, size_at, 0, built.codes.size))
}

spec fn records(built: GlyphSet, size_at: Int, first: Int, end: Int) -> [u8] {
  opaque

  range_list(first, end).flat_map(character => record_of(built, character, size_at))
}

// A glyph's flag, and then its rows.
pub spec fn record_of(built: GlyphSet, character: Int, size_at: Int) -> [u8] {
  opaque

  size = built.sizes.get(size_at) else return []
  (parts, row_size) = (built.placed(character, size_at), (size + 7) / 8)
  [if is_clean(parts) { u8(0) } else { u8(1) }] + range_list(0, size * row_size)
    .map(at => eight_pixels(parts, 8 * (at % row_size), at / row_size))
}

// The leftmost is in the highest bit.
spec fn eight_pixels(parts: [Placed], x: Int, y: Int) -> u8 {
  opaque

  u8(
    128 * Int(has_ink(parts, x, y))
      + 64 * Int(has_ink(parts, x + 1, y))
      + 32 * Int(has_ink(parts, x + 2, y))
      + 16 * Int(has_ink(parts, x + 3, y))
      + 8 * Int(has_ink(parts, x + 4, y))
      + 4 * Int(has_ink(parts, x + 5, y))
      + 2 * Int(has_ink(parts, x + 6, y))
      + Int(has_ink(parts, x + 7, y))
  )
}

pub spec fn Section.bytes(self, built: GlyphSet) -> [u8] {
  opaque

  records(built, @size_at, start_of(built.batches, @start), start_of(built.batches, @end))
}

pub spec fn bytes_of(sections: [Section], built: GlyphSet) -> [u8] {
  sections.flat_map(section => section.bytes(built))
}

pub spec fn joined(made: [PackedSection]) -> [u8] { made.flat_map(each => each.out.bytes()) }

pub fn header(built: GlyphSet) -> List<u8> {
  claim result == header_of(built)

  var bytes = copy magic.bytes
  bytes.put_le32(u32(built.codes.size))
  bytes.push(u8(built.sizes.size))
  bytes.append(built.sizes.map(size => u8(size)))
  spec start = bytes
  bytes.put_le32s(built.codes, code => u32(Int(code)))
  proof codes_follow(bytes[start.size..], built.codes)
  bytes
}

// Returns what follows the header, in order.
pub fn sections(built: GlyphSet) -> List<Section> {
  claim header_of(built) + bytes_of(result, built) == packed(built)

  var all = List<Section>()
  for size_at in 0..built.sizes.size {
    invariant bytes_of(all, built) == records_before(built, size_at)

    var start = 0
    while start < built.batches.size {
      invariant bytes_of(all, built)
        == records_before(built, size_at)
          + records(built, size_at, 0, start_of(built.batches, start))

      end = min(start + batches_per_section, built.batches.size)
      proof section_follows(built, Section { size_at, start, end })
      all.push(Section { size_at, start, end })
      start = end
    }
  }

  all
}

pub fn pack_sections(built: GlyphSet, sections: [Section]) -> List<PackedSection> {
  claim joined(result) == bytes_of(sections, built)

  made = parallel.map(sections, section => pack_section(built, section))
  made
}

fn pack_section(built: GlyphSet, section: Section) -> PackedSection {
  claim result.out.bytes() == section.bytes(built)

  size = built.sizes[section.size_at]
  count = built.batches[section.start..section.end].sum(batch => batch.count())
  var out = Output.with_room(count * (1 + size * size.ceil_div(8)) + max_bytes)
  flagged = add_section(built, section, edit out)
  PackedSection { out, flagged }
}

// Returns one glyph as the file has it.
pub fn record(built: GlyphSet, character: Int, size_at: Int) -> List<u8> {
  claim result == record_of(built, character, size_at)
  claim result.size > 0 and (result[0] == 0) == is_clean(built.placed(character, size_at))

  glyph = built.glyph(character, size_at)
  var out = Output.with_room(1 + max_bytes)
  add_record(glyph, edit out)
  proof is_record(out.bytes(), glyph, built, character, size_at)
  copy out.bytes()
}

// Returns how many of the section's glyphs are flagged.
simd fn add_section(built: GlyphSet, section: Section, edit out: Output) -> Int {
  require 0 <= section.start <= section.end

  claim out.bytes() == (old out).bytes() + section.bytes(built)

  spec (before, first) = (out.bytes(), start_of(built.batches, section.start))
  var flagged = 0, glyph = Glyph()
  for batch in section.start..section.end {
    for character in 0..built.batches[batch].count() {
      spec number = start_of(built.batches, batch) + character

      invariant out.bytes() == before + records(built, section.size_at, first, number)

      built.draw(batch, character, section.size_at, edit glyph, is_marking: false)
      flagged += Int(glyph.is_flagged())
      spec earlier = out.bytes()
      add_record(glyph, edit out)
      proof is_record(out.bytes()[earlier.size..], glyph, built, number, section.size_at)
      proof one_more_record(built, section.size_at, first, number)
    }
  }

  flagged
}

inline fn add_record(glyph: Glyph, edit out: Output) {
  spec before = (old out).bytes()
  proved require glyph.pitch == bitmap.pitch_for(glyph.size)
  claim before.is_prefix_of(out.bytes()) and is_record_of(out.bytes()[before.size..], glyph)

  out.add_with(1 + max_bytes, (edit record) => store_record(glyph, edit record))
}

// Returns its length.
inline fn store_record(glyph: Glyph, edit record: [u8]) -> Int {
  proved require glyph.pitch == bitmap.pitch_for(glyph.size)
  claim 0 < result <= record.size and is_record_of(record[..result], glyph)

  record[0] = u8(Int(glyph.is_flagged()))
  store_rows(glyph, edit record[1..])
  1 + glyph.size * glyph.size.ceil_div(8)
}

inline fn store_rows(glyph: Glyph, edit rows: [u8]) {
  proved require glyph.pitch == bitmap.pitch_for(glyph.size)
  claim has_rows(rows, glyph, glyph.size)

  for at, word in glyph.ink[..glyph.pitch.words_for(glyph.pitch.bits)] {
    invariant 8 * at <= rows.size
      and every done in 0..8 * at { is_mirrored(rows[done], glyph.ink[done / 8], done % 8) }

    store_mirrored(word, 8 * at, edit rows)
  }

  // The file's rows may be shorter than the bitmap's.
  (row_size, pitch) = (glyph.size.ceil_div(8), Int(glyph.pitch.bits) / 8)
  if row_size == pitch { return }

  for y in 0..glyph.size {
    spec before = rows
    black = bitmap.row(glyph.ink, glyph.pitch, y)
    store_mirrored(black, y * row_size, edit rows)
    proof adds_row(before, rows, glyph, y, black)
  }
}

inline fn store_mirrored(word: u64, at: Int, edit bytes: [u8]) {
  claim 0 <= at <= bytes.size - 8 and bytes[..at] == (old bytes)[..at]
  claim every each in at..at + 8 { is_mirrored(bytes[each], word, each - at) }

  mirrored = mirror_bytes(word)
  bytes.store_le64(at, mirrored)
  proof bytes_are_mirrored(bytes, at, word, mirrored)
}

// In the file, a byte's leftmost pixel is its highest bit.
inline fn mirror_bytes(word: u64) -> u64 { word.reverse_bits().swap_bytes() }
