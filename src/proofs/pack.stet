// How the bytes that are stored for a glyph make up the file.
part of pack

spec fn row_size_of(glyph: Glyph) -> Int { (glyph.size + 7) / 8 }

// Whether the byte has these eight pixels of row y, from the left.
spec fn is_byte_of(byte: u8, glyph: Glyph, column: Int, y: Int) -> Bool {
  opaque

  every bit in 0..8 {
    has_bit(byte, 7 - bit) == has_pixel(glyph.ink, glyph.pitch, 8 * column + bit, y)
  }
}

spec fn has_rows(bytes: [u8], glyph: Glyph, count: Int) -> Bool {
  row_size = row_size_of(glyph)
  count * row_size <= bytes.size and every at in 0..count * row_size {
    is_byte_of(bytes[at], glyph, at % row_size, at / row_size)
  }
}

spec fn is_record_of(record: [u8], glyph: Glyph) -> Bool {
  opaque

  record.size > 0
    and record.size == 1 + glyph.size * row_size_of(glyph)
    and record[0] == Int(glyph.is_flagged())
    and has_rows(record[1..], glyph, glyph.size)
}

spec fn is_mirrored(byte: u8, word: u64, column: Int) -> Bool {
  opaque

  every bit in 0..8 { has_bit(byte, 7 - bit) == has_bit(word, 8 * column + bit) }
}

proof fn byte_is_mirrored(word: u64, column: Int) {
  require 0 <= column < 8
  claim is_mirrored(byte_of(mirror_bytes(word), column), word, column)

  prove every bit in 0..8 {
    has_bit(byte_of(mirror_bytes(word), column), 7 - bit) == has_bit(word, 8 * column + bit)
  } by bits
}

proof fn bytes_are_mirrored(bytes: [u8], at: Int, word: u64, mirrored: u64) {
  require 0 <= at <= bytes.size - 8, mirrored == mirror_bytes(word), bytes.load_le64(at) == mirrored
  claim every each in at..at + 8 { is_mirrored(bytes[each], word, each - at) } by {
    loaded_word_has_bytes(bytes, at)
    byte_is_mirrored(word, each - at)
  }
}

proof fn adds_row(before: [u8], after: [u8], glyph: Glyph, y: Int, black: u64) {
  spec row_size = row_size_of(glyph)
  spec start = y * row_size

  require y >= 0,
    has_rows(before, glyph, y),
    start + 8 <= after.size,
    after[..start] == before[..start]
  require every at in start..start + 8 { is_mirrored(after[at], black, at - start) }
  require every x in 0..64 { has_bit(black, x) == has_pixel(glyph.ink, glyph.pitch, x, y) }

  claim has_rows(after, glyph, y + 1)
}

proof fn byte_has_ink(byte: u8, glyph: Glyph, parts: [Placed], column: Int, y: Int) {
  require glyph.shows(parts, glyph.size),
    is_byte_of(byte, glyph, column, y),
    0 <= column < 8,
    0 <= y < glyph.size
  claim byte == eight_pixels(parts, 8 * column, y)

  prove every bit in 0..8 {
    has_bit(byte, 7 - bit) == has_ink(parts, 8 * column + bit, y)
  }
}

proof fn is_record(record: [u8], glyph: Glyph, built: GlyphSet, character: Int, size_at: Int) {
  spec parts = built.placed(character, size_at)

  require is_record_of(record, glyph),
    0 <= size_at < built.sizes.size,
    glyph.shows(parts, built.sizes[size_at])

  claim record == record_of(built, character, size_at)

  row_size = row_size_of(glyph)
  prove every at in 0..glyph.size * row_size {
    record[1 + at] == eight_pixels(parts, 8 * (at % row_size), at / row_size)
  } by {
    byte_has_ink(record[1 + at], glyph, parts, at % row_size, at / row_size)
  }
}

proof fn one_more_record(built: GlyphSet, size_at: Int, first: Int, end: Int) {
  require first <= end
  claim records(built, size_at, first, end + 1)
    == records(built, size_at, first, end) + record_of(built, end, size_at)
}

proof fn section_follows(built: GlyphSet, section: Section) {
  require 0 <= section.start <= section.end <= built.batches.size

  spec (first, end) = (start_of(built.batches, section.start), start_of(built.batches, section.end))
  claim records(built, section.size_at, 0, end)
    == records(built, section.size_at, 0, first) + section.bytes(built)

  starts_rise(built.batches, built.codes.size, 0, section.start)
  prove range_list(0, end) == range_list(0, first) + range_list(first, end)
}

proof fn codes_follow(bytes: [u8], codes: [Char]) {
  require bytes.size == 4 * codes.size,
    every at, code in codes { has_le32(bytes, 4 * at, u32(Int(code))) }
  claim bytes == codes.flat_map(code => four_bytes(Int(code)))

  if codes.last() is some(last) {
    count = codes.size - 1
    codes_follow(bytes[..4 * count], codes[..count])
  }
}
