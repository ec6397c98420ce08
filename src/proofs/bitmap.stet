// Lemmas that get from a bitmap's words to its pixels.
part of bitmap

proof fn blank_is_zeros(words: [u64], pitch: Pitch) {
  require pitch.rows_in(words.size) <= max_size
  claim (every k in 0..words.size { words[k] == 0 })
    == every x in 0..max_size, y in 0..max_size { not has_pixel(words, pitch, x, y) }

  if words.find_where(word => word != 0) is some(k) {
    bit = Int(words[k].trailing_zeros())
    prove has_bit(words[k], bit)
    bit_is_pixel(words, pitch, k, bit)
  }
}

proof fn bit_is_pixel(words: [u64], pitch: Pitch, k: Int, bit: Int) {
  require 0 <= k < words.size, has_bit(words[k], bit)
  claim has_pixel(words, pitch, bit % pitch.bits, pitch.rows_in(k) + bit / pitch.bits) by {
    cases pitch
  }
}

spec fn is_spread(tall: u64, before: u64, word: u64, after: u64, pitch: Pitch) -> Bool {
  opaque
  every bit in 0..64 {
    has_bit(tall, bit)
      == (has_bit(word, bit)
        or has_bit(word, bit - pitch.bits)
        or has_bit(word, bit + pitch.bits)
        or has_bit(before, bit + 64 - pitch.bits)
        or has_bit(after, bit - 64 + pitch.bits))
  }
}

proof fn rows_spread(words: [u64], tall: [u64], pitch: Pitch) {
  require tall.size == words.size
  require every k in 0..words.size {
    is_spread(
      tall[k],
      if k > 0 { words[k - 1] } else { 0 },
      words[k],
      if k + 1 < words.size { words[k + 1] } else { 0 },
      pitch,
    )
  }

  claim every x in 0..pitch.bits, y in 0..pitch.rows_in(words.size) {
    has_pixel(tall, pitch, x, y)
      == (has_pixel(words, pitch, x, y - 1)
        or has_pixel(words, pitch, x, y)
        or has_pixel(words, pitch, x, y + 1))
  } by {
    cases pitch
  }
}
