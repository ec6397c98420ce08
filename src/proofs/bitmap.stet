// Lemmas that get from a bitmap's words to its pixels.
part of bitmap

proof fn blank_is_zeros(words: [u64], pitch: Pitch) {
  require pitch.rows_in(words.size) <= max_size
  claim (every k in 0..words.size { words[k] == 0 })
    == every x in 0..max_size, y in 0..max_size { not has_pixel(words, pitch, x, y) }

  if words.find_where(word => word != 0) is some(k) {
    bit = Int(words[k].trailing_zeros())
    bit_is_pixel(words, pitch, k, bit)
  }
}

proof fn bit_is_pixel(words: [u64], pitch: Pitch, k: Int, bit: Int) {
  require 0 <= k < words.size, has_bit(words[k], bit)
  claim has_pixel(words, pitch, bit % pitch.bits, pitch.rows_in(k) + bit / pitch.bits)
}

spec fn is_spread(tall: u64, before: u64, word: u64, after: u64, pitch: Pitch) -> Bool {
  opaque
  every bit in 0..64 {
    has_bit(tall, bit)
      == (has_bit(word, bit)
        or has_bit(word, bit - pitch.bits)
        or has_bit(word, bit + pitch.bits)
        or has_bit(before, bit + 64 - pitch.bits)
        or has_bit(after, bit - 64 + pitch.bits))
  }
}

proof fn rows_spread(words: [u64], tall: [u64], pitch: Pitch) {
  require tall.size == words.size
  require every k in 0..words.size {
    is_spread(
      tall[k],
      if k > 0 { words[k - 1] } else { 0 },
      words[k],
      if k + 1 < words.size { words[k + 1] } else { 0 },
      pitch,
    )
  }

  claim every x in 0..pitch.bits, y in 0..pitch.rows_in(words.size) {
    has_pixel(tall, pitch, x, y)
      == (has_pixel(words, pitch, x, y - 1)
        or has_pixel(words, pitch, x, y)
        or has_pixel(words, pitch, x, y + 1))
  } by {
    cases pitch
  }
}

proof fn word_is_bytes(bytes: [u8], at: Int) {
  require 0 <= at, at + 8 <= bytes.size
  claim every bit in 0..64 {
    has_bit(bytes.load_le64(at), bit) == has_bit(bytes[at + bit / 8], bit % 8)
  }
}

pub proof fn words_are_bytes(words: [u64], bytes: [u8], start: Int, pitch: Pitch) {
  require 0 <= start, start + 8 * words.size <= bytes.size
  require every k in 0..words.size { words[k] == bytes.load_le64(start + 8 * k) }
  claim every x in 0..pitch.bits, y in 0..pitch.rows_in(words.size) {
    has_pixel(words, pitch, x, y) == has_stored_pixel(bytes, start, pitch, x, y)
  } by {
    word_is_bytes(bytes, start + 8 * (pitch.bytes_in(y) / 8))
  }
}

proof fn horizon_has_lower_rows(pitch: Pitch) {
  claim every x in 0..pitch.bits, y in -max_size..max_size {
    has_stored_pixel(horizon, max_bytes, pitch, x, y) == (y >= 0)
  }

  prove every at in 0..2 * max_bytes {
    horizon[at] == if at < max_bytes { 0 } else { 255 }
  }
}

proof fn word_has_columns(word: u64, pitch: Pitch, left: Pixel, right: Pixel) {
  require left <= right < pitch.bits
  require word == (pitch.left_column <<% right <<% 1) -% (pitch.left_column <<% left)
  claim every bit in 0..64 { has_bit(word, bit) == (left <= bit % pitch.bits <= right) } by {
    cases pitch
  }
}

// Whether no pixel is within this distance of the right edge.
spec fn has_room(words: [u64], pitch: Pitch, distance: Int) -> Bool {
  distance < pitch.bits
    and pitch.rows_in(words.size) <= max_size
    and every x in 0..max_size, y in 0..max_size {
      if has_pixel(words, pitch, x, y) { x + distance < pitch.bits }
    }
}

spec fn is_moved(moved: [u64], words: [u64], pitch: Pitch, distance: Int) -> Bool {
  every x in 0..max_size, y in 0..max_size {
    has_pixel(moved, pitch, x, y) == has_pixel(words, pitch, x - distance, y)
  }
}

proof fn shift_moves_bits(word: u64, distance: Pixel) {
  claim every bit in 0..64 {
    has_bit(word <<% distance, bit) == has_bit(word, bit - distance)
  } by bits
}

proof fn shift_moves_pixels(moved: [u64], words: [u64], pitch: Pitch, distance: Pixel) {
  require moved.size == words.size, has_room(words, pitch, distance)
  require every k in 0..words.size { moved[k] == words[k] <<% distance }
  claim is_moved(moved, words, pitch, distance)

  prove every x in 0..pitch.bits, y in 0..pitch.rows_in(words.size) {
    has_pixel(moved, pitch, x, y) == has_pixel(words, pitch, x - distance, y)
  } by {
    shift_moves_bits(words[pitch.bytes_in(y) / 8], distance)
    prove if x < distance {
      not has_pixel(words, pitch, x - distance + pitch.bits, y - 1)
    }
  }
}

// Whether a line's tracing has got to `at` on one axis after this many steps.
spec fn has_traced(from: Int, to: Int, steps: Int, step: Int, at: Int, error: Int) -> Bool {
  opaque

  is_between(at, from, to)
    and 0 <= error < max(2 * steps, 1)
    and error == steps + 2 * step * (to - from).abs() - 2 * steps * (at - from).abs()
}

proof fn next_step(from: Pixel, to: Pixel, steps: Int, step: Int, at: Int, error: Int) {
  require 0 <= step < steps < max_size,
    (to - from).abs() <= steps,
    has_traced(from, to, steps, step, at, error)

  spec added = error + 2 * (to - from).abs()
  claim if added >= 2 * steps {
    has_traced(from, to, steps, step + 1, at + (to - from).sign(), added - 2 * steps)
  } else {
    has_traced(from, to, steps, step + 1, at, added)
  }
}

proof fn step_is_on_line(
  x0: Pixel,
  y0: Pixel,
  x1: Pixel,
  y1: Pixel,
  step: Int,
  x: Int,
  y: Int,
  x_error: Int,
  y_error: Int,
) {
  spec steps = max((x1 - x0).abs(), (y1 - y0).abs())

  require 0 <= step <= steps
  require has_traced(x0, x1, steps, step, x, x_error), has_traced(y0, y1, steps, step, y, y_error)

  claim every column in 0..max_size, row_at in 0..max_size {
    (is_on_line(x0, y0, x1, y1, column, row_at)
        and max((column - x0).abs(), (row_at - y0).abs()) == step)
      == (column == x and row_at == y)
  } by {
    step_is_nearest(
      (x1 - x0).abs(),
      (y1 - y0).abs(),
      step,
      (x - x0).abs(),
      (y - y0).abs(),
      (column - x0).abs(),
      (row_at - y0).abs(),
    )
  }
}

proof fn step_is_nearest(
  width: Int,
  height: Int,
  step: Int,
  x: Int,
  y: Int,
  other_x: Int,
  other_y: Int,
) {
  spec steps = max(width, height)

  require 0 <= step <= steps, 0 <= x <= width, 0 <= y <= height, other_x >= 0, other_y >= 0
  require 0 <= steps + 2 * step * width - 2 * steps * x < max(2 * steps, 1)
  require 0 <= steps + 2 * step * height - 2 * steps * y < max(2 * steps, 1)

  claim (other_x <= width
      and other_y <= height
      and is_nearest(width, height, other_x, other_y)
      and max(other_x, other_y) == step)
    == (other_x == x and other_y == y)
}

spec fn is_stored_line(bytes: [u8], pitch: Pitch, run: Int, drop: Int) -> Bool {
  opaque

  -Int(pitch.bits) < run < pitch.bits
    and -max_size < drop < max_size
    and every x in 0..pitch.bits, y in 0..drop.abs() + 1 {
      has_stored_pixel(bytes, line_start(pitch, run, drop), pitch, x, y)
        == is_on_line(max(-run, 0), max(-drop, 0), max(run, 0), max(drop, 0), x, y)
    }
}

spec fn is_line_table(bytes: [u8], pitch: Pitch) -> Bool {
  opaque

  every run in 1 - pitch.bits..pitch.bits, drop in 1 - max_size..max_size {
    is_stored_line(bytes, pitch, run, drop)
  }
}

proof fn table_has_line(bytes: [u8], pitch: Pitch, x0: Pixel, y0: Pixel, x1: Pixel, y1: Pixel) {
  require is_line_table(bytes, pitch), max(x0, x1) < pitch.bits
  claim every x in 0..pitch.bits, y in min(y0, y1)..max(y0, y1) + 1 {
    has_stored_pixel(bytes, line_start(pitch, x1 - x0, y1 - y0), pitch, x, y - min(y0, y1))
      == is_on_line(x0, y0, x1, y1, x + min(x0, x1), y)
  } by {
    prove is_stored_line(bytes, pitch, x1 - x0, y1 - y0)
  }
}

proof fn pair_is_bytes(bytes: [u8], at: Int) {
  require 0 <= at, at + 4 <= bytes.size
  claim every bit in 0..64 {
    has_bit(unzipped(bytes.load_le32(at)), bit)
      == (bit % 32 < 16 and has_bit(bytes[at + 2 * (bit / 32) + bit % 16 / 8], bit % 8))
  }
}

proof fn narrow_rows_are_bytes(words: [u64], bytes: [u8], start: Int) {
  require 0 <= start, start + 4 * words.size <= bytes.size
  require every k in 0..words.size { words[k] == unzipped(bytes.load_le32(start + 4 * k)) }
  claim every x in 0..32, y in 0..2 * words.size {
    has_pixel(words, :medium, x, y) == has_stored_pixel(bytes, start, :narrow, x, y)
  } by {
    pair_is_bytes(bytes, start + 4 * (y / 2))
  }
}

// Whether the line has a pixel above row y in each of these columns.
spec fn is_past(passed: u64, line: [u64], pitch: Pitch, y: Int) -> Bool {
  opaque

  every x in 0..64 {
    if has_bit(passed, x) {
      any above in 0..y { has_pixel(line, pitch, x, above) }
    }
  }
}

// The same, with a blank after that pixel.
spec fn is_clear_of(cleared: u64, line: [u64], ink: [u64], pitch: Pitch, y: Int) -> Bool {
  opaque

  every x in 0..64 {
    if has_bit(cleared, x) {
      any gap in 0..y, above in 0..gap {
        has_pixel(line, pitch, x, above) and not has_pixel(ink, pitch, x, gap)
      }
    }
  }
}

proof fn passes_row(
  ink: [u64],
  line: [u64],
  pitch: Pitch,
  y: Pixel,
  passed: u64,
  cleared: u64,
  black: u64,
  white: u64,
) {
  require is_past(passed, line, pitch, y), is_clear_of(cleared, line, ink, pitch, y)
  require every x in 0..64 { has_bit(black, x) == has_pixel(line, pitch, x, y) }
  require every x in 0..64 { has_bit(white, x) != has_pixel(ink, pitch, x, y) }
  claim is_past(passed | black, line, pitch, y + 1)
  claim is_clear_of(cleared | (passed & white), line, ink, pitch, y + 1)
}

proof fn sides_have_ink(black: u64, x: Pixel) {
  claim if has_bit(right_of(black), x) {
    black.trailing_zeros() < x and has_bit(black, black.trailing_zeros())
  } by bits

  claim if has_bit(left_of(black), x) {
    63 - black.leading_zeros() > x and has_bit(black, 63 - black.leading_zeros())
  } by bits
}

proof fn finds_blank(
  ink: [u64],
  first: [u64],
  second: [u64],
  pitch: Pitch,
  y: Pixel,
  clear_of_first: u64,
  clear_of_second: u64,
  a: u64,
  b: u64,
  white: u64,
) {
  spec found = (clear_of_first & b)
    | (clear_of_second & a)
    | (white & ((right_of(a) & left_of(b)) | (right_of(b) & left_of(a))))

  require found != 0
  require is_clear_of(clear_of_first, first, ink, pitch, y),
    is_clear_of(clear_of_second, second, ink, pitch, y)
  require every x in 0..64 { has_bit(a, x) == has_pixel(first, pitch, x, y) }
  require every x in 0..64 { has_bit(b, x) == has_pixel(second, pitch, x, y) }
  require every x in 0..64 { has_bit(white, x) != has_pixel(ink, pitch, x, y) }

  claim is_blank_between(ink, first, second, pitch)

  x = Int(found.trailing_zeros())
  sides_have_ink(a, x)
  sides_have_ink(b, x)
  is_in_column =
    has_bit(clear_of_first, x) and has_bit(b, x) or has_bit(clear_of_second, x) and has_bit(a, x)
  if not is_in_column {
    prove not has_pixel(ink, pitch, x, y)
    if has_bit(right_of(a), x) and has_bit(left_of(b), x) {
      prove has_pixel(first, pitch, a.trailing_zeros(), y)
        and has_pixel(second, pitch, 63 - b.leading_zeros(), y)
    } else {
      prove has_bit(right_of(b), x) and has_bit(left_of(a), x)
      prove has_pixel(second, pitch, b.trailing_zeros(), y)
        and has_pixel(first, pitch, 63 - a.leading_zeros(), y)
    }
  }
}

// Returns a column at which a line has a pixel in row y.
pub spec fn column_in_row(x0: Int, y0: Int, x1: Int, y1: Int, y: Int) -> Int {
  opaque

  claim if is_between(y, y0, y1) { is_on_line(x0, y0, x1, y1, result, y) }

  if not is_between(y, y0, y1) { return x0 }
  along = nearest_column((x1 - x0).abs(), (y1 - y0).abs(), (y - y0).abs())
  if x0 <= x1 { x0 + along } else { x0 - along }
}

spec fn nearest_column(width: Int, height: Int, y: Int) -> Int {
  opaque

  require width >= 0, 0 <= y <= height
  claim 0 <= result <= width and is_nearest(width, height, result, y)

  if height == 0 { 0 } else { (2 * y * width + height) / (2 * height) }
}

pub proof fn line_turns(x0: Int, y0: Int, x1: Int, y1: Int, x: Int, y: Int) {
  claim is_on_line(x0, y0, x1, y1, x, y) == is_on_line(y0, x0, y1, x1, y, x)
}

pub proof fn more_words_add_rows(words: [u64], more: [u64], pitch: Pitch) {
  require words.size <= more.size, every k in 0..words.size { more[k] == words[k] }
  claim every x in 0..max_size, y in 0..pitch.rows_in(words.size) {
    has_pixel(more, pitch, x, y) == has_pixel(words, pitch, x, y)
  }
}
