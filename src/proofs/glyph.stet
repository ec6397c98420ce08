// What adding one more part does to a glyph.
part of glyph

spec fn is_ink_of(words: [u64], pitch: Pitch, parts: [Placed]) -> Bool {
  every x in 0..max_size, y in 0..max_size { has_pixel(words, pitch, x, y) == has_ink(parts, x, y) }
}

spec fn are_sound(parts: [Placed], size: Int) -> Bool {
  every part in parts { part.is_in_square(size) and part.is_sound() }
}

spec fn Placed.is_sound(self) -> Bool {
  @drawing.is_sound() and (@weight == :thin or @is_flagged_by_bold or @thick().is_faultless())
}

proof fn has_its_weight<n>(part: Placed, pitch: Pitch, thin: Bitmap<n>, ink: Bitmap<n>) {
  require part.is_in_square(part.size), part.size <= max_size
  require every x in 0..max_size, y in 0..max_size {
    thin.has(pitch, x, y) == part.has_thin_ink(x, y)
  }

  require if part.weight == :thin { ink == thin } else { ink.is_bold_of(thin, pitch, part.size) }
  claim every x in 0..max_size, y in 0..max_size { ink.has(pitch, x, y) == part.has_ink(x, y) } by {
    bold_only_adds_ink(part, x - 1, y)
  }
}

proof fn still_touch(a: Placed, b: Placed) {
  spec thin_a = Placed { ..a, weight: :thin, is_flagged_by_bold: false }
  spec thin_b = Placed { ..b, weight: :thin, is_flagged_by_bold: false }

  require a.is_in_square(a.size), b.is_in_square(b.size)

  claim if thin_a.touches(thin_b) { a.touches(b) }

  prove every x in -1..max_size + 1, y in -1..max_size + 1 {
    (a.has_ink(x, y) or not thin_a.has_ink(x, y)) and (b.has_ink(x, y) or not thin_b.has_ink(x, y))
  }
}

proof fn stays_in_square(parts: [Placed], size: Int, x: Int, y: Int) {
  require every part in parts { part.is_in_square(size) }
  claim if has_ink(parts, x, y) { 0 <= x < size and 0 <= y < size }

  prove every part in parts {
    if part.has_ink(x, y) { 0 <= x < size and 0 <= y < size }
  }
}

proof fn adds_part<n>(
  parts: [Placed],
  at: Int,
  size: GlyphSize,
  pitch: Pitch,
  canvas: Bitmap<n>,
  ink: Bitmap<n>,
  near: Bitmap<n>,
) {
  require 0 <= at < parts.size, pitch.holds(n, size - 1, size - 1)
  require is_ink_of(canvas.words, pitch, parts[..at]),
    are_sound(parts[..at], size),
    near.is_halo_of(canvas, pitch)
  require every x in 0..max_size, y in 0..max_size {
    ink.has(pitch, x, y) == parts[at].has_ink(x, y)
  }

  spec is_hit = any x in 0..max_size, y in 0..max_size {
    ink.has(pitch, x, y) and near.has(pitch, x, y)
  }

  claim is_clean(parts[..at + 1])
    == (is_clean(parts[..at])
      and parts[at].drawing.is_passed
      and not parts[at].is_flagged_by_bold
      and not is_hit)
  claim every x in 0..max_size, y in 0..max_size {
    has_ink(parts[..at + 1], x, y) == (has_ink(parts[..at], x, y) or parts[at].has_ink(x, y))
  }

  (part, earlier) = (parts[at], parts[..at])
  prove every x in -1..max_size + 1, y in -1..max_size + 1 {
    canvas.has(pitch, x, y) == has_ink(earlier, x, y)
  } by {
    stays_in_square(earlier, size, x, y)
  }

  prove every x in 0..max_size, y in 0..max_size {
    if part.has_ink(x, y) {
      ink.has(pitch, x, y)
        and near.has(pitch, x, y)
          == any near_x in x - 1..x + 2, near_y in y - 1..y + 2 { has_ink(earlier, near_x, near_y) }
    }
  } by {
    prove ink.has(pitch, x, y)
  }

  touches_one(part, earlier)
}

spec fn touches_any(part: Placed, others: [Placed]) -> Bool {
  any x in 0..max_size, y in 0..max_size, near_x in x - 1..x + 2, near_y in y - 1..y + 2 {
    part.has_ink(x, y) and has_ink(others, near_x, near_y)
  }
}

proof fn touches_one(part: Placed, others: [Placed]) {
  claim touches_any(part, others) == any other in others { part.touches(other) }
}

// No other part has a pixel that's next to this one's ink.
proof fn neighbor_is_blank(
  parts: [Placed],
  size: GlyphSize,
  at: Int,
  x: Int,
  y: Int,
  near_x: Int,
  near_y: Int,
) {
  require keeps_rules(parts, size),
    0 <= at < parts.size,
    (near_x - x).abs() <= 1,
    (near_y - y).abs() <= 1

  spec part = parts[at]

  require part.has_own_ink(x, y), not part.has_own_ink(near_x, near_y)

  claim not has_ink(parts, part.origin() + near_x, part.top + near_y)

  (own_x, own_y, other_x, other_y) =
    (part.origin() + x, part.top + y, part.origin() + near_x, part.top + near_y)
  shows_own_ink(part, x, y)
  stays_in_square(parts, size, own_x, own_y)
  stays_in_square(parts, size, other_x, other_y)
}

// Walks from a blank toward the first line, until the part's own ink is next to it.
proof fn blank_in_row(
  parts: [Placed],
  size: GlyphSize,
  at: Int,
  first: Int,
  second: Int,
  x: Pixel,
  y: Pixel,
  a: Pixel,
  b: Pixel,
) {
  require keeps_rules(parts, size), 0 <= at < parts.size

  spec part = parts[at]

  require not part.has_own_ink(x, y),
    is_between(x, a, b),
    part.covers(first, a, y),
    part.covers(second, b, y)
  decreases (x - a).abs()

  claim shows_blank_between(parts, parts[at], first, second)

  next = if a < x { x - 1 } else { x + 1 }
  if part.has_own_ink(next, y) {
    neighbor_is_blank(parts, size, at, next, y, x, y)
  } else {
    blank_in_row(parts, size, at, first, second, next, y, a, b)
  }
}

// Walks from a blank toward the first line, until the part's own ink is next to it.
proof fn blank_in_column(
  parts: [Placed],
  size: GlyphSize,
  at: Int,
  first: Int,
  second: Int,
  x: Pixel,
  y: Pixel,
  a: Pixel,
  b: Pixel,
) {
  require keeps_rules(parts, size), 0 <= at < parts.size

  spec part = parts[at]

  require not part.has_own_ink(x, y),
    is_between(y, a, b),
    part.covers(first, x, a),
    part.covers(second, x, b)
  decreases (y - a).abs()

  claim shows_blank_between(parts, parts[at], first, second)

  next = if a < y { y - 1 } else { y + 1 }
  if part.has_own_ink(x, next) {
    neighbor_is_blank(parts, size, at, x, next, x, y)
  } else {
    blank_in_column(parts, size, at, first, second, x, next, a, b)
  }
}
