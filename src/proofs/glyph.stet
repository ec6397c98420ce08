// What adding one more part does to a glyph.
part of glyph

spec fn is_ink_of(words: [u64], pitch: Pitch, parts: [Placed]) -> Bool {
  every x in 0..max_size, y in 0..max_size { has_pixel(words, pitch, x, y) == has_ink(parts, x, y) }
}

spec fn are_sound(parts: [Placed], size: Int) -> Bool {
  every part in parts { part.is_in_square(size) and part.drawing.is_sound() }
}

proof fn stays_in_square(parts: [Placed], size: Int, x: Int, y: Int) {
  require every part in parts { part.is_in_square(size) }
  claim if has_ink(parts, x, y) { 0 <= x < size and 0 <= y < size }

  prove every part in parts {
    if part.has_ink(x, y) { 0 <= x < size and 0 <= y < size }
  } by {
    stays_in_box(
      part.drawing.sketch,
      part.drawing.extent.width,
      part.drawing.extent.height,
      x - part.left,
      y - part.top,
    )
  }
}

proof fn adds_part<n>(
  parts: [Placed],
  at: Int,
  size: GlyphSize,
  pitch: Pitch,
  canvas: Bitmap<n>,
  ink: Bitmap<n>,
  near: Bitmap<n>,
) {
  require 0 <= at < parts.size, pitch.holds(n, size - 1, size - 1)
  require is_ink_of(canvas.words, pitch, parts[..at]),
    are_sound(parts[..at], size),
    near.is_halo_of(canvas, pitch)
  require every x in 0..max_size, y in 0..max_size {
    ink.has(pitch, x, y) == parts[at].has_ink(x, y)
  }

  spec is_hit = any x in 0..max_size, y in 0..max_size {
    ink.has(pitch, x, y) and near.has(pitch, x, y)
  }

  claim is_clean(parts[..at + 1])
    == (is_clean(parts[..at]) and parts[at].drawing.is_passed and not is_hit)
  claim every x in 0..max_size, y in 0..max_size {
    has_ink(parts[..at + 1], x, y) == (has_ink(parts[..at], x, y) or parts[at].has_ink(x, y))
  }

  (part, earlier) = (parts[at], parts[..at])
  prove every x in -1..max_size + 1, y in -1..max_size + 1 {
    canvas.has(pitch, x, y) == has_ink(earlier, x, y)
  } by {
    stays_in_square(earlier, size, x, y)
  }

  prove every x in 0..max_size, y in 0..max_size {
    if part.has_ink(x, y) {
      ink.has(pitch, x, y)
        and near.has(pitch, x, y)
          == any near_x in x - 1..x + 2, near_y in y - 1..y + 2 { has_ink(earlier, near_x, near_y) }
    }
  } by {
    prove ink.has(pitch, x, y)
  }

  prove is_hit == touches_any(part, earlier)
  touches_one(part, earlier)
  stays_clean(parts, at)
}

spec fn touches_any(part: Placed, others: [Placed]) -> Bool {
  any x in 0..max_size, y in 0..max_size, near_x in x - 1..x + 2, near_y in y - 1..y + 2 {
    part.has_ink(x, y) and has_ink(others, near_x, near_y)
  }
}

proof fn touches_one(part: Placed, others: [Placed]) {
  claim touches_any(part, others) == any other in others { part.touches(other) }

  prove every other in others, x in 0..max_size, y in 0..max_size, near_x in x - 1
    ..x + 2, near_y in y - 1..y + 2 {
      if part.has_ink(x, y) and other.has_ink(near_x, near_y) {
        has_ink(others, near_x, near_y) and part.touches(other)
      }
    }
}

proof fn stays_clean(parts: [Placed], at: Int) {
  require 0 <= at < parts.size
  claim is_clean(parts[..at + 1])
    == (is_clean(parts[..at])
      and parts[at].drawing.is_passed
      and not any other in parts[..at] { parts[at].touches(other) })
}
