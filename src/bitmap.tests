import ./plain/ink { Ink }

type Ends = [Pixel; 4]

// Draws a line or a rectangle both ways, shrunk to fit a bitmap of n words.
fn both_ways<n>(pitch: Pitch, ends: Ends, is_solid: Bool) -> (Bitmap<n>, Ink) {
  (width, height) = (Int(pitch.bits), height_of<n>(pitch))
  (x0, y0, x1, y1) = (ends[0] % width, ends[1] % height, ends[2] % width, ends[3] % height)
  var plain = Ink()
  if is_solid { plain.add_rectangle(x0, y0, x1, y1) } else { plain.add_line(x0, y0, x1, y1) }
  (
    if is_solid { rectangle<n>(pitch, x0, y0, x1, y1) } else { line<n>(pitch, x0, y0, x1, y1) },
    plain,
  )
}

fn height_of<n>(pitch: Pitch) -> Int { min(64 * n / Int(pitch.bits), max_size) }

fn expect_plain_answers<n>(pitch: Pitch, first: Ends, second: Ends, is_solid: Bool) {
  (a, plain_a) = both_ways<n>(pitch, first, is_solid)
  (b, plain_b) = both_ways<n>(pitch, second, false)
  for y in 0..height_of<n>(pitch) { expect row(a.words, pitch, y) == plain_a.row(y) }
  expect a.overlaps(b) == plain_a.overlaps(plain_b)
  expect a.halo(pitch).overlaps(b) == plain_a.touches(plain_b)
  expect b.without(a).is_blank() != plain_b.sticks_out_of(plain_a)

  var plain_ink = copy plain_a
  plain_ink.add(plain_b)
  expect has_blank_between(a.union(b).words, a.words, b.words, pitch, 0, height_of<n>(pitch) - 1)
    == plain_ink.has_blank_between(plain_a, plain_b)
}

test "bitmaps of each size agree with plain ink" (pitch: Pitch, a: Ends, b: Ends, is_solid: Bool) {
  expect_plain_answers<4>(pitch, a, b, is_solid)
  expect_plain_answers<16>(pitch, a, b, is_solid)
  expect_plain_answers<64>(pitch, a, b, is_solid)
}

test "a pixel's halo is the square around it, and never wraps to another row" {
  pitch = each(Pitch.all)
  right = Int(pitch.bits) - 1
  for x in 0..=right {
    for y in 0..height_of<8>(pitch) {
      bottom = min(y + 1, height_of<8>(pitch) - 1)
      expect line<8>(pitch, x, y, x, y).halo(pitch)
        == rectangle<8>(pitch, max(x - 1, 0), max(y - 1, 0), min(x + 1, right), bottom)
    }
  }
}

test "a bold pixel spreads to the right, or from the last column to the left" {
  pitch = each(Pitch.all)
  for size in 1..=Int(pitch.bits) {
    for x in 0..size {
      beside = if x < size - 1 { x + 1 } else { max(x - 1, 0) }
      for y in 0..4 {
        expect line<4>(pitch, x, y, x, y).thickened(pitch, size)
          == rectangle<4>(pitch, x, y, beside, y)
      }
    }
  }
}

test "a bold line is the plain version's" (pitch: Pitch, ends: Ends, spare: Pixel) {
  (fast, plain) = both_ways<16>(pitch, ends, false)
  size = min(max(ends[0] % pitch.bits, ends[2] % pitch.bits) + 1 + spare % 3, pitch.bits)
  (bold, expected) = (fast.thickened(pitch, size), plain.thickened(size))
  for y in 0..height_of<16>(pitch) { expect row(bold.words, pitch, y) == expected.row(y) }
}
