// A set of black pixels. Each row is one word, with column x at bit x, so that a whole row is
// tested against another in a few instructions.

pub const max_size = 64

// A column or a row.
pub type Pixel = Int where 0 <= it < max_size
type Edge = Int where 0 <= it <= max_size

// Only the rows in top..bottom have ink, so work on a short line skips the others.
pub type Ink { rows: [u64; max_size] = [u64(0); max_size], top: Edge = max_size, bottom: Edge = 0 }
  claim every y in 0..max_size {
    if y < @top or y >= @bottom { @rows[y] == 0 }
  }

pub fn Ink.new() -> Ink { Ink {} }

pub fn Ink.row(self, y: Pixel) -> u64 { @rows[y] }

pub fn Ink.has(self, x: Pixel, y: Pixel) -> Bool { (@rows[y] >> x) & 1 == 1 }

pub fn Ink.pixel_count(self) -> Int { @rows.sum(row => row.count_ones()) }

pub fn Ink.first_rows(self, count: Edge) -> List<u64> { copy @rows[..count] }

// Whether all of it is in the square of this size at the top left.
pub fn Ink.is_within(self, size: Edge) -> Bool {
  @bottom <= size and @rows[..size].all(row => row.bit_width() <= size)
}

pub fn Ink.clear(edit self) {
  claim every x in 0..max_size, y in 0..max_size { not @has(x, y) }

  for y in @top..@bottom { @rows[y] = 0 }
  @top = max_size
  @bottom = 0
}

pub fn Ink.add(edit self, other: Ink) {
  claim every x in 0..max_size, y in 0..max_size {
    @has(x, y) == ((old self).has(x, y) or other.has(x, y))
  }

  @top = min(@top, other.top)
  @bottom = max(@bottom, other.bottom)
  for y in other.top..other.bottom { @rows[y] |= other.rows[y] }
}

// Adds the pixels that `first` and `second` share.
pub fn Ink.add_shared(edit self, first: Ink, second: Ink) {
  claim every x in 0..max_size, y in 0..max_size {
    @has(x, y) == ((old self).has(x, y) or first.has(x, y) and second.has(x, y))
  }

  @top = min(@top, first.top)
  @bottom = max(@bottom, first.bottom)
  for y in first.top..first.bottom { @rows[y] |= first.rows[y] & second.rows[y] }
}

// Fills the rectangle that has these pixels at opposite corners.
pub fn Ink.add_rectangle(edit self, x0: Pixel, y0: Pixel, x1: Pixel, y1: Pixel) {
  columns = (u64.max_value() <<% min(x0, x1)) & (u64.max_value() >> (63 - max(x0, x1)))
  @top = min(@top, min(y0, y1))
  @bottom = max(@bottom, max(y0, y1) + 1)
  for y in min(y0, y1)..max(y0, y1) + 1 { @rows[y] |= columns }
}

fn Ink.add_pixel(edit self, x: Pixel, y: Pixel) {
  @top = min(@top, y)
  @bottom = max(@bottom, y + 1)
  @rows[y] |= u64(1) << x
}

// Draws a line that's one pixel thick and includes both ends. Ties are rounded the same way in
// every direction, so that the two legs of 木 are mirror images.
pub fn Ink.add_line(edit self, x0: Pixel, y0: Pixel, x1: Pixel, y1: Pixel) {
  if x0 == x1 or y0 == y1 { return @add_rectangle(x0, y0, x1, y1) }

  width = (x1 - x0).abs()
  height = (y1 - y0).abs()
  steps = max(width, height)
  var x: Int = x0, y: Int = y0, x_error = steps, y_error = steps
  for _ in 0..=steps {
    @add_pixel(x, y)
    x_error += 2 * width
    if x_error >= 2 * steps {
      x_error -= 2 * steps
      x += (x1 - x0).sign()
    }

    y_error += 2 * height
    if y_error >= 2 * steps {
      y_error -= 2 * steps
      y += (y1 - y0).sign()
    }
  }
}

// Returns this in bold, in a square of this size.
pub fn Ink.thickened(self, size: Edge) -> Ink {
  var bold = copy self
  for y in @top..@bottom {
    for x in 0..size {
      if not @has(x, y) or size == 1 { continue }
      bold.add_pixel(if x == size - 1 { x - 1 } else { x + 1 }, y)
    }
  }

  bold
}

// Whether the two share a pixel.
pub fn Ink.overlaps(self, other: Ink) -> Bool {
  claim result == any y in 0..max_size, x in 0..max_size { @has(x, y) and other.has(x, y) }

  for y in max(@top, other.top)..min(@bottom, other.bottom) {
    if @rows[y] & other.rows[y] != 0 { return true }
  }

  false
}

// Whether this has a pixel that `other` lacks.
pub fn Ink.sticks_out_of(self, other: Ink) -> Bool {
  claim result == any y in 0..max_size, x in 0..max_size { @has(x, y) and not other.has(x, y) }

  for y in @top..@bottom {
    if @rows[y] & ~other.rows[y] != 0 { return true }
  }

  false
}

// Whether a pixel of this is on or next to one of `other`, even if only at a corner.
pub fn Ink.touches(self, other: Ink) -> Bool {
  claim result == are_touching(self, other)

  for y in max(@top, other.top - 1)..min(@bottom, other.bottom + 1) {
    near = other.rows[max(y - 1, 0)] | other.rows[y] | other.rows[min(y + 1, max_size - 1)]
    if is_near(@rows[y], near) { return true }
  }

  false
}

// Whether the two have pixels whose rows and columns each differ by at most one.
pub spec fn are_touching(a: Ink, b: Ink) -> Bool {
  any y in 0..max_size, other_y in 0..max_size {
    -1 <= y - other_y <= 1 and rows_touch(a.row(y), b.row(other_y))
  }
}

spec fn rows_touch(a: u64, b: u64) -> Bool {
  any x in 0..64 {
    (a >> x) & 1 == 1
      and ((b >> x) & 1 == 1
        or x > 0 and (b >> (x - 1)) & 1 == 1
        or x < 63 and (b >> (x + 1)) & 1 == 1)
  }
}

// Whether some row or column has a pixel that's blank in this, with `first` on one side of it and
// `second` on the other.
pub fn Ink.has_blank_between(self, first: Ink, second: Ink) -> Bool {
  // These are the columns in which each has been passed, and those in which a blank came after it.
  var past_first = u64(0), past_second = u64(0), clear_of_first = u64(0), clear_of_second = u64(0)
  for y in min(first.top, second.top)..max(first.bottom, second.bottom) {
    a = first.rows[y]
    b = second.rows[y]
    blank = ~@rows[y]
    in_column = (clear_of_first & b) | (clear_of_second & a)
    in_row = blank & ((right_of(a) & left_of(b)) | (right_of(b) & left_of(a)))
    if in_column | in_row != 0 { return true }

    clear_of_first |= past_first & blank
    clear_of_second |= past_second & blank
    past_first |= a
    past_second |= b
  }

  false
}

fn is_near(a: u64, b: u64) -> Bool {
  claim result == rows_touch(a, b) by bits

  a & (b | (b <<% 1) | (b >> 1)) != 0
}

// The columns that have some of the row's ink to their left.
fn right_of(row: u64) -> u64 { row ^ (u64(0) -% row) }

// The columns that have some of the row's ink to their right.
fn left_of(row: u64) -> u64 {
  if row == 0 { 0 } else { (u64.max_value() >> row.leading_zeros()) >> 1 }
}

// Returns a row as text, with # for ink and a dot for a blank.
pub fn row_text(row: u64, width: Int) -> Text {
  var text = ""
  for x in 0..width {
    text.push(if (row >> x) & 1 == 1 { '#' } else { '.' })
  }

  text
}
