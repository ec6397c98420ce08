// Sets of black pixels, packed so tightly that 16 by 16 of them fill one vector register. Drawing a
// line or comparing two bitmaps then takes a few instructions, with no loop over the rows.
part proofs/bitmap

pub const max_size = 64

// A column or a row.
pub type Pixel = Int where 0 <= it < max_size

// How many bits each row takes. `left_column` has the first bit of each row in a word.
pub table Pitch | bits: u8 | left_column: u64 {
  narrow        | 16       | 0x0001_0001_0001_0001
  medium        | 32       | 0x0000_0001_0000_0001
  wide          | 64       | 1
}

// The pixel at x, y is bit `y * pitch.bits + x`. Whoever has a bitmap knows its pitch, and n is a
// multiple of 4.
pub data Bitmap<n> { words: [u64; n] }

// Whether the pixel at x, y is black. Every claim about a bitmap is in these terms.
pub spec fn has_pixel(words: [u64], pitch: Pitch, x: Int, y: Int) -> Bool {
  opaque

  claim if result { 0 <= x < pitch.bits and 0 <= y < pitch.rows_in(words.size) }

  0 <= x < pitch.bits and 0 <= y < pitch.rows_in(words.size) and match pitch {
    :narrow => has_bit(words[y / 4], 16 * (y % 4) + x)
    :medium => has_bit(words[y / 2], 32 * (y % 2) + x)
    :wide => has_bit(words[y], x)
  }
}

pub spec fn Pitch.rows_in(self, words: Int) -> Int {
  match self {
    :narrow => 4 * words
    :medium => 2 * words
    :wide => words
  }
}

// Whether a bitmap of this many words has a place for the pixel at x, y, and no more than
// `max_size` rows.
pub spec fn Pitch.holds(self, words: Int, x: Int, y: Int) -> Bool {
  x < @bits and y < @rows_in(words) <= max_size
}

pub spec fn Bitmap.has(self, pitch: Pitch, x: Int, y: Int) -> Bool {
  has_pixel(@words, pitch, x, y)
}

// The same for rows that are stored as bytes, where row 0 begins at `start`.
pub spec fn has_stored_pixel(bytes: [u8], start: Int, pitch: Pitch, x: Int, y: Int) -> Bool {
  opaque

  at = start + pitch.bytes_in(y) + x / 8
  0 <= x < pitch.bits and 0 <= at < bytes.size and has_bit(bytes[at], x % 8)
}

pub spec fn Pitch.bytes_in(self, rows: Int) -> Int {
  match self {
    :narrow => 2 * rows
    :medium => 4 * rows
    :wide => 8 * rows
  }
}

// A line has one pixel at each step along its longer axis: the one that's nearest to the true line.
pub spec fn is_on_line(x0: Int, y0: Int, x1: Int, y1: Int, x: Int, y: Int) -> Bool {
  opaque

  claim if result { is_between(x, x0, x1) and is_between(y, y0, y1) }

  is_between(x, x0, x1)
    and is_between(y, y0, y1)
    and is_nearest((x1 - x0).abs(), (y1 - y0).abs(), (x - x0).abs(), (y - y0).abs())
}

// This counts from a line's start. A tie goes toward its end.
spec fn is_nearest(width: Int, height: Int, x: Int, y: Int) -> Bool {
  opaque

  if width < height {
    -height < 2 * (x * height - y * width) <= height
  } else {
    width == 0 or -width < 2 * (y * width - x * height) <= width
  }
}

pub spec fn is_between(at: Int, a: Int, b: Int) -> Bool { a <= at <= b or b <= at <= a }

pub const max_bytes = max_size * max_size / 8

// Blank bytes and then black ones, so that a window on it has all the rows from any one down.
const horizon: [u8; 2 * max_bytes] = {
  var bytes = [u8(0); 2 * max_bytes]
  bytes[max_bytes..].fill(255)
  bytes
}

// The rows of every line that fits the pitch, in order of how far right it goes, and then of how
// far up or down. There's a margin at each end.
const rows_per_run = max_size * (max_size + 1)
const narrow_size = 2 * max_bytes + 31 * rows_per_run * 2
const medium_size = 2 * max_bytes + 63 * rows_per_run * 4
const narrow_lines: LineTable<narrow_size> = every_line<narrow_size>(:narrow)
const medium_lines: LineTable<medium_size> = every_line<medium_size>(:medium)

type LineTable<size> { bytes: [u8; size], pitch: Pitch }
  claim is_line_table(@bytes, @pitch)

type DropStart = u16 where it < rows_per_run

// Where the lines that go `drop` down begin among those of one run, by `drop + max_size - 1`.
const drop_starts: [DropStart; 2 * max_size - 1] = {
  var starts = [DropStart(0); 2 * max_size - 1]
  for at, edit start in starts {
    drop = at + 1 - max_size
    start = u16(if drop > 0 { drop * (drop + 1) - 1 } else { drop * (drop - 2) })
  }

  starts
}

pub inline fn pitch_for(width: Int) -> Pitch {
  if width <= 16 { :narrow } else if width <= 32 { :medium } else { :wide }
}

pub fn Pitch.words_for(self, height: Int) -> Int { (height * @bits).ceil_div(64) }

pub inline fn blank<n>() -> Bitmap<n> {
  claim every pitch in Pitch.all, x in 0..max_size, y in 0..max_size { not result.has(pitch, x, y) }

  Bitmap { words: [u64(0); n] }
}

inline fn of_words<n>(word: fn(Int) -> u64) -> Bitmap<n> {
  claim every k in 0..n { result.words[k] == word(k) }

  var words = [u64(0); n]
  for k in 0..n { words[k] = word(k) }
  Bitmap { words }
}

// Returns the rows in `bytes` from `start` on, moved down to `top`, and what's around them.
inline fn window<n>(bytes: [u8], start: Int, pitch: Pitch, top: u8) -> Bitmap<n> {
  claim every x in 0..pitch.bits, y in 0..pitch.rows_in(n) {
    result.has(pitch, x, y) == has_stored_pixel(bytes, start, pitch, x, y - top)
  }

  from = start - Int(top) * (pitch.bits / 8)
  seen = bytes[from..from + 8 * n]
  loaded = of_words<n>(k => seen.load_le64(8 * k))
  proof words_are_bytes(loaded.words, bytes, from, pitch)
  loaded
}

inline fn rows<n>(pitch: Pitch, top: Pixel, bottom: Pixel) -> Bitmap<n> {
  claim every x in 0..pitch.bits, y in 0..max_size {
    result.has(pitch, x, y) == (top <= y <= bottom and y < pitch.rows_in(n))
  }

  proof horizon_has_lower_rows(pitch)
  window<n>(horizon, max_bytes, pitch, u8(top))
    .without(window<n>(horizon, max_bytes, pitch, u8(bottom + 1)))
}

// Returns the solid rectangle that has these pixels at opposite corners.
pub inline fn rectangle<n>(pitch: Pitch, x0: Pixel, y0: Pixel, x1: Pixel, y1: Pixel) -> Bitmap<n> {
  claim if pitch.holds(n, max(x0, x1), max(y0, y1)) {
    every x in 0..max_size, y in 0..max_size {
      result.has(pitch, x, y) == (is_between(x, x0, x1) and is_between(y, y0, y1))
    }
  }

  rows<n>(pitch, min(y0, y1), max(y0, y1)).intersection(columns<n>(pitch, min(x0, x1), max(x0, x1)))
}

inline fn columns<n>(pitch: Pitch, left: Pixel, right: Pixel) -> Bitmap<n> {
  claim if left <= right < pitch.bits {
    every x in 0..pitch.bits, y in 0..pitch.rows_in(n) {
      result.has(pitch, x, y) == (left <= x <= right)
    }
  }

  word = (pitch.left_column <<% right <<% 1) -% (pitch.left_column <<% left)
  proof if left <= right < pitch.bits { word_has_columns(word, pitch, left, right) }
  of_words<n>(_ => word)
}

// What's moved past the end of a row would turn up in the next.
inline fn Bitmap.moved_right(self, distance: Pixel) -> Bitmap<n> {
  claim every pitch in Pitch.all {
    if has_room(@words, pitch, distance) { is_moved(result.words, @words, pitch, distance) }
  }

  moved = of_words<n>(k => @words[k] <<% distance)
  prove every pitch in Pitch.all {
    if has_room(@words, pitch, distance) { is_moved(moved.words, @words, pitch, distance) }
  } by {
    shift_moves_pixels(moved.words, @words, pitch, distance)
  }

  moved
}

// Returns a line that's one pixel thick and includes both ends.
pub inline fn line<n>(pitch: Pitch, x0: Pixel, y0: Pixel, x1: Pixel, y1: Pixel) -> Bitmap<n> {
  claim if pitch.holds(n, max(x0, x1), max(y0, y1)) {
    every x in 0..max_size, y in 0..max_size {
      result.has(pitch, x, y) == is_on_line(x0, y0, x1, y1, x, y)
    }
  }

  // A table of these would take 4 MB.
  if pitch == :wide { return wide_line<n>(x0, y0, x1, y1) }

  (left, top, bottom) = (min(x0, x1), min(y0, y1), max(y0, y1))
  start = line_start(pitch, x1 - x0, y1 - y0)
  lines = if pitch == :narrow {
    window<n>(narrow_lines.bytes, start, pitch, u8(top))
  } else {
    window<n>(medium_lines.bytes, start, pitch, u8(top))
  }

  at_left = lines.intersection(rows<n>(pitch, top, bottom))
  proof if pitch.holds(n, max(x0, x1), max(y0, y1)) {
    if pitch == :narrow {
      table_has_line(narrow_lines.bytes, pitch, x0, y0, x1, y1)
    } else {
      table_has_line(medium_lines.bytes, pitch, x0, y0, x1, y1)
    }

    prove every x in 0..max_size, y in 0..max_size {
      at_left.has(pitch, x, y) == is_on_line(x0, y0, x1, y1, x + left, y)
    }

    prove has_room(at_left.words, pitch, left)
  }

  at_left.moved_right(left)
}

fn wide_line<n>(x0: Pixel, y0: Pixel, x1: Pixel, y1: Pixel) -> Bitmap<n> {
  claim every x in 0..max_size, y in 0..min(n, max_size) {
    result.has(:wide, x, y) == is_on_line(x0, y0, x1, y1, x, y)
  }

  var words = [u64(0); n]
  trace_line(x0, y0, x1, y1, edit words)
  Bitmap { words }
}

inline fn line_start(pitch: Pitch, run: Int, drop: Int) -> Int {
  first_row = (run + pitch.bits - 1) * rows_per_run + drop_starts[drop + max_size - 1]
  max_bytes + first_row * (pitch.bits / 8)
}

fn every_line<size>(pitch: Pitch) -> LineTable<size> {
  var bytes = [u8(0); size]
  (reach, row_size) = (Int(pitch.bits) - 1, pitch.bits / 8)
  for run in -reach..=reach {
    for drop in 1 - max_size..max_size {
      var traced = List.filled(drop.abs() + 1, u64(0))
      trace_line(max(-run, 0), max(-drop, 0), max(run, 0), max(drop, 0), edit traced)
      for y, black in traced {
        bytes[line_start(pitch, run, drop) + y * row_size..][..row_size].copy_from(
          black.le_bytes()[..row_size]
        )
      }
    }
  }

  // This runs as the program is compiled, so a wrong table can't be built.
  if not has_every_line(bytes, pitch) { panic("no line in the table overwrites another") }
  LineTable { bytes, pitch }
}

fn has_every_line(bytes: [u8], pitch: Pitch) -> Bool {
  claim if result { is_line_table(bytes, pitch) }

  reach = Int(pitch.bits) - 1
  for run in -reach..reach + 1 {
    for drop in 1 - max_size..max_size {
      invariant every d in 1 - max_size..drop { is_stored_line(bytes, pitch, run, d) }

      if not has_line(bytes, pitch, run, drop) { return false }
    }
  }

  true
}

fn has_line(bytes: [u8], pitch: Pitch, run: Int, drop: Int) -> Bool {
  require -Int(pitch.bits) < run < pitch.bits, -max_size < drop < max_size
  claim if result { is_stored_line(bytes, pitch, run, drop) }

  var traced = List.filled(drop.abs() + 1, u64(0))
  trace_line(max(-run, 0), max(-drop, 0), max(run, 0), max(drop, 0), edit traced)
  start = line_start(pitch, run, drop)
  for y, black in traced {
    if stored_row(bytes, start, pitch, y) != black { return false }
  }

  true
}

// Returns a row, with column x at bit x. It reads 8 bytes, however short the row is.
inline fn stored_row(bytes: [u8], start: Int, pitch: Pitch, y: Int) -> u64 {
  claim every x in 0..64 {
    has_bit(result, x) == has_stored_pixel(bytes, start, pitch, x, y)
  }

  at = start + y * (pitch.bits / 8)
  word = bytes.load_le64(at)
  proof word_is_bytes(bytes, at)
  prove at == start + pitch.bytes_in(y)
  first_row(word, pitch)
}

inline fn first_row(word: u64, pitch: Pitch) -> u64 {
  claim every x in 0..64 { has_bit(result, x) == (x < pitch.bits and has_bit(word, x)) }

  word & (u64.max_value() >> (64 - pitch.bits))
}

// What `stamp` may read on each side of its rows.
pub const margin = 128

// Returns some rows that were stored as bytes from `start` on, moved to `left` and `top`.
pub inline fn stamp<n>(
  pitch: Pitch,
  bytes: [u8],
  start: Int,
  stored: Pitch,
  left: Pixel,
  top: Pixel,
  bottom: Pixel,
) -> Bitmap<n> {
  spec fits = stored.bits <= pitch.bits
    and top <= bottom
    and pitch.holds(n, left, bottom)
    and every x in 0..max_size, y in 0..bottom - top + 1 {
      if has_stored_pixel(bytes, start, stored, x, y) { left + x < pitch.bits }
    }

  claim if fits {
    every x in 0..max_size, y in 0..max_size {
      result.has(pitch, x, y)
        == (top <= y <= bottom and has_stored_pixel(bytes, start, stored, x - left, y - top))
    }
  }

  var loaded = blank<n>()
  if pitch == :wide {
    for y in top..bottom + 1 {
      invariant every x in 0..max_size, done in top..y {
        has_bit(loaded.words[done], x) == has_stored_pixel(bytes, start, stored, x, done - top)
      }

      loaded.words[y] = stored_row(bytes, start, stored, y - top)
    }
  } else if stored == pitch {
    loaded = window<n>(bytes, start, pitch, u8(top))
  } else {
    loaded = narrow_window<n>(bytes, start, top)
  }

  prove if fits {
    every x in 0..pitch.bits, y in top..bottom + 1 {
      loaded.has(pitch, x, y) == has_stored_pixel(bytes, start, stored, x, y - top)
    }
  }

  at_left = loaded.intersection(rows<n>(pitch, top, bottom))
  prove if fits {
    every x in 0..max_size, y in 0..max_size {
      at_left.has(pitch, x, y)
        == (top <= y <= bottom and has_stored_pixel(bytes, start, stored, x, y - top))
    }
  }

  prove if fits { has_room(at_left.words, pitch, left) }
  at_left.moved_right(left)
}

// Like `window`, for narrow rows in a medium bitmap. Two of them spread out to fill each word.
inline fn narrow_window<n>(bytes: [u8], start: Int, top: Pixel) -> Bitmap<n> {
  claim every x in 0..32, y in 0..2 * n {
    result.has(:medium, x, y) == has_stored_pixel(bytes, start, :narrow, x, y - top)
  }

  seen = bytes[start - 2 * top..][..4 * n]
  pairs = of_words<n>(k => seen.load_le32(4 * k))
  loaded = of_words<n>(k => unzipped(pairs.words[k]))
  proof narrow_rows_are_bytes(loaded.words, bytes, start - 2 * top)
  loaded
}

inline fn unzipped(pair: u64) -> u64 { (pair | (pair <<% 16)) & 0x0000_ffff_0000_ffff }

// Ties are rounded the same way in every direction, so that the two legs of 木 are mirror images.
fn trace_line(x0: Pixel, y0: Pixel, x1: Pixel, y1: Pixel, edit traced: [u64]) {
  claim traced.size == old traced.size
  claim every x in 0..max_size, y in 0..traced.size {
    has_bit(traced[y], x) == (has_bit((old traced)[y], x) or is_on_line(x0, y0, x1, y1, x, y))
  }

  width = (x1 - x0).abs()
  height = (y1 - y0).abs()
  steps = max(width, height)
  var x: Int = x0, y: Int = y0, x_error = steps, y_error = steps
  for step in 0..steps + 1 {
    invariant if step <= steps {
      has_traced(x0, x1, steps, step, x, x_error) and has_traced(y0, y1, steps, step, y, y_error)
    }

    invariant every column in 0..max_size, row_at in 0..traced.size {
      has_bit(traced[row_at], column)
        == (has_bit((old traced)[row_at], column)
          or is_on_line(x0, y0, x1, y1, column, row_at)
            and max((column - x0).abs(), (row_at - y0).abs()) < step)
    }

    proof step_is_on_line(x0, y0, x1, y1, step, x, y, x_error, y_error)
    proof if step < steps {
      next_step(x0, x1, steps, step, x, x_error)
      next_step(y0, y1, steps, step, y, y_error)
    }

    traced[y] |= u64(1) << x
    x_error += 2 * width
    if x_error >= 2 * steps {
      x_error -= 2 * steps
      x += (x1 - x0).sign()
    }

    y_error += 2 * height
    if y_error >= 2 * steps {
      y_error -= 2 * steps
      y += (y1 - y0).sign()
    }
  }
}

pub inline fn Bitmap.store(self, edit bytes: [u8; max_bytes]) {
  claim every pitch in Pitch.all, x in 0..pitch.bits, y in 0..pitch.rows_in(n) {
    has_stored_pixel(bytes, 0, pitch, x, y) == @has(pitch, x, y)
  }

  for k in 0..n {
    invariant every done in 0..k { bytes.load_le64(8 * done) == @words[done] }

    bytes.store_le64(8 * k, @words[k])
  }

  prove every pitch in Pitch.all, x in 0..pitch.bits, y in 0..pitch.rows_in(n) {
    has_stored_pixel(bytes, 0, pitch, x, y) == @has(pitch, x, y)
  } by {
    words_are_bytes(@words, bytes, 0, pitch)
  }
}

pub inline fn Bitmap.union(self, other: Bitmap<n>) -> Bitmap<n> {
  claim every pitch in Pitch.all, x in 0..max_size, y in 0..max_size {
    result.has(pitch, x, y) == (@has(pitch, x, y) or other.has(pitch, x, y))
  }

  of_words<n>(k => @words[k] | other.words[k])
}

pub inline fn Bitmap.intersection(self, other: Bitmap<n>) -> Bitmap<n> {
  claim every pitch in Pitch.all, x in 0..max_size, y in 0..max_size {
    result.has(pitch, x, y) == (@has(pitch, x, y) and other.has(pitch, x, y))
  }

  of_words<n>(k => @words[k] & other.words[k])
}

pub inline fn Bitmap.without(self, other: Bitmap<n>) -> Bitmap<n> {
  claim every pitch in Pitch.all, x in 0..max_size, y in 0..max_size {
    result.has(pitch, x, y) == (@has(pitch, x, y) and not other.has(pitch, x, y))
  }

  of_words<n>(k => @words[k] & ~other.words[k])
}

// Returns these pixels or none, with no branch to mispredict.
pub inline fn Bitmap.only_if(self, is_kept: Bool) -> Bitmap<n> {
  mask = u64(0) -% u64(Int(is_kept))
  of_words<n>(k => @words[k] & mask)
}

pub inline fn Bitmap.is_black(self, pitch: Pitch, x: Pixel, y: Pixel) -> Bool {
  claim result == @has(pitch, x, y)

  (row(@words, pitch, y) >> x) & 1 == 1
}

pub inline fn Bitmap.is_blank(self) -> Bool {
  require n % 4 == 0

  claim every pitch in Pitch.all {
    if pitch.rows_in(n) <= max_size {
      result == every x in 0..max_size, y in 0..max_size { not @has(pitch, x, y) }
    }
  }

  // Comparing all of a large bitmap at once would be a call.
  var folded = [u64(0); 4]
  for at in 0..n / 4 {
    for k in 0..4 { folded[k] |= @words[4 * at + k] }
  }

  prove (folded == [u64(0); 4]) == every k in 0..n { @words[k] == 0 }
  prove every pitch in Pitch.all {
    if pitch.rows_in(n) <= max_size {
      (every k in 0..n { @words[k] == 0 })
        == every x in 0..max_size, y in 0..max_size { not @has(pitch, x, y) }
    }
  } by {
    blank_is_zeros(@words, pitch)
  }

  folded == [u64(0); 4]
}

pub inline fn Bitmap.overlaps(self, other: Bitmap<n>) -> Bool {
  claim every pitch in Pitch.all {
    if pitch.rows_in(n) <= max_size {
      result
        == any x in 0..max_size, y in 0..max_size { @has(pitch, x, y) and other.has(pitch, x, y) }
    }
  }

  not @intersection(other).is_blank()
}

// Returns the pixels that are on or next to these, even if only at a corner.
pub inline fn Bitmap.halo(self, pitch: Pitch) -> Bitmap<n> {
  claim result.is_halo_of(self, pitch)

  @widened(pitch).heightened(pitch)
}

pub spec fn Bitmap.is_halo_of(self, other: Bitmap<n>, pitch: Pitch) -> Bool {
  opaque

  every x in 0..pitch.bits, y in 0..pitch.rows_in(n) {
    @has(pitch, x, y)
      == any near_x in x - 1..x + 2, near_y in y - 1..y + 2 { other.has(pitch, near_x, near_y) }
  }
}

inline fn Bitmap.widened(self, pitch: Pitch) -> Bitmap<n> {
  claim every x in 0..pitch.bits, y in 0..pitch.rows_in(n) {
    result.has(pitch, x, y) == (@has(pitch, x - 1, y) or @has(pitch, x, y) or @has(pitch, x + 1, y))
  }

  inner = ~pitch.left_column
  of_words<n>(k => @words[k] | ((@words[k] <<% 1) & inner) | ((@words[k] & inner) >> 1))
}

// Returns these pixels in bold, in a square of this size. Each spreads to the right, or from the
// last column to the left.
pub inline fn Bitmap.thickened(self, pitch: Pitch, size: Int) -> Bitmap<n> {
  claim if size <= pitch.bits { result.is_bold_of(self, pitch, size) }

  last = @intersection(columns<n>(pitch, size - 1, size - 1))
  @union(@nudged(pitch)).union(last.widened(pitch)).intersection(columns<n>(pitch, 0, size - 1))
}

pub spec fn Bitmap.is_bold_of(self, thin: Bitmap<n>, pitch: Pitch, size: Int) -> Bool {
  opaque

  every x in 0..max_size, y in 0..max_size {
    @has(pitch, x, y)
      == (x < size
        and (thin.has(pitch, x, y)
          or thin.has(pitch, x - 1, y)
          or x == size - 2 and thin.has(pitch, x + 1, y)))
  }
}

// Returns these pixels, one column to the right.
inline fn Bitmap.nudged(self, pitch: Pitch) -> Bitmap<n> {
  claim every x in 0..pitch.bits, y in 0..pitch.rows_in(n) {
    result.has(pitch, x, y) == @has(pitch, x - 1, y)
  }

  of_words<n>(k => (@words[k] <<% 1) & ~pitch.left_column)
}

inline fn Bitmap.heightened(self, pitch: Pitch) -> Bitmap<n> {
  claim every x in 0..pitch.bits, y in 0..pitch.rows_in(n) {
    result.has(pitch, x, y) == (@has(pitch, x, y - 1) or @has(pitch, x, y) or @has(pitch, x, y + 1))
  }

  before = of_words<n>(k => if k > 0 { @words[k - 1] } else { 0 })
  after = of_words<n>(k => if k + 1 < n { @words[k + 1] } else { 0 })
  tall = of_words<n>(k => spread(before.words[k], @words[k], after.words[k], pitch))
  proof rows_spread(@words, tall.words, pitch)
  tall
}

// Adds to each row of a word the rows above and below it.
inline fn spread(before: u64, word: u64, after: u64, pitch: Pitch) -> u64 {
  claim is_spread(result, before, word, after, pitch)

  // A row may be a whole word, which takes two shifts to push out.
  (most, rest) = (Pixel(pitch.bits - 1), Pixel(64 - pitch.bits))
  word | (word <<% most <<% 1) | (word >> most >> 1) | (before >> rest) | (after <<% rest)
}

// Returns a row, with column x at bit x.
pub inline fn row(words: [u64], pitch: Pitch, y: Pixel) -> u64 {
  claim every x in 0..64 { has_bit(result, x) == has_pixel(words, pitch, x, y) }

  bit = y * Int(pitch.bits)
  word = words[bit / 64]
  first_row(word >> (bit % 64), pitch)
}

// Whether some row or column has a pixel that's blank in `ink`, with `first` on one side of it and
// `second` on the other.
pub spec fn is_blank_between(ink: [u64], first: [u64], second: [u64], pitch: Pitch) -> Bool {
  opaque

  any x in 0..max_size, y in 0..max_size, a in 0..max_size, b in 0..max_size {
    not has_pixel(ink, pitch, x, y)
      and (is_between(x, a, b) and has_pixel(first, pitch, a, y) and has_pixel(second, pitch, b, y)
        or is_between(y, a, b) and has_pixel(first, pitch, x, a) and has_pixel(second, pitch, x, b))
  }
}

// Looks for such a pixel. The two lines lie in the rows top..=bottom.
pub inline fn has_blank_between(
  ink: [u64],
  first: [u64],
  second: [u64],
  pitch: Pitch,
  top: Pixel,
  bottom: Pixel,
) -> Bool {
  claim if result { is_blank_between(ink, first, second, pitch) }

  // These are the columns in which each has been passed, and those in which a blank came after it.
  var past_first = u64(0), past_second = u64(0), clear_of_first = u64(0), clear_of_second = u64(0)
  for y in top..bottom + 1 {
    // Each bit of the four masks stands for pixels in the rows above this one.
    invariant is_past(past_first, first, pitch, y)
      and is_past(past_second, second, pitch, y)
      and is_clear_of(clear_of_first, first, ink, pitch, y)
      and is_clear_of(clear_of_second, second, ink, pitch, y)

    (a, b, white) = (row(first, pitch, y), row(second, pitch, y), ~row(ink, pitch, y))
    in_column = (clear_of_first & b) | (clear_of_second & a)
    in_row = white & ((right_of(a) & left_of(b)) | (right_of(b) & left_of(a)))
    if in_column | in_row != 0 {
      proof finds_blank(ink, first, second, pitch, y, clear_of_first, clear_of_second, a, b, white)
      return true
    }

    proof passes_row(ink, first, pitch, y, past_first, clear_of_first, a, white)
    proof passes_row(ink, second, pitch, y, past_second, clear_of_second, b, white)
    clear_of_first |= past_first & white
    clear_of_second |= past_second & white
    past_first |= a
    past_second |= b
  }

  false
}

// The columns that have some of the row's ink to their left.
inline fn right_of(black: u64) -> u64 { black ^ (u64(0) -% black) }

// The columns that have some of the row's ink to their right.
inline fn left_of(black: u64) -> u64 { u64.max_value() >> (black | 1).leading_zeros() >> 1 }
