// Sets of black pixels, packed so tightly that 16 by 16 of them fill one vector register. Drawing a
// line or comparing two bitmaps then takes a few instructions, with no loop over the rows.

import hint

pub const max_size = 64

// A column or a row.
pub type Pixel = Int where 0 <= it < max_size

// How many bits each row takes. `left_column` has the first bit of each row in a word.
pub table Pitch | bits: u8 | left_column: u64 {
  narrow        | 16       | 0x0001_0001_0001_0001
  medium        | 32       | 0x0000_0001_0000_0001
  wide          | 64       | 1
}

// The pixel at x, y is bit `y * pitch.bits + x`. Whoever has a bitmap knows its pitch.
pub data Bitmap<n> { words: [u64; n] }

const max_bytes = max_size * max_size / 8

// Blank bytes and then black ones, so that a window on it has all the rows from any one down.
const horizon: List<u8> = List.filled(max_bytes, u8(0)) + List.filled(max_bytes, u8(255))

// The rows of every line that fits the pitch, in the order that `line` finds them.
const narrow_lines: List<u8> = every_line(:narrow)
const medium_lines: List<u8> = every_line(:medium)

pub fn pitch_for(width: Int) -> Pitch {
  if width <= 16 { :narrow } else if width <= 32 { :medium } else { :wide }
}

pub fn Pitch.words_for(self, height: Int) -> Int { (height * @bits).ceil_div(64) }

pub inline fn blank<n>() -> Bitmap<n> { Bitmap { words: [u64(0); n] } }

inline fn of_words<n>(word: fn(Int) -> u64) -> Bitmap<n> {
  var words = [u64(0); n]
  for k in 0..n { words[k] = word(k) }
  Bitmap { words }
}

// Returns the rows in `bytes` from `start` on, moved down to `top`, and what's around them.
inline fn window<n>(bytes: [u8], start: Int, pitch: Pitch, top: u8) -> Bitmap<n> {
  from = start - Int(top) * (pitch.bits / 8)
  seen = bytes[from..from + 8 * n]
  of_words<n>(k => seen.load_le64(8 * k))
}

inline fn rows<n>(pitch: Pitch, top: Pixel, bottom: Pixel) -> Bitmap<n> {
  window<n>(horizon, max_bytes, pitch, u8(top))
    .without(window<n>(horizon, max_bytes, pitch, u8(bottom + 1)))
}

// Returns the solid rectangle that has these pixels at opposite corners.
pub inline fn rectangle<n>(pitch: Pitch, x0: Pixel, y0: Pixel, x1: Pixel, y1: Pixel) -> Bitmap<n> {
  columns = (pitch.left_column <<% max(x0, x1) <<% 1) -% (pitch.left_column <<% min(x0, x1))
  band = rows<n>(pitch, min(y0, y1), max(y0, y1))
  of_words<n>(k => band.words[k] & columns)
}

// Returns a line that's one pixel thick and includes both ends.
pub inline fn line<n>(pitch: Pitch, x0: Pixel, y0: Pixel, x1: Pixel, y1: Pixel) -> Bitmap<n> {
  // A table of these would take 4 MB.
  if pitch == :wide { return wide_line<n>(x0, y0, x1, y1) }

  (left, top, bottom) = (min(x0, x1), min(y0, y1), max(y0, y1))
  reach = Int(pitch.bits) - 1
  earlier = (2 * reach + 1) * (bottom - top) + 2 * (x1 - x0 + reach) + Int(y1 < y0)
  start = max_bytes + earlier * (bottom - top + 1) * (pitch.bits / 8)
  lines =
    window<n>(if pitch == :narrow { narrow_lines } else { medium_lines }, start, pitch, u8(top))
  band = rows<n>(pitch, top, bottom)
  of_words<n>(k => (lines.words[k] & band.words[k]) <<% left)
}

fn wide_line<n>(x0: Pixel, y0: Pixel, x1: Pixel, y1: Pixel) -> Bitmap<n> {
  hint.no_inline()
  var words = [u64(0); n]
  trace_line(x0, y0, x1, y1, edit words)
  Bitmap { words }
}

fn every_line(pitch: Pitch) -> List<u8> {
  var bytes = List.filled(max_bytes, u8(0))
  reach = Int(pitch.bits) - 1
  for drop in 0..max_size {
    for run in -reach..=reach {
      for (y0, y1) in [(0, drop), (drop, 0)] {
        var traced = List.filled(drop + 1, u64(0))
        trace_line(max(-run, 0), y0, max(run, 0), y1, edit traced)
        for row in traced { bytes.extend(row.le_bytes()[..pitch.bits / 8]) }
      }
    }
  }

  bytes + List.filled(max_bytes, u8(0))
}

// Ties are rounded the same way in every direction, so that the two legs of 木 are mirror images.
fn trace_line(x0: Pixel, y0: Pixel, x1: Pixel, y1: Pixel, edit traced: [u64]) {
  width = (x1 - x0).abs()
  height = (y1 - y0).abs()
  steps = max(width, height)
  var x: Int = x0, y: Int = y0, x_error = steps, y_error = steps
  for _ in 0..=steps {
    traced[y] |= u64(1) << x
    x_error += 2 * width
    if x_error >= 2 * steps {
      x_error -= 2 * steps
      x += (x1 - x0).sign()
    }

    y_error += 2 * height
    if y_error >= 2 * steps {
      y_error -= 2 * steps
      y += (y1 - y0).sign()
    }
  }
}

pub inline fn Bitmap.union(self, other: Bitmap<n>) -> Bitmap<n> {
  of_words<n>(k => @words[k] | other.words[k])
}

pub inline fn Bitmap.intersection(self, other: Bitmap<n>) -> Bitmap<n> {
  of_words<n>(k => @words[k] & other.words[k])
}

pub inline fn Bitmap.without(self, other: Bitmap<n>) -> Bitmap<n> {
  of_words<n>(k => @words[k] & ~other.words[k])
}

pub inline fn Bitmap.is_blank(self) -> Bool {
  var black = u64(0)
  for k in 0..n { black |= @words[k] }
  black == 0
}

pub inline fn Bitmap.overlaps(self, other: Bitmap<n>) -> Bool {
  not @intersection(other).is_blank()
}

// Returns the pixels that are on or next to these, even if only at a corner.
pub inline fn Bitmap.halo(self, pitch: Pitch) -> Bitmap<n> {
  inner = ~pitch.left_column
  broad = of_words<n>(k => @words[k] | ((@words[k] <<% 1) & inner) | ((@words[k] & inner) >> 1))
  before = of_words<n>(k => if k > 0 { broad.words[k - 1] } else { 0 })
  after = of_words<n>(k => if k + 1 < n { broad.words[k + 1] } else { 0 })

  // A row may be a whole word, which takes two shifts to push out.
  (most, rest) = (Pixel(pitch.bits - 1), Pixel(64 - pitch.bits))
  of_words<n>(k => {
    word = broad.words[k]
    word
      | (word <<% most <<% 1)
      | (word >> most >> 1)
      | (before.words[k] >> rest)
      | (after.words[k] <<% rest)
  })
}

// Returns a row, with column x at bit x.
pub inline fn row(words: [u64], pitch: Pitch, y: Pixel) -> u64 {
  bit = y * Int(pitch.bits)
  (words[bit / 64] >> (bit % 64)) & (u64.max_value() >> (64 - pitch.bits))
}

// Whether some row or column has a pixel that's blank in `ink`, with `first` on one side of it and
// `second` on the other. Those two lie in the rows top..=bottom.
pub inline fn has_blank_between(
  ink: [u64],
  first: [u64],
  second: [u64],
  pitch: Pitch,
  top: Pixel,
  bottom: Pixel,
) -> Bool {
  // These are the columns in which each has been passed, and those in which a blank came after it.
  var past_first = u64(0), past_second = u64(0), clear_of_first = u64(0), clear_of_second = u64(0)
  for y in top..=bottom {
    (a, b, white) = (row(first, pitch, y), row(second, pitch, y), ~row(ink, pitch, y))
    in_column = (clear_of_first & b) | (clear_of_second & a)
    in_row = white & ((right_of(a) & left_of(b)) | (right_of(b) & left_of(a)))
    if in_column | in_row != 0 { return true }

    clear_of_first |= past_first & white
    clear_of_second |= past_second & white
    past_first |= a
    past_second |= b
  }

  false
}

// The columns that have some of the row's ink to their left.
inline fn right_of(black: u64) -> u64 { black ^ (u64(0) -% black) }

// The columns that have some of the row's ink to their right.
inline fn left_of(black: u64) -> u64 { u64.max_value() >> (black | 1).leading_zeros() >> 1 }
