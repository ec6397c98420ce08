// Puts placed parts together into a bitmap. This is the only way to draw a Glyph, and it only takes
// drawings that have been inspected, whatever the layout did.
part proofs/glyph

import ./bitmap { Bitmap, Pitch, has_pixel, Pixel, is_between, max_size }
import ./drawings { Corner, DrawingId, Drawings, Inspected, Placement, Reason, redraw }
import ./shape { Extent }
import ./sketch { stays_in_box }

pub type GlyphSize = Int where 1 <= it <= max_size

// The parts of one character, each with its drawing and where that goes.
pub data Placements { parts: [u32], drawings: [DrawingId], corners: [Corner] }

// What the claims know of one part of a character.
pub spec data Placed { drawing: Inspected, left: Int, top: Int }

pub data Flag { part: u32, reason: Reason }

// One of these is drawn again and again, as each character in turn.
pub type Glyph {
  pub readonly size: GlyphSize = 1,
  pub readonly pitch: Pitch = :narrow,
  // The words of a bitmap. Those past its last row mean nothing.
  pub readonly ink: [u64; max_size] = [0; max_size],
  // The pixels of the lines that are to blame for the flags, if they were asked for.
  pub readonly marked: [u64; max_size] = [0; max_size],
  pub readonly flags: List<Flag> = [],
}

pub spec fn Placements.are_drawn_in(self, all: [Drawings]) -> Bool {
  @parts.size <= min(@drawings.size, @corners.size)
    and every at, part in @parts { part < all.size and all[part].has(@drawings[at]) }
}

// Returns each part's drawing as it was inspected, with where it goes.
pub spec fn Placements.placed(self, all: [Drawings]) -> [Placed] {
  opaque

  require @are_drawn_in(all)
  claim result.size == @parts.size
  claim every at, each in result {
    all[@parts[at]].inspected.get(@drawings[at]) == each.drawing
      and each.left == @corners[at].left
      and each.top == @corners[at].top
  }

  range_list(0, @parts.size).map(at => Placed {
    drawing: all[@parts[at]].inspected[@drawings[at]],
    left: @corners[at].left,
    top: @corners[at].top,
  })
}

pub spec fn Placed.has_ink(self, x: Int, y: Int) -> Bool {
  @drawing.sketch.has_ink(x - @left, y - @top)
}

pub spec fn has_ink(parts: [Placed], x: Int, y: Int) -> Bool {
  opaque

  any part in parts { part.has_ink(x, y) }
}

pub spec fn Placed.touches(self, other: Placed) -> Bool {
  opaque

  any x in 0..max_size, y in 0..max_size, near_x in x - 1..x + 2, near_y in y - 1..y + 2 {
    @has_ink(x, y) and other.has_ink(near_x, near_y)
  }
}

// Whether it has no pixel outside a square of this size.
pub spec fn Placed.is_in_square(self, size: Int) -> Bool {
  Extent { width, height } = @drawing.extent
  @drawing.sketch.is_in_box(width, height)
    and 0 <= @left <= size - width
    and 0 <= @top <= size - height
}

// Whether a glyph of these parts needs no flag.
pub spec fn is_clean(parts: [Placed]) -> Bool {
  opaque

  (every part in parts { part.drawing.is_passed }) and are_apart(parts)
}

pub spec fn are_apart(parts: [Placed]) -> Bool {
  every later in 0..parts.size, at in 0..later { not parts[later].touches(parts[at]) }
}

// Rules 1 to 4 and 8 of NOTES.md.
pub spec fn keeps_rules(parts: [Placed], size: Int) -> Bool {
  opaque

  (every part in parts {
    part.drawing.sketch.is_faultless() and part.is_in_square(size)
  }) and are_apart(parts)
}

// Whether this is the glyph of these parts: it has just their ink, and is flagged unless they're
// clean.
pub spec fn Glyph.shows(self, parts: [Placed], size: Int) -> Bool {
  @size == size
    and @pitch == bitmap.pitch_for(@size)
    and @flags.is_empty() == is_clean(parts)
    and every x in 0..max_size, y in 0..size {
      has_pixel(@ink, @pitch, x, y) == has_ink(parts, x, y)
    }
}

// No other part fills in the blank that a part keeps between two of its lines.
pub proof fn blank_stays(parts: [Placed], size: GlyphSize, at: Int, first: Int, second: Int) {
  require keeps_rules(parts, size), 0 <= at < parts.size

  spec part = parts[at]

  require part.drawing.sketch.have_blank_between(first, second)

  claim shows_blank_between(parts, part, first, second)

  sketch = part.drawing.sketch
  prove every x in 0..max_size, y in 0..max_size, a in 0..max_size, b in 0..max_size {
    if not sketch.has_ink(x, y)
        and is_between(x, a, b)
        and sketch.covers(first, a, y)
        and sketch.covers(second, b, y) {
      shows_blank_between(parts, part, first, second)
    }
  } by {
    blank_in_row(parts, size, at, first, second, x, y, a, b)
  }

  prove every x in 0..max_size, y in 0..max_size, a in 0..max_size, b in 0..max_size {
    if not sketch.has_ink(x, y)
        and is_between(y, a, b)
        and sketch.covers(first, x, a)
        and sketch.covers(second, x, b) {
      shows_blank_between(parts, part, first, second)
    }
  } by {
    blank_in_column(parts, size, at, first, second, x, y, a, b)
  }
}

// Like `Sketch.have_blank_between`, for a pixel that's blank in the whole glyph.
spec fn shows_blank_between(parts: [Placed], part: Placed, first: Int, second: Int) -> Bool {
  opaque

  sketch = part.drawing.sketch
  any x in 0..max_size, y in 0..max_size, a in 0..max_size, b in 0..max_size {
    not has_ink(parts, part.left + x, part.top + y)
      and (is_between(x, a, b) and sketch.covers(first, a, y) and sketch.covers(second, b, y)
        or is_between(y, a, b) and sketch.covers(first, x, a) and sketch.covers(second, x, b))
  }
}

pub fn Glyph.new() -> Glyph { Glyph {} }

pub fn Glyph.is_flagged(self) -> Bool { not @flags.is_empty() }

// Returns each row of its ink or its marks as text, with # for a pixel and a dot for a blank.
pub fn Glyph.picture(self, words: [u64]) -> List<Text> {
  List.filled_by(@size, y => {
    row = bitmap.row(words, @pitch, y)
    List.filled_by(@size, x => if (row >> x) & 1 == 1 { "#" } else { "." }).join("")
  })
}

pub fn Glyph.draw(
  edit self,
  parts: [Drawings],
  placements: Placements,
  size: GlyphSize,
  is_marking: Bool,
) {
  proved require placements.are_drawn_in(parts)
  claim @shows(placements.placed(parts), size)
  claim every part in placements.placed(parts) { part.is_in_square(size) }
  claim @is_flagged() or keeps_rules(placements.placed(parts), size)

  (@size, @pitch) = (size, bitmap.pitch_for(size))
  @flags.clear()
  match @pitch {
    :narrow => @draw_in<4, 16>(parts, placements, is_marking)
    :medium => @draw_in<16, 32>(parts, placements, is_marking)
    :wide => @draw_in<64, 64>(parts, placements, is_marking)
  }
}

simd fn Glyph.draw_in<n, width>(
  edit self,
  parts: [Drawings],
  placements: Placements,
  is_marking: Bool,
) {
  spec placed = placements.placed(parts)
  proved require placements.are_drawn_in(parts) and @flags.is_empty()
  proved require @pitch == bitmap.pitch_for(width)
    and @pitch == bitmap.pitch_for(@size)
    and @pitch.holds(n, @size - 1, @size - 1)
  claim @shows(placed, old @size)
  claim every part in placed { part.is_in_square(old @size) and part.drawing.is_sound() }

  pitch = bitmap.pitch_for(width)
  var canvas = bitmap.blank<n>()
  for k in 0..n { @marked[k] = 0 }
  for at, part in placements.parts {
    invariant @size == old @size and @pitch == pitch and @flags.is_empty() == is_clean(placed[..at])
    invariant is_ink_of(canvas.words, pitch, placed[..at]) and are_sound(placed[..at], @size)

    Corner { left, top } = placements.corners[at]
    placement = Placement { drawing: placements.drawings[at], left, top }
    drawings = parts[part]
    ink = drawings.ink<n>(placement, @size, pitch)
    if drawings.reason_at(placement, @size) is some(reason) {
      @flags.push_unique(Flag { part, reason })
      if is_marking { @mark<n>(drawings.blamed<n>(placement, @size, pitch)) }
    }

    near = canvas.halo(pitch)
    proof adds_part<n>(placed, at, @size, pitch, canvas, ink, near)
    if ink.overlaps(near) {
      @flags.push_unique(Flag { part, reason: Reason { kind: :collided } })
      if is_marking { @mark_lines_in<n, width>(near, drawings, placement) }
    }

    canvas = canvas.union(ink)
  }

  for k in 0..n { @ink[k] = canvas.words[k] }
  proof bitmap.more_words_add_rows(canvas.words, @ink, pitch)
}

inline fn Glyph.mark<n>(edit self, blamed: Bitmap<n>) {
  claim self == Glyph { ..old self, marked: @marked }

  for k in 0..n { @marked[k] |= blamed.words[k] }
}

// Marks the whole of each line that has a pixel in the zone.
simd fn Glyph.mark_lines_in<n, width>(
  edit self,
  zone: Bitmap<n>,
  drawings: Drawings,
  placement: Placement,
) {
  claim self == Glyph { ..old self, marked: @marked }

  pitch = bitmap.pitch_for(width)
  (columns, rows) = drawings.places(placement.drawing)
  var line = bitmap.blank<n>(), blamed = bitmap.blank<n>()
  for step in drawings.steps {
    piece = drawings.weighted<n>(redraw<n>(step, columns, rows, placement, pitch), @size, pitch)
    line = line.only_if(step.begins == :nothing).union(piece)
    blamed = blamed.union(line.only_if(line.overlaps(zone)))
  }

  @mark<n>(blamed)
}
