// Puts placed parts together into a bitmap. This is the only way to draw a Glyph, and it only takes
// drawings that have been inspected, whatever the layout did.
part proofs/glyph

import ./bitmap { Bitmap, Pitch, has_pixel, Pixel, is_between, max_size }
import ./blame { Reason }
import ./drawings { Corner, DrawingId, Drawings, Inspected, Placement, redraw }
import ./shape { Extent, Weight }
import ./sketch { stays_in_box }
import ./thick { Thick, span_at, spreads }

pub type GlyphSize = Int where 1 <= it <= max_size

// The parts of one character, each with its drawing and where that goes.
pub data Placements { parts: [u32], drawings: [DrawingId], corners: [Corner] }

// What the claims know of one part of a character, in a square of this size.
pub spec data Placed {
  drawing: Inspected,
  left: Int,
  top: Int,
  size: Int,
  weight: Weight,
  is_flagged_by_bold: Bool,
}

pub data Flag { part: u32, reason: Reason }

// One of these is drawn again and again, as each character in turn.
pub type Glyph {
  pub readonly size: GlyphSize = 1,
  pub readonly pitch: Pitch = :narrow,
  // The words of a bitmap. Those past its last row mean nothing.
  pub readonly ink: [u64; max_size] = [0; max_size],
  // The pixels of the lines that are to blame for the flags, if they were asked for.
  pub readonly marked: [u64; max_size] = [0; max_size],
  pub readonly flags: List<Flag> = [],
}

pub spec fn Placements.are_drawn_in(self, all: [Drawings]) -> Bool {
  @parts.size <= min(@drawings.size, @corners.size)
    and every at, part in @parts { part < all.size and all[part].has(@drawings[at]) }
}

// Returns each part's drawing as it was inspected, with where it goes.
pub spec fn Placements.placed(self, all: [Drawings], size: Int) -> [Placed] {
  opaque

  require @are_drawn_in(all)
  claim result.size == @parts.size
  claim every at, each in result {
    all[@parts[at]].inspected.get(@drawings[at]) == each.drawing
      and each.left == @corners[at].left
      and each.top == @corners[at].top
      and each.size == size
      and each.weight == all[@parts[at]].shape.weight
      and each.is_flagged_by_bold
        == all[@parts[at]].is_flagged_by_bold(@drawings[at], each.thick().span)
  }

  range_list(0, @parts.size).map(at => Placed {
    drawing: all[@parts[at]].inspected[@drawings[at]],
    left: @corners[at].left,
    top: @corners[at].top,
    size,
    weight: all[@parts[at]].shape.weight,
    is_flagged_by_bold: all[@parts[at]].is_flagged_by_bold(
      @drawings[at],
      span_at(all[@parts[at]].inspected[@drawings[at]].extent.width, @corners[at].left, size),
    ),
  })
}

pub spec fn Placed.has_thin_ink(self, x: Int, y: Int) -> Bool {
  @drawing.sketch.has_ink(x - @left, y - @top)
}

pub spec fn Placed.has_ink(self, x: Int, y: Int) -> Bool {
  opaque

  if @weight == :thin { return @has_thin_ink(x, y) }
  spreads(x, x, @size) and @has_thin_ink(x, y)
    or spreads(x - 1, x, @size) and @has_thin_ink(x - 1, y)
    or spreads(x + 1, x, @size) and @has_thin_ink(x + 1, y)
}

// Returns its drawing as bold makes it, at this place.
pub spec fn Placed.thick(self) -> Thick {
  Thick { sketch: @drawing.sketch, span: span_at(@drawing.extent.width, @left, @size) }
}

// Whether its ink spreads. At size 1 there's nowhere to.
pub spec fn Placed.is_thick(self) -> Bool { @weight == :bold and @size > 1 }

// The column of the glyph at which its sketch, or its thick sketch, begins.
pub spec fn Placed.origin(self) -> Int {
  if @is_thick() { min(@left, @size - 2) } else { @left }
}

// These three count from its origin and its top.
pub spec fn Placed.covers(self, line: Int, x: Int, y: Int) -> Bool {
  if @is_thick() { @thick().covers(line, x, y) } else { @drawing.sketch.covers(line, x, y) }
}

pub spec fn Placed.has_own_ink(self, x: Int, y: Int) -> Bool {
  if @is_thick() { @thick().has_ink(x, y) } else { @drawing.sketch.has_ink(x, y) }
}

pub spec fn Placed.has_blank_between(self, first: Int, second: Int) -> Bool {
  if @is_thick() {
    @thick().have_blank_between(first, second)
  } else {
    @drawing.sketch.have_blank_between(first, second)
  }
}

// The pixels that the rules are stated for are the ones that the glyph gets.
pub proof fn shows_own_ink(part: Placed, x: Int, y: Int) {
  require part.is_in_square(part.size)
  claim part.has_ink(part.origin() + x, part.top + y) == part.has_own_ink(x, y)

  Extent { width, height } = part.drawing.extent
  stays_in_box(part.drawing.sketch, width, height, x, y)
  stays_in_box(part.drawing.sketch, width, height, x + 1, y)
}

// Rule 15 of NOTES.md, for the ink.
pub proof fn bold_only_adds_ink(part: Placed, x: Int, y: Int) {
  require part.is_in_square(part.size)
  claim if part.has_thin_ink(x, y) { part.has_ink(x, y) }
  claim if part.has_ink(x, y) { 0 <= x < part.size and 0 <= y < part.size }
}

// Rule 15 of NOTES.md, for the flags of the same drawings in the same places.
pub proof fn bold_keeps_flags(bold: [Placed], thin: [Placed], size: Int) {
  require bold.size == thin.size, every part in bold { part.is_in_square(size) }
  require every at, part in bold {
    thin[at] == Placed { ..part, weight: :thin, is_flagged_by_bold: false }
  }

  claim if is_clean(bold) { is_clean(thin) }

  prove every later in 0..bold.size, at in 0..later {
    if thin[later].touches(thin[at]) { bold[later].touches(bold[at]) }
  } by {
    still_touch(bold[later], bold[at])
  }
}

pub spec fn has_ink(parts: [Placed], x: Int, y: Int) -> Bool {
  opaque

  any part in parts { part.has_ink(x, y) }
}

pub spec fn Placed.touches(self, other: Placed) -> Bool {
  opaque

  any x in 0..max_size, y in 0..max_size, near_x in x - 1..x + 2, near_y in y - 1..y + 2 {
    @has_ink(x, y) and other.has_ink(near_x, near_y)
  }
}

// Whether it has no pixel outside a square of this size.
pub spec fn Placed.is_in_square(self, size: Int) -> Bool {
  Extent { width, height } = @drawing.extent
  @size == size
    and @drawing.sketch.is_in_box(width, height)
    and 0 <= @left <= size - width
    and 0 <= @top <= size - height
}

// Whether a glyph of these parts needs no flag.
pub spec fn is_clean(parts: [Placed]) -> Bool {
  opaque

  (every part in parts { part.drawing.is_passed and not part.is_flagged_by_bold })
    and are_apart(parts)
}

pub spec fn are_apart(parts: [Placed]) -> Bool {
  every later in 0..parts.size, at in 0..later { not parts[later].touches(parts[at]) }
}

// Rules 1 to 6 of NOTES.md.
pub spec fn keeps_rules(parts: [Placed], size: Int) -> Bool {
  opaque

  (every part in parts {
    part.drawing.sketch.is_faultless()
      and (part.weight == :thin or part.thick().is_faultless())
      and part.drawing.sketch.fills(part.drawing.extent.width, part.drawing.extent.height)
      and part.is_in_square(size)
  }) and are_apart(parts)
}

// Whether this is the glyph of these parts: it has just their ink, and is flagged unless they're
// clean.
pub spec fn Glyph.shows(self, parts: [Placed], size: Int) -> Bool {
  @size == size
    and @pitch == bitmap.pitch_for(@size)
    and @flags.is_empty() == is_clean(parts)
    and every x in 0..max_size, y in 0..size {
      has_pixel(@ink, @pitch, x, y) == has_ink(parts, x, y)
    }
}

// No other part fills in the blank that a part keeps between two of its lines.
pub proof fn blank_stays(parts: [Placed], size: GlyphSize, at: Int, first: Int, second: Int) {
  require keeps_rules(parts, size), 0 <= at < parts.size

  spec part = parts[at]

  require part.has_blank_between(first, second)

  claim shows_blank_between(parts, part, first, second)

  prove every x in 0..max_size, y in 0..max_size, a in 0..max_size, b in 0..max_size {
    if not part.has_own_ink(x, y)
        and is_between(x, a, b)
        and part.covers(first, a, y)
        and part.covers(second, b, y) {
      shows_blank_between(parts, part, first, second)
    }
  } by {
    blank_in_row(parts, size, at, first, second, x, y, a, b)
  }

  prove every x in 0..max_size, y in 0..max_size, a in 0..max_size, b in 0..max_size {
    if not part.has_own_ink(x, y)
        and is_between(y, a, b)
        and part.covers(first, x, a)
        and part.covers(second, x, b) {
      shows_blank_between(parts, part, first, second)
    }
  } by {
    blank_in_column(parts, size, at, first, second, x, y, a, b)
  }
}

// Like `Placed.has_blank_between`, for a pixel that's blank in the whole glyph.
spec fn shows_blank_between(parts: [Placed], part: Placed, first: Int, second: Int) -> Bool {
  opaque

  any x in 0..max_size, y in 0..max_size, a in 0..max_size, b in 0..max_size {
    not has_ink(parts, part.origin() + x, part.top + y)
      and (is_between(x, a, b) and part.covers(first, a, y) and part.covers(second, b, y)
        or is_between(y, a, b) and part.covers(first, x, a) and part.covers(second, x, b))
  }
}

pub fn Glyph.new() -> Glyph { Glyph {} }

pub fn Glyph.is_flagged(self) -> Bool { not @flags.is_empty() }

// Returns each row of its ink or its marks as text, with # for a pixel and a dot for a blank.
pub fn Glyph.picture(self, words: [u64]) -> List<Text> {
  List.filled_by(@size, y => {
    row = bitmap.row(words, @pitch, y)
    List.filled_by(@size, x => if (row >> x) & 1 == 1 { "#" } else { "." }).join("")
  })
}

pub fn Glyph.draw(
  edit self,
  parts: [Drawings],
  placements: Placements,
  size: GlyphSize,
  is_marking: Bool,
) {
  proved require placements.are_drawn_in(parts)
  claim @shows(placements.placed(parts, size), size)
  claim every part in placements.placed(parts, size) { part.is_in_square(size) }
  claim @is_flagged() or keeps_rules(placements.placed(parts, size), size)

  (@size, @pitch) = (size, bitmap.pitch_for(size))
  @flags.clear()
  match @pitch {
    :narrow => @draw_in<4, 16>(parts, placements, is_marking)
    :medium => @draw_in<16, 32>(parts, placements, is_marking)
    :wide => @draw_in<64, 64>(parts, placements, is_marking)
  }
}

simd fn Glyph.draw_in<n, width>(
  edit self,
  parts: [Drawings],
  placements: Placements,
  is_marking: Bool,
) {
  spec placed = placements.placed(parts, old @size)
  proved require placements.are_drawn_in(parts) and @flags.is_empty()
  proved require @pitch == bitmap.pitch_for(width)
    and @pitch == bitmap.pitch_for(@size)
    and @pitch.holds(n, @size - 1, @size - 1)
  claim @shows(placed, old @size)
  claim every part in placed { part.is_in_square(old @size) and part.is_sound() }

  pitch = bitmap.pitch_for(width)
  var canvas = bitmap.blank<n>()
  for k in 0..n { @marked[k] = 0 }
  for at, part in placements.parts {
    invariant @size == old @size and @pitch == pitch and @flags.is_empty() == is_clean(placed[..at])
    invariant is_ink_of(canvas.words, pitch, placed[..at]) and are_sound(placed[..at], @size)

    Corner { left, top } = placements.corners[at]
    placement = Placement { drawing: placements.drawings[at], left, top }
    drawings = parts[part]
    thin = drawings.ink<n>(placement, @size, pitch)
    ink = drawings.weighted<n>(thin, @size, pitch)
    proof has_its_weight<n>(placed[at], pitch, thin, ink)
    if drawings.reason_at(placement, @size) is some(reason) {
      @flags.push_unique(Flag { part, reason })
      if is_marking { @mark<n>(drawings.red_ink<n>(placement, @size, pitch)) }
    }

    near = canvas.halo(pitch)
    proof adds_part<n>(placed, at, @size, pitch, canvas, ink, near)
    if ink.overlaps(near) {
      @flags.push_unique(Flag { part, reason: Reason { kind: :collided } })
      if is_marking { @mark_lines_in<n, width>(near, drawings, placement) }
    }

    canvas = canvas.union(ink)
  }

  for k in 0..n { @ink[k] = canvas.words[k] }
  proof bitmap.more_words_add_rows(canvas.words, @ink, pitch)
}

inline fn Glyph.mark<n>(edit self, red: Bitmap<n>) {
  claim self == Glyph { ..old self, marked: @marked }

  for k in 0..n { @marked[k] |= red.words[k] }
}

// Marks the whole of each line that has a pixel in the zone.
simd fn Glyph.mark_lines_in<n, width>(
  edit self,
  zone: Bitmap<n>,
  drawings: Drawings,
  placement: Placement,
) {
  claim self == Glyph { ..old self, marked: @marked }

  pitch = bitmap.pitch_for(width)
  (columns, rows) = drawings.places(placement.drawing)
  var line = bitmap.blank<n>(), red = bitmap.blank<n>()
  for step in drawings.steps {
    piece =
      drawings.weighted<n>(redraw<n>(step, columns, rows, placement.corner(), pitch), @size, pitch)
    line = line.only_if(step.begins == :nothing).union(piece)
    red = red.union(line.only_if(line.overlaps(zone)))
  }

  @mark<n>(red)
}
