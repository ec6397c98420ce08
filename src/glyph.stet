// Puts placed parts together into a bitmap. This is the only way to draw a Glyph, and it only takes
// drawings that have been inspected, whatever the layout did.
import ./bitmap { Bitmap, Pitch, max_size }
import ./drawings { Corner, DrawingId, Drawings, Placement, Reason, redraw }

pub type GlyphSize = Int where 1 <= it <= max_size

// The parts of one character, each with its drawing and where that goes.
pub data Placements { parts: [u32], drawings: [DrawingId], corners: [Corner] }

pub data Flag { part: u32, reason: Reason }

// One of these is drawn again and again, as each character in turn.
pub type Glyph {
  pub readonly size: GlyphSize = 1,
  pub readonly pitch: Pitch = :narrow,
  // The words of a bitmap. Those past its last row mean nothing.
  pub readonly ink: [u64; max_size] = [0; max_size],
  // The pixels of the lines that are to blame for the flags, if they were asked for.
  pub readonly marked: [u64; max_size] = [0; max_size],
  pub readonly flags: List<Flag> = [],
}

pub fn Glyph.new() -> Glyph { Glyph {} }

pub fn Glyph.is_flagged(self) -> Bool { not @flags.is_empty() }

// Returns each row of its ink or its marks as text, with # for a pixel and a dot for a blank.
pub fn Glyph.picture(self, words: [u64]) -> List<Text> {
  List.filled_by(@size, y => {
    row = bitmap.row(words, @pitch, y)
    List.filled_by(@size, x => if (row >> x) & 1 == 1 { "#" } else { "." }).join("")
  })
}

pub fn Glyph.draw(
  edit self,
  parts: [Drawings],
  placements: Placements,
  size: GlyphSize,
  is_marking: Bool,
) {
  (@size, @pitch) = (size, bitmap.pitch_for(size))
  @flags.clear()
  match @pitch {
    :narrow => @draw_in<4, 16>(parts, placements, is_marking)
    :medium => @draw_in<16, 32>(parts, placements, is_marking)
    :wide => @draw_in<64, 64>(parts, placements, is_marking)
  }
}

simd fn Glyph.draw_in<n, width>(
  edit self,
  parts: [Drawings],
  placements: Placements,
  is_marking: Bool,
) {
  proved require bitmap.pitch_for(width).holds(n, @size - 1, @size - 1)

  pitch = bitmap.pitch_for(width)
  var canvas = bitmap.blank<n>()
  for k in 0..n { @marked[k] = 0 }
  for at, part in placements.parts {
    Corner { left, top } = placements.corners[at]
    placement = Placement { drawing: placements.drawings[at], left, top }
    drawings = parts[part]
    ink = drawings.ink<n>(placement, @size, pitch)
    if drawings.reason(placement.drawing) is some(reason) {
      @flags.push_unique(Flag { part, reason })
      if is_marking { @mark<n>(drawings.blamed<n>(placement, @size, pitch)) }
    }

    near = canvas.halo(pitch)
    if ink.overlaps(near) {
      @flags.push_unique(Flag { part, reason: Reason { kind: :collided } })
      if is_marking { @mark_lines_in<n, width>(near, drawings, placement) }
    }

    canvas = canvas.union(ink)
  }

  for k in 0..n { @ink[k] = canvas.words[k] }
}

inline fn Glyph.mark<n>(edit self, blamed: Bitmap<n>) {
  for k in 0..n { @marked[k] |= blamed.words[k] }
}

// Marks the whole of each line that has a pixel in the zone.
simd fn Glyph.mark_lines_in<n, width>(
  edit self,
  zone: Bitmap<n>,
  drawings: Drawings,
  placement: Placement,
) {
  (columns, rows) = drawings.places(placement.drawing)
  var line = bitmap.blank<n>(), blamed = bitmap.blank<n>()
  for step in drawings.steps {
    line = line.only_if(step.begins == :nothing)
      .union(redraw<n>(step, columns, rows, placement, bitmap.pitch_for(width)))
    blamed = blamed.union(line.only_if(line.overlaps(zone)))
  }

  @mark<n>(blamed)
}
