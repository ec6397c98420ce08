// Puts placed parts together into a bitmap. This is the only way to draw a Glyph, and it only takes
// drawings that have been inspected, whatever the layout did.
import ./bitmap { Bitmap, Pitch, max_size }
import ./drawings { DrawingId, Reason }
import ./fitting { Fitting }
import ./shape { Fault, Shape, Snapping }

pub type GlyphSize = Int where 1 <= it <= max_size

pub data Placement { part: u32, drawing: DrawingId, left: u8, top: u8 }

pub data Flag { part: u32, reason: Reason }

// One of these is drawn again and again, as each character in turn.
pub type Glyph {
  pub readonly size: GlyphSize = 1,
  pub readonly pitch: Pitch = :narrow,
  // The words of a bitmap. Those past its last row mean nothing.
  pub readonly ink: [u64; max_size] = [0; max_size],
  // The pixels of the lines that are to blame for the flags, if they were asked for.
  pub readonly marked: [u64; max_size] = [0; max_size],
  pub readonly flags: List<Flag> = [],
}

pub fn Glyph.new() -> Glyph { Glyph {} }

pub fn Glyph.is_flagged(self) -> Bool { not @flags.is_empty() }

// Returns each row of its ink or its marks as text, with # for a pixel and a dot for a blank.
pub fn Glyph.picture(self, words: [u64]) -> List<Text> {
  List.filled_by(@size, y => {
    row = bitmap.row(words, @pitch, y)
    List.filled_by(@size, x => if (row >> x) & 1 == 1 { "#" } else { "." }).join("")
  })
}

pub fn Glyph.draw(
  edit self,
  parts: [Fitting],
  placements: [Placement],
  size: GlyphSize,
  is_marking: Bool,
) {
  (@size, @pitch) = (size, bitmap.pitch_for(size))
  @flags.clear()
  match @pitch {
    :narrow => @draw_in<4>(parts, placements, is_marking)
    :medium => @draw_in<16>(parts, placements, is_marking)
    :wide => @draw_in<64>(parts, placements, is_marking)
  }
}

simd fn Glyph.draw_in<n>(edit self, parts: [Fitting], placements: [Placement], is_marking: Bool) {
  // This is @pitch, but as a constant.
  pitch: Pitch = if n == 4 { :narrow } else if n == 16 { :medium } else { :wide }
  var canvas = bitmap.blank<n>(), marked = bitmap.blank<n>()
  for Placement { part, drawing, left, top } in placements {
    drawings = parts[part].drawings
    shape = drawings.shape
    snapping = drawings.snapping(drawing, left, top)
    if max(snapping.x(u8(snapping.columns.size - 1)), snapping.y(u8(snapping.rows.size - 1)))
        >= @size {
      panic("a stroke was placed outside the square")
    }

    ink = snapping.draw<n>(shape.pieces, pitch)
    if drawings.reason(drawing) is some(reason) {
      @flags.push(Flag { part, reason })
      if is_marking {
        marked = marked.union(
          if reason is :fault(at) {
            blamed<n>(shape.faults[at], shape, snapping, pitch)
          } else {
            ink
          }
        )
      }
    }

    near = canvas.halo(pitch)
    if ink.overlaps(near) {
      @flags.push(Flag { part, reason: :collided })
      if is_marking {
        marked = marked.union(lines_in<n>(near, shape, snapping, pitch))
      }
    }

    canvas = canvas.union(ink)
  }

  for k in 0..n { (@ink[k], @marked[k]) = (canvas.words[k], marked.words[k]) }
}

inline fn blamed<n>(fault: Fault, shape: Shape, snapping: Snapping, pitch: Pitch) -> Bitmap<n> {
  match fault {
    :hidden(stroke) => {
      first = shape.lines[shape.stroke_starts[stroke]]
      last = shape.lines[shape.stroke_starts[stroke + 1] - 1]
      snapping.draw<n>(shape.pieces[first.start..last.end], pitch)
    }
    :parted(pair) | :touching(pair) | :filled_in(pair) => shape.draw_line<n>(
      shape.lines[pair.first],
      snapping,
      pitch,
    ).union(shape.draw_line<n>(shape.lines[pair.second], snapping, pitch))
  }
}

// Returns the whole of each line that has a pixel in the zone.
inline fn lines_in<n>(
  zone: Bitmap<n>,
  shape: Shape,
  snapping: Snapping,
  pitch: Pitch,
) -> Bitmap<n> {
  var found = bitmap.blank<n>()
  for line in shape.lines {
    drawn = shape.draw_line<n>(line, snapping, pitch)
    if drawn.overlaps(zone) { found = found.union(drawn) }
  }

  found
}
