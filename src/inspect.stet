// Judges a drawn component by its pixels alone. The code that places strokes only proposes a
// drawing, and this decides whether it keeps the rules.
import ./bitmap { Bitmap, Pitch }
import ./shape { Extent, Fault, Pair, Piece, Shape, Snapping }

// The faults that a drawing has. `first` and `first_touching` are positions in the list of those
// that were looked for, or its size if there's none.
pub data Findings { count: Int, first: Int, first_touching: Int }

// Space for the pixels of each line, in each size of bitmap. It's meant to be reused.
pub type Inspector {
  small: List<Bitmap<4>> = [],
  medium: List<Bitmap<8>> = [],
  large: List<Bitmap<16>> = [],
  huge: List<Bitmap<64>> = [],
  every_line: List<u32> = [],
}

// The pixels at the edges of a line.
data Bounds { left: Int, top: Int, right: Int, bottom: Int }

pub fn Inspector.new() -> Inspector { Inspector {} }

// Draws the whole shape, and returns the position of the first of its faults that the drawing has.
pub fn Inspector.worst_fault(edit self, shape: Shape, snapping: Snapping, extent: Extent) -> u32? {
  var lines = @every_line.take()
  for number in lines.size..shape.lines.size { lines.push(u32(number)) }
  found = @inspect(shape, lines[..shape.lines.size], shape.faults, snapping, extent)
  @every_line = lines
  if found.count == 0 { none } else { u32(found.first) }
}

// Draws some of a shape's lines, given in order, and looks for some of its faults.
pub fn Inspector.inspect(
  edit self,
  shape: Shape,
  lines: [u32],
  faults: [Fault],
  snapping: Snapping,
  extent: Extent,
) -> Findings {
  pitch = bitmap.pitch_for(extent.width)
  match pitch.words_for(extent.height) {
    0..=4 => inspect_in<4>(shape, lines, faults, snapping, pitch, edit @small)
    5..=8 => inspect_in<8>(shape, lines, faults, snapping, pitch, edit @medium)
    9..=16 => inspect_in<16>(shape, lines, faults, snapping, pitch, edit @large)
    else => inspect_in<64>(shape, lines, faults, snapping, pitch, edit @huge)
  }
}

simd fn inspect_in<n>(
  shape: Shape,
  lines: [u32],
  faults: [Fault],
  snapping: Snapping,
  pitch: Pitch,
  edit inks: List<Bitmap<n>>,
) -> Findings {
  blank = bitmap.blank<n>()
  if inks.size < shape.lines.size { inks.grow_to(shape.lines.size, blank) }

  // `overdrawn` has the pixels that more than one stroke has.
  var ink = blank, earlier_strokes = blank, overdrawn = blank, stroke = u32(0)
  for number in lines {
    line = shape.lines[number]
    if line.stroke != stroke { (stroke, earlier_strokes) = (line.stroke, ink) }
    drawn = shape.draw_line<n>(line, snapping, pitch)
    inks[number] = drawn
    overdrawn = overdrawn.union(drawn.intersection(earlier_strokes))
    ink = ink.union(drawn)
  }

  // Pairs with the same second line come together, and share its halo.
  var halo = blank, haloed = -1
  var count = 0, first: Int = faults.size, first_touching: Int = faults.size
  for at, fault in reverse faults {
    is_found = match fault {
      :hidden(hidden) => {
        var own = blank
        for line in inks[shape.stroke_starts[hidden]..shape.stroke_starts[hidden + 1]] {
          own = own.union(line)
        }

        own.without(overdrawn).is_blank()
      }
      :parted(pair) => not inks[pair.first].overlaps(inks[pair.second])
      :touching(pair) => {
        if pair.second != haloed {
          (haloed, halo) = (Int(pair.second), inks[pair.second].halo(pitch))
        }

        is_touching = inks[pair.first].overlaps(halo)
        first_touching = if is_touching { at } else { first_touching }
        is_touching
      }
      :filled_in(pair) => is_filled_in<n>(shape, pair, snapping, pitch, inks, ink)
    }

    count += Int(is_found)
    first = if is_found { at } else { first }
  }

  Findings { count, first, first_touching }
}

inline fn is_filled_in<n>(
  shape: Shape,
  pair: Pair,
  snapping: Snapping,
  pitch: Pitch,
  inks: [Bitmap<n>],
  ink: Bitmap<n>,
) -> Bool {
  a = bounds(shape.lines[pair.first].ends, snapping)
  b = bounds(shape.lines[pair.second].ends, snapping)

  // A line has a pixel in every row and column that it spans. So where two face each other across
  // whole rows or columns, any blank there is between them.
  (left, right) = (max(a.left, b.left), min(a.right, b.right))
  (top, bottom) = (max(a.top, b.top), min(a.bottom, b.bottom))
  if left <= right and bottom + 1 < top {
    if not bitmap.rectangle<n>(pitch, left, bottom + 1, right, top - 1).without(ink).is_blank() {
      return false
    }
  } else if top <= bottom and right + 1 < left {
    if not bitmap.rectangle<n>(pitch, right + 1, top, left - 1, bottom).without(ink).is_blank() {
      return false
    }
  }

  first = inks[pair.first]
  second = inks[pair.second]
  not first.overlaps(second.halo(pitch))
    and not bitmap.has_blank_between(
      ink.words,
      first.words,
      second.words,
      pitch,
      min(a.top, b.top),
      max(a.bottom, b.bottom),
    )
}

inline fn bounds(ends: Piece, snapping: Snapping) -> Bounds {
  Bounds {
    left: snapping.x(ends.low(:across)),
    top: snapping.y(ends.low(:down)),
    right: snapping.x(ends.high(:across)),
    bottom: snapping.y(ends.high(:down)),
  }
}
