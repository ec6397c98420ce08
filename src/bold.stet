// Judges a drawn component again in bold. Ink that spreads can fill a gap, or cover a stroke, an
// end or a difference in length. It can't part two lines that were joined.
import ./bitmap { Bitmap, Pitch, Pixel, max_size }
import ./inspect
import ./shape { Difference, Extent, Fault, Overhang, Pair, Shape, Snapping, Stroke }

// How many columns a part has in bold: its own, and one more unless it ends at the square's edge.
pub type Span = Int where 2 <= it <= max_size

// A part that's wholly in the last column spreads left, and looks just as if it had spread right.
pub inline fn span_of(width: Int, left: Int, size: Int) -> Span {
  if left + width == size and width > 1 { width } else { width + 1 }
}

pub fn worst_fault(shape: Shape, snapping: Snapping, extent: Extent, span: Span) -> Fault? {
  if max(span, extent.height) <= 32 {
    worst_fault_in<16, 32>(shape, snapping, extent, span)
  } else {
    worst_fault_in<64, 64>(shape, snapping, extent, span)
  }
}

// Whether a slant lies in the last two columns, where bold makes it an upright.
pub fn loses_slant(shape: Shape, snapping: Snapping, span: Span) -> Bool {
  shape.slants.any(slant => snapping.columns[slant.low(:across)] >= span - 2)
}

simd fn worst_fault_in<n, width>(
  shape: Shape,
  snapping: Snapping,
  extent: Extent,
  span: Span,
) -> Fault? {
  (pitch, checklist) = (bitmap.pitch_for(width), shape.checklist)
  thin = inspect.lines<n, width>(shape, snapping, proof_only(extent))
  inks = thin.map(line => line.thickened(pitch, span))
  for stroke in checklist.strokes {
    if is_hidden<n>(stroke, inks) { return :hidden(stroke) }
  }

  for pair in checklist.separate {
    if inks[pair.first].overlaps(inks[pair.second].halo(pitch)) { return :touching(pair) }
  }

  ink = union_of<n>(inks, 0, inks.size)
  for parallel in checklist.parallel {
    (first, second) = (inks[parallel.pair.first].words, inks[parallel.pair.second].words)
    if not bitmap.has_blank_between(ink.words, first, second, pitch, 0, extent.height - 1) {
      return :filled_in(parallel.pair)
    }
  }

  for overhang in checklist.overhangs {
    if is_swallowed<n>(overhang, snapping, span, pitch, inks) { return :swallowed(overhang) }
  }

  for difference in checklist.differences {
    if is_evened(difference, snapping, span) { return :evened(difference) }
  }

  none
}

inline fn union_of<n>(inks: [Bitmap<n>], start: Int, end: Int) -> Bitmap<n> {
  var all = bitmap.blank<n>()
  for line in start..end { all = all.union(inks[line]) }
  all
}

inline fn is_hidden<n>(stroke: Stroke, inks: [Bitmap<n>]) -> Bool {
  others = union_of<n>(inks, 0, stroke.start).union(union_of<n>(inks, stroke.end, inks.size))
  union_of<n>(inks, stroke.start, stroke.end).without(others).is_blank()
}

// Returns the first of the two columns that a pixel takes in bold.
inline fn left_half(x: Pixel, span: Span) -> Pixel { min(x, span - 2) }

inline fn is_swallowed<n>(
  overhang: Overhang,
  snapping: Snapping,
  span: Span,
  pitch: Pitch,
  inks: [Bitmap<n>],
) -> Bool {
  (_, _, x, y) = snapping.placed(overhang.piece)
  (other, left) = (inks[overhang.pair.second], left_half(x, span))
  other.is_black(pitch, left, y) and other.is_black(pitch, left + 1, y)
}

fn is_evened(difference: Difference, snapping: Snapping, span: Span) -> Bool {
  if difference.axis == :down { return snapping.ends_set_in(difference) == 0 }
  difference.margins.all(margin => {
    left_half(snapping.columns[margin.from], span) >= left_half(snapping.columns[margin.to], span)
  })
}
