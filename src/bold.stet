// Judges a drawn component again in bold. Ink that spreads can fill a gap, or cover a stroke, an
// end or a difference in length. It can't part two lines that were joined.
part proofs/bold

import ./bitmap { Bitmap, Pitch, Pixel, has_pixel, is_between, max_size }
import ./geometry { Axis, Point }
import ./inspect { can_inspect, is_line_of }
import ./sketch { keeps_order, reaches_its_ends, stays_in_box }
import ./thick { Thick, span_at, spreads }
import ./shape {
  Difference, Extent, Fault, Overhang, Piece, Shape, Snapping, Stroke, counts_stops, is_pair,
  piece_is_placed, sketch_is_in_box,
}

// How many columns a part has in bold: its own, and one more unless it ends at the square's edge.
pub type Span = Int where 2 <= it <= max_size

pub inline fn span_of(width: Int, left: Int, size: Int) -> Span {
  claim result == span_at(width, left, size)

  if left + width == size and width > 1 { width } else { width + 1 }
}

pub fn worst_fault(shape: Shape, snapping: Snapping, extent: Extent, span: Span) -> Fault? {
  proved require can_inspect(shape, snapping, extent) and extent.width <= span
  claim if result is none {
    Thick { sketch: shape.sketch(snapping), span }.is_faultless()
  }

  // This outranks the faults that bold adds, and the pixels may not show it.
  if shape.certain_fault() is some(number) { return shape.checklist.fault(number) }
  if max(span, extent.height) <= 32 {
    worst_fault_in<16, 32>(shape, snapping, extent, span)
  } else {
    worst_fault_in<64, 64>(shape, snapping, extent, span)
  }
}

// Whether a slant lies in the last two columns, where bold makes it an upright.
pub fn loses_slant(shape: Shape, snapping: Snapping, span: Span) -> Bool {
  shape.slants.any(slant => snapping.columns[slant.low(:across)] >= span - 2)
}

simd fn worst_fault_in<n, width>(
  shape: Shape,
  snapping: Snapping,
  extent: Extent,
  span: Span,
) -> Fault? {
  spec thick = Thick { sketch: shape.sketch(snapping), span }
  proved require can_inspect(shape, snapping, extent) and extent.width <= span
  proved require bitmap.pitch_for(width).holds(n, span - 1, extent.height - 1)
  claim if result is none { thick.is_faultless() }

  (pitch, checklist) = (bitmap.pitch_for(width), shape.checklist)
  thin = inspect.lines<n, width>(shape, snapping, proof_only(extent))
  inks = thin.map(line => line.thickened(pitch, span))
  proof sketch_is_in_box(shape, snapping, extent)
  proof lines_thicken<n>(thin, inks, thick, extent, pitch)
  proof inspect.lists_its_design(shape, thick.sketch)
  for at, stroke in checklist.strokes {
    invariant every done in 0..at { thick.has_own_pixel(done) }

    if is_hidden<n>(stroke, inks, proof_only(pitch)) { return :hidden(stroke) }
    proof stroke_shows<n>(inks, thick, pitch, at)
  }

  for pair in checklist.separate {
    halo = inks[pair.second].halo(pitch)
    proof touch_is_overlap<n>(inks, halo, thick, pitch, pair.first, pair.second)
    if inks[pair.first].overlaps(halo) { return :touching(pair) }
  }

  ink = union_of<n>(inks, 0, inks.size, proof_only(pitch))
  for at, parallel in checklist.parallel {
    // Each pair that has passed so far has its blank in the thick sketch too.
    invariant every done in checklist.parallel[..at] {
      thick.have_blank_between(done.pair.first, done.pair.second)
    }

    (first, second) = (inks[parallel.pair.first].words, inks[parallel.pair.second].words)
    if not bitmap.has_blank_between(ink.words, first, second, pitch, 0, extent.height - 1) {
      return :filled_in(parallel.pair)
    }

    proof blank_is_between<n>(inks, ink, thick, pitch, parallel.pair.first, parallel.pair.second)
  }

  for at, overhang in checklist.overhangs {
    invariant every done in checklist.overhangs[..at] { is_clear(done, snapping, thick) }

    if is_swallowed<n>(overhang, snapping, span, pitch, inks) { return :swallowed(overhang) }
  }

  for difference in checklist.differences {
    if is_evened(difference, snapping, span) { return :evened(difference) }
  }

  proof ends_are_kept(shape, snapping, extent, span)
  proof lengths_are_kept(shape, snapping, extent, span)
  proof passes_checklist(shape, thick)
  none
}

inline fn union_of<n>(
  inks: [Bitmap<n>],
  start: Int,
  end: Int,
  pitch: ProofOnly<Pitch>,
) -> Bitmap<n> {
  proved require 0 <= start <= end <= inks.size
  claim is_union<n>(result, inks, start, end, pitch)

  var all = bitmap.blank<n>()
  for line in start..end {
    invariant is_union<n>(all, inks, start, line, pitch)

    all = all.union(inks[line])
  }

  all
}

inline fn is_hidden<n>(stroke: Stroke, inks: [Bitmap<n>], pitch: ProofOnly<Pitch>) -> Bool {
  proved require stroke.start <= stroke.end <= inks.size and pitch.rows_in(n) <= max_size
  claim result or stand_out<n>(inks, stroke.start, stroke.end, pitch)

  earlier = union_of<n>(inks, 0, stroke.start, pitch)
  own = union_of<n>(inks, stroke.start, stroke.end, pitch)
  later = union_of<n>(inks, stroke.end, inks.size, pitch)
  alone = own.without(earlier).without(later)
  prove every x in 0..max_size, y in 0..max_size {
    if alone.has(pitch, x, y) { stand_out<n>(inks, stroke.start, stroke.end, pitch) }
  } by {
    pixel_stands_out<n>(inks, stroke, earlier, own, later, pitch, x, y)
  }

  alone.is_blank()
}

// Returns the first of the two columns that a pixel takes in bold.
inline fn left_half(x: Pixel, span: Span) -> Pixel { min(x, span - 2) }

inline fn is_swallowed<n>(
  overhang: Overhang,
  snapping: Snapping,
  span: Span,
  pitch: Pitch,
  inks: [Bitmap<n>],
) -> Bool {
  (_, _, x, y) = snapping.placed(overhang.piece)
  (other, left) = (inks[overhang.pair.second], left_half(x, span))
  other.is_black(pitch, left, y) and other.is_black(pitch, left + 1, y)
}

fn is_evened(difference: Difference, snapping: Snapping, span: Span) -> Bool {
  claim result or is_set_in(difference, snapping, span)

  if difference.axis == :down { return snapping.ends_set_in(difference) == 0 }
  difference.margins.all(margin => {
    left_half(snapping.columns[margin.from], span) >= left_half(snapping.columns[margin.to], span)
  })
}
