// How thickened bitmaps stand for a bold sketch.
part of bold

spec fn is_thick_line(words: [u64], thick: Thick, pitch: Pitch, line: Int) -> Bool {
  opaque

  every x in 0..max_size, y in 0..max_size {
    has_pixel(words, pitch, x, y) == thick.covers(line, x, y)
  }
}

spec fn are_lines_of<n>(inks: [Bitmap<n>], thick: Thick, pitch: Pitch) -> Bool {
  inks.size == thick.sketch.design.lines.size
    and pitch.rows_in(n) <= max_size
    and 2 <= thick.span <= max_size
    and thick.sketch.is_in_box(max_size, max_size)
    and every line in 0..inks.size { is_thick_line(inks[line].words, thick, pitch, line) }
}

spec fn is_union<n>(all: Bitmap<n>, inks: [Bitmap<n>], start: Int, end: Int, pitch: Pitch) -> Bool {
  opaque

  0 <= start and end <= inks.size and every x in 0..max_size, y in 0..max_size {
    all.has(pitch, x, y) == any line in start..end { inks[line].has(pitch, x, y) }
  }
}

// Whether the lines in start..end have a pixel that no other line has.
spec fn stand_out<n>(inks: [Bitmap<n>], start: Int, end: Int, pitch: Pitch) -> Bool {
  opaque

  0 <= start and end <= inks.size and any own in start..end, x in 0..max_size, y in 0..max_size {
    inks[own].has(pitch, x, y)
      and every other in 0..inks.size { start <= other < end or not inks[other].has(pitch, x, y) }
  }
}

proof fn pixel_stands_out<n>(
  inks: [Bitmap<n>],
  stroke: Stroke,
  earlier: Bitmap<n>,
  own: Bitmap<n>,
  later: Bitmap<n>,
  pitch: Pitch,
  x: Pixel,
  y: Pixel,
) {
  require is_union<n>(earlier, inks, 0, stroke.start, pitch),
    is_union<n>(own, inks, stroke.start, stroke.end, pitch),
    is_union<n>(later, inks, stroke.end, inks.size, pitch)
  claim if own.has(pitch, x, y) and not earlier.has(pitch, x, y) and not later.has(pitch, x, y) {
    stand_out<n>(inks, stroke.start, stroke.end, pitch)
  }
}

proof fn line_thickens<n>(
  thin: Bitmap<n>,
  ink: Bitmap<n>,
  thick: Thick,
  extent: Extent,
  pitch: Pitch,
  line: Int,
) {
  require thick.sketch.is_in_box(extent.width, extent.height),
    extent.width <= thick.span <= max_size
  require is_line_of(thin.words, thick.sketch, pitch, line), ink.is_bold_of(thin, pitch, thick.span)
  claim is_thick_line(ink.words, thick, pitch, line)

  prove every y in 0..max_size { not thick.sketch.covers(line, -1, y) }
}

proof fn lines_thicken<n>(
  thin: [Bitmap<n>],
  inks: [Bitmap<n>],
  thick: Thick,
  extent: Extent,
  pitch: Pitch,
) {
  require thick.sketch.is_in_box(extent.width, extent.height),
    extent.width <= thick.span,
    2 <= thick.span <= max_size
  require inks.size == thin.size,
    thin.size == thick.sketch.design.lines.size,
    pitch.rows_in(n) <= max_size
  require every line in 0..thin.size {
    is_line_of(thin[line].words, thick.sketch, pitch, line)
      and inks[line].is_bold_of(thin[line], pitch, thick.span)
  }

  claim are_lines_of<n>(inks, thick, pitch)

  prove every line in 0..inks.size { is_thick_line(inks[line].words, thick, pitch, line) } by {
    line_thickens<n>(thin[line], inks[line], thick, extent, pitch, line)
  }
}

proof fn stroke_shows<n>(inks: [Bitmap<n>], thick: Thick, pitch: Pitch, stroke: Int) {
  spec starts = thick.sketch.design.stroke_starts

  require are_lines_of<n>(inks, thick, pitch), 0 <= stroke < starts.size - 1
  require stand_out<n>(inks, starts[stroke], starts[stroke + 1], pitch)

  claim thick.has_own_pixel(stroke)
}

proof fn touch_is_overlap<n>(
  inks: [Bitmap<n>],
  halo: Bitmap<n>,
  thick: Thick,
  pitch: Pitch,
  first: Int,
  second: Int,
) {
  require are_lines_of<n>(inks, thick, pitch), 0 <= first < inks.size, 0 <= second < inks.size
  require halo.is_halo_of(inks[second], pitch)
  claim if thick.touch(first, second) {
    any x in 0..max_size, y in 0..max_size {
      inks[first].has(pitch, x, y) and halo.has(pitch, x, y)
    }
  }

  prove is_thick_line(inks[first].words, thick, pitch, first)
    and is_thick_line(inks[second].words, thick, pitch, second)
  prove every x in -1..max_size + 1, y in -1..max_size + 1 {
    inks[second].has(pitch, x, y) == thick.covers(second, x, y)
  }
}

proof fn blank_is_between<n>(
  inks: [Bitmap<n>],
  ink: Bitmap<n>,
  thick: Thick,
  pitch: Pitch,
  first: Int,
  second: Int,
) {
  require are_lines_of<n>(inks, thick, pitch), 0 <= first < inks.size, 0 <= second < inks.size
  require is_union<n>(ink, inks, 0, inks.size, pitch)
  require bitmap.is_blank_between(ink.words, inks[first].words, inks[second].words, pitch)
  claim thick.have_blank_between(first, second)

  prove every x in 0..max_size, y in 0..max_size { ink.has(pitch, x, y) or not thick.has_ink(x, y) }
}

spec fn is_clear(overhang: Overhang, snapping: Snapping, thick: Thick) -> Bool {
  snapping.columns[overhang.piece.x1] >= thick.span
    or thick.sticks_out(
      snapping.columns[overhang.piece.x1],
      snapping.rows[overhang.piece.y1],
      overhang.pair.second,
    )
}

spec fn keeps_all_ends(thick: Thick) -> Bool {
  every pair in thick.sketch.design.joined {
    thick.keeps_ends(pair.first, pair.second) and thick.keeps_ends(pair.second, pair.first)
  }
}

proof fn end_is_kept(
  shape: Shape,
  snapping: Snapping,
  extent: Extent,
  span: Int,
  overhang: Overhang,
  end: Point,
) {
  spec thick = Thick { sketch: shape.sketch(snapping), span }

  require shape.is_snapped_in(snapping, extent),
    extent.width <= span,
    shape.outline().ends_at(overhang.piece, end),
    is_clear(overhang, snapping, thick)

  claim thick.sticks_out(thick.sketch.column(end.x), thick.sketch.row(end.y), overhang.pair.second)

  Piece { x1, y1, .. } = overhang.piece
  piece_is_placed(shape, snapping, extent, Piece { x0: x1, y0: y1, x1, y1 }, end, end)
}

proof fn ends_are_kept(shape: Shape, snapping: Snapping, extent: Extent, span: Int) {
  spec thick = Thick { sketch: shape.sketch(snapping), span }

  require can_inspect(shape, snapping, extent), extent.width <= span
  require every overhang in shape.checklist.overhangs { is_clear(overhang, snapping, thick) }

  claim keeps_all_ends(thick)

  prove every pair in shape.design.joined {
    thick.keeps_ends(pair.first, pair.second) and thick.keeps_ends(pair.second, pair.first)
  } by {
    line_keeps_ends(shape, snapping, extent, span, pair.first, pair.second)
    line_keeps_ends(shape, snapping, extent, span, pair.second, pair.first)
  }
}

proof fn line_keeps_ends(
  shape: Shape,
  snapping: Snapping,
  extent: Extent,
  span: Int,
  line: Int,
  other: Int,
) {
  spec thick = Thick { sketch: shape.sketch(snapping), span }
  spec lines = shape.design.lines

  require shape.is_snapped_in(snapping, extent),
    extent.width <= span,
    0 <= line < lines.size,
    0 <= other < lines.size
  require every overhang in shape.checklist.overhangs { is_clear(overhang, snapping, thick) }
  require shape.outline()
    .has_ends(shape.checklist.overhangs, line, other, lines[line].segment, lines[other].segment)

  claim thick.keeps_ends(line, other)

  prove every overhang in shape.checklist.overhangs, end: Point {
    if shape.outline().ends_at(overhang.piece, end) {
      thick.sticks_out(thick.sketch.column(end.x), thick.sketch.row(end.y), overhang.pair.second)
    }
  } by {
    if shape.outline().ends_at(overhang.piece, end) {
      end_is_kept(shape, snapping, extent, span, overhang, end)
    }
  }
}

// The first column, or the only row, that a place of the sketch takes in bold.
spec fn first_taken(place: Int, axis: Axis, span: Int) -> Int {
  if axis == :across { min(place, span - 2) } else { place }
}

spec fn is_set_in(difference: Difference, snapping: Snapping, span: Int) -> Bool {
  axis = difference.axis
  places = if axis == :across { snapping.columns } else { snapping.rows }
  [low, high] = difference.margins
  first_taken(places[low.from], axis, span) < first_taken(places[low.to], axis, span)
    or first_taken(places[high.from], axis, span) < first_taken(places[high.to], axis, span)
}

// A bold line reaches just the columns or rows that its ends take, and those between them.
proof fn reaches_bold_ends(thick: Thick, extent: Extent, line: Int, axis: Axis, at: Int) {
  spec sketch = thick.sketch
  spec span = thick.span

  require sketch.is_in_box(extent.width, extent.height), extent.width <= span, 2 <= span <= max_size
  require 0 <= line < sketch.design.lines.size

  spec ends = sketch.design.lines[line].segment
  spec low = first_taken(sketch.place(axis, ends.low(axis)), axis, span)
  spec high = first_taken(sketch.place(axis, ends.high(axis)), axis, span) + Int(axis == :across)
  claim thick.reaches(line, axis, at) == (low <= at <= high)

  reaches_its_ends(sketch, extent.width, extent.height, line, axis, at)
  if axis == :across {
    reaches_its_ends(sketch, extent.width, extent.height, line, axis, at - 1)
    reaches_its_ends(sketch, extent.width, extent.height, line, axis, at + 1)
  }
}

proof fn margin_shows(thick: Thick, extent: Extent, long: Int, short: Int, axis: Axis) {
  spec sketch = thick.sketch
  spec span = thick.span

  require sketch.is_in_box(extent.width, extent.height), extent.width <= span, 2 <= span <= max_size
  require 0 <= long < sketch.design.lines.size, 0 <= short < sketch.design.lines.size

  spec (a, b) = (sketch.design.lines[long].segment, sketch.design.lines[short].segment)
  spec low = first_taken(sketch.place(axis, a.low(axis)), axis, span)
  spec high = first_taken(sketch.place(axis, a.high(axis)), axis, span)
  spec is_set_in_low = low < first_taken(sketch.place(axis, b.low(axis)), axis, span)

  require a.low(axis) <= b.low(axis), b.high(axis) <= a.high(axis)
  require is_set_in_low or first_taken(sketch.place(axis, b.high(axis)), axis, span) < high

  claim thick.is_longer(long, short, axis)

  prove every at in 0..max_size {
    thick.reaches(long, axis, at) or not thick.reaches(short, axis, at)
  } by {
    reaches_bold_ends(thick, extent, long, axis, at)
    reaches_bold_ends(thick, extent, short, axis, at)
  }

  end = if is_set_in_low { low } else { high + Int(axis == :across) }
  reaches_bold_ends(thick, extent, long, axis, end)
  reaches_bold_ends(thick, extent, short, axis, end)
}

proof fn difference_shows(
  shape: Shape,
  snapping: Snapping,
  extent: Extent,
  span: Span,
  difference: Difference,
  long: Int,
  short: Int,
  axis: Axis,
) {
  spec thick = Thick { sketch: shape.sketch(snapping), span }

  require shape.is_snapped_in(snapping, extent),
    extent.width <= span,
    shape.design.is_long_and_short(long, short, axis)
  require shape.outline().is_difference(difference, shape.design, long, short, axis)
  require is_set_in(difference, snapping, span)

  claim thick.is_longer(long, short, axis)

  coordinates = shape.rulers[Int(axis)].coordinates
  counts_stops(coordinates, difference.margins[0].from)
  counts_stops(coordinates, difference.margins[0].to)
  counts_stops(coordinates, difference.margins[1].from)
  counts_stops(coordinates, difference.margins[1].to)
  sketch_is_in_box(shape, snapping, extent)
  margin_shows(thick, extent, long, short, axis)
}

proof fn lengths_are_kept(shape: Shape, snapping: Snapping, extent: Extent, span: Span) {
  spec thick = Thick { sketch: shape.sketch(snapping), span }

  require can_inspect(shape, snapping, extent), extent.width <= span
  require every difference in shape.checklist.differences { is_set_in(difference, snapping, span) }

  claim thick.keeps_lengths()

  design = shape.design
  prove every difference in shape.checklist.differences, long in 0..design.lines.size, short in 0..design.lines.size, axis in Axis.all {
    if design.is_long_and_short(long, short, axis)
        and shape.outline().is_difference(difference, design, long, short, axis) {
      thick.is_longer(long, short, axis)
    }
  } by {
    if design.is_long_and_short(long, short, axis)
        and shape.outline().is_difference(difference, design, long, short, axis) {
      difference_shows(shape, snapping, extent, span, difference, long, short, axis)
    }
  }
}

// With nothing found on the checklist, there's nothing to find.
proof fn passes_checklist(shape: Shape, thick: Thick) {
  spec checklist = shape.checklist

  require shape.is_faithful(), thick.sketch.design == shape.design
  require every stroke in 0..checklist.strokes.size { thick.has_own_pixel(stroke) }
  require every pair in checklist.separate { not thick.touch(pair.first, pair.second) }
  require every parallel in checklist.parallel {
    thick.have_blank_between(parallel.pair.first, parallel.pair.second)
  }

  require keeps_all_ends(thick), thick.keeps_lengths()

  claim thick.is_faultless()

  design = thick.sketch.design
  prove checklist.strokes.size == design.stroke_starts.size - 1
  prove every at, pair in design.parallel { thick.have_blank_between(pair.first, pair.second) } by {
    prove is_pair(checklist.parallel[at].pair, pair)
  }
}
