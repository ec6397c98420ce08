// How the bitmaps that an inspection works on stand for a sketch.
part of inspect

spec fn can_draw(
  shape: Shape,
  snapping: Snapping,
  extent: Extent,
  pitch: Pitch,
  words: Int,
) -> Bool {
  can_inspect(shape, snapping, extent) and pitch.holds(words, extent.width - 1, extent.height - 1)
}

// An inspection has drawn its sketch, and only finds nothing if that's faultless. Nothing is
// claimed of a survey.
spec fn Job.is_done(self, found: Findings, rows: [u8]) -> Bool {
  sketch = @shape.sketch(@snapping)
  @doubts is not none
    or are_rows_of(rows, 0, sketch, @extent) and (found.count > 0 or sketch.is_faultless())
}

pub spec fn is_line_of(words: [u64], sketch: Sketch, pitch: Pitch, line: Int) -> Bool {
  opaque

  every x in 0..max_size, y in 0..max_size {
    has_pixel(words, pitch, x, y) == sketch.covers(line, x, y)
  }
}

spec fn are_lines_of<n>(inks: [Bitmap<n>], sketch: Sketch, pitch: Pitch) -> Bool {
  opaque

  claim if result {
    sketch.design.lines.size <= inks.size and pitch.rows_in(n) <= max_size
  }

  sketch.design.lines.size <= inks.size
    and pitch.rows_in(n) <= max_size
    and sketch.is_in_box(max_size, max_size)
    and every line in 0..sketch.design.lines.size {
      is_line_of(inks[line].words, sketch, pitch, line)
    }
}

spec fn is_ink_of(words: [u64], sketch: Sketch, pitch: Pitch) -> Bool {
  opaque

  every x in 0..max_size, y in 0..max_size { has_pixel(words, pitch, x, y) == sketch.has_ink(x, y) }
}

// Whether one of the lines before `end` has the pixel.
spec fn is_inked(sketch: Sketch, end: Int, x: Int, y: Int) -> Bool {
  opaque

  any line in 0..end { sketch.covers(line, x, y) }
}

// Whether a stroke that comes before this line's has the pixel.
spec fn is_inked_earlier(sketch: Sketch, line: Int, x: Int, y: Int) -> Bool {
  is_inked(sketch, stroke_start(sketch, line), x, y)
}

spec fn stroke_start(sketch: Sketch, line: Int) -> Int {
  own = sketch.design.lines.get(line) else return 0
  sketch.design.stroke_starts.get(own.stroke) else 0
}

// Whether the words have each pixel that two strokes share.
spec fn has_overlaps(words: [u64], sketch: Sketch, pitch: Pitch) -> Bool {
  opaque

  every line in 0..sketch.design.lines.size, x in 0..max_size, y in 0..max_size {
    if sketch.covers(line, x, y) and is_inked_earlier(sketch, line, x, y) {
      has_pixel(words, pitch, x, y)
    }
  }
}

// How far drawing has got: through this many of a line's bends. It starts at line -1.
spec data Pen { line: Int, points: Int }

spec data Canvas {
  line: List<u64>,
  ink: List<u64>,
  earlier_strokes: List<u64>,
  overdrawn: List<u64>,
}

spec fn canvas_of<n>(
  line: Bitmap<n>,
  ink: Bitmap<n>,
  earlier_strokes: Bitmap<n>,
  overdrawn: Bitmap<n>,
) -> Canvas {
  Canvas {
    line: line.words,
    ink: ink.words,
    earlier_strokes: earlier_strokes.words,
    overdrawn: overdrawn.words,
  }
}

spec fn bends_of(sketch: Sketch, line: Int) -> [geometry.Point] {
  opaque

  own = sketch.design.lines.get(line) else return []
  bends(own)
}

spec fn Pen.after(self, step: Step) -> Pen {
  if step.begins == :nothing {
    Pen { line: @line, points: @points + 1 }
  } else {
    Pen { line: @line + 1, points: 2 }
  }
}

spec fn Pen.is_at(self, shape: Shape, step: Int) -> Bool {
  if step == 0 { return @line == -1 and @points == 0 }
  0 <= @line < shape.lines.size
    and shape.lines[@line].start < step <= shape.lines[@line].end
    and @points == step - shape.lines[@line].start + 1
}

// What a step has to be, to come next.
spec fn Pen.can_take(self, step: Step, sketch: Sketch) -> Bool {
  next = @after(step)
  step.line == next.line
    and 0 <= next.line < sketch.design.lines.size
    and 2 <= next.points <= bends_of(sketch, next.line).size
    and step.begins != :room
    and (step.begins == :nothing or @points == bends_of(sketch, @line).size)
    and stroke_start(sketch, next.line)
      == if step.begins == :stroke { next.line } else { stroke_start(sketch, @line) }
}

spec fn Pen.is_on_last_piece(self, sketch: Sketch, x: Int, y: Int) -> Bool {
  opaque

  points = bends_of(sketch, @line)
  2 <= @points <= points.size and sketch.is_on_piece(points[@points - 2], points[@points - 1], x, y)
}

spec fn Pen.has_passed(self, sketch: Sketch, x: Int, y: Int) -> Bool {
  sketch.is_on_path(bends_of(sketch, @line), @points, x, y)
}

spec fn Pen.has_drawn_pixel(
  self,
  canvas: Canvas,
  sketch: Sketch,
  pitch: Pitch,
  x: Int,
  y: Int,
) -> Bool {
  opaque

  is_passed = @has_passed(sketch, x, y)
  is_overdrawn = has_pixel(canvas.overdrawn, pitch, x, y)
  has_pixel(canvas.line, pitch, x, y) == is_passed
    and has_pixel(canvas.ink, pitch, x, y) == (is_inked(sketch, @line, x, y) or is_passed)
    and has_pixel(canvas.earlier_strokes, pitch, x, y) == is_inked_earlier(sketch, @line, x, y)
    and (is_overdrawn or not (is_passed and is_inked_earlier(sketch, @line, x, y)))
    and (is_overdrawn or every line in 0..@line {
      not (sketch.covers(line, x, y) and is_inked_earlier(sketch, line, x, y))
    })
}

spec fn Pen.has_drawn<n>(
  self,
  inks: [Bitmap<n>],
  canvas: Canvas,
  sketch: Sketch,
  pitch: Pitch,
) -> Bool {
  opaque

  -1 <= @line < inks.size
    and (@line == -1 or inks[@line].words == canvas.line)
    and (every line in 0..@line { is_line_of(inks[line].words, sketch, pitch, line) })
    and every x in 0..max_size, y in 0..max_size { @has_drawn_pixel(canvas, sketch, pitch, x, y) }
}

// What one step does to a pixel.
spec fn Canvas.follows_at(
  self,
  before: Canvas,
  begins: Beginning,
  is_on_piece: Bool,
  pitch: Pitch,
  x: Int,
  y: Int,
) -> Bool {
  line = is_on_piece or begins == :nothing and has_pixel(before.line, pitch, x, y)
  ink = has_pixel(before.ink, pitch, x, y)
  earlier = if begins == :stroke { ink } else { has_pixel(before.earlier_strokes, pitch, x, y) }
  has_pixel(@line, pitch, x, y) == line
    and has_pixel(@ink, pitch, x, y) == (ink or line)
    and has_pixel(@earlier_strokes, pitch, x, y) == earlier
    and has_pixel(@overdrawn, pitch, x, y)
      == (has_pixel(before.overdrawn, pitch, x, y) or line and earlier)
}

spec fn Canvas.follows(
  self,
  before: Canvas,
  begins: Beginning,
  pen: Pen,
  sketch: Sketch,
  pitch: Pitch,
) -> Bool {
  every x in 0..max_size, y in 0..max_size {
    @follows_at(before, begins, pen.is_on_last_piece(sketch, x, y), pitch, x, y)
  }
}

proof fn pen_starts<n>(inks: [Bitmap<n>], blank: Bitmap<n>, sketch: Sketch, pitch: Pitch) {
  require every x in 0..max_size, y in 0..max_size { not blank.has(pitch, x, y) }
  claim Pen { line: -1, points: 0 }.has_drawn<n>(
    inks,
    canvas_of<n>(blank, blank, blank, blank),
    sketch,
    pitch,
  )
}

proof fn pen_moves(pen: Pen, shape: Shape, snapping: Snapping, extent: Extent, at: Int) {
  require can_inspect(shape, snapping, extent),
    0 <= at < shape.checklist.steps.size,
    pen.is_at(shape, at)

  spec step = shape.checklist.steps[at]
  spec sketch = shape.sketch(snapping)
  spec (x0, y0) = (snapping.columns[step.piece.x0], snapping.rows[step.piece.y0])
  spec (x1, y1) = (snapping.columns[step.piece.x1], snapping.rows[step.piece.y1])
  claim pen.can_take(step, sketch) and pen.after(step).is_at(shape, at + 1)
  claim max(x0, x1) < extent.width and max(y0, y1) < extent.height
  claim every x in 0..max_size, y in 0..max_size {
    pen.after(step).is_on_last_piece(sketch, x, y) == bitmap.is_on_line(x0, y0, x1, y1, x, y)
  }

  line = if at > 0 and at < shape.lines[pen.line].end { pen.line } else { pen.line + 1 }
  prove shape.outline().has_line_of(shape.design, line)
  points = bends(shape.design.lines[line])
  done = at - shape.lines[line].start
  piece_is_placed(shape, snapping, extent, step.piece, points[done], points[done + 1])
}

proof fn pen_draws_pixel(
  pen: Pen,
  step: Step,
  before: Canvas,
  after: Canvas,
  sketch: Sketch,
  pitch: Pitch,
  x: Int,
  y: Int,
) {
  require pen.can_take(step, sketch), pen.has_drawn_pixel(before, sketch, pitch, x, y)
  require after.follows_at(
    before,
    step.begins,
    pen.after(step).is_on_last_piece(sketch, x, y),
    pitch,
    x,
    y,
  )
  claim pen.after(step).has_drawn_pixel(after, sketch, pitch, x, y)
}

proof fn line_is_done(pen: Pen, canvas: Canvas, sketch: Sketch, pitch: Pitch) {
  require pen.line >= -1, pen.points == bends_of(sketch, pen.line).size
  require every x in 0..max_size, y in 0..max_size {
    pen.has_drawn_pixel(canvas, sketch, pitch, x, y)
  }

  claim is_line_of(canvas.line, sketch, pitch, pen.line)

  prove every x in 0..max_size, y in 0..max_size {
    has_pixel(canvas.line, pitch, x, y) == sketch.covers(pen.line, x, y)
  }
}

proof fn pen_draws<n>(
  pen: Pen,
  step: Step,
  old_inks: [Bitmap<n>],
  inks: [Bitmap<n>],
  before: Canvas,
  after: Canvas,
  sketch: Sketch,
  pitch: Pitch,
) {
  require pen.can_take(step, sketch), pen.has_drawn<n>(old_inks, before, sketch, pitch)
  require after.follows(before, step.begins, pen.after(step), sketch, pitch)
  require step.line < inks.size, inks.size == old_inks.size, inks[step.line].words == after.line
  require every line in 0..step.line { inks[line] == old_inks[line] }
  claim pen.after(step).has_drawn<n>(inks, after, sketch, pitch)

  prove every x in 0..max_size, y in 0..max_size {
    pen.after(step).has_drawn_pixel(after, sketch, pitch, x, y)
  } by {
    pen_draws_pixel(pen, step, before, after, sketch, pitch, x, y)
  }
}

proof fn pen_ends<n>(
  pen: Pen,
  shape: Shape,
  snapping: Snapping,
  extent: Extent,
  inks: [Bitmap<n>],
  canvas: Canvas,
  pitch: Pitch,
) {
  spec sketch = shape.sketch(snapping)

  require can_draw(shape, snapping, extent, pitch, n),
    pen.is_at(shape, shape.checklist.steps.size),
    pen.has_drawn<n>(inks, canvas, sketch, pitch)

  claim are_lines_of<n>(inks, sketch, pitch)
    and is_ink_of(canvas.ink, sketch, pitch)
    and has_overlaps(canvas.overdrawn, sketch, pitch)

  pen_is_at_end(pen, shape, sketch)
  sketch_is_in_box(shape, snapping, extent)
  line_is_done(pen, canvas, sketch, pitch)
  prove every x in 0..max_size, y in 0..max_size {
    has_pixel(canvas.ink, pitch, x, y) == sketch.has_ink(x, y)
  } by {
    prove pen.has_drawn_pixel(canvas, sketch, pitch, x, y)
  }
}

proof fn pen_is_at_end(pen: Pen, shape: Shape, sketch: Sketch) {
  require shape.is_faithful(),
    sketch.design == shape.design,
    pen.is_at(shape, shape.checklist.steps.size)
  claim pen.line == sketch.design.lines.size - 1 and pen.points == bends_of(sketch, pen.line).size
}

proof fn rows_are_stored(rows: [u8], ink: [u64], sketch: Sketch, extent: Extent, words: Int) {
  spec pitch = bitmap.pitch_for(extent.width)

  require is_ink_of(ink, sketch, pitch), extent.height <= pitch.rows_in(words) <= max_size
  require every x in 0..pitch.bits, y in 0..pitch.rows_in(words) {
    has_stored_pixel(rows, 0, pitch, x, y) == has_pixel(ink, pitch, x, y)
  }

  claim are_rows_of(rows, 0, sketch, extent)
}

pub spec fn are_ordered(pairs: [Pair], sketch: Sketch) -> Bool {
  every pair in pairs { pair.first < pair.second < sketch.design.lines.size }
}

pub proof fn lists_its_design(shape: Shape, sketch: Sketch) {
  require shape.is_faithful(), sketch.design == shape.design
  claim are_strokes(shape.checklist.strokes, sketch.design.stroke_starts)
  claim are_ordered(shape.checklist.joined, sketch)
    and are_ordered(shape.checklist.separate, sketch)
  claim every parallel in shape.checklist.parallel {
    shape.outline().has_gap_of(parallel, shape.design)
  }
}

proof fn stroke_shows<n>(
  inks: [Bitmap<n>],
  overdrawn: Bitmap<n>,
  sketch: Sketch,
  pitch: Pitch,
  stroke: Int,
) {
  spec starts = sketch.design.stroke_starts

  require are_lines_of<n>(inks, sketch, pitch),
    has_overlaps(overdrawn.words, sketch, pitch),
    0 <= stroke < starts.size - 1
  require any line in starts[stroke]..starts[stroke + 1] {
    line < inks.size and sticks_out(inks[line].words, overdrawn.words, pitch)
  }

  claim sketch.has_own_pixel(stroke)
}

spec fn sticks_out(words: [u64], other: [u64], pitch: Pitch) -> Bool {
  any x in 0..max_size, y in 0..max_size {
    has_pixel(words, pitch, x, y) and not has_pixel(other, pitch, x, y)
  }
}

proof fn overlap_is_shared<n>(
  inks: [Bitmap<n>],
  sketch: Sketch,
  pitch: Pitch,
  first: Int,
  second: Int,
) {
  require are_lines_of<n>(inks, sketch, pitch),
    0 <= first < sketch.design.lines.size,
    0 <= second < sketch.design.lines.size
  claim sketch.share_pixel(first, second) == any x in 0..max_size, y in 0..max_size {
    inks[first].has(pitch, x, y) and inks[second].has(pitch, x, y)
  }
}

proof fn overlap_is_touch<n>(
  inks: [Bitmap<n>],
  halo: Bitmap<n>,
  sketch: Sketch,
  pitch: Pitch,
  first: Int,
  second: Int,
) {
  require are_lines_of<n>(inks, sketch, pitch),
    0 <= first < sketch.design.lines.size,
    0 <= second < sketch.design.lines.size
  require halo.is_halo_of(inks[second], pitch)
  claim sketch.touch(first, second) == any x in 0..max_size, y in 0..max_size {
    inks[first].has(pitch, x, y) and halo.has(pitch, x, y)
  }

  prove is_line_of(inks[first].words, sketch, pitch, first)
    and is_line_of(inks[second].words, sketch, pitch, second)
  prove every x in -1..max_size + 1, y in -1..max_size + 1 {
    inks[second].has(pitch, x, y) == sketch.covers(second, x, y)
  }

  prove every x in 0..max_size, y in 0..max_size {
    if sketch.covers(first, x, y) {
      inks[first].has(pitch, x, y)
        and halo.has(pitch, x, y) == any near_x in x - 1..x + 2, near_y in y - 1..y + 2 {
          sketch.covers(second, near_x, near_y)
        }
    }
  } by {
    prove inks[first].has(pitch, x, y)
  }
}

// A pair that touches has that fault instead.
spec fn keeps_blank(sketch: Sketch, pair: Pair) -> Bool {
  sketch.have_blank_between(pair.first, pair.second) or sketch.touch(pair.first, pair.second)
}

proof fn blank_is_between<n>(
  inks: [Bitmap<n>],
  ink: Bitmap<n>,
  sketch: Sketch,
  pitch: Pitch,
  first: Int,
  second: Int,
) {
  require are_lines_of<n>(inks, sketch, pitch),
    0 <= first < sketch.design.lines.size,
    0 <= second < sketch.design.lines.size
  require is_ink_of(ink.words, sketch, pitch)
  claim if bitmap.is_blank_between(ink.words, inks[first].words, inks[second].words, pitch) {
    sketch.have_blank_between(first, second)
  }

  prove is_line_of(inks[first].words, sketch, pitch, first)
    and is_line_of(inks[second].words, sketch, pitch, second)
}

proof fn gap_has_blank<n>(
  parallel: Parallel,
  axis: Axis,
  shape: Shape,
  snapping: Snapping,
  extent: Extent,
  pitch: Pitch,
  ink: Bitmap<n>,
  x: Int,
  y: Int,
) {
  spec sketch = shape.sketch(snapping)
  spec (x0, y0) = (snapping.columns[parallel.between.x0], snapping.rows[parallel.between.y0])
  spec (x1, y1) = (snapping.columns[parallel.between.x1], snapping.rows[parallel.between.y1])

  require can_draw(shape, snapping, extent, pitch, n),
    shape.outline().has_gap_of(parallel, shape.design),
    parallel.facing == axis
  require is_ink_of(ink.words, sketch, pitch)

  claim x1 < extent.width and y1 < extent.height
  claim if x0 <= x <= x1 and y0 <= y <= y1 and not ink.has(pitch, x, y) {
    sketch.have_blank_between(parallel.pair.first, parallel.pair.second)
  }

  Pair { first, second } = parallel.pair
  gap = gap_between(shape.design.lines[first].segment, shape.design.lines[second].segment)
  piece_is_placed(shape, snapping, extent, parallel.between, gap.start, gap.end)
  sketch_is_in_box(shape, snapping, extent)
  if x0 <= x <= x1 and y0 <= y <= y1 and not ink.has(pitch, x, y) {
    blank_in_gap(sketch, extent.width, extent.height, first, second, gap, axis, x, y)
  }
}

spec fn is_clear(overhang: Overhang, snapping: Snapping, sketch: Sketch) -> Bool {
  not sketch.covers(
    overhang.pair.second,
    snapping.columns[overhang.piece.x1],
    snapping.rows[overhang.piece.y1],
  )
}

proof fn end_is_kept(
  shape: Shape,
  snapping: Snapping,
  extent: Extent,
  overhang: Overhang,
  end: geometry.Point,
) {
  spec sketch = shape.sketch(snapping)

  require shape.is_snapped_in(snapping, extent),
    shape.outline().ends_at(overhang.piece, end),
    is_clear(overhang, snapping, sketch)

  claim not sketch.covers(overhang.pair.second, sketch.column(end.x), sketch.row(end.y))

  Piece { x1, y1, .. } = overhang.piece
  piece_is_placed(shape, snapping, extent, Piece { x0: x1, y0: y1, x1, y1 }, end, end)
}

proof fn ends_are_kept(shape: Shape, snapping: Snapping, extent: Extent) {
  spec sketch = shape.sketch(snapping)

  require can_inspect(shape, snapping, extent)
  require every overhang in shape.checklist.overhangs { is_clear(overhang, snapping, sketch) }

  claim keeps_all_ends(sketch)

  prove every overhang in shape.checklist.overhangs, end: geometry.Point {
    if shape.outline().ends_at(overhang.piece, end) {
      not sketch.covers(overhang.pair.second, sketch.column(end.x), sketch.row(end.y))
    }
  } by {
    if shape.outline().ends_at(overhang.piece, end) {
      end_is_kept(shape, snapping, extent, overhang, end)
    }
  }
}

spec fn keeps_all_ends(sketch: Sketch) -> Bool {
  every pair in sketch.design.joined {
    sketch.keeps_ends(pair.first, pair.second) and sketch.keeps_ends(pair.second, pair.first)
  }
}

proof fn lengths_are_kept(shape: Shape, snapping: Snapping, extent: Extent) {
  spec sketch = shape.sketch(snapping)

  require can_inspect(shape, snapping, extent)
  require every difference in shape.checklist.differences { snapping.ends_set_in(difference) > 0 }

  claim sketch.keeps_lengths()

  design = shape.design
  prove every difference in shape.checklist.differences, long in 0..design.lines.size, short in 0..design.lines.size, axis in Axis.all {
    if design.is_long_and_short(long, short, axis)
        and shape.outline().is_difference(difference, design, long, short, axis) {
      sketch.is_longer(long, short, axis)
    }
  } by {
    if design.is_long_and_short(long, short, axis)
        and shape.outline().is_difference(difference, design, long, short, axis) {
      difference_shows(shape, snapping, extent, difference, long, short, axis)
    }
  }
}

// With nothing found on the checklist, there's nothing to find.
proof fn passes_checklist(shape: Shape, sketch: Sketch) {
  spec checklist = shape.checklist

  require shape.is_faithful(), sketch.design == shape.design
  require every stroke in 0..checklist.strokes.size { sketch.has_own_pixel(stroke) }
  require every pair in checklist.joined { sketch.share_pixel(pair.first, pair.second) }
  require every pair in checklist.separate { not sketch.touch(pair.first, pair.second) }
  require every parallel in checklist.parallel { keeps_blank(sketch, parallel.pair) }
  require keeps_all_ends(sketch), sketch.keeps_lengths()

  claim sketch.is_faultless()

  design = sketch.design
  prove checklist.strokes.size == design.stroke_starts.size - 1

  prove every at, pair in design.parallel {
    sketch.have_blank_between(pair.first, pair.second)
  } by {
    prove is_pair(checklist.parallel[at].pair, pair)
  }
}
