// Lemmas about where a line's pixels are.
part of sketch

pub proof fn keeps_order(sketch: Sketch, width: Int, height: Int, a: Int, b: Int) {
  require sketch.is_in_box(width, height), 0 <= a <= b <= grid
  claim 0 <= sketch.column(a) <= sketch.column(b) < width
    and 0 <= sketch.row(a) <= sketch.row(b) < height
}

spec fn Sketch.surrounds(self, ends: Segment, x: Int, y: Int) -> Bool {
  @column(ends.low(:across)) <= x <= @column(ends.high(:across))
    and @row(ends.low(:down)) <= y <= @row(ends.high(:down))
}

pub proof fn stays_in_box(sketch: Sketch, width: Int, height: Int, x: Int, y: Int) {
  require sketch.is_in_box(width, height)
  claim if sketch.has_ink(x, y) { 0 <= x < width and 0 <= y < height }
  claim every line in 0..sketch.design.lines.size {
    if sketch.covers(line, x, y) { 0 <= x < width and 0 <= y < height }
  }
}

proof fn path_spans_row(
  sketch: Sketch,
  width: Int,
  height: Int,
  points: [Point],
  count: Int,
  y: Int,
) {
  require sketch.is_in_box(width, height), 2 <= count <= points.size
  require is_between(y, sketch.row(points[0].y), sketch.row(points[count - 1].y))
  claim any x in 0..max_size { sketch.is_on_path(points, points.size, x, y) }

  (from, to) = (points[count - 2], points[count - 1])
  if is_between(y, sketch.row(from.y), sketch.row(to.y)) {
    keeps_order(sketch, width, height, min(from.x, to.x), max(from.x, to.x))
    x = bitmap.column_in_row(
      sketch.column(from.x),
      sketch.row(from.y),
      sketch.column(to.x),
      sketch.row(to.y),
      y,
    )
    prove sketch.is_on_piece(from, to, x, y)
    prove sketch.is_on_path(points, points.size, x, y)
  } else {
    path_spans_row(sketch, width, height, points, count - 1, y)
  }
}

proof fn path_spans_column(
  sketch: Sketch,
  width: Int,
  height: Int,
  points: [Point],
  count: Int,
  x: Int,
) {
  require sketch.is_in_box(width, height), 2 <= count <= points.size
  require is_between(x, sketch.column(points[0].x), sketch.column(points[count - 1].x))
  claim any y in 0..max_size { sketch.is_on_path(points, points.size, x, y) }

  (from, to) = (points[count - 2], points[count - 1])
  if is_between(x, sketch.column(from.x), sketch.column(to.x)) {
    keeps_order(sketch, width, height, min(from.y, to.y), max(from.y, to.y))
    y = bitmap.column_in_row(
      sketch.row(from.y),
      sketch.column(from.x),
      sketch.row(to.y),
      sketch.column(to.x),
      x,
    )
    bitmap.line_turns(
      sketch.column(from.x),
      sketch.row(from.y),
      sketch.column(to.x),
      sketch.row(to.y),
      x,
      y,
    )
  } else {
    path_spans_column(sketch, width, height, points, count - 1, x)
  }
}

// Whether `gap` is the rectangle from one segment to the other along this axis, where both reach.
pub spec fn is_gap_between(gap: Segment, a: Segment, b: Segment, axis: Axis) -> Bool {
  other = axis.other()
  gap.start.on(axis) == min(a.high(axis), b.high(axis))
    and gap.end.on(axis) == max(a.low(axis), b.low(axis))
    and gap.start.on(axis) < gap.end.on(axis)
    and gap.start.on(other) == max(a.low(other), b.low(other))
    and gap.end.on(other) == min(a.high(other), b.high(other))
    and gap.start.on(other) <= gap.end.on(other)
}

// A line has a pixel in every row that it spans, and none outside its bounds.
proof fn line_spans_row(sketch: Sketch, width: Int, height: Int, line: Int, y: Int) {
  require sketch.is_in_box(width, height), 0 <= line < sketch.design.lines.size

  spec ends = sketch.design.lines[line].segment

  require sketch.row(ends.low(:down)) <= y <= sketch.row(ends.high(:down))

  claim any x in 0..max_size { sketch.covers(line, x, y) and sketch.surrounds(ends, x, y) }

  points = bends(sketch.design.lines[line])
  path_spans_row(sketch, width, height, points, points.size, y)
}

proof fn line_spans_column(sketch: Sketch, width: Int, height: Int, line: Int, x: Int) {
  require sketch.is_in_box(width, height), 0 <= line < sketch.design.lines.size

  spec ends = sketch.design.lines[line].segment

  require sketch.column(ends.low(:across)) <= x <= sketch.column(ends.high(:across))

  claim any y in 0..max_size { sketch.covers(line, x, y) and sketch.surrounds(ends, x, y) }

  points = bends(sketch.design.lines[line])
  path_spans_column(sketch, width, height, points, points.size, x)
}

// Where two lines face each other across whole rows or columns, any blank there is between them.
pub proof fn blank_in_gap(
  sketch: Sketch,
  width: Int,
  height: Int,
  first: Int,
  second: Int,
  gap: Segment,
  axis: Axis,
  x: Int,
  y: Int,
) {
  spec lines = sketch.design.lines

  require sketch.is_in_box(width, height), 0 <= first < lines.size, 0 <= second < lines.size
  require is_gap_between(gap, lines[first].segment, lines[second].segment, axis)
  require sketch.column(gap.start.x) <= x <= sketch.column(gap.end.x),
    sketch.row(gap.start.y) <= y <= sketch.row(gap.end.y)
  require not sketch.has_ink(x, y)

  claim sketch.have_blank_between(first, second)

  if axis == :across {
    line_spans_row(sketch, width, height, first, y)
    line_spans_row(sketch, width, height, second, y)
  } else {
    line_spans_column(sketch, width, height, first, x)
    line_spans_column(sketch, width, height, second, x)
  }
}

pub spec fn Sketch.place(self, axis: Axis, coordinate: Int) -> Int {
  if axis == :across { @column(coordinate) } else { @row(coordinate) }
}

// A line reaches just the columns or rows from one of its ends to the other.
pub proof fn reaches_its_ends(
  sketch: Sketch,
  width: Int,
  height: Int,
  line: Int,
  axis: Axis,
  at: Int,
) {
  require sketch.is_in_box(width, height), 0 <= line < sketch.design.lines.size

  spec ends = sketch.design.lines[line].segment
  spec is_inside = sketch.place(axis, ends.low(axis)) <= at <= sketch.place(axis, ends.high(axis))
  claim sketch.reaches(line, axis, at) == is_inside

  if is_inside {
    if axis == :across {
      line_spans_column(sketch, width, height, line, at)
    } else {
      line_spans_row(sketch, width, height, line, at)
    }
  }
}

// A short line that's set in at either end is drawn shorter.
pub proof fn margin_shows(
  sketch: Sketch,
  width: Int,
  height: Int,
  long: Int,
  short: Int,
  axis: Axis,
) {
  require sketch.is_in_box(width, height),
    0 <= long < sketch.design.lines.size,
    0 <= short < sketch.design.lines.size

  spec (a, b) = (sketch.design.lines[long].segment, sketch.design.lines[short].segment)

  require a.low(axis) <= b.low(axis), b.high(axis) <= a.high(axis)
  require sketch.place(axis, a.low(axis)) < sketch.place(axis, b.low(axis))
    or sketch.place(axis, b.high(axis)) < sketch.place(axis, a.high(axis))

  claim sketch.is_longer(long, short, axis)

  prove every at in 0..max_size {
    sketch.reaches(long, axis, at) or not sketch.reaches(short, axis, at)
  } by {
    reaches_its_ends(sketch, width, height, long, axis, at)
    reaches_its_ends(sketch, width, height, short, axis, at)
  }

  (low, high) = (sketch.place(axis, a.low(axis)), sketch.place(axis, a.high(axis)))
  end = if low < sketch.place(axis, b.low(axis)) { low } else { high }
  reaches_its_ends(sketch, width, height, long, axis, end)
  reaches_its_ends(sketch, width, height, short, axis, end)
}
