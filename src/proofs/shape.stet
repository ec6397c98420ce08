// How a shape's checklist stands for its design.
part of shape

// The part of a shape that says what's drawn: the coordinates of its stops, its lines and its
// steps.
pub spec data Outline { across: List<u8>, down: List<u8>, lines: List<Line>, steps: List<Step> }

pub spec fn Shape.outline(self) -> Outline {
  Outline {
    across: @rulers[0].coordinates,
    down: @rulers[1].coordinates,
    lines: @lines,
    steps: @checklist.steps,
  }
}

spec fn Shape.differs_only_in_gaps(self, other: Shape) -> Bool {
  @rulers[0].coordinates == other.rulers[0].coordinates
    and @rulers[1].coordinates == other.rulers[1].coordinates
    and @lines == other.lines
    and @checklist == other.checklist
    and @design == other.design
    and @weight == other.weight
}

pub spec fn Outline.is_piece(self, piece: Piece, from: Point, to: Point) -> Bool {
  is_stop(@across, piece.x0, from.x)
    and is_stop(@down, piece.y0, from.y)
    and is_stop(@across, piece.x1, to.x)
    and is_stop(@down, piece.y1, to.y)
}

spec fn is_stop(coordinates: [u8], stop: Int, coordinate: Int) -> Bool {
  0 <= stop < coordinates.size and coordinates[stop] == coordinate
}

pub spec fn Outline.is_step(self, step: Step, line: Int, from: Point, to: Point) -> Bool {
  step.line == line and @is_piece(step.piece, from, to)
}

pub spec fn beginning_of(design: Component, number: Int) -> Beginning {
  line = design.lines.get(number) else return :nothing
  if line.is_room {
    :room
  } else if design.stroke_starts.get(line.stroke) is some(start) and start == number {
    :stroke
  } else {
    :line
  }
}

// Whether a line's steps follow those of the line before, and go from each of its bends to the
// next.
pub spec fn Outline.has_line_of(self, design: Component, number: Int) -> Bool {
  opaque

  if not (0 <= number < min(@lines.size, design.lines.size)) { return false }
  (line, drawn) = (@lines[number], design.lines[number])
  points = bends(drawn)
  line.start == (if number == 0 { 0 } else { @lines[number - 1].end })
    and line.start < line.end <= @steps.size
    and line.end - line.start == points.size - 1
    and @is_piece(line.ends, drawn.segment.start, drawn.segment.end)
    and every at in line.start..line.end {
      @is_step(@steps[at], number, points[at - line.start], points[at - line.start + 1])
        and @steps[at].begins
          == if at == line.start { beginning_of(design, number) } else { :nothing }
    }
}

pub spec fn Outline.has_steps_of(self, design: Component) -> Bool {
  opaque

  @steps.size == (if @lines.size == 0 { 0 } else { @lines[@lines.size - 1].end })
    and every number in 0..@lines.size { @has_line_of(design, number) }
}

proof fn adds_line(before: Outline, after: Outline, design: Component) {
  require before.has_steps_of(design), after.across == before.across, after.down == before.down
  require after.lines.size == before.lines.size + 1,
    after.lines[..before.lines.size] == before.lines
  require after.steps.size >= before.steps.size, after.steps[..before.steps.size] == before.steps
  require after.has_line_of(design, before.lines.size),
    after.lines[before.lines.size].end == after.steps.size
  claim after.has_steps_of(design)
}

pub spec fn lists_all(checklist: Checklist, design: Component) -> Bool {
  are_strokes(checklist.strokes, design.stroke_starts)
    and are_pairs(checklist.joined, design.joined)
    and are_pairs(checklist.separate, design.separate)
}

pub spec fn are_strokes(strokes: [Stroke], starts: [Size]) -> Bool {
  strokes.size == starts.size - 1
    and every at, stroke in strokes { stroke.start == starts[at] and stroke.end == starts[at + 1] }
}

pub spec fn are_pairs(pairs: [Pair], listed: [component.Pair]) -> Bool {
  pairs.size == listed.size and every at, pair in pairs { is_pair(pair, listed[at]) }
}

pub spec fn is_pair(pair: Pair, listed: component.Pair) -> Bool {
  pair.first == listed.first and pair.second == listed.second
}

pub spec fn Outline.has_gaps_of(self, all: [Parallel], design: Component) -> Bool {
  all.size == design.parallel.size and every at, parallel in all {
    is_pair(parallel.pair, design.parallel[at]) and @has_gap_of(parallel, design)
  }
}

pub spec fn Outline.has_gap_of(self, parallel: Parallel, design: Component) -> Bool {
  opaque

  Pair { first, second } = parallel.pair
  if max(first, second) >= design.lines.size { return false }
  axis = parallel.facing else return true
  gap = gap_between(design.lines[first].segment, design.lines[second].segment)
  @is_piece(parallel.between, gap.start, gap.end)
    and is_gap_between(gap, design.lines[first].segment, design.lines[second].segment, axis)
}

// Whether these have every end of a joined line that isn't on the line that it's joined to.
pub spec fn Outline.has_ends_of(self, all: [Overhang], design: Component) -> Bool {
  every pair in design.joined { @has_ends_at(all, design, pair) }
}

pub spec fn Outline.has_ends_at(
  self,
  all: [Overhang],
  design: Component,
  pair: component.Pair,
) -> Bool {
  first = design.lines.get(pair.first) else return false
  second = design.lines.get(pair.second) else return false
  @has_ends(all, pair.first, pair.second, first.segment, second.segment)
    and @has_ends(all, pair.second, pair.first, second.segment, first.segment)
}

pub spec fn Outline.has_ends(
  self,
  all: [Overhang],
  first: Int,
  second: Int,
  own: Segment,
  other: Segment,
) -> Bool {
  every end in [own.start, own.end] {
    other.holds(end) or any each in all {
      each.pair.first == first and each.pair.second == second and @ends_at(each.piece, end)
    }
  }
}

pub spec fn Outline.ends_at(self, piece: Piece, end: Point) -> Bool {
  is_stop(@across, piece.x1, end.x) and is_stop(@down, piece.y1, end.y)
}

pub spec fn Outline.has_differences_of(self, all: [Difference], design: Component) -> Bool {
  every long in 0..design.lines.size, short in 0..design.lines.size, axis in Axis.all {
    if design.is_long_and_short(long, short, axis) {
      any each in all { @is_difference(each, design, long, short, axis) }
    }
  }
}

pub spec fn Outline.is_difference(
  self,
  difference: Difference,
  design: Component,
  long: Int,
  short: Int,
  axis: Axis,
) -> Bool {
  a = design.lines.get(long) else return false
  b = design.lines.get(short) else return false
  coordinates = if axis == :across { @across } else { @down }
  difference.axis == axis
    and is_stop(coordinates, difference.margins[0].from, a.segment.low(axis))
    and is_stop(coordinates, difference.margins[0].to, b.segment.low(axis))
    and is_stop(coordinates, difference.margins[1].from, b.segment.high(axis))
    and is_stop(coordinates, difference.margins[1].to, a.segment.high(axis))
}

pub spec fn gap_between(a: Segment, b: Segment) -> Segment {
  (x0, x1) = (max(a.low(:across), b.low(:across)), min(a.high(:across), b.high(:across)))
  (y0, y1) = (max(a.low(:down), b.low(:down)), min(a.high(:down), b.high(:down)))
  Segment {
    start: Point { x: min(x0, x1), y: min(y0, y1) },
    end: Point { x: max(x0, x1), y: max(y0, y1) },
  }
}

pub proof fn counts_stops(coordinates: [u8], stop: Int) {
  require are_in_order(coordinates), 0 <= stop < coordinates.size
  claim stops_before(coordinates, coordinates[stop]) == stop
}

proof fn places_rise(coordinates: [u8], places: [Place], pixels: Int) {
  require is_in_order(places, coordinates.size, pixels)
  claim is_rising(by_coordinate(coordinates, places), pixels)
}

pub proof fn sketch_is_in_box(shape: Shape, snapping: Snapping, extent: Extent) {
  require shape.is_snapped_in(snapping, extent)
  claim shape.sketch(snapping).is_in_box(extent.width, extent.height)

  places_rise(shape.rulers[0].coordinates, snapping.columns, extent.width)
}

pub proof fn sketch_fills(shape: Shape, snapping: Snapping, extent: Extent) {
  spec (across, down) = (shape.rulers[0].coordinates, shape.rulers[1].coordinates)

  require is_stretched(snapping.columns, across, extent.width)
  require is_stretched(snapping.rows, down, extent.height)

  claim shape.sketch(snapping).fills(extent.width, extent.height)

  counts_stops(across, across.size - 1)
  counts_stops(down, down.size - 1)
}

// A piece's stops are placed where the sketch has its points.
pub proof fn piece_is_placed(
  shape: Shape,
  snapping: Snapping,
  extent: Extent,
  piece: Piece,
  from: Point,
  to: Point,
) {
  require shape.is_snapped_in(snapping, extent), shape.outline().is_piece(piece, from, to)

  spec drawn = shape.sketch(snapping)
  claim snapping.columns[piece.x0] == drawn.column(from.x)
    and snapping.columns[piece.x1] == drawn.column(to.x)
  claim snapping.rows[piece.y0] == drawn.row(from.y) and snapping.rows[piece.y1] == drawn.row(to.y)
  claim max(snapping.columns[piece.x0], snapping.columns[piece.x1]) < extent.width
  claim max(snapping.rows[piece.y0], snapping.rows[piece.y1]) < extent.height

  counts_stops(shape.rulers[0].coordinates, piece.x0)
  counts_stops(shape.rulers[0].coordinates, piece.x1)
  counts_stops(shape.rulers[1].coordinates, piece.y0)
  counts_stops(shape.rulers[1].coordinates, piece.y1)
}

pub proof fn difference_shows(
  shape: Shape,
  snapping: Snapping,
  extent: Extent,
  difference: Difference,
  long: Int,
  short: Int,
  axis: Axis,
) {
  require shape.is_snapped_in(snapping, extent), shape.design.is_long_and_short(long, short, axis)
  require shape.outline().is_difference(difference, shape.design, long, short, axis)
  require snapping.ends_set_in(difference) > 0
  claim shape.sketch(snapping).is_longer(long, short, axis)

  coordinates = shape.rulers[Int(axis)].coordinates
  counts_stops(coordinates, difference.margins[0].from)
  counts_stops(coordinates, difference.margins[0].to)
  counts_stops(coordinates, difference.margins[1].from)
  counts_stops(coordinates, difference.margins[1].to)
  sketch_is_in_box(shape, snapping, extent)
  margin_shows(shape.sketch(snapping), extent.width, extent.height, long, short, axis)
}
