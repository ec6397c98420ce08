// A component, with the gaps that any drawing of it has to keep, and a way to draw it.
import /src/component { Component, Line, LongAndShort, Pair }
import /src/geometry { Axis, Coordinate, Point, Segment }
import ./ink { Ink, max_size }
import ./inspect { Inspection, inspect }
import ./ruler { Gap, Places, Ruler }

// A stroke of one line that's no longer than this on either axis may shrink to a single pixel,
// unless it's joined to another. Then it could pass for more of that one.
const dot_length = 20

// A joined slant that covers this much of an axis needs three pixels of it. In two, the legs of 木
// would merge with its trunk into a blot.
const sweep_length = 50

// A size in pixels.
pub data Extent { width: Int, height: Int }

pub data Rulers { across: Ruler, down: Ruler }

// The pixel for each of a shape's coordinates.
pub data Snapping { columns: Places, rows: Places }

pub type Shape {
  pub readonly component: Component,
  pub readonly rulers: Rulers,
  pub readonly long_and_short: List<LongAndShort>,
  // The first stroke that lies wholly on others, and so is hidden however it's drawn.
  pub readonly buried: Size?,
}

pub fn Extent.along(self, axis: Axis) -> Int {
  if axis == :across { @width } else { @height }
}

pub fn Extent.fits_in(self, other: Extent) -> Bool {
  @width <= other.width and @height <= other.height
}

pub fn Rulers.least(self) -> Extent { Extent { width: @across.least(), height: @down.least() } }

pub fn Rulers.keep(edit self, axis: Axis, gap: Gap) {
  match axis {
    :across => @across.keep(gap)
    :down => @down.keep(gap)
  }
}

// Returns how far apart the ends of a gap were put.
pub fn Snapping.pixels_in(self, axis: Axis, gap: Gap) -> Int {
  match axis {
    :across => Int(@columns[gap.to]) - @columns[gap.from]
    :down => Int(@rows[gap.to]) - @rows[gap.from]
  }
}

pub fn Snapping.moved(take self, right: Int, down: Int) -> Snapping {
  for edit column in @columns { column += u8(right) }
  for edit row in @rows { row += u8(down) }
  self
}

pub fn Shape.new(take component: Component) -> Shape {
  points = component.lines.flat_map(line => line.path)
  var rulers = Rulers {
    across: Ruler(points.map(point => point.x)),
    down: Ruler(points.map(point => point.y)),
  }

  var is_joined = List.filled(component.lines.size, false)
  for pair in component.joined {
    (is_joined[pair.first], is_joined[pair.second]) = (true, true)
  }

  for at, line in component.lines {
    may_shrink = line.is_room or is_dot(line, component) and not is_joined[at]
    if not may_shrink { rulers.keep_outline(line, is_joined[at]) }
  }

  for pair in component.separate {
    rulers.keep_apart(component.lines[pair.first], component.lines[pair.second])
  }

  long_and_short = component.separate.flat_map(pair => {
    Axis.all
      .flat_map(
        axis => [
          LongAndShort { long: pair.first, short: pair.second, axis },
          LongAndShort { long: pair.second, short: pair.first, axis },
        ].list()
      )
      .filter(each => is_long_and_short(each, component))
  })

  buried = component.lines.map(line => line.stroke).first_where(stroke => {
    others = component.lines.filter(line => line.stroke != stroke).map(line => line.segment)
    component.lines.all(line => line.stroke != stroke or lies_on(line.segment, others))
  })

  Shape { component, rulers, long_and_short, buried }
}

// Whether the others that are in line with a segment leave no gap along it.
fn lies_on(own: Segment, others: [Segment]) -> Bool {
  if own.start == own.end {
    return others.any(other => other.surrounds(own.start) and is_in_line(other, own.start))
  }

  axis: Axis = if own.extent(:across) > 0 { :across } else { :down }
  in_line = others.filter(other => is_in_line(own, other.start) and is_in_line(own, other.end))
  var reached = own.low(axis)
  for other in in_line.sorted_by(each => each.low(axis)) {
    if other.low(axis) <= reached { reached = max(reached, other.high(axis)) }
  }

  reached >= own.high(axis)
}

fn is_in_line(segment: Segment, point: Point) -> Bool {
  Segment { start, end } = segment
  (end.x - start.x) * (point.y - start.y) == (end.y - start.y) * (point.x - start.x)
}

// Returns the same shape, with no difference in length to keep.
pub fn Shape.without_lengths(self) -> Shape { Shape { ..self, long_and_short: [] } }

// The two lines have to be separate.
fn is_long_and_short(pair: LongAndShort, component: Component) -> Bool {
  LongAndShort { long, short, axis } = pair
  (a, b) = (component.lines[long].segment, component.lines[short].segment)
  [component.lines[long], component.lines[short]].all(line => {
    component.lines.count(each => each.stroke == line.stroke) == 1
      and line.segment.extent(axis) > 0
      and line.segment.extent(axis.other()) == 0
  })
    and joined_to(long, component).has_any(joined_to(short, component))
    and [b.start, b.end].all(end => a.low(axis) <= end.on(axis) <= a.high(axis))
    and b.extent(axis) + 20 <= a.extent(axis)
}

fn joined_to(line: Size, component: Component) -> Set<Size> {
  Set.of(
    component.joined
      .filter(pair => pair.first == line or pair.second == line)
      .map(pair => if pair.first == line { pair.second } else { pair.first })
  )
}

// Returns a gap of one pixel for each end at which the long stroke reaches past the short one.
pub fn Shape.margins(self, pair: LongAndShort) -> List<Gap> {
  (long, short) = (@component.lines[pair.long].segment, @component.lines[pair.short].segment)
  [
    gap_between(long.low(pair.axis), short.low(pair.axis), 1),
    gap_between(long.high(pair.axis), short.high(pair.axis), 1),
  ].filter_map(gap => gap)
}

fn is_dot(line: Line, component: Component) -> Bool {
  component.stroke_starts[line.stroke + 1] - component.stroke_starts[line.stroke] == 1
    and line.segment.is_slanted()
    and Axis.all.all(axis => line.segment.extent(axis) <= dot_length)
}

// A line keeps some length, a slanted one stays slanted, and an end that goes past a joint still
// does. That last is all that tells 土 from 工.
fn Rulers.keep_outline(edit self, line: Line, is_joined: Bool) {
  segment = line.segment
  for axis in Axis.all {
    is_sweep = is_joined and segment.is_slanted() and segment.extent(axis) >= sweep_length
    @keep_between(axis, segment.start, segment.end, if is_sweep { 2 } else { 1 })
  }

  longer: Axis = if segment.extent(:across) >= segment.extent(:down) { :across } else { :down }
  @keep_between(longer, segment.start, line.path[1], 1)
  @keep_between(longer, segment.end, line.path[line.path.size - 2], 1)
}

fn Rulers.keep_between(edit self, axis: Axis, a: Point, b: Point, pixels: Int) {
  if gap_between(a.on(axis), b.on(axis), pixels) is some(gap) { @keep(axis, gap) }
}

// Adds the gap between two separate lines, if there's no choice about it. The search settles
// the other pairs, where the best way to part them depends on the room that there is.
fn Rulers.keep_apart(edit self, first: Line, second: Line) {
  (a, b) = (first.segment, second.segment)
  (axis, gap) = match (clearance(a, b, :across), clearance(a, b, :down)) {
    (some(gap), none) => (Axis.across, gap)
    (none, some(gap)) => (Axis.down, gap)
    else => return
  }

  if confronts(a, second, axis) or confronts(b, first, axis) { @keep(axis, gap) }
}

// Whether the end of `a` that's nearest to `line` along this axis lies straight across from it, and
// `line` has a flat side there.
fn confronts(a: Segment, line: Line, axis: Axis) -> Bool {
  b = line.segment
  other = axis.other()
  nearest = if a.high(axis) < b.low(axis) { a.high(axis) } else { a.low(axis) }
  (line.is_room or b.extent(axis) == 0)
    and (a.extent(axis) == 0
      or [a.start, a.end].any(
        end => end.on(axis) == nearest and b.low(other) <= end.on(other) <= b.high(other)
      ))
}

// Returns the gap that puts a whole blank row or column between two segments, if one fits there.
pub fn clearance(a: Segment, b: Segment, axis: Axis) -> Gap? {
  from = min(a.high(axis), b.high(axis))
  to = max(a.low(axis), b.low(axis))
  if from < to { Gap { from, to, pixels: 2 } } else { none }
}

pub fn gap_between(a: Coordinate, b: Coordinate, pixels: Int) -> Gap? {
  if a == b { none } else { Gap { from: min(a, b), to: max(a, b), pixels } }
}

// Draws the shape, and inspects what was drawn. Each line's pixels are left at its position in
// `inks`, which grows to fit, and is meant to be reused.
pub fn Shape.draw(
  self,
  snapping: Snapping,
  left: Int,
  top: Int,
  edit inks: List<Ink>,
) -> Inspection {
  while inks.size < @component.lines.size { inks.push(Ink()) }
  for at, line in @component.lines {
    edit ink = inks[at]
    ink.clear()

    // A level or upright line passes through its joints without being bent to them.
    step = if line.segment.is_slanted() { 1 } else { line.path.size - 1 }
    for next in step..line.path.size by step {
      from = line.path[next - step]
      to = line.path[next]
      (x0, y0) = (left + snapping.columns[from.x], top + snapping.rows[from.y])
      (x1, y1) = (left + snapping.columns[to.x], top + snapping.rows[to.y])
      if line.is_room { ink.add_rectangle(x0, y0, x1, y1) } else { ink.add_line(x0, y0, x1, y1) }
    }
  }

  var inspection = inspect(@component, inks[..@component.lines.size])
  for joined in @component.joined {
    for pair in [joined, Pair { first: joined.second, second: joined.first }] {
      own = @component.lines[pair.first].segment
      for end in [own.start, own.end] {
        (x, y) = (left + snapping.columns[end.x], top + snapping.rows[end.y])
        if inks[pair.second].has(x, y) and not @component.lines[pair.second].segment.holds(end) {
          inspection.faults.push(:swallowed(pair, end))
        }
      }
    }
  }

  for pair in @long_and_short {
    if inks[pair.long].pixel_count() <= inks[pair.short].pixel_count() {
      inspection.faults.push(:evened(pair))
    }
  }

  inspection
}

// Inspects lines that have been thickened in a square of this size.
pub fn Shape.inspect_bold(self, snapping: Snapping, size: Int, lines: [Ink]) -> Inspection {
  var inspection = inspect(@component, lines)
  for joined in @component.joined {
    for pair in [joined, Pair { first: joined.second, second: joined.first }] {
      own = @component.lines[pair.first].segment
      for end in [own.start, own.end] {
        if @component.lines[pair.second].segment.holds(end) { continue }
        (x, y) = (snapping.columns[end.x], snapping.rows[end.y])
        var tip = Ink()
        tip.add_line(x, y, x, y)
        if not tip.thickened(size).sticks_out_of(lines[pair.second]) {
          inspection.faults.push(:swallowed(pair, end))
        }
      }
    }
  }

  for pair in @long_and_short {
    if lines[pair.long].pixel_count() <= lines[pair.short].pixel_count() {
      inspection.faults.push(:evened(pair))
    }
  }

  inspection
}

// Whether a bold slant is no wider than a bold upright. A short dot that's joined to nothing may
// be.
pub fn Shape.has_upright_slant(self, lines: [Ink]) -> Bool {
  for at, line in @component.lines {
    may_shrink = is_dot(line, @component) and joined_to(at, @component).is_empty()
    if may_shrink or not line.segment.is_slanted() { continue }
    var columns = u64(0)
    for row in lines[at].first_rows(max_size) { columns |= row }
    if columns.count_ones() <= 2 { return true }
  }

  false
}
