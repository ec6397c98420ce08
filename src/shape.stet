// A component in terms of its stops, with the gaps that any drawing of it has to keep, and the
// faults that one could have.
part proofs/shape

import ./bitmap { Pixel }
import ./component { Component, LongAndShort }
import ./geometry { Axis, Coordinate, Point, Segment, grid }
import ./ruler { Place, Ruler, Stop, are_in_order }
import ./sketch { Sketch, bends, is_gap_between, is_rising, margin_shows }

// A stroke of one line that's no longer than this on either axis may shrink to a single pixel,
// unless it's joined to another. Then it could pass for more of that one.
const dot_length = 20

// A joined slant that covers this much of an axis needs three pixels of it. In two, the legs of 木
// would merge with its trunk into a blot.
const sweep_length = 50

// A size in pixels.
pub data Extent { width: Int, height: Int }

// How thick strokes are. Thin ones are one pixel thick, and bold ones are made from those.
pub type Weight = thin | bold

// The stops at the ends of something straight.
pub data Piece { x0: Stop, y0: Stop, x1: Stop, y1: Stop }

// It's drawn by the steps in start..end of its shape's checklist.
pub data Line { ends: Piece, stroke: u32, start: u32, end: u32, is_room: Bool }

// The positions of two lines in a shape.
pub data Pair { first: u32, second: u32 }

pub type Fault =
  | hidden(Stroke)       // This stroke has no pixel of its own, or is buried under others.
  | parted(Pair)         // These joined lines share no pixel.
  | touching(Pair)       // These separate lines touch.
  | filled_in(Pair)      // Other strokes leave no blank between these parallel lines.
  | swallowed(Overhang)  // This end is drawn on the line that it should be clear of.
  | evened(Difference)   // The long stroke is drawn no longer than the short one.

// One piece of a line to draw, and what it begins.
pub data Step { piece: Piece, line: u32, begins: Beginning }
pub type Beginning = nothing | line | stroke | room

// A stroke, whose lines are in start..end.
pub data Stroke { start: u32, end: u32 }

// Two lines that run beside each other. If they face each other along an axis, `between` is the
// rectangle from one to the other, where both reach.
pub data Parallel { pair: Pair, facing: Axis?, between: Piece }

// An end of the pair's first line that isn't on its second, though they're joined. `piece` runs
// from their joint to that end.
pub data Overhang { pair: Pair, piece: Piece }

// The difference in length of a long and short pair, whose earlier line comes first. It's made up
// of a margin at each end.
pub data Difference { pair: Pair, axis: Axis, margins: [Margin; 2], is_centered: Bool }

// The stops at one end of a long stroke and the same end of a short one, in order.
pub data Margin { from: Stop, to: Stop }

// What to draw, and which faults to look for. The worst come first, and they're numbered from 0
// through all six lists.
pub data Checklist {
  steps: List<Step> = [],
  strokes: List<Stroke> = [],
  joined: List<Pair> = [],
  // Pairs with the same second line come together.
  separate: List<Pair> = [],
  parallel: List<Parallel> = [],
  overhangs: List<Overhang> = [],
  differences: List<Difference> = [],
}

// The pixel for each of a shape's stops. Other entries mean nothing.
pub data Snapping { columns: [Place], rows: [Place] } where columns.size > grid, rows.size > grid

pub type Shape {
  // There's one for each axis.
  pub readonly rulers: [Ruler; 2],
  pub readonly lines: List<Line> = [],
  // Each stretch of a line from one joint or end to the next, with its line.
  pub readonly stretches: List<(u32, Piece)> = [],
  // The ends of each line that has to stay slanted.
  pub readonly slants: List<Piece> = [],
  // The first stroke that's buried, counted from 1, and 0 stands for none. With an optional here,
  // the prover can't follow a Shape through `parallel.map`.
  buried_number: u32,
  // This has every way in which a drawing could break the rules.
  pub readonly checklist: Checklist,
  // Strokes are placed in the same way at either weight.
  pub readonly weight: Weight,
  pub readonly design: ProofOnly<Component>,
}

// Whether its checklist draws every line of its design, and has every stroke and pair in it.
pub spec fn Shape.is_faithful(self) -> Bool {
  opaque

  @lines.size == @design.lines.size
    and @outline().has_steps_of(@design)
    and lists_all(@checklist, @design)
    and @outline().has_gaps_of(@checklist.parallel, @design)
    and @outline().has_ends_of(@checklist.overhangs, @design)
    and @outline().has_differences_of(@checklist.differences, @design)
}

// Whether the stops keep their order, in a box of this extent.
pub spec fn Shape.is_snapped_in(self, snapping: Snapping, extent: Extent) -> Bool {
  opaque

  is_in_order(snapping.columns, @rulers[0].coordinates.size, extent.width)
    and is_in_order(snapping.rows, @rulers[1].coordinates.size, extent.height)
}

pub spec fn is_in_order(places: [Place], stops: Int, pixels: Int) -> Bool {
  0 < pixels <= bitmap.max_size
    and stops <= places.size
    and every later in 0..stops, at in 0..later + 1 { places[at] <= places[later] < pixels }
}

// Whether the stops at the edges of the grid take in all of the pixels, or all but one.
pub spec fn is_stretched(places: [Place], coordinates: [u8], pixels: Int) -> Bool {
  last = coordinates.size - 1
  0 <= last < places.size
    and coordinates[last] == grid
    and places[last] - places[0] + 1 >= pixels - 1
}

// Returns its design, as this snapping draws it.
pub spec fn Shape.sketch(self, snapping: Snapping) -> Sketch {
  opaque

  claim result.design == @design

  Sketch {
    design: @design,
    columns: by_coordinate(@rulers[0].coordinates, snapping.columns),
    rows: by_coordinate(@rulers[1].coordinates, snapping.rows),
  }
}

// A coordinate that isn't a stop goes with the next that is, and no line uses it.
spec fn by_coordinate(coordinates: [u8], places: [Place]) -> [Int] {
  range_list(0, grid + 1).map(coordinate => place_of(coordinates, places, coordinate))
}

spec fn place_of(coordinates: [u8], places: [Place], coordinate: Int) -> Int {
  opaque

  Int(places.get(min(stops_before(coordinates, coordinate), coordinates.size - 1)) else 0)
}

spec fn stops_before(coordinates: [u8], coordinate: Int) -> Int {
  opaque

  claim 0 <= result <= coordinates.size

  coordinates.count(each => each < coordinate)
}

pub fn Extent.along(self, axis: Axis) -> Int {
  if axis == :across { @width } else { @height }
}

pub fn Extent.fits_in(self, other: Extent) -> Bool {
  @width <= other.width and @height <= other.height
}

pub fn Piece.on(self, axis: Axis) -> [Stop; 2] {
  if axis == :across { [@x0, @x1] } else { [@y0, @y1] }
}

pub fn Piece.low(self, axis: Axis) -> Stop { min(@on(axis)[0], @on(axis)[1]) }

pub fn Piece.high(self, axis: Axis) -> Stop { max(@on(axis)[0], @on(axis)[1]) }

pub fn Shape.new(design: Component, weight: Weight = :thin) -> Shape {
  claim result.design == design and result.weight == weight and result.is_faithful()

  var points = List<Point>()
  for line in design.lines { points.extend(line.path) }
  var shape = Shape {
    rulers: [Ruler(points.map(point => point.x)), Ruler(points.map(point => point.y))],
    buried_number: design.first_buried().map(stroke => stroke + 1) else 0,
    checklist: checklist_of(design),
    weight,
    design: proof_only(design),
  }

  for at, line in design.lines {
    invariant shape.design == design and shape.weight == weight and shape.lines.size == at
    invariant shape.outline().has_steps_of(design) and lists_all(shape.checklist, design)

    shape.add_line(line)
  }

  shape.keep_gaps(design)
  parallel = design.parallel.map(pair => shape.parallel(narrowed(pair)))
  overhangs = shape.overhangs(design)
  differences = shape.differences(design)
  shape.checklist.parallel = parallel
  shape.checklist.overhangs = overhangs
  shape.checklist.differences = differences
  shape
}

// This has no steps, parallel pairs, overhangs or differences yet.
fn checklist_of(design: Component) -> Checklist {
  claim lists_all(result, design) and result.steps.is_empty()

  Checklist {
    strokes: List.filled_by(design.stroke_count(), at => Stroke {
      start: u32(design.stroke_starts[at]),
      end: u32(design.stroke_starts[at + 1]),
    }),
    joined: design.joined.map(pair => narrowed(pair)),
    separate: design.separate.map(pair => narrowed(pair)),
  }
}

fn Shape.keep_gaps(edit self, design: Component) {
  claim @differs_only_in_gaps(old self)

  var is_joined = List.filled(design.lines.size, false)
  for pair in design.joined {
    (is_joined[pair.first], is_joined[pair.second]) = (true, true)
  }

  for at, line in design.lines {
    may_shrink = line.is_room or is_dot(line, design) and not is_joined[at]
    if may_shrink { continue }
    @keep_outline(line, is_joined[at])
    if line.segment.is_slanted() { @slants.push(@lines[at].ends) }
  }

  for pair in design.separate {
    @keep_apart(design.lines[pair.first], design.lines[pair.second])
  }
}

fn Shape.parallel(self, pair: Pair) -> Parallel {
  claim result.pair == pair
  claim if @lines.size == @design.lines.size and @outline().has_steps_of(@design) {
    @outline().has_gap_of(result, @design)
  }

  (a, b) = (@lines[pair.first].ends, @lines[pair.second].ends)
  proof if @lines.size == @design.lines.size and @outline().has_steps_of(@design) {
    prove @outline().has_line_of(@design, pair.first)
      and @outline().has_line_of(@design, pair.second)
  }

  (x0, x1) = (max(a.low(:across), b.low(:across)), min(a.high(:across), b.high(:across)))
  (y0, y1) = (max(a.low(:down), b.low(:down)), min(a.high(:down), b.high(:down)))
  facing: Axis? = if x1 < x0 and y0 <= y1 {
    :across
  } else if y1 < y0 and x0 <= x1 {
    :down
  } else {
    none
  }

  Parallel {
    pair,
    facing,
    between: Piece { x0: min(x0, x1), y0: min(y0, y1), x1: max(x0, x1), y1: max(y0, y1) },
  }
}

fn Shape.overhangs(self, design: Component) -> List<Overhang> {
  claim @outline().has_ends_of(result, design)

  var all = List<Overhang>()
  for at, pair in design.joined {
    invariant every done in design.joined[..at] { @outline().has_ends_at(all, design, done) }

    (a, b) = (design.lines[pair.first].segment, design.lines[pair.second].segment)
    joint = a.joint(b) else panic("joined lines have a joint")
    Pair { first, second } = narrowed(pair)
    @add_overhangs(Pair { first, second }, a, b, joint, edit all)
    @add_overhangs(Pair { first: second, second: first }, b, a, joint, edit all)
  }

  all
}

fn Shape.add_overhangs(
  self,
  pair: Pair,
  own: Segment,
  other: Segment,
  joint: Point,
  edit all: List<Overhang>,
) {
  claim (old all).is_prefix_of(all)
  claim @outline().has_ends(all, pair.first, pair.second, own, other)

  if not other.holds(own.start) { all.push(Overhang { pair, piece: @piece(joint, own.start) }) }
  if not other.holds(own.end) { all.push(Overhang { pair, piece: @piece(joint, own.end) }) }
}

fn Shape.differences(self, design: Component) -> List<Difference> {
  claim @outline().has_differences_of(result, design)

  design.long_and_short_pairs().map(pair => @difference(design, pair))
}

fn Shape.difference(self, design: Component, pair: LongAndShort) -> Difference {
  claim @outline().is_difference(result, design, pair.long, pair.short, pair.axis)

  LongAndShort { long, short, axis } = pair
  (a, b, along) = (design.lines[long].segment, design.lines[short].segment, @rulers[Int(axis)])
  Difference {
    pair: Pair { first: u32(min(long, short)), second: u32(max(long, short)) },
    axis,
    margins: [
      Margin { from: along.stop(a.low(axis)), to: along.stop(b.low(axis)) },
      Margin { from: along.stop(b.high(axis)), to: along.stop(a.high(axis)) },
    ],
    is_centered: b.low(axis) - a.low(axis) == a.high(axis) - b.high(axis),
  }
}

// Returns the number of the fault that this stroke is hidden. Those are numbered first.
pub fn Checklist.hidden_fault(self, stroke: u32) -> u32 {
  claim if stroke < @strokes.size { @fault(result) == :hidden(@strokes[stroke]) }

  stroke
}

pub fn Checklist.first_separate(self) -> Int { @strokes.size + @joined.size }

pub fn Checklist.first_parallel(self) -> Int { @first_separate() + @separate.size }

pub fn Checklist.first_overhang(self) -> Int { @first_parallel() + @parallel.size }

pub fn Checklist.first_difference(self) -> Int { @first_overhang() + @overhangs.size }

pub fn Checklist.fault_count(self) -> Int { @first_difference() + @differences.size }

pub fn Checklist.fault(self, number: Int) -> Fault {
  if number < @strokes.size { return :hidden(@strokes[number]) }
  if number < @first_separate() { return :parted(@joined[number - @strokes.size]) }
  if number < @first_parallel() { return :touching(@separate[number - @first_separate()]) }
  if number < @first_overhang() {
    return :filled_in(@parallel[number - @first_parallel()].pair)
  }

  if number < @first_difference() { return :swallowed(@overhangs[number - @first_overhang()]) }
  :evened(@differences[number - @first_difference()])
}

fn narrowed(pair: component.Pair) -> Pair {
  Pair { first: u32(pair.first), second: u32(pair.second) }
}

fn Shape.add_line(edit self, line: component.Line) {
  proved require @lines.size < @design.lines.size and line == @design.lines[@lines.size]
  proved require @outline().has_steps_of(@design) and lists_all(@checklist, @design)
  claim @design == old @design and @weight == old @weight and @lines.size == old @lines.size + 1
  claim @outline().has_steps_of(@design) and lists_all(@checklist, @design)

  spec before = @outline()
  (stroke, number, start) = (u32(line.stroke), u32(@lines.size), u32(@checklist.steps.size))
  for at in 1..line.path.size {
    invariant @checklist.steps.size == start + if line.segment.is_slanted() { at - 1 } else { 0 }
    invariant every k in start..@checklist.steps.size {
      before.is_step(@checklist.steps[k], number, line.path[k - start], line.path[k - start + 1])
        and @checklist.steps[k].begins == :nothing
    }

    piece = @piece(line.path[at - 1], line.path[at])
    @stretches.push((number, piece))
    if line.segment.is_slanted() {
      @checklist.steps.push(Step { piece, line: number, begins: :nothing })
    }
  }

  // A level or upright line passes through its joints without being bent to them.
  ends = @piece(line.segment.start, line.segment.end)
  if not line.segment.is_slanted() {
    @checklist.steps.push(Step { piece: ends, line: number, begins: :nothing })
  }

  is_first = @checklist.strokes[stroke].start == number
  @checklist.steps[start].begins = if line.is_room {
    :room
  } else if is_first {
    :stroke
  } else {
    :line
  }

  @lines.push(Line { ends, stroke, start, end: u32(@checklist.steps.size), is_room: line.is_room })
  proof adds_line(before, @outline(), @design)
}

fn Shape.piece(self, from: Point, to: Point) -> Piece {
  claim @outline().is_piece(result, from, to)

  [across, down] = @rulers
  Piece {
    x0: across.stop(from.x),
    y0: down.stop(from.y),
    x1: across.stop(to.x),
    y1: down.stop(to.y),
  }
}

pub fn Shape.segment(self, piece: Piece) -> Segment {
  [across, down] = @rulers
  Segment {
    start: Point { x: across.coordinates[piece.x0], y: down.coordinates[piece.y0] },
    end: Point { x: across.coordinates[piece.x1], y: down.coordinates[piece.y1] },
  }
}

// Returns the number of a fault that every drawing has, and that outranks any other. There's one if
// a stroke is buried, by lying wholly on others. That's told from the design, since rounding can
// give such a stroke a pixel of its own.
pub fn Shape.certain_fault(self) -> u32? {
  if @buried_number == 0 { none } else { @checklist.hidden_fault(@buried_number - 1) }
}

pub fn Shape.stroke_count(self) -> Int { @checklist.strokes.size }

fn is_dot(line: component.Line, design: Component) -> Bool {
  design.stroke_starts[line.stroke + 1] - design.stroke_starts[line.stroke] == 1
    and line.segment.is_slanted()
    and Axis.all.all(axis => line.segment.extent(axis) <= dot_length)
}

// A line keeps some length, a slanted one stays slanted, and an end that goes past a joint still
// does. That last is all that tells 土 from 工.
fn Shape.keep_outline(edit self, line: component.Line, is_joined: Bool) {
  claim @differs_only_in_gaps(old self)

  segment = line.segment
  for axis in Axis.all {
    is_sweep = is_joined and segment.is_slanted() and segment.extent(axis) >= sweep_length
    @keep(axis, segment.low(axis), segment.high(axis), if is_sweep { 2 } else { 1 })
  }

  longer: Axis = if segment.extent(:across) >= segment.extent(:down) { :across } else { :down }
  @keep(longer, segment.start.on(longer), line.path[1].on(longer), 1)
  @keep(longer, segment.end.on(longer), line.path[line.path.size - 2].on(longer), 1)
}

fn Shape.keep(edit self, axis: Axis, a: Coordinate, b: Coordinate, pixels: u8) {
  claim @differs_only_in_gaps(old self)

  edit along = @rulers[Int(axis)]
  along.keep(along.stop(a), along.stop(b), pixels)
}

// Adds the gap between two separate lines, if there's no choice about it. The search settles
// the other pairs, where the best way to part them depends on the room that there is.
fn Shape.keep_apart(edit self, first: component.Line, second: component.Line) {
  claim @differs_only_in_gaps(old self)

  (a, b) = (first.segment, second.segment)
  (axis, gap) = match (clearance(a, b, :across), clearance(a, b, :down)) {
    (some(gap), none) => (Axis.across, gap)
    (none, some(gap)) => (Axis.down, gap)
    else => return
  }

  if confronts(a, second, axis) or confronts(b, first, axis) { @keep(axis, gap.0, gap.1, 2) }
}

// Whether the end of `a` that's nearest to `line` along this axis lies straight across from it, and
// `line` has a flat side there.
fn confronts(a: Segment, line: component.Line, axis: Axis) -> Bool {
  b = line.segment
  other = axis.other()
  nearest = if a.high(axis) < b.low(axis) { a.high(axis) } else { a.low(axis) }
  (line.is_room or b.extent(axis) == 0)
    and (a.extent(axis) == 0
      or [a.start, a.end].any(
        end => end.on(axis) == nearest and b.low(other) <= end.on(other) <= b.high(other)
      ))
}

// Returns the facing edges of two segments, if a blank row or column could go between them.
fn clearance(a: Segment, b: Segment, axis: Axis) -> (Coordinate, Coordinate)? {
  from = min(a.high(axis), b.high(axis))
  to = max(a.low(axis), b.low(axis))
  if from < to { (from, to) } else { none }
}

pub inline fn Snapping.placed(self, piece: Piece) -> (Pixel, Pixel, Pixel, Pixel) {
  (@columns[piece.x0], @rows[piece.y0], @columns[piece.x1], @rows[piece.y1])
}

// Returns at how many of its ends the short stroke is set in from the long one.
pub inline fn Snapping.ends_set_in(self, difference: Difference) -> Int {
  places = if difference.axis == :across { @columns } else { @rows }
  [low, high] = difference.margins
  Int(places[low.from] < places[low.to]) + Int(places[high.from] < places[high.to])
}
