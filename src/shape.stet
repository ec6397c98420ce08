// A component in terms of its stops, with the gaps that any drawing of it has to keep, and the
// faults that one could have.
import ./bitmap { Bitmap, Pitch }
import ./component { Component }
import ./geometry { Axis, Coordinate, Point, Segment }
import ./ruler { Ruler, Stop }

// A stroke of one line that's no longer than this on either axis may shrink to a single pixel.
const dot_length = 20

// A joined slant that covers this much of an axis needs three pixels of it. In two, the legs of 木
// would merge with its trunk into a blot.
const sweep_length = 50

// A size in pixels.
pub data Extent { width: Int, height: Int }

// The stops at the ends of something straight.
pub data Piece { x0: Stop, y0: Stop, x1: Stop, y1: Stop }

// It's drawn as the shape's pieces in start..end.
pub data Line { ends: Piece, stroke: u32, start: u32, end: u32, is_room: Bool }

// The positions of two lines in a shape.
pub data Pair { first: u32, second: u32 }

pub type Fault =
  | hidden(u32)      // This stroke has no pixel of its own.
  | parted(Pair)     // These joined lines share no pixel.
  | touching(Pair)   // These separate lines touch.
  | filled_in(Pair)  // Other strokes leave no blank between these parallel lines.

// The pixel for each of a shape's stops, counted from `left` and `top`.
pub data Snapping { columns: [u8], rows: [u8], left: u8 = 0, top: u8 = 0 }

pub type Shape {
  // There's one for each axis.
  pub readonly rulers: [Ruler; 2],
  pub readonly lines: List<Line> = [],
  pub readonly pieces: List<Piece> = [],
  // Each stretch of a line from one joint or end to the next, with its stroke.
  pub readonly stretches: List<(u32, Piece)> = [],
  // Stroke n has the lines in stroke_starts[n]..stroke_starts[n + 1].
  pub readonly stroke_starts: List<u32>,
  // Every way in which a drawing could break the rules. The worst come first.
  pub readonly faults: List<Fault>,
}

pub fn Extent.along(self, axis: Axis) -> Int {
  if axis == :across { @width } else { @height }
}

pub fn Extent.fits_in(self, other: Extent) -> Bool {
  @width <= other.width and @height <= other.height
}

pub fn Piece.on(self, axis: Axis) -> [Stop; 2] {
  if axis == :across { [@x0, @x1] } else { [@y0, @y1] }
}

pub fn Piece.low(self, axis: Axis) -> Stop { min(@on(axis)[0], @on(axis)[1]) }

pub fn Piece.high(self, axis: Axis) -> Stop { max(@on(axis)[0], @on(axis)[1]) }

pub fn Shape.new(design: Component) -> Shape {
  var points = List<Point>()
  for line in design.lines { points.extend(line.path) }
  var shape = Shape {
    rulers: [Ruler(points.map(point => point.x)), Ruler(points.map(point => point.y))],
    stroke_starts: design.stroke_starts.map(start => u32(start)),
    faults: possible_faults(design),
  }

  var is_joined = List.filled(design.lines.size, false)
  for pair in design.joined {
    (is_joined[pair.first], is_joined[pair.second]) = (true, true)
  }

  for at, line in design.lines {
    shape.add_line(line)
    if not line.is_room and not is_dot(line, design) { shape.keep_outline(line, is_joined[at]) }
  }

  for pair in design.separate {
    shape.keep_apart(design.lines[pair.first], design.lines[pair.second])
  }

  shape
}

fn possible_faults(design: Component) -> List<Fault> {
  var faults = List<Fault>()
  faults.reserve_exact(
    design.stroke_count() + design.joined.size + design.separate.size + design.parallel.size
  )
  for stroke in 0..design.stroke_count() { faults.push(:hidden(u32(stroke))) }
  for pair in design.joined { faults.push(:parted(narrowed(pair))) }
  for pair in design.separate { faults.push(:touching(narrowed(pair))) }
  for pair in design.parallel { faults.push(:filled_in(narrowed(pair))) }
  faults
}

fn narrowed(pair: component.Pair) -> Pair {
  Pair { first: u32(pair.first), second: u32(pair.second) }
}

fn Shape.add_line(edit self, line: component.Line) {
  (stroke, start) = (u32(line.stroke), u32(@pieces.size))
  for at in 1..line.path.size {
    stretch = @piece(line.path[at - 1], line.path[at])
    @stretches.push((stroke, stretch))
    if line.segment.is_slanted() { @pieces.push(stretch) }
  }

  // A level or upright line passes through its joints without being bent to them.
  ends = @piece(line.segment.start, line.segment.end)
  if not line.segment.is_slanted() { @pieces.push(ends) }
  @lines.push(Line { ends, stroke, start, end: u32(@pieces.size), is_room: line.is_room })
}

fn Shape.piece(self, from: Point, to: Point) -> Piece {
  [across, down] = @rulers
  Piece {
    x0: across.stop(from.x),
    y0: down.stop(from.y),
    x1: across.stop(to.x),
    y1: down.stop(to.y),
  }
}

pub fn Shape.segment(self, piece: Piece) -> Segment {
  [across, down] = @rulers
  Segment {
    start: Point { x: across.coordinates[piece.x0], y: down.coordinates[piece.y0] },
    end: Point { x: across.coordinates[piece.x1], y: down.coordinates[piece.y1] },
  }
}

pub fn Shape.stroke_count(self) -> Int { @stroke_starts.size - 1 }

fn is_dot(line: component.Line, design: Component) -> Bool {
  design.stroke_starts[line.stroke + 1] - design.stroke_starts[line.stroke] == 1
    and line.segment.is_slanted()
    and Axis.all.all(axis => line.segment.extent(axis) <= dot_length)
}

// A line keeps some length, a slanted one stays slanted, and an end that goes past a joint still
// does. That last is all that tells 土 from 工.
fn Shape.keep_outline(edit self, line: component.Line, is_joined: Bool) {
  segment = line.segment
  for axis in Axis.all {
    is_sweep = is_joined and segment.is_slanted() and segment.extent(axis) >= sweep_length
    @keep(axis, segment.low(axis), segment.high(axis), if is_sweep { 2 } else { 1 })
  }

  longer: Axis = if segment.extent(:across) >= segment.extent(:down) { :across } else { :down }
  @keep(longer, segment.start.on(longer), line.path[1].on(longer), 1)
  @keep(longer, segment.end.on(longer), line.path[line.path.size - 2].on(longer), 1)
}

fn Shape.keep(edit self, axis: Axis, a: Coordinate, b: Coordinate, pixels: u8) {
  edit along = @rulers[Int(axis)]
  along.keep(along.stop(a), along.stop(b), pixels)
}

// Adds the gap between two separate lines, if there's no choice about it. The search settles
// the other pairs, where the best way to part them depends on the room that there is.
fn Shape.keep_apart(edit self, first: component.Line, second: component.Line) {
  (a, b) = (first.segment, second.segment)
  (axis, gap) = match (clearance(a, b, :across), clearance(a, b, :down)) {
    (some(gap), none) => (Axis.across, gap)
    (none, some(gap)) => (Axis.down, gap)
    else => return
  }

  if confronts(a, second, axis) or confronts(b, first, axis) { @keep(axis, gap.0, gap.1, 2) }
}

// Whether the end of `a` that's nearest to `line` along this axis lies straight across from it, and
// `line` has a flat side there.
fn confronts(a: Segment, line: component.Line, axis: Axis) -> Bool {
  b = line.segment
  other = axis.other()
  nearest = if a.high(axis) < b.low(axis) { a.high(axis) } else { a.low(axis) }
  (line.is_room or b.extent(axis) == 0)
    and (a.extent(axis) == 0
      or [a.start, a.end].any(
        end => end.on(axis) == nearest and b.low(other) <= end.on(other) <= b.high(other)
      ))
}

// Returns the facing edges of two segments, if a blank row or column could go between them.
fn clearance(a: Segment, b: Segment, axis: Axis) -> (Coordinate, Coordinate)? {
  from = min(a.high(axis), b.high(axis))
  to = max(a.low(axis), b.low(axis))
  if from < to { (from, to) } else { none }
}

pub inline fn Snapping.x(self, stop: Stop) -> Int { Int(@left) + @columns[stop] }

pub inline fn Snapping.y(self, stop: Stop) -> Int { Int(@top) + @rows[stop] }

pub inline fn Snapping.draw<n>(self, pieces: [Piece], pitch: Pitch) -> Bitmap<n> {
  var ink = bitmap.blank<n>()
  for piece in pieces {
    ink = ink.union(bitmap.line<n>(pitch, @x(piece.x0), @y(piece.y0), @x(piece.x1), @y(piece.y1)))
  }

  ink
}

pub inline fn Shape.draw_line<n>(self, line: Line, snapping: Snapping, pitch: Pitch) -> Bitmap<n> {
  if not line.is_room {
    return snapping.draw<n>(@pieces[line.start..line.end], pitch)
  }

  Piece { x0, y0, x1, y1 } = line.ends
  bitmap.rectangle<n>(pitch, snapping.x(x0), snapping.y(y0), snapping.x(x1), snapping.y(y1))
}
