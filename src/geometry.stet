// Exact geometry on the grid that components are drawn on. x runs right, and y runs down.
part proofs/geometry

pub const grid = 100

pub type Coordinate = Int where 0 <= it <= grid
pub type Axis = across | down

pub data Point { x: Coordinate, y: Coordinate }

// A straight piece of a stroke. If its ends are the same, it's a single point.
pub data Segment { start: Point, end: Point }

pub fn Axis.other(self) -> Axis {
  if self == :across { :down } else { :across }
}

pub fn Point.on(self, axis: Axis) -> Coordinate {
  match axis {
    :across => @x
    :down => @y
  }
}

pub fn Segment.low(self, axis: Axis) -> Coordinate { min(@start.on(axis), @end.on(axis)) }

pub fn Segment.high(self, axis: Axis) -> Coordinate { max(@start.on(axis), @end.on(axis)) }

pub fn Segment.extent(self, axis: Axis) -> Int { @high(axis) - @low(axis) }

pub fn Segment.is_slanted(self) -> Bool { @start.x != @end.x and @start.y != @end.y }

fn Segment.dx(self) -> Int { @end.x - @start.x }

fn Segment.dy(self) -> Int { @end.y - @start.y }

// How far along the segment a point is, times the segment's length.
pub fn Segment.progress(self, point: Point) -> Int {
  (point.x - @start.x) * @dx() + (point.y - @start.y) * @dy()
}

// How far to one side of the segment a point is, times the segment's length.
fn Segment.side(self, point: Point) -> Int {
  (point.y - @start.y) * @dx() - (point.x - @start.x) * @dy()
}

// Whether the point is in the rectangle that the segment spans.
pub fn Segment.surrounds(self, point: Point) -> Bool {
  @low(:across) <= point.x <= @high(:across) and @low(:down) <= point.y <= @high(:down)
}

spec fn Segment.passes_through(self, point: Point) -> Bool {
  @surrounds(point) and @side(point) == 0
}

// Whether all of the other segment is exactly on this one.
pub fn Segment.covers(self, other: Segment) -> Bool {
  [other.start, other.end].all(end => @surrounds(end) and @side(end) == 0)
}

// Returns its pieces, from each grid point that's on it to the next. A single point is one piece.
pub fn Segment.hops(self) -> List<Segment> {
  count = max(@dx().gcd(@dy()), 1)
  (dx, dy) = (@dx() / count, @dy() / count)
  List.filled_by(count, at => Segment {
    start: Point { x: @start.x + at * dx, y: @start.y + at * dy },
    end: Point { x: @start.x + (at + 1) * dx, y: @start.y + (at + 1) * dy },
  })
}

// Whether the point is less than one unit from the segment. A slanted segment passes through few
// grid points, so without this margin a stroke could seldom be made to end on one.
pub fn Segment.holds(self, point: Point) -> Bool {
  @surrounds(point) and (@start == @end or @side(point) * @side(point) < @progress(@end))
}

// Returns a grid point where the two segments meet, or none if they're separate.
pub fn Segment.joint(self, other: Segment) -> Point? {
  claim if result is some(point) { @surrounds(point) and other.surrounds(point) }

  // Two that pass through the same grid point are never taken to be separate.
  claim every point: Point {
    if @passes_through(point) and other.passes_through(point) { result is not none }
  }

  if other.holds(@start) { return @start }
  if other.holds(@end) { return @end }
  if @holds(other.start) { return other.start }
  if @holds(other.end) { return other.end }

  before = other.side(@start)
  after = other.side(@end)
  if before * after >= 0 or @side(other.start) * @side(other.end) >= 0 {
    prove every point: Point { not (@passes_through(point) and other.passes_through(point)) } by {
      meeting_is_crossing(self, other, point)
      meeting_is_crossing(other, self, point)
    }

    return none
  }

  proof crossing_is_on_both(self, other)
  proof mean_is_between(@start.x, @end.x, after.abs(), before.abs())
  proof mean_is_between(@start.y, @end.y, after.abs(), before.abs())
  proof mean_is_between(
    other.start.x,
    other.end.x,
    @side(other.end).abs(),
    @side(other.start).abs(),
  )
  proof mean_is_between(
    other.start.y,
    other.end.y,
    @side(other.end).abs(),
    @side(other.start).abs(),
  )

  // They cross, at the point that divides this segment as the distances of its ends do.
  whole = before.abs() + after.abs()
  Point {
    x: (@start.x * after.abs() + @end.x * before.abs() + whole / 2) / whole,
    y: (@start.y * after.abs() + @end.y * before.abs() + whole / 2) / whole,
  }
}

// Whether this meets the solid rectangle that has `diagonal` from corner to corner.
pub fn Segment.meets_rectangle(self, diagonal: Segment) -> Bool {
  (a, c) = (diagonal.start, diagonal.end)
  corners = [a, Point { x: c.x, y: a.y }, c, Point { x: a.x, y: c.y }]
  diagonal.surrounds(@start)
    or [0, 1, 2, 3].any(
      at => @joint(Segment { start: corners[at], end: corners[(at + 1) % 4] }) is not none
    )
}

// Whether the two are within 14 degrees of parallel, and run beside each other for some way.
pub fn Segment.runs_beside(self, other: Segment) -> Bool {
  // Two bars, or two uprights, do if they overlap along their length.
  claim every axis in Axis.all {
    if @extent(axis.other()) == 0 and other.extent(axis.other()) == 0 {
      result == (max(@low(axis), other.low(axis)) < min(@high(axis), other.high(axis)))
    }
  }

  along = @dx() * other.dx() + @dy() * other.dy()
  askew = @dx() * other.dy() - @dy() * other.dx()
  4 * askew.abs() <= along.abs()
    and Axis.all.any(axis => max(@low(axis), other.low(axis)) < min(@high(axis), other.high(axis)))
}

// Returns a vector that points from this segment toward a separate one, where they're closest.
pub fn Segment.direction_to(self, other: Segment) -> (Int, Int) {
  (out_x, out_y) = shorter(@offset_of(other.start), @offset_of(other.end))
  (back_x, back_y) = shorter(other.offset_of(@start), other.offset_of(@end))
  shorter((out_x, out_y), (-back_x, -back_y))
}

// Returns the vector to a point from the nearest spot on the segment, in hundredths of a unit.
fn Segment.offset_of(self, point: Point) -> (Int, Int) {
  whole = max(@progress(@end), 1)
  part = @progress(point).clamp(0, whole)
  (
    100 * (point.x - @start.x) - 100 * @dx() * part / whole,
    100 * (point.y - @start.y) - 100 * @dy() * part / whole,
  )
}

fn shorter(a: (Int, Int), b: (Int, Int)) -> (Int, Int) {
  if a.0 * a.0 + a.1 * a.1 <= b.0 * b.0 + b.1 * b.1 { a } else { b }
}
