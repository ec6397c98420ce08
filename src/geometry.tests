fn segment(x0: Coordinate, y0: Coordinate, x1: Coordinate, y1: Coordinate) -> Segment {
  Segment { start: Point { x: x0, y: y0 }, end: Point { x: x1, y: y1 } }
}

// Returns the square of the distance from a point to a segment.
fn distance_squared(x: F64, y: F64, to: Segment) -> F64 {
  (x0, y0) = (F64(to.start.x), F64(to.start.y))
  (dx, dy) = (F64(to.end.x) - x0, F64(to.end.y) - y0)
  part = if dx == 0.0 and dy == 0.0 {
    0.0
  } else {
    ((x - x0) * dx + (y - y0) * dy) / (dx * dx + dy * dy)
  }

  (x0 + part.clamp(0.0, 1.0) * dx - x).powi(2) + (y0 + part.clamp(0.0, 1.0) * dy - y).powi(2)
}

test "two segments have a joint exactly if they come within a unit" (a: Segment, b: Segment) {
  // Walking along each finds an end that's near the other, and passes within 0.2 of a crossing.
  is_joined = [(a, b), (b, a)].any(((walked, other)) => {
    List.filled_by(401, step => F64(step) / 400.0).any(part => {
      x = F64(walked.start.x) + part * F64(walked.end.x - walked.start.x)
      y = F64(walked.start.y) + part * F64(walked.end.y - walked.start.y)
      distance_squared(x, y, other) < 0.999_999
    })
  })

  expect (a.joint(b) is not none) == is_joined
  if a.joint(b) is some(joint) {
    expect [a, b].all(each => distance_squared(F64(joint.x), F64(joint.y), each) < 1.0)
  }
}

test "joints at a corner, a T, a crossing and on a slant" {
  bar = segment(0, 50, 100, 50)
  expect bar.joint(segment(100, 50, 100, 0)) == Point { x: 100, y: 50 }
  expect bar.joint(segment(30, 50, 30, 90)) == Point { x: 30, y: 50 }
  expect bar.joint(segment(30, 51, 30, 90)) is none
  expect bar.joint(segment(0, 0, 25, 75)) == Point { x: 17, y: 50 }
  expect segment(0, 0, 100, 30).joint(segment(45, 14, 45, 90)) == Point { x: 45, y: 14 }
  expect segment(0, 0, 100, 30).joint(segment(45, 15, 45, 90)) is none
}

test "only segments that face each other run side by side" {
  bar = segment(0, 0, 50, 0)
  expect bar.runs_beside(segment(90, 30, 20, 30))
  expect bar.runs_beside(segment(0, 30, 80, 40))
  expect not bar.runs_beside(segment(0, 30, 80, 70))
  expect not bar.runs_beside(segment(50, 30, 90, 30))
  expect not bar.runs_beside(segment(60, 0, 90, 0))
  expect not bar.runs_beside(segment(20, 30, 20, 30))
}

test "two slants run side by side exactly if they're within 14 degrees" (a: Segment, turn: Point) {
  // Both start at one point and head right, so they overlap along x.
  b = Segment { start: a.start, end: turn }
  if min(a.end.x, turn.x) <= a.start.x { return }

  [first, second] = [a, b].map(each => {
    F64(each.end.y - each.start.y).atan2(F64(each.end.x - each.start.x)).to_degrees()
  }) else panic("there are two")

  angle = min((first - second).abs(), 180.0 - (first - second).abs())
  if angle < 14.03 { expect a.runs_beside(b) }
  if angle > 14.04 { expect not a.runs_beside(b) }
}

test "a rise of one in four is the most that still runs beside a bar" {
  bar = segment(0, 0, 100, 0)
  expect bar.runs_beside(segment(0, 30, 100, 55)) and not bar.runs_beside(segment(0, 30, 100, 56))
  expect segment(100, 30, 0, 55).runs_beside(bar) and not segment(100, 30, 0, 56).runs_beside(bar)
}
