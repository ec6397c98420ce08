// Lemmas about where two segments meet.
part of geometry

proof fn mean_is_between(a: Int, b: Int, a_weight: Int, b_weight: Int) {
  spec whole = a_weight + b_weight

  require a >= 0, b >= 0, a_weight > 0, b_weight > 0

  claim min(a, b) <= (a * a_weight + b * b_weight + whole / 2) / whole <= max(a, b)
}

// Dividing either segment as the distances of its ends do gives the same point.
proof fn crossing_is_on_both(a: Segment, b: Segment) {
  spec (p, q) = (b.side(a.start), b.side(a.end))
  spec (r, s) = (a.side(b.start), a.side(b.end))

  require p * q < 0, r * s < 0

  claim p.abs() + q.abs() == r.abs() + s.abs()
  claim a.start.x * q.abs() + a.end.x * p.abs() == b.start.x * s.abs() + b.end.x * r.abs()
  claim a.start.y * q.abs() + a.end.y * p.abs() == b.start.y * s.abs() + b.end.y * r.abs()

  signs_differ(p, q)
  signs_differ(r, s)
}

proof fn signs_differ(p: Int, q: Int) {
  require p * q < 0
  claim p > 0 and q < 0 or p < 0 and q > 0
}

// If they share a point, and neither has an end on the other, then a's ends are on opposite sides
// of b.
proof fn meeting_is_crossing(a: Segment, b: Segment, point: Point) {
  require a.passes_through(point), b.passes_through(point)
  require not b.holds(a.start), not b.holds(a.end), not a.holds(b.start), not a.holds(b.end)
  claim b.side(a.start) * b.side(a.end) < 0

  (p, q) = (b.side(a.start), b.side(a.end))
  holds_its_points(b, point)
  holds_its_points(a, point)
  is_inside(a, point)
  is_inside(b, point)
  prove p * (a.end.y - point.y) + q * (point.y - a.start.y)
    == b.side(point) * a.dy() - a.side(point) * b.dy()
  if p == 0 and q == 0 { overlap_has_an_end(a, b, point) }
  if a.dx() != 0 {
    have_opposite_signs(p, q, a.end.x - point.x, point.x - a.start.x)
  } else {
    have_opposite_signs(p, q, a.end.y - point.y, point.y - a.start.y)
  }
}

proof fn have_opposite_signs(p: Int, q: Int, u: Int, v: Int) {
  require p * u + q * v == 0, u > 0 and v > 0 or u < 0 and v < 0, p != 0 or q != 0
  claim p * q < 0
}

proof fn holds_its_points(a: Segment, point: Point) {
  require a.passes_through(point)
  claim a.holds(point)
}

proof fn is_inside(a: Segment, point: Point) {
  require a.passes_through(point), point != a.start, point != a.end
  claim a.dx() == 0 or a.low(:across) < point.x < a.high(:across)
  claim a.dy() == 0 or a.low(:down) < point.y < a.high(:down)
}

// Of two segments that share a point and lie on one line, one has an end on the other.
proof fn overlap_has_an_end(a: Segment, b: Segment, point: Point) {
  require a.passes_through(point), b.passes_through(point), b.start != b.end
  require b.side(a.start) == 0, b.side(a.end) == 0
  claim b.holds(a.start) or b.holds(a.end) or a.holds(b.start) or a.holds(b.end)

  if b.surrounds(a.start) {
    holds_its_points(b, a.start)
  } else if b.surrounds(a.end) {
    holds_its_points(b, a.end)
  } else {
    in_step(b, a.start, b.start)
    in_step(b, a.start, b.end)
    in_step(b, a.end, b.start)
    prove a.surrounds(b.start)
    prove a.side(b.start) == 0
  }
}

// Two points on a segment's line are in the same order on both axes, as its ends are.
proof fn in_step(line: Segment, from: Point, to: Point) {
  require line.side(from) == 0, line.side(to) == 0
  claim (to.y - from.y).sign() * line.dx().sign() == (to.x - from.x).sign() * line.dy().sign()
}
