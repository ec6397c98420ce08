// A component's strokes, and which of their lines are joined, separate, or long and short. These
// relations are all that a bitmap of it is judged by.
part proofs/component

import ./geometry { Axis, Point, Segment }

// How many units shorter a stroke has to be for the difference to be kept.
const least_difference = 20

// The points that the pen passes through. A single point is a dot.
pub type Stroke = List<Point> where it.size > 0

// One straight piece of a stroke.
pub data Line {
  stroke: Size,
  segment: Segment,
  // Its start, its joints in order, and its end. It's drawn through all of them, so two joined
  // lines share a pixel wherever that joint is snapped to.
  path: List<Point>,
  // A room stands in for what a component encloses. It's drawn as a solid rectangle.
  is_room: Bool = false,
}

// The positions of two lines in a component.
pub data Pair { first: Size, second: Size }

// The positions of two lines whose difference in length has to show, such as the bars of 土. Both
// run along the axis.
pub data LongAndShort { long: Size, short: Size, axis: Axis }

pub type Component {
  pub readonly lines: List<Line>,
  // Stroke n has the lines in stroke_starts[n]..stroke_starts[n + 1].
  pub readonly stroke_starts: List<Size>,
  pub readonly joined: List<Pair>,
  pub readonly separate: List<Pair>,
  // The separate pairs that run beside each other.
  pub readonly parallel: List<Pair>,
}
  claim are_grouped(@lines, @stroke_starts)
  claim every line in @lines { line.has_true_path() }
  // Every pair of lines is listed as joined or separate, and a separate one may be parallel too.
  claim every second in 0..@lines.size, first in 0..second {
    if @lines[first].meets(@lines[second]) {
      @joined.has(Pair { first, second })
    } else {
      @separate.has(Pair { first, second })
        and (@parallel.has(Pair { first, second }) or not @lines[first].runs_beside(@lines[second]))
    }
  }
  // No pair is listed wrongly.
  claim every pair in @joined {
    pair.first < pair.second < @lines.size and @lines[pair.first].meets(@lines[pair.second])
  }
  claim every pair in @separate {
    pair.first < pair.second < @lines.size and not @lines[pair.first].meets(@lines[pair.second])
  }
  claim every pair in @parallel {
    @separate.has(pair)
      and pair.first < pair.second < @lines.size
      and @lines[pair.first].runs_beside(@lines[pair.second])
  }

pub spec fn Line.meets(self, other: Line) -> Bool {
  not @is_room and not other.is_room and have_joint(@segment, other.segment)
}

pub spec fn Line.runs_beside(self, other: Line) -> Bool {
  not @is_room and not other.is_room and are_beside(@segment, other.segment)
}

spec fn have_joint(a: Segment, b: Segment) -> Bool {
  opaque

  a.joint(b) is not none
}

spec fn are_beside(a: Segment, b: Segment) -> Bool {
  opaque

  a.runs_beside(b)
}

// Whether two of its lines are a long and short pair, as README.md defines one.
pub spec fn Component.is_long_and_short(self, long: Int, short: Int, axis: Axis) -> Bool {
  opaque

  claim if result { 0 <= long < @lines.size and 0 <= short < @lines.size }

  a = @lines.get(long) else return false
  b = @lines.get(short) else return false
  @is_stroke_along(a, axis)
    and @is_stroke_along(b, axis)
    and not @joins(long, short)
    and (any line in 0..@lines.size { @joins(line, long) and @joins(line, short) })
    and a.segment.low(axis) <= b.segment.low(axis)
    and b.segment.high(axis) <= a.segment.high(axis)
    and b.segment.extent(axis) + 20 <= a.segment.extent(axis)
}

// Whether the line is all of its stroke, and has two ends that differ only along this axis.
spec fn Component.is_stroke_along(self, line: Line, axis: Axis) -> Bool {
  (start, end) = (line.segment.start, line.segment.end)
  @stroke_starts.get(line.stroke) is some(first)
    and @stroke_starts.get(line.stroke + 1) == first + 1
    and start.on(axis) != end.on(axis)
    and start.on(axis.other()) == end.on(axis.other())
}

spec fn Component.joins(self, a: Int, b: Int) -> Bool {
  first = @lines.get(min(a, b)) else return false
  second = @lines.get(max(a, b)) else return false
  first.meets(second)
}

// Whether its path goes from its start to its end, and stays in the rectangle between them.
pub spec fn Line.has_true_path(self) -> Bool {
  opaque

  @path.size >= 2
    and @path[0] == @segment.start
    and @path[@path.size - 1] == @segment.end
    and every point in @path { @segment.surrounds(point) }
}

// Whether the strokes take the lines in order, and each has at least one.
pub spec fn are_grouped(lines: [Line], starts: [Size]) -> Bool {
  starts.size > 0
    and starts[0] == 0
    and starts[starts.size - 1] == lines.size
    and (every later in 0..starts.size, stroke in 0..later { starts[stroke] < starts[later] })
    and every at, line in lines {
      line.stroke + 1 < starts.size and starts[line.stroke] <= at < starts[line.stroke + 1]
    }
}

// Whether these are all the lines of the strokes, and no others.
pub spec fn are_lines_of(lines: [Line], starts: [Size], strokes: [Stroke]) -> Bool {
  starts.size == strokes.size + 1
    and (every stroke, points in strokes {
      starts[stroke + 1] - starts[stroke] == max(points.size - 1, 1)
    })
    and every at, line in lines {
      not line.is_room
        and line.stroke < strokes.size
        and is_piece_of(line.segment, strokes[line.stroke], at - starts[line.stroke])
    }
}

// A dot's one piece starts and ends at its point.
spec fn is_piece_of(segment: Segment, points: [Point], at: Int) -> Bool {
  0 <= at < points.size
    and segment.start == points[at]
    and segment.end == points[min(at + 1, points.size - 1)]
}

pub spec fn Component.is_made_of(self, strokes: [Stroke]) -> Bool {
  opaque

  claim if result { @has_no_room() }

  are_lines_of(@lines, @stroke_starts, strokes)
}

pub spec fn Component.has_no_room(self) -> Bool {
  every line in @lines { not line.is_room }
}

pub fn segments(stroke: Stroke) -> List<Segment> {
  claim result.size == max(stroke.size - 1, 1)
  claim every at, segment in result { is_piece_of(segment, stroke, at) }

  List.filled_by(max(stroke.size - 1, 1), at => Segment {
    start: stroke[at],
    end: stroke[min(at + 1, stroke.size - 1)],
  })
}

pub fn Component.new(strokes: [Stroke]) -> Component {
  claim result.is_made_of(strokes)

  (straight, stroke_starts) = lines_of(strokes)
  var lines = straight, joined = List<Pair>(), separate = List<Pair>()
  spec unjoined = lines
  for second in 0..lines.size {
    for first in 0..second {
      invariant are_same_lines(lines, unjoined)
      invariant every later in 0..second, earlier in 0..later {
        is_listed(Pair { first: earlier, second: later }, joined, separate)
      }

      invariant every earlier in 0..first {
        is_listed(Pair { first: earlier, second }, joined, separate)
      }

      invariant are_all(joined, unjoined, true) and are_all(separate, unjoined, false)

      if lines[first].segment.joint(lines[second].segment) is some(joint) {
        lines[first].pass_through(joint)
        lines[second].pass_through(joint)
        joined.push(Pair { first, second })
      } else {
        prove not unjoined[first].meets(unjoined[second])
        separate.push(Pair { first, second })
      }
    }
  }

  parallel =
    separate.filter(pair => lines[pair.first].segment.runs_beside(lines[pair.second].segment))
  prove every pair in separate {
    parallel.has(pair) == lines[pair.first].runs_beside(lines[pair.second])
  }

  Component { lines, stroke_starts, joined, separate, parallel }
}

// Returns the strokes' lines with no joints, and where each stroke's begin.
fn lines_of(strokes: [Stroke]) -> (List<Line>, List<Size>) {
  claim are_grouped(result.0, result.1) and are_lines_of(result.0, result.1, strokes)
  claim every line in result.0 { line.has_true_path() }

  var lines = List<Line>(), starts: List<Size> = [0]
  for stroke, points in strokes {
    lines.append(segments(points)
      .map(segment => Line { stroke, segment, path: [segment.start, segment.end] }))
    starts.push(lines.size)
  }

  (lines, starts)
}

// Returns this with a room, as one more stroke that's separate from all the others.
pub fn Component.with_room(take self, room: Segment) -> Component {
  (stroke, second) = (@stroke_count(), @lines.size)
  @separate.append(List.filled_by(second, first => Pair { first, second }))
  prove every first in 0..second {
    @separate[@separate.size - second + first] == Pair { first, second }
  }

  @lines.push(Line { stroke, segment: room, path: [room.start, room.end], is_room: true })

  @stroke_starts.push(@lines.size)
  self
}

pub fn Component.stroke_count(self) -> Int { @stroke_starts.size - 1 }

// Returns the first stroke that's buried: it lies exactly on others, all along its length.
pub fn Component.first_buried(self) -> u32? {
  for stroke in 0..@stroke_count() {
    own = @lines[@stroke_starts[stroke]..@stroke_starts[stroke + 1]]
    if own.all(line => @is_buried(line)) { return u32(stroke) }
  }

  none
}

// Every line ends on a grid point, so one that runs along some of a hop covers all of it.
fn Component.is_buried(self, line: Line) -> Bool {
  line.segment.hops().all(hop => {
    @lines.any(other => other.stroke != line.stroke and other.segment.covers(hop))
  })
}

pub fn Component.long_and_short_pairs(self) -> List<LongAndShort> {
  claim every pair in result { @is_long_and_short(pair.long, pair.short, pair.axis) }
  claim every long in 0..@lines.size, short in 0..@lines.size, axis in Axis.all {
    if @is_long_and_short(long, short, axis) { result.has(LongAndShort { long, short, axis }) }
  }

  neighbors = @neighbors()
  var pairs = List<LongAndShort>()
  for at, Pair { first, second } in @separate {
    invariant every done in @separate[..at], axis in Axis.all {
      @is_listed_if_pair(done.first, done.second, axis, pairs)
        and @is_listed_if_pair(done.second, done.first, axis, pairs)
    }

    axis = @direction(first) else continue
    if @direction(second) != axis { continue }
    if @outreaches(first, second, axis) and @are_bridged(first, second, neighbors) {
      pairs.push(LongAndShort { long: first, short: second, axis })
    } else if @outreaches(second, first, axis) and @are_bridged(first, second, neighbors) {
      pairs.push(LongAndShort { long: second, short: first, axis })
    }
  }

  // The loop saw every pair, since the two lines of one are separate.
  prove every long in 0..@lines.size, short in 0..@lines.size, axis in Axis.all {
    @is_listed_if_pair(long, short, axis, pairs)
  } by {
    if @is_long_and_short(long, short, axis) {
      prove @separate.has(Pair { first: min(long, short), second: max(long, short) })
    }
  }

  pairs
}

// Returns the axis that a line runs along, if it's a whole stroke, and is level or upright.
fn Component.direction(self, line: Size) -> Axis? {
  claim line < @lines.size
    and every axis in Axis.all { (result == axis) == @is_stroke_along(@lines[line], axis) }

  Line { stroke, segment, .. } = @lines[line]
  if @stroke_starts[stroke + 1] - @stroke_starts[stroke] > 1 { return none }
  if segment.is_slanted() or segment.start == segment.end { return none }
  if segment.start.y == segment.end.y { :across } else { :down }
}

fn Component.outreaches(self, long: Size, short: Size, axis: Axis) -> Bool {
  (a, b) = (@lines[long].segment, @lines[short].segment)
  a.low(axis) <= b.low(axis)
    and b.high(axis) <= a.high(axis)
    and a.extent(axis) - b.extent(axis) >= least_difference
}

// Returns the lines that are joined to each line, which in a large part are few of them.
fn Component.neighbors(self) -> List<List<Size>> {
  claim @are_neighbors(result)

  var all = List.filled(@lines.size, List<Size>())
  for at, Pair { first, second } in @joined {
    invariant every done in @joined[..at] {
      all[done.first].has(done.second) and all[done.second].has(done.first)
    }

    all[first].push(second)
    all[second].push(first)
  }

  all
}

// Whether some one line is joined to both.
fn Component.are_bridged(self, first: Size, second: Size, neighbors: [List<Size>]) -> Bool {
  proved require @are_neighbors(neighbors) and first < @lines.size
  claim if not @joins(first, second) {
    result == any line in 0..@lines.size { @joins(line, first) and @joins(line, second) }
  }

  neighbors[first].any(bridge => @are_joined(bridge, second))
}

fn Component.are_joined(self, a: Size, b: Size) -> Bool {
  claim result == @joins(a, b)

  (first, second) = (@lines[min(a, b)], @lines[max(a, b)])
  not first.is_room and not second.is_room and first.segment.joint(second.segment) is not none
}

fn Line.pass_through(edit self, joint: Point) {
  proved require @has_true_path() and @segment.surrounds(joint)
  claim @has_true_path() and @path.has(joint)
  claim self == Line { ..old self, path: @path }

  if @path.has(joint) { return }
  earlier =
    @path[1..@path.size - 1].count(point => @segment.progress(point) < @segment.progress(joint))
  @path.insert(1 + earlier, joint)
}
