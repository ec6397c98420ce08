// A component's strokes, and which of their lines are joined or separate. These relations are all
// that a bitmap of it is judged by.
import ./geometry { Point, Segment }

// The points that the pen passes through. A single point is a dot.
pub type Stroke = List<Point> where it.size > 0

// One straight piece of a stroke.
pub data Line {
  stroke: Size,
  segment: Segment,
  // Its start, its joints in order, and its end. It's drawn through all of them, so two joined
  // lines share a pixel wherever that joint is snapped to.
  path: List<Point>,
  // A room stands in for what a component encloses. It's drawn as a solid rectangle.
  is_room: Bool = false,
}

// The positions of two lines in a component.
pub data Pair { first: Size, second: Size }

pub type Component {
  pub readonly lines: List<Line>,
  // Stroke n has the lines in stroke_starts[n]..stroke_starts[n + 1].
  pub readonly stroke_starts: List<Size>,
  // Every pair of lines is in one of these two.
  pub readonly joined: List<Pair>,
  pub readonly separate: List<Pair>,
  // The separate pairs that run beside each other.
  pub readonly parallel: List<Pair>,
}

pub fn segments(stroke: Stroke) -> List<Segment> {
  List.filled_by(max(stroke.size - 1, 1), at => Segment {
    start: stroke[at],
    end: stroke[min(at + 1, stroke.size - 1)],
  })
}

pub fn Component.new(strokes: [Stroke]) -> Component {
  var lines = List<Line>(), stroke_starts: List<Size> = [0]
  for stroke, points in strokes {
    for segment in segments(points) {
      lines.push(Line { stroke, segment, path: [segment.start, segment.end] })
    }

    stroke_starts.push(lines.size)
  }

  var joined = List<Pair>(), separate = List<Pair>()
  for second in 0..lines.size {
    for first in 0..second {
      if lines[first].segment.joint(lines[second].segment) is some(joint) {
        lines[first].pass_through(joint)
        lines[second].pass_through(joint)
        joined.push(Pair { first, second })
      } else {
        separate.push(Pair { first, second })
      }
    }
  }

  parallel =
    separate.filter(pair => lines[pair.first].segment.runs_beside(lines[pair.second].segment))
  Component { lines, stroke_starts, joined, separate, parallel }
}

// Returns this with a room, as one more stroke that's separate from all the others.
pub fn Component.with_room(take self, room: Segment) -> Component {
  for first in 0..@lines.size { @separate.push(Pair { first, second: @lines.size }) }
  @lines.push(Line {
    stroke: @stroke_count(),
    segment: room,
    path: [room.start, room.end],
    is_room: true,
  })

  @stroke_starts.push(@lines.size)
  self
}

pub fn Component.stroke_count(self) -> Int { @stroke_starts.size - 1 }

fn Line.pass_through(edit self, joint: Point) {
  if @path.has(joint) { return }
  earlier =
    @path[1..@path.size - 1].count(point => @segment.progress(point) < @segment.progress(joint))
  @path.insert(1 + earlier, joint)
}
