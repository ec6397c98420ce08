// A shape's own gaps rule out most of its faults, and every drawing in a search keeps those gaps.
// So a search only looks for the rest, and only draws the lines that bear on them. What it settles
// on is still inspected in full.
import ./geometry { Axis }
import ./ruler { Separations, Stop }
import ./shape { Checklist, Line, Overhang, Parallel, Piece, Shape, Step }

// A column or a row, as a number of pixels past a stop.
data Mark { stop: Stop, offset: Int = 0 }

// The stops at the edges of a rectangle, on each axis.
data Bounds { low: [Stop; 2], high: [Stop; 2] }

data Survey { separations: [Separations; 2], bounds: List<Bounds> }

pub fn doubts_of(shape: Shape) -> Checklist {
  survey = Survey {
    separations: [shape.rulers[0].separations(), shape.rulers[1].separations()],
    bounds: shape.lines.map(line => bounds_of(line.ends)),
  }

  all = shape.checklist
  strokes = all.strokes.filter(stroke => {
    not shape.lines[stroke.start..stroke.end].any(
      line => survey.always_shows(line, stroke.start, stroke.end)
    )
  })

  separate = all.separate.filter(
    pair => not survey.are_apart(survey.bounds[pair.first], survey.bounds[pair.second], 2)
  )
  parallel = all.parallel.filter(each => not survey.keeps_blank(each))
  overhangs = all.overhangs.filter(each => not survey.sticks_out(each))

  var is_needed = List.filled(shape.lines.size, false)
  for stroke in strokes {
    for own in survey.bounds[stroke.start..stroke.end] { survey.note_lines_in(own, edit is_needed) }
  }

  // An overhang's own line is drawn too, since a search only tells drawings apart by their lines.
  for pair in separate + overhangs.map(each => each.pair) {
    (is_needed[pair.first], is_needed[pair.second]) = (true, true)
  }

  for Parallel { pair, .. } in parallel {
    survey.note_lines_in(
      survey.bounds[pair.first].around(survey.bounds[pair.second]),
      edit is_needed,
    )
  }

  // Joined lines are never in doubt, since they're drawn through the same point.
  Checklist {
    steps: steps_of(shape, is_needed),
    strokes,
    separate,
    parallel,
    overhangs,
    differences: all.differences,
  }
}

// Returns the steps that draw just these lines. A stroke begins at the first of them that it has.
fn steps_of(shape: Shape, is_needed: [Bool]) -> List<Step> {
  var steps = shape.checklist.steps.filter(step => is_needed[step.line])
  for at in 1..steps.size {
    is_first = shape.lines[steps[at].line].stroke != shape.lines[steps[at - 1].line].stroke
    if is_first and steps[at].begins == :line { steps[at].begins = :stroke }
  }

  steps
}

fn bounds_of(ends: Piece) -> Bounds {
  Bounds { low: [ends.low(:across), ends.low(:down)], high: [ends.high(:across), ends.high(:down)] }
}

fn Bounds.around(self, other: Bounds) -> Bounds {
  Bounds {
    low: [min(@low[0], other.low[0]), min(@low[1], other.low[1])],
    high: [max(@high[0], other.high[0]), max(@high[1], other.high[1])],
  }
}

// Notes each line that could have a pixel in these bounds.
fn Survey.note_lines_in(self, zone: Bounds, edit is_needed: [Bool]) {
  for at, line in @bounds {
    if not @are_apart(line, zone, 1) { is_needed[at] = true }
  }
}

fn Survey.are_apart(self, a: Bounds, b: Bounds, pixels: Int) -> Bool {
  [0, 1].any(axis => {
    is_ahead(
      @separations[axis],
      min(a.high[axis], b.high[axis]),
      max(a.low[axis], b.low[axis]),
      pixels,
    )
  })
}

// Whether `to` is sure to be at least this many pixels past `from`.
inline fn is_ahead(separations: Separations, from: Stop, to: Stop, pixels: Int) -> Bool {
  from <= to and separations.between(from, to) >= pixels
}

// Whether no line can reach a pixel, leaving aside the lines in start..end.
fn Survey.is_clear(self, x: Mark, y: Mark, start: Int = 0, end: Int = 0) -> Bool {
  for at, line in @bounds {
    if not (start <= at < end or @misses(line, 0, x) or @misses(line, 1, y)) { return false }
  }

  true
}

inline fn Survey.misses(self, line: Bounds, axis: Int, mark: Mark) -> Bool {
  is_ahead(@separations[axis], mark.stop, line.low[axis], 1 + mark.offset)
    or is_ahead(@separations[axis], line.high[axis], mark.stop, 1 - mark.offset)
}

// Whether the test holds at or next to one end of a run of stops, inside it.
inline fn Survey.near_either_end(
  self,
  axis: Int,
  low: Stop,
  high: Stop,
  holds: fn(Mark) -> Bool,
) -> Bool {
  for offset in 0..=1 {
    if not is_ahead(@separations[axis], low, high, offset) { return false }
    if holds(Mark { stop: low, offset }) or holds(Mark { stop: high, offset: -offset }) {
      return true
    }
  }

  false
}

// Whether a line has a pixel that's out of reach of all but its stroke's lines, in start..end.
fn Survey.always_shows(self, line: Line, start: Int, end: Int) -> Bool {
  Piece { x0, y0, x1, y1 } = line.ends
  if y0 == y1 {
    @near_either_end(0, min(x0, x1), max(x0, x1), x => @is_clear(x, Mark { stop: y0 }, start, end))
  } else if x0 == x1 {
    @near_either_end(1, min(y0, y1), max(y0, y1), y => @is_clear(Mark { stop: x0 }, y, start, end))
  } else {
    @is_clear(Mark { stop: x0 }, Mark { stop: y0 }, start, end)
      or @is_clear(Mark { stop: x1 }, Mark { stop: y1 }, start, end)
  }
}

// Whether an end is out of reach of the line that it has to be clear of.
fn Survey.sticks_out(self, overhang: Overhang) -> Bool {
  other = @bounds[overhang.pair.second]
  @misses(other, 0, Mark { stop: overhang.piece.x1 })
    or @misses(other, 1, Mark { stop: overhang.piece.y1 })
}

// Whether two lines face each other across a pixel that no line can reach.
fn Survey.keeps_blank(self, parallel: Parallel) -> Bool {
  along = parallel.facing else return false
  (axis, other) = (Int(along), Int(along.other()))
  [from, to] = parallel.between.on(along)
  [low, high] = parallel.between.on(along.other())
  is_ahead(@separations[axis], from, to, 2)
    and [Mark { stop: from, offset: 1 }, Mark { stop: to, offset: -1 }].any(between => {
      @near_either_end(other, low, high, beside => {
        if along == :across { @is_clear(between, beside) } else { @is_clear(beside, between) }
      })
    })
}
