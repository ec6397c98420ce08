// Rules 1 to 3, 5 and 6 of NOTES.md, stated for the claims. Nothing here is compiled, and none of
// it is shared with the code that inspects a drawing.
part proofs/sketch

import ./bitmap { is_between, is_on_line, max_size }
import ./component { Component, Line }
import ./geometry { Axis, Point, Segment, grid }

// A component, with the column and the row that each coordinate of its grid is snapped to.
pub spec data Sketch { design: Component, columns: List<Int>, rows: List<Int> }

pub spec fn Sketch.column(self, x: Int) -> Int { @columns.get(x) else 0 }

pub spec fn Sketch.row(self, y: Int) -> Int { @rows.get(y) else 0 }

// Whether the coordinates keep their order, in a box of this size.
pub spec fn Sketch.is_in_box(self, width: Int, height: Int) -> Bool {
  opaque

  claim if result { 0 < width <= max_size and 0 < height <= max_size }

  width <= max_size
    and height <= max_size
    and is_rising(@columns, width)
    and is_rising(@rows, height)
}

// Whether its grid is stretched over a box of this size, or at most one pixel less each way.
pub spec fn Sketch.fills(self, width: Int, height: Int) -> Bool {
  opaque

  @column(grid) - @column(0) + 1 >= width - 1 and @row(grid) - @row(0) + 1 >= height - 1
}

pub spec fn is_rising(places: [Int], pixels: Int) -> Bool {
  places.size == grid + 1
    and 0 <= places[0]
    and places[grid] < pixels
    and every later in 0..grid + 1, at in 0..later { places[at] <= places[later] }
}

// A slant is bent to pass through its joints. A level or upright line has no need to be.
pub spec fn bends(line: Line) -> [Point] {
  if line.segment.is_slanted() { line.path } else { [line.segment.start, line.segment.end] }
}

pub spec fn Sketch.is_on_piece(self, from: Point, to: Point, x: Int, y: Int) -> Bool {
  is_on_line(@column(from.x), @row(from.y), @column(to.x), @row(to.y), x, y)
}

// Whether the pixel is on the way through the first `count` of these points.
pub spec fn Sketch.is_on_path(self, points: [Point], count: Int, x: Int, y: Int) -> Bool {
  opaque

  any at in 1..min(count, points.size) { @is_on_piece(points[at - 1], points[at], x, y) }
}

// Whether the line with this number has the pixel at x, y.
pub spec fn Sketch.covers(self, line: Int, x: Int, y: Int) -> Bool {
  opaque

  claim if result { 0 <= line < @design.lines.size }

  0 <= line < @design.lines.size
    and @is_on_path(bends(@design.lines[line]), bends(@design.lines[line]).size, x, y)
}

pub spec fn Sketch.has_ink(self, x: Int, y: Int) -> Bool {
  opaque

  any line in 0..@design.lines.size { @covers(line, x, y) }
}

// Every stroke can be seen, and every two lines are as they were drawn.
pub spec fn Sketch.is_faultless(self) -> Bool {
  opaque

  lines = @design.lines
  (every stroke in 0..@design.stroke_starts.size - 1 { @has_own_pixel(stroke) })
    and (every second in 0..lines.size, first in 0..second {
      if lines[first].meets(lines[second]) {
        @share_pixel(first, second) and @keeps_ends(first, second) and @keeps_ends(second, first)
      } else {
        not @touch(first, second)
          and (@have_blank_between(first, second) or not lines[first].runs_beside(lines[second]))
      }
    })
    and @keeps_lengths()
}

pub spec fn Sketch.keeps_lengths(self) -> Bool {
  opaque

  every long in 0..@design.lines.size, short in 0..@design.lines.size, axis in Axis.all {
    if @design.is_long_and_short(long, short, axis) { @is_longer(long, short, axis) }
  }
}

// Whether a line is in every column (or row) that another is in, and in at least one more.
pub spec fn Sketch.is_longer(self, long: Int, short: Int, axis: Axis) -> Bool {
  opaque

  (every at in 0..max_size { @reaches(long, axis, at) or not @reaches(short, axis, at) })
    and any at in 0..max_size { @reaches(long, axis, at) and not @reaches(short, axis, at) }
}

// Whether the line has a pixel this far along the axis.
pub spec fn Sketch.reaches(self, line: Int, axis: Axis, at: Int) -> Bool {
  opaque

  any beside in 0..max_size {
    if axis == :across { @covers(line, at, beside) } else { @covers(line, beside, at) }
  }
}

pub spec fn Sketch.has_own_pixel(self, stroke: Int) -> Bool {
  opaque

  lines = @design.lines
  any own in 0..lines.size, x in 0..max_size, y in 0..max_size {
    lines[own].stroke == stroke
      and @covers(own, x, y)
      and every other in 0..lines.size { lines[other].stroke == stroke or not @covers(other, x, y) }
  }
}

pub spec fn Sketch.share_pixel(self, first: Int, second: Int) -> Bool {
  opaque

  any x in 0..max_size, y in 0..max_size { @covers(first, x, y) and @covers(second, x, y) }
}

// Whether each end of a line is drawn clear of another line, unless it was put on that one.
pub spec fn Sketch.keeps_ends(self, line: Int, other: Int) -> Bool {
  opaque

  own = @design.lines.get(line) else return false
  met = @design.lines.get(other) else return false
  every end in [own.segment.start, own.segment.end] {
    met.segment.holds(end) or not @covers(other, @column(end.x), @row(end.y))
  }
}

// Pixels that meet at a corner touch.
pub spec fn Sketch.touch(self, first: Int, second: Int) -> Bool {
  opaque

  any x in 0..max_size, y in 0..max_size, near_x in x - 1..x + 2, near_y in y - 1..y + 2 {
    @covers(first, x, y) and @covers(second, near_x, near_y)
  }
}

// Whether some row or column has a pixel that no line has, with these two on either side of it.
pub spec fn Sketch.have_blank_between(self, first: Int, second: Int) -> Bool {
  opaque

  any x in 0..max_size, y in 0..max_size, a in 0..max_size, b in 0..max_size {
    not @has_ink(x, y)
      and (is_between(x, a, b) and @covers(first, a, y) and @covers(second, b, y)
        or is_between(y, a, b) and @covers(first, x, a) and @covers(second, x, b))
  }
}
