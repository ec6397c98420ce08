// The rules of sketch.stet, stated for a part that's drawn in bold. Nothing here is compiled.
import ./bitmap { is_between, max_size }
import ./geometry { Axis }
import ./sketch { Sketch }

// A sketch whose ink has spread, within its first `span` columns.
pub spec data Thick { sketch: Sketch, span: Int }

// Whether ink in the column `from` reaches the column `x`, where there are this many in all.
pub spec fn spreads(from: Int, x: Int, columns: Int) -> Bool {
  0 <= x < columns and (x == from or x == if from == columns - 1 { from - 1 } else { from + 1 })
}

// How many columns a part of this width takes in bold, at its place in a square of this size. One
// that's wholly in the last column spreads left, and looks just as if it had spread right.
pub spec fn span_at(width: Int, left: Int, size: Int) -> Int {
  if left + width == size and width > 1 { width } else { width + 1 }
}

pub spec fn Thick.covers(self, line: Int, x: Int, y: Int) -> Bool {
  opaque

  spreads(x, x, @span) and @sketch.covers(line, x, y)
    or spreads(x - 1, x, @span) and @sketch.covers(line, x - 1, y)
    or spreads(x + 1, x, @span) and @sketch.covers(line, x + 1, y)
}

pub spec fn Thick.has_ink(self, x: Int, y: Int) -> Bool {
  opaque

  any line in 0..@sketch.design.lines.size { @covers(line, x, y) }
}

// Two lines that share a pixel in the sketch still do, so that isn't stated again.
pub spec fn Thick.is_faultless(self) -> Bool {
  opaque

  lines = @sketch.design.lines
  (every stroke in 0..@sketch.design.stroke_starts.size - 1 { @has_own_pixel(stroke) })
    and (every second in 0..lines.size, first in 0..second {
      if lines[first].meets(lines[second]) {
        @keeps_ends(first, second) and @keeps_ends(second, first)
      } else {
        not @touch(first, second)
          and (@have_blank_between(first, second) or not lines[first].runs_beside(lines[second]))
      }
    })
    and @keeps_lengths()
}

pub spec fn Thick.keeps_lengths(self) -> Bool {
  opaque

  design = @sketch.design
  every long in 0..design.lines.size, short in 0..design.lines.size, axis in Axis.all {
    if design.is_long_and_short(long, short, axis) { @is_longer(long, short, axis) }
  }
}

pub spec fn Thick.is_longer(self, long: Int, short: Int, axis: Axis) -> Bool {
  opaque

  (every at in 0..max_size { @reaches(long, axis, at) or not @reaches(short, axis, at) })
    and any at in 0..max_size { @reaches(long, axis, at) and not @reaches(short, axis, at) }
}

pub spec fn Thick.reaches(self, line: Int, axis: Axis, at: Int) -> Bool {
  opaque

  any beside in 0..max_size {
    if axis == :across { @covers(line, at, beside) } else { @covers(line, beside, at) }
  }
}

pub spec fn Thick.has_own_pixel(self, stroke: Int) -> Bool {
  opaque

  lines = @sketch.design.lines
  any own in 0..lines.size, x in 0..max_size, y in 0..max_size {
    lines[own].stroke == stroke
      and @covers(own, x, y)
      and every other in 0..lines.size { lines[other].stroke == stroke or not @covers(other, x, y) }
  }
}

// Whether each end of a line has a pixel that's clear of another line, unless it was put on that
// one.
pub spec fn Thick.keeps_ends(self, line: Int, other: Int) -> Bool {
  opaque

  own = @sketch.design.lines.get(line) else return false
  met = @sketch.design.lines.get(other) else return false
  every end in [own.segment.start, own.segment.end] {
    met.segment.holds(end) or @sticks_out(@sketch.column(end.x), @sketch.row(end.y), other)
  }
}

// Whether a pixel of the sketch reaches one that the line lacks.
pub spec fn Thick.sticks_out(self, column: Int, y: Int, line: Int) -> Bool {
  opaque

  any x in 0..max_size { spreads(column, x, @span) and not @covers(line, x, y) }
}

pub spec fn Thick.touch(self, first: Int, second: Int) -> Bool {
  opaque

  any x in 0..max_size, y in 0..max_size, near_x in x - 1..x + 2, near_y in y - 1..y + 2 {
    @covers(first, x, y) and @covers(second, near_x, near_y)
  }
}

pub spec fn Thick.have_blank_between(self, first: Int, second: Int) -> Bool {
  opaque

  any x in 0..max_size, y in 0..max_size, a in 0..max_size, b in 0..max_size {
    not @has_ink(x, y)
      and (is_between(x, a, b) and @covers(first, a, y) and @covers(second, b, y)
        or is_between(y, a, b) and @covers(first, x, a) and @covers(second, x, b))
  }
}
