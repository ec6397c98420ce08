// Puts placed parts together into a bitmap. This is the only way to make a Glyph, so every one
// has been inspected, whatever the layout did.
import /src/component { Component }
import ./ink { Ink, max_size }
import ./inspect { Fault, Inspection }
import ./shape { Shape, Snapping }

pub type GlyphSize = Int where 1 <= it <= max_size

pub data Placement {
  part: Size,
  left: Int,
  top: Int,
  snapping: Snapping,
  // Whether it had too little room to keep its gaps.
  is_forced: Bool,
}

pub type Reason =
  | fault(Fault)  // The worst that inspection found.
  | cramped       // It has no such fault, but may have lost a slant, or the length of a line.
  | collided      // It touches a part that was drawn before it.

pub data Flag { part: Size, reason: Reason }

pub type Glyph {
  // A word for each row, as in an Ink.
  pub readonly rows: List<u64>,
  // The pixels of the lines that are to blame for the flags. It's empty if there are none.
  pub readonly marked: List<u64>,
  pub readonly flags: List<Flag>,
}

pub fn Glyph.new(
  shapes: [Shape],
  placements: [Placement],
  size: GlyphSize,
  is_bold: Bool,
  edit inks: List<Ink>,
) -> Glyph {
  var canvas = Ink(), marked = Ink(), flags = List<Flag>()
  for placement in placements {
    part = placement.part
    component = shapes[part].component
    var drawn = shapes[part].draw(placement.snapping, placement.left, placement.top, edit inks)
    edit lines = inks[..component.lines.size]
    if is_bold {
      for edit line in lines { line = line.thickened(size) }
      snapping = placement.snapping.moved(placement.left, placement.top)
      thick = shapes[part].inspect_bold(snapping, size, lines)
      drawn = Inspection { ink: thick.ink, faults: thick.faults + drawn.faults }
    }

    if shapes[part].buried is some(stroke) { drawn.faults.insert(0, :hidden(stroke)) }
    if drawn.faults.first() is some(fault) {
      flags.push(Flag { part, reason: :fault(fault) })
      mark(fault, component, lines, edit marked)
    } else if placement.is_forced or is_bold and shapes[part].has_upright_slant(lines) {
      flags.push(Flag { part, reason: :cramped })
      marked.add(drawn.ink)
    }

    if drawn.ink.touches(canvas) {
      flags.push(Flag { part, reason: :collided })
      for line in lines {
        if line.touches(canvas) { marked.add(line) }
      }
    }

    canvas.add(drawn.ink)
  }

  if not canvas.is_within(size) { panic("a stroke was placed outside the square") }
  Glyph {
    rows: canvas.first_rows(size),
    marked: marked.first_rows(if flags.is_empty() { 0 } else { size }),
    flags,
  }
}

pub fn Glyph.is_flagged(self) -> Bool { not @flags.is_empty() }

fn mark(fault: Fault, component: Component, lines: [Ink], edit marked: Ink) {
  match fault {
    :hidden(stroke) => for at, line in component.lines {
      if line.stroke == stroke { marked.add(lines[at]) }
    }
    :parted(pair) | :touching(pair) | :filled_in(pair) | :swallowed(pair, _) => {
      marked.add(lines[pair.first])
      marked.add(lines[pair.second])
    }
    :evened(pair) => {
      marked.add(lines[pair.long])
      marked.add(lines[pair.short])
    }
  }
}
