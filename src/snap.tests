import sim
import ./doubts { doubts_of }
import ./geometry { Point, grid }
import ./samples { any_design, strokes_of }
import ./component { Component }

// Returns any strokes, and a short one that starts at one of their points.
fn any_design_with_dot() -> Component {
  var strokes = strokes_of(any_design(grid))
  start = sim.one_of(sim.one_of(strokes))
  near = Point {
    x: (start.x + Sim.below(51) - 25).clamp(0, grid),
    y: (start.y + Sim.below(51) - 25).clamp(0, grid),
  }

  strokes.push([start, near])
  Component(strokes)
}

// Drawn level or upright, it could pass for more of the line that it's joined to.
test "a slant that's joined to another line is drawn as a slant, or flagged" (_run: u32) {
  design = any_design_with_dot()
  shape = Shape(design)
  doubts = doubts_of(shape)
  var search = Search(shape, doubts), tight = Map<Extent, List<Extent>>()
  for _ in 0..8 {
    extent = Extent { width: 1 + Sim.below(16), height: 1 + Sim.below(16) }
    fit = search.fit(nothing, extent, edit tight)
    if fit.is_forced { continue }
    for pair in design.joined {
      for line in [pair.first, pair.second] {
        if not design.lines[line].segment.is_slanted() { continue }
        Piece { x0, y0, x1, y1 } = shape.lines[line].ends
        expect fit.columns[x0] != fit.columns[x1] and fit.rows[y0] != fit.rows[y1]
      }
    }
  }
}
