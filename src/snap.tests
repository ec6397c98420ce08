import sim
import ./doubts { doubts_of }
import ./geometry { Point, grid }
import ./samples { any_design, any_ladder, drawn, strokes_of }
import ./component { Component }

// Returns any strokes, and a short one that starts at one of their points.
fn any_design_with_dot() -> Component {
  var strokes = strokes_of(any_design(grid))
  start = sim.one_of(sim.one_of(strokes))
  near = Point {
    x: (start.x + Sim.below(51) - 25).clamp(0, grid),
    y: (start.y + Sim.below(51) - 25).clamp(0, grid),
  }

  strokes.push([start, near])
  Component(strokes)
}

// Drawn level or upright, it could pass for more of the line that it's joined to.
test "a slant that's joined to another line is drawn as a slant, or flagged" (_run: u32) {
  design = any_design_with_dot()
  shape = Shape(design)
  doubts = doubts_of(shape)
  var search = Search(shape, doubts), tight: Tight = Map()
  for _ in 0..8 {
    extent = Extent { width: 1 + Sim.below(16), height: 1 + Sim.below(16) }
    fit = search.fit(nothing, extent, edit tight)
    if fit.is_forced { continue }
    for pair in design.joined {
      for line in [pair.first, pair.second] {
        if not design.lines[line].segment.is_slanted() { continue }
        Piece { x0, y0, x1, y1 } = shape.lines[line].ends
        expect fit.columns[x0] != fit.columns[x1] and fit.rows[y0] != fit.rows[y1]
      }
    }
  }
}

test "a part fills any box to within a pixel, and all of it if it's forced" (_run: u32) {
  shape = Shape(any_design_with_dot())
  doubts = doubts_of(shape)
  var search = Search(shape, doubts), tight: Tight = Map()
  (right, bottom) = (shape.rulers[0].stop(grid), shape.rulers[1].stop(grid))
  for width in 1..=24 {
    for height in 1..=24 {
      fit = search.fit(nothing, Extent { width, height }, edit tight)
      slack = if fit.is_forced { 0 } else { 1 }
      expect width - (fit.columns[right] - fit.columns[0] + 1) <= slack
      expect height - (fit.rows[bottom] - fit.rows[0] + 1) <= slack
    }
  }
}

fn needs(design: Str) -> List<(Int, Int)> {
  shape = Shape(drawn(design))
  doubts = doubts_of(shape)
  var search = Search(shape, doubts)
  search.tight_extents(:every_rule, nothing).map(extent => (extent.width, extent.height))
}

test "a part needs a pixel for a difference in length, unless its other gaps give one" {
  expect needs("10,0 91,0; 50,0 50,100; 0,100 100,100") == [(3, 3)]
  expect needs("10,0 90,0; 50,0 50,100; 0,100 100,100") == [(4, 3)]
  expect needs("50,0 90,0; 50,0 50,100; 0,100 100,100") == [(3, 3)]
  expect needs("20,0 80,0; 10,50 90,50; 50,0 50,100; 0,100 100,100") == [(5, 5)]

  // Both short bars can share the pixel at the right.
  expect needs("15,0 80,0; 0,50 80,50; 50,0 50,100; 0,100 100,100") == [(4, 5)]
}

// Whether a drawing is found that fills the box to within a pixel.
fn Search.can_fill(edit self, aim: Aim, box: Extent) -> Bool {
  [(0, 0), (0, 1), (1, 0), (1, 1)].any(((columns, rows)) => {
    @snap(aim, nothing, Extent { width: box.width - columns, height: box.height - rows })
      is not none
  })
}

test "a difference in length never costs a part any other rule" (_run: u32) {
  shape = Shape(drawn(any_ladder(grid)))
  doubts = doubts_of(shape)
  var search = Search(shape, doubts), tight: Tight = Map(), inspector = Inspector()
  for least in search.tight_extents(:all_but_lengths, nothing) {
    extent = Extent {
      width: min(least.width + Sim.below(3), max_size),
      height: min(least.height + Sim.below(3), max_size),
    }

    fit = search.fit(nothing, extent, edit tight)
    if fit.is_forced {
      expect not search.can_fill(:all_but_lengths, extent)
      continue
    }

    snapping = Snapping { columns: fit.columns, rows: fit.rows }
    worst = inspector.inspect(shape, snapping, extent) else continue
    expect shape.checklist.fault(worst) is :evened(_)
  }
}

// Returns at how many ends each short stroke is set in.
fn ends_set_in(design: Str, width: Int, height: Int) -> List<Int> {
  shape = Shape(drawn(design))
  doubts = doubts_of(shape)
  var search = Search(shape, doubts), tight: Tight = Map()
  fit = search.fit(nothing, Extent { width, height }, edit tight)
  snapping = Snapping { columns: fit.columns, rows: fit.rows }
  shape.checklist.differences.map(difference => snapping.ends_set_in(difference))
}

test "each centered short stroke is set in at both ends if there's room for it" {
  nested = "20,0 80,0; 10,50 90,50; 50,0 50,100; 0,100 100,100"
  expect ends_set_in(nested, 5, 5).all(ends => ends > 0)
  expect ends_set_in(nested, 6, 5) == [2, 2, 1]
  for width in 7..=max_size { expect ends_set_in(nested, width, 5) == [2, 2, 2] }

  // 工 beside H. One that has no room doesn't hold back the other.
  both = "10,0 30,0; 20,0 20,100; 0,100 40,100; 60,0 60,100; 60,50 100,50; 100,10 100,90"
  expect ends_set_in(both, 8, 5) == [1, 2]
  expect ends_set_in(both, 9, 4) == [2, 1]
  expect ends_set_in(both, 9, 5) == [2, 2]
}
