import sim
import ./geometry { Point, Segment }
import ./inspect { Inspector }
import ./placer { Placer }
import ./ruler { Gap, Places, Room, Ruler }
import ./samples { any_design, drawn }
import ./shape { Extent, Snapping }

// Returns crowded places that keep the ruler's gaps.
fn any_places(ruler: Ruler) -> (Places, Int) {
  var placer = Placer(ruler)
  pixels = placer.separations.least(Room {}) + Sim.below(4)
  var id = placer.start(Room {}, pixels)
  to = 1 + Sim.below(placer.separations.stops - 1)
  gap = Gap { from: u8(Sim.below(to)), to: u8(to), pixels: u8(Sim.below(4)) }
  if placer.has_room(id, gap) { id = placer.stricter(id, gap) }
  (placer.copied(id), pixels)
}

test "bars leave no doubt, and dots that could be parted either way do" {
  expect doubts_of(Shape(drawn(samples.sun))) == Checklist {}
  expect doubts_of(Shape(drawn("0,0 100,0; 45,45; 55,55"))).steps.map(step => step.line) == [1, 2]
}

test "a stroke still hides another when its first line isn't drawn" {
  shape = Shape(drawn("0,0; 100,100 0,100 0,0"))
  (columns, width) = any_places(shape.rulers[0])
  (rows, height) = any_places(shape.rulers[1])
  var inspector = Inspector()
  expect inspector.survey(
    shape,
    doubts_of(shape),
    Snapping { columns, rows },
    Extent { width, height },
  ).count == 1
}

test "a drawing that keeps the gaps has no fault but those in doubt" (has_room: Bool, _run: u32) {
  room = Segment { start: Point { x: 100, y: 10 }, end: Point { x: 70, y: 90 } }
  design = drawn(any_design(60))
  shape = Shape(if has_room { design.with_room(room) } else { design })
  doubts = doubts_of(shape)
  var inspector = Inspector()
  for _ in 0..8 {
    (columns, width) = any_places(shape.rulers[0])
    (rows, height) = any_places(shape.rulers[1])
    snapping = Snapping { columns, rows }
    all = inspector.survey(shape, shape.checklist, snapping, Extent { width, height })
    few = inspector.survey(shape, doubts, snapping, Extent { width, height })
    expect few.count == all.count
    if all.count > 0 {
      expect doubts.fault(few.to_mend) == shape.checklist.fault(all.to_mend)
    }
  }
}
