import sim
import ./geometry { Point, Segment }
import ./inspect { Inspector }
import ./placer { Placer }
import ./ruler { Gap, Room, Ruler }
import ./samples { any_design, drawn }
import ./shape { Extent, Snapping }

// Returns crowded places that keep the ruler's gaps.
fn any_places(ruler: Ruler) -> List<u8> {
  var placer = Placer(ruler)
  var id = placer.start(Room {}, placer.spans.least(Room {}) + Sim.below(4))
  to = 1 + Sim.below(placer.spans.stops - 1)
  gap = Gap { from: u8(Sim.below(to)), to: u8(to), pixels: u8(Sim.below(4)) }
  if placer.has_room(id, gap) { id = placer.stricter(id, gap) }
  copy placer.places(id)[..placer.spans.stops]
}

test "bars leave no doubt, and dots that could be parted either way do" {
  expect Doubts(Shape(drawn(samples.sun))) == Doubts { lines: [], faults: [] }
  expect Doubts(Shape(drawn("0,0 100,0; 45,45; 55,55"))).lines == [1, 2]
}

test "a drawing that keeps the gaps has no fault but those in doubt" (has_room: Bool, _run: u32) {
  room = Segment { start: Point { x: 100, y: 10 }, end: Point { x: 70, y: 90 } }
  design = drawn(any_design(60))
  shape = Shape(if has_room { design.with_room(room) } else { design })
  doubts = Doubts(shape)
  every_line = List.filled_by(shape.lines.size, at => u32(at))
  var inspector = Inspector()
  for _ in 0..8 {
    (columns, rows) = (any_places(shape.rulers[0]), any_places(shape.rulers[1]))
    extent = Extent { width: columns[columns.size - 1] + 1, height: rows[rows.size - 1] + 1 }
    all = inspector.inspect(shape, every_line, shape.faults, Snapping { columns, rows }, extent)
    few = inspector.inspect(shape, doubts.lines, doubts.faults, Snapping { columns, rows }, extent)
    expect few.count == all.count and doubts.faults.get(few.first) == shape.faults.get(all.first)
  }
}
