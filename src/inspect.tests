import sim
import ./bitmap { max_size }
import ./geometry { Point, Segment, grid }
import ./plain/ink { Ink }
import ./plain/inspect as plain_inspect
import ./plain/shape as plain_shape
import ./ruler { Place, Ruler }
import ./samples { any_design, any_ladder, drawn }
import ./shape { Fault }

type Length = Int where 1 <= it <= max_size

// Returns any places that are in order, by stop and by coordinate.
fn any_places(ruler: Ruler, pixels: Int) -> (List<Place>, [u8; grid + 1]) {
  places = ruler.coordinates.map(_ => Place(Sim.below(pixels))).sorted()
  var by_coordinate = [u8(0); grid + 1]
  for stop, coordinate in ruler.coordinates { by_coordinate[coordinate] = places[stop] }
  (places + List.filled(grid, Place(0)), by_coordinate)
}

fn converted(fault: plain_inspect.Fault, shape: Shape) -> Fault {
  match fault {
    :hidden(stroke) => :hidden(shape.checklist.strokes[stroke])
    :parted(pair) => :parted(Pair { first: u32(pair.first), second: u32(pair.second) })
    :touching(pair) => :touching(Pair { first: u32(pair.first), second: u32(pair.second) })
    :filled_in(pair) => :filled_in(Pair { first: u32(pair.first), second: u32(pair.second) })
    :swallowed(pair, end) => :swallowed(
      shape.checklist.overhangs.first_where(each => {
        each.pair == Pair { first: u32(pair.first), second: u32(pair.second) }
          and shape.segment(each.piece).end == end
      }) else panic("every such end is listed")
    )
    :evened(pair) => :evened(
      shape.checklist.differences.first_where(each => {
        each.pair == Pair {
          first: u32(min(pair.long, pair.short)),
          second: u32(max(pair.long, pair.short)),
        }
      }) else panic("every such pair is listed")
    )
  }
}

fn expect_plain_faults(strokes: Str, has_room: Bool, extent: Extent) {
  room = Segment { start: Point { x: 100, y: 10 }, end: Point { x: 70, y: 90 } }
  design = if has_room { drawn(strokes).with_room(room) } else { drawn(strokes) }
  (fast, slow) = (Shape(design), plain_shape.Shape(design))
  var inspector = Inspector(), inks = List<Ink>()
  for _ in 0..8 {
    (columns, plain_columns) = any_places(fast.rulers[0], extent.width)
    (rows, plain_rows) = any_places(fast.rulers[1], extent.height)
    plain =
      slow.draw(plain_shape.Snapping { columns: plain_columns, rows: plain_rows }, 0, 0, edit inks)
    expected = plain.faults.map(fault => converted(fault, fast))
    snapping = Snapping { columns, rows }
    worst = inspector.inspect(fast, snapping, extent)
    buried = slow.buried.map(stroke => converted(:hidden(stroke), fast))
    expect worst.map(number => fast.checklist.fault(number)) == (buried else expected.first())

    row_size = bitmap.pitch_for(extent.width).bits / 8
    for y in 0..extent.height {
      expect inspector.rows[y * row_size..][..row_size].load_le64_padded() == plain.ink.row(y)
    }

    found = inspector.survey(fast, fast.checklist, snapping, extent)
    lost = fast.checklist.differences.filter(difference => snapping.ends_set_in(difference) == 0)
    expect expected[found.count..] == lost.map(difference => Fault.evened(difference))
    surveyed = expected[..found.count]
    to_mend =
      surveyed.first_where(fault => fault is :touching(_)) else surveyed.first() else continue
    expect fast.checklist.fault(found.to_mend) == to_mend
  }
}

test "it finds what the plain inspection finds" (width: Length, height: Length, has_room: Bool) {
  expect_plain_faults(any_design(60) + ";" + any_design(60), has_room, Extent { width, height })
}

test "it finds a blank that's filled in, as the plain inspection does" (
  width: Length,
  height: Length,
) {
  crossed = "0,0 100,0; 0,100 100,100; 0,0 0,100; 100,0 100,100; 0,0 100,100; 0,100 100,0"
  expect_plain_faults(crossed, false, Extent { width: 3 + width % 3, height: 3 + height % 3 })
}

test "it finds a lost difference in length, as the plain inspection does" (
  width: Length,
  height: Length,
  has_room: Bool,
) {
  expect_plain_faults(any_ladder(60), has_room, Extent { width, height })
}
