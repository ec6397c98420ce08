// The pixels crowd into the corners, where neighbors are common and shifts could lose a bit.
type Place = Int where 0 <= it <= 3 or 61 <= it <= 63
type Spot = (Place, Place)

fn ink_of(spots: [Spot]) -> Ink {
  var ink = Ink()
  for (x, y) in spots { ink.add_line(x, y, x, y) }
  ink
}

fn picture(ink: Ink, width: Int, height: Int) -> Text {
  List.filled_by(height, y => row_text(ink.row(y), width)).join(" ")
}

fn is_between(blank: Spot, a: Spot, b: Spot) -> Bool {
  in_row = a.1 == blank.1 and b.1 == blank.1 and min(a.0, b.0) < blank.0 < max(a.0, b.0)
  in_column = a.0 == blank.0 and b.0 == blank.0 and min(a.1, b.1) < blank.1 < max(a.1, b.1)
  in_row or in_column
}

test "the tests on rows agree with tests on single pixels" (first: List<Spot>, second: List<Spot>) {
  a = ink_of(first)
  b = ink_of(second)
  expect a.overlaps(b) == first.any(p => second.has(p))
  expect a.sticks_out_of(b) == first.any(p => not second.has(p))
  expect a.touches(b)
    == first.any(p => second.any(q => (p.0 - q.0).abs() <= 1 and (p.1 - q.1).abs() <= 1))
}

test "a blank is found exactly where there is one" (
  first: [Spot; 2],
  second: [Spot; 2],
  others: List<Spot>,
) {
  all = others + first + second
  places = [0, 1, 2, 3, 61, 62, 63]
  var canvas = ink_of(all)
  canvas.add_rectangle(4, 0, 60, 63)
  canvas.add_rectangle(0, 4, 63, 60)
  expected = places.any(x => places.any(y => {
    not all.has((x, y)) and first.any(a => second.any(b => is_between((x, y), a, b)))
  }))

  expect canvas.has_blank_between(ink_of(first), ink_of(second)) == expected
}

test "a line runs from end to end, with no break and no spare pixel" (
  x0: Pixel,
  y0: Pixel,
  x1: Pixel,
  y1: Pixel,
) {
  var ink = Ink()
  ink.add_line(x0, y0, x1, y1)
  steps = max((x1 - x0).abs(), (y1 - y0).abs())
  expect ink.rows.sum(row => row.count_ones()) == steps + 1
  expect ink.has(x0, y0)
  for step in 1..=steps {
    along = (F64(step * (x1 - x0)) / F64(steps)).round().to_int() else panic("it's small")
    down = (F64(step * (y1 - y0)) / F64(steps)).round().to_int() else panic("it's small")
    expect ink.has(x0 + along, y0 + down)
  }
}

test "two legs are mirror images, and clearing removes them" {
  var ink = Ink()
  ink.add_line(2, 0, 0, 4)
  ink.add_line(2, 0, 4, 4)
  expect picture(ink, 5, 5) == "..#.. .#.#. .#.#. #...# #...#"
  ink.clear()
  expect ink == Ink()
}
