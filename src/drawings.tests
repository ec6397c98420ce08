import ./geometry { grid }
import ./samples { drawn }

// Adds a box that's three rows high, and returns why it's flagged.
fn reason_for(width: u8, is_forced: Bool) -> Reason? {
  shape = Shape(drawn("0,0 0,100; 0,0 100,0 100,100; 0,100 100,100"))
  var box = Drawings(shape)
  var fit = Fit { columns: [0; grid + 1], rows: [0; grid + 1], is_forced }, inspector = Inspector()
  (fit.columns[1], fit.rows[1]) = (width - 1, 2)
  id = box.add(shape, fit, Extent { width, height: 3 }, edit inspector)
  box.thin_reason(id)
}

test "a fault is flagged even if the search thought that the part had room" {
  expect reason_for(2, false) == Reason { kind: :hidden, first: 3 }
  expect reason_for(3, false) is none
}

test "a forced part is flagged even if inspection finds nothing" {
  expect reason_for(3, true) == Reason { kind: :cramped }
}

// Adds a box with a cross in it, five columns wide.
fn reason_between_bars(height: u8) -> Reason? {
  shape =
    Shape(drawn("0,0 100,0; 0,100 100,100; 0,0 100,100; 100,0 0,100; 0,0 0,100; 100,0 100,100"))
  var part = Drawings(shape), inspector = Inspector()
  var fit = Fit { columns: [0; grid + 1], rows: [0; grid + 1], is_forced: false }
  (fit.columns[1], fit.columns[2], fit.rows[1], fit.rows[2]) = (2, 4, height / 2, height - 1)
  id = part.add(shape, fit, Extent { width: 5, height }, edit inspector)
  part.thin_reason(id)
}

test "two parallel bars are flagged if other strokes fill the row between them" {
  expect reason_between_bars(3) == Reason { kind: :filled_in, first: 1, second: 2 }
  expect reason_between_bars(5) is none
}

// Adds a slant that crosses a bar, with its top end in this row and the bar in row 1.
fn reason_with_end_in(row: u8) -> Reason? {
  shape = Shape(drawn("0,30 100,30; 80,22 0,90"))
  var part = Drawings(shape), inspector = Inspector()
  var fit = Fit { columns: [0; grid + 1], rows: [0; grid + 1], is_forced: false }
  (fit.columns[1], fit.columns[2], fit.columns[3]) = (3, 4, 5)
  (fit.rows[1], fit.rows[2], fit.rows[3], fit.rows[4]) = (row, 1, 4, 4)
  id = part.add(shape, fit, Extent { width: 6, height: 5 }, edit inspector)
  part.thin_reason(id)
}

test "an end that's drawn on the bar that it crosses is flagged" {
  expect reason_with_end_in(1) == Reason { kind: :swallowed, first: 2, second: 1 }
  expect reason_with_end_in(0) is none
}

// Adds 土, at these pixels for its stops.
fn reason_for_earth(columns: [u8], rows: [u8], is_forced: Bool) -> Reason? {
  shape = Shape(drawn("0,100 100,100; 50,0 50,100; 12,40 88,40"))
  var part = Drawings(shape), inspector = Inspector()
  var fit = Fit { columns: [0; grid + 1], rows: [0; grid + 1], is_forced }
  for stop, x in columns { fit.columns[stop] = x }
  for stop, y in rows { fit.rows[stop] = y }
  id = part.add(shape, fit, Extent { width: 4, height: 4 }, edit inspector)
  part.thin_reason(id)
}

test "a lost difference in length ranks below the other faults, and above being cramped" {
  (even, lost) = ([u8(0), 0, 1, 3, 3], Reason { kind: :evened, first: 1, second: 3 })
  expect reason_for_earth([0, 0, 1, 2, 3], [0, 1, 3], false) is none
  expect reason_for_earth(even, [0, 1, 3], false) == lost
  expect reason_for_earth(even, [0, 1, 3], true) == lost
  expect reason_for_earth(even, [0, 0, 3], false)?.kind == :swallowed
  expect reason_for_earth(even, [0, 1, 2], false)?.kind == :touching
}

// Adds a bold part with these pixels for its stops, and returns why it's flagged in the middle of a
// square and at its right edge. It has no fault without bold.
fn bold_reasons(design: Str, columns: [u8], rows: [u8]) -> (Reason?, Reason?) {
  shape = Shape(drawn(design), :bold)
  var part = Drawings(shape), inspector = Inspector()
  var fit = Fit { columns: [0; grid + 1], rows: [0; grid + 1], is_forced: false }
  for stop, x in columns { fit.columns[stop] = x }
  for stop, y in rows { fit.rows[stop] = y }
  extent = Extent { width: columns[columns.size - 1] + 1, height: rows[rows.size - 1] + 1 }
  drawing = part.add(shape, fit, extent, edit inspector)
  expect part.thin_reason(drawing) is none
  (
    part.reason_at(Placement { drawing, left: 1, top: 0 }, 16),
    part.reason_at(Placement { drawing, left: u8(16 - extent.width), top: 0 }, 16),
  )
}

test "bold uprights need two blank columns between them, and three at the edge" {
  (uprights, touch) = ("0,0 0,100; 100,0 100,100", Reason { kind: :touching, first: 1, second: 2 })
  expect bold_reasons(uprights, [0, 2], [0, 3]) == (touch, touch)
  expect bold_reasons(uprights, [0, 3], [0, 3]) == (none, touch)
  expect bold_reasons(uprights, [0, 4], [0, 3]) == (none, none)
}

test "bold bars need no more rows, but may have the blank between them filled in" {
  expect bold_reasons("0,0 100,0; 0,100 100,100", [0, 1], [0, 2]) == (none, none)
  filled_in = Reason { kind: :filled_in, first: 1, second: 2 }
  box = "0,0 100,0; 0,100 100,100; 0,0 0,100; 100,0 100,100; 0,0 100,100"
  expect bold_reasons(box, [0, 6], [0, 2]) == (filled_in, filled_in)
  expect bold_reasons(box, [0, 6], [0, 4]) == (none, none)
}

test "a stroke or an end that bold covers at the edge is flagged" {
  expect bold_reasons("0,0 0,100; 0,50 100,50", [0, 1], [0, 1, 2])
    == (none, Reason { kind: :hidden, first: 2 })
  expect bold_reasons("0,50 100,50; 50,0 50,100", [0, 3, 4], [0, 1, 2])
    == (none, Reason { kind: :swallowed, first: 1, second: 2 })
}

test "a difference in length or a slant that bold takes away at the edge is flagged" {
  expect bold_reasons("0,0 70,0; 0,0 0,100; 0,100 100,100", [0, 3, 4], [0, 2])
    == (none, Reason { kind: :evened, first: 1, second: 3 })
  expect bold_reasons("100,0 0,100", [0, 1], [0, 3]) == (none, Reason { kind: :cramped })
  expect bold_reasons("40,40 60,60", [0, 0, 1, 1], [0, 0, 1, 1]) == (none, none)
}

test "a bold part that's wholly in the last column keeps its two strokes" {
  expect bold_reasons("50,0 50,30; 50,70 50,100", [0, 0, 0], [0, 1, 3, 4]) == (none, none)
}
