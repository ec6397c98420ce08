import /src/component { Component }
import ./ink { row_text }
import /src/samples { Scribble, drawn, scribbled }

fn picture(design: Str, width: Int, height: Int) -> Text? {
  shape = Shape(drawn(design))
  var inks = List<Ink>()
  snapping = try snap(shape, shape.rulers, Extent { width, height }, edit inks)
  ink = shape.draw(snapping, 0, 0, edit inks).ink
  List.filled_by(height, y => row_text(ink.row(y), width)).join(" ")
}

fn tight(design: Str) -> List<(Int, Int)> {
  shape = Shape(drawn(design))
  var inks = List<Ink>()
  tight_extents(shape, shape.rulers, edit inks).map(extent => (extent.width, extent.height))
}

test "日 is drawn in five rows, and not in four" {
  expect picture(samples.sun, 3, 5) == "### #.# ### #.# ###"
  expect picture(samples.sun, 3, 4) is none
  expect tight(samples.sun) == [(3, 5)]
}

test "two dots are parted on whichever axis has room" {
  dots = "45,45; 55,55"
  expect picture(dots, 3, 1) == "#.#"
  expect picture(dots, 1, 3) == "# . #"
  expect tight(dots) == [(1, 3), (3, 1)]
}

test "close parallel slants are moved until they don't touch" {
  expect picture("0,0 90,100; 10,0 100,100", 7, 4) == "#..#... .#..#.. ..#..#. ...#..#"
}

test "a stroke that lies on another can't be drawn at any size" {
  expect tight("0,0 100,0; 20,0 80,0") == []
}

test "each tight extent has a faultless drawing" (scribble: Scribble) {
  shape = Shape(Component(scribbled(scribble)))
  var inks = List<Ink>()
  for extent in tight_extents(shape, shape.rulers, edit inks) {
    snapping = snap(shape, shape.rulers, extent, edit inks) else panic("it was found before")
    expect shape.draw(snapping, 0, 0, edit inks).faults == []
  }
}

test "even in one pixel, forcing leaves no stroke out unreported" (scribble: Scribble) {
  shape = Shape(Component(scribbled(scribble)))
  var inks = List<Ink>()
  inspection = shape.draw(force(shape.rulers, Extent { width: 1, height: 1 }), 0, 0, edit inks)
  expect inspection.ink.row(0) == 1
  expect inspection.faults.count(fault => fault is :hidden(_))
    == if scribble.size == 1 { 0 } else { scribble.size }
}
