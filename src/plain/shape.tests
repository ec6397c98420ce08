import ./ink { row_text }
import /src/samples { drawn }

fn least(design: Str) -> (Int, Int) {
  extent = Shape(drawn(design)).rulers.least()
  (extent.width, extent.height)
}

fn picture(design: Str, width: Int, height: Int) -> Text {
  shape = Shape(drawn(design))
  snapping = Snapping {
    columns: shape.rulers.across.place(width),
    rows: shape.rulers.down.place(height),
  }

  var inks = List<Ink>()
  ink = shape.draw(snapping, 0, 0, edit inks).ink
  List.filled_by(height, y => row_text(ink.row(y), width)).join(" ")
}

test "a shape needs a blank between bars, and a pixel for each end that sticks out" {
  expect least(samples.sun) == (3, 5)
  expect least("0,0 100,0; 50,0 50,100; 0,100 100,100") == (3, 3)  // 工
  expect least("0,5 100,5; 50,0 50,100; 0,100 100,100") == (3, 4)  // 土
  expect least("40,40 60,60") == (1, 1)
  expect least("0,0 100,10") == (2, 2)
  expect least(samples.tree) == (5, 4)
}

test "crowded bars are spread, and slants stay on their joints" {
  expect picture("0,0 100,0; 0,5 100,5; 0,10 100,10", 2, 6) == "## .. ## .. ## .."
  expect picture(samples.tree, 7, 7) == "...#... ...#... ####### ..###.. .#.#.#. #..#..# ...#..."
}
