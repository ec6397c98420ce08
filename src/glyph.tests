import ./plain/ink { row_text }
import ./samples { drawn }
import ./plain/shape { Extent }
import ./plain/snap { force }

// Returns a glyph of boxes, each of which is given as its left, its width and whether it's forced.
fn boxes(places: [(Int, Int, Bool)]) -> Glyph {
  box = Shape(drawn("0,0 0,100; 0,0 100,0 100,100; 0,100 100,100"))
  placements = places.map(((left, width, is_forced)) => {
    Placement {
      part: 0,
      left,
      top: 0,
      snapping: force(box.rulers, Extent { width, height: 3 }),
      is_forced,
    }
  })

  var inks = List<Ink>()
  Glyph([box], placements, 7, edit inks)
}

fn picture(rows: [u64]) -> Text { rows[..3].map(row => row_text(row, 7)).join(" ") }

test "parts with a blank between them aren't flagged" {
  glyph = boxes([(0, 3, false), (4, 3, false)])
  expect picture(glyph.rows) == "###.### #.#.#.# ###.###"
  expect not glyph.is_flagged() and glyph.rows.size == 7
}

test "parts that touch are flagged, and the lines to blame are marked" {
  glyph = boxes([(0, 3, false), (3, 3, false)])
  expect glyph.flags == [Flag { part: 0, reason: :collided }]
  expect picture(glyph.marked) == "...###. ...#... ...###."
}

test "a fault is flagged even if the layout thought that the part had room" {
  expect boxes([(0, 2, false)]).flags[0].reason is :fault(_)
}

test "a forced part is flagged even if inspection finds nothing" {
  expect boxes([(0, 3, true)]).flags == [Flag { part: 0, reason: :cramped }]
}
