import ./fitting { Area, Fitting }
import ./samples { strokes_of }
import ./shape { Weight }
import ./source { Part }

// Returns a glyph of one design, three rows high, at each of these lefts and widths.
fn glyph_of(design: Str, places: [(u8, u8)], weight: Weight = :thin) -> Glyph {
  part = Fitting(Part { name: "a", strokes: strokes_of(design) }, weight).draw_alone([0, 0, 0x7f])
  var glyph = Glyph()
  numbers = places.map(_ => u32(0))
  drawings = places.map(((_, width)) => part.drawing(Area { width, height: 3 }.extent_number()))
  corners = places.map(((left, _)) => Corner { left, top: 0 })
  placements = Placements { parts: numbers, drawings, corners }
  glyph.draw([part.drawings], placements, 7, is_marking: true)
  glyph
}

fn boxes(places: [(u8, u8)]) -> Glyph {
  glyph_of("0,0 0,100; 0,0 100,0 100,100; 0,100 100,100", places)
}

fn picture(glyph: Glyph, words: [u64]) -> Text { glyph.picture(words)[..3].join(" ") }

test "parts with a blank between them aren't flagged" {
  glyph = boxes([(0, 3), (4, 3)])
  expect picture(glyph, glyph.ink) == "###.### #.#.#.# ###.###"
  expect not glyph.is_flagged() and glyph.size == 7
}

test "parts that touch are flagged, and the lines to blame are marked" {
  glyph = boxes([(0, 3), (3, 3)])
  expect glyph.flags == [Flag { part: 0, reason: Reason { kind: :collided } }]
  expect picture(glyph, glyph.marked) == "...###. ...#... ...###."
}

test "a drawing's fault becomes a flag, and so does its being cramped" {
  expect boxes([(0, 2)]).flags[0].reason.kind == :hidden
  expect glyph_of("0,5 100,5; 50,0 50,100; 0,100 100,100", [(0, 3)]).is_flagged()
  expect glyph_of("0,0 100,100", [(0, 1)]).flags
    == [Flag { part: 0, reason: Reason { kind: :cramped } }]
}

test "bold parts are flagged if the blank between them is filled, from either side" {
  upright = "0,0 0,100"
  apart = glyph_of(upright, [(0, 1), (3, 1)], :bold)
  expect picture(apart, apart.ink) == "##.##.. ##.##.. ##.##.." and not apart.is_flagged()

  glyph = glyph_of(upright, [(0, 1), (2, 1)], :bold)
  expect glyph.flags == [Flag { part: 0, reason: Reason { kind: :collided } }]
  expect picture(glyph, glyph.marked) == "..##... ..##... ..##..."

  at_edge = glyph_of(upright, [(3, 1), (6, 1)], :bold)
  expect picture(at_edge, at_edge.ink) == "...#### ...#### ...####" and at_edge.is_flagged()
  expect picture(at_edge, at_edge.marked) == ".....## .....## .....##"
}
