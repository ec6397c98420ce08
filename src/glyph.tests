import ./fitting { Area, Fitting }
import ./samples { strokes_of }
import ./source { Part }

// Returns a glyph of one design, three rows high, at each of these lefts and widths.
fn glyph_of(design: Str, places: [(u8, u8)]) -> Glyph {
  part = Fitting(Part { name: "a", strokes: strokes_of(design) }).draw_alone([0, 0, 0b111])
  var glyph = Glyph()
  numbers = places.map(_ => u32(0))
  drawings = places.map(((_, width)) => part.drawing(Area { width, height: 3 }.extent_number()))
  corners = places.map(((left, _)) => Corner { left, top: 0 })
  placements = Placements { parts: numbers, drawings, corners }
  glyph.draw([part.drawings], placements, 7, is_marking: true)
  glyph
}

fn boxes(places: [(u8, u8)]) -> Glyph {
  glyph_of("0,0 0,100; 0,0 100,0 100,100; 0,100 100,100", places)
}

fn picture(glyph: Glyph, words: [u64]) -> Text { glyph.picture(words)[..3].join(" ") }

test "parts with a blank between them aren't flagged" {
  glyph = boxes([(0, 3), (4, 3)])
  expect picture(glyph, glyph.ink) == "###.### #.#.#.# ###.###"
  expect not glyph.is_flagged() and glyph.size == 7
}

test "parts that touch are flagged, and the lines to blame are marked" {
  glyph = boxes([(0, 3), (3, 3)])
  expect glyph.flags == [Flag { part: 0, reason: Reason { kind: :collided } }]
  expect picture(glyph, glyph.marked) == "...###. ...#... ...###."
}

test "a drawing's fault becomes a flag, and so does its being cramped" {
  expect boxes([(0, 2)]).flags[0].reason.kind == :hidden
  expect glyph_of("0,5 100,5; 50,0 50,100; 0,100 100,100", [(0, 3)]).is_flagged()
  expect glyph_of("0,0 100,100", [(0, 1)]).flags
    == [Flag { part: 0, reason: Reason { kind: :cramped } }]
}
