import ./component { Component }
import ./description
import ./geometry { Point, Segment }
import ./glyph_set
import ./glyph { Glyph }
import ./plain/ink { Ink }
import ./plain/shape as plain_shape
import ./plain/snap as plain_snap
import ./samples { Scribble, any_description, scribbled, splits, strokes_of }
import ./source { Character, Part, Source }

const box = "0,0 100,0 100,100 0,100 0,0"

fn room(left: Int, top: Int, right: Int, bottom: Int) -> Segment {
  Segment { start: Point { x: left, y: top }, end: Point { x: right, y: bottom } }
}

// Every part that has a room takes ⿴.
fn source_of(parts: [Part], written: Str) -> Source {
  var names = Map<Text, description.Known>()
  for number, part in parts {
    names[part.name] = description.Known { number, operator: '⿴' }
  }

  source.of_one(copy parts, names, written) catch e { panic("{e.message}") }
}

fn glyph_of(parts: [Part], written: Str, size: GlyphSize) -> Glyph {
  glyph_set.build(source_of(parts, written), [size]).glyph(0, 0)
}

// Lays out a source's one character, and answers the layout's questions as a build does.
fn laid_out(input: Source, sizes: [GlyphSize]) -> Layout {
  terms = input.description(input.characters[0])
  count = terms.count(term => term is not :split(_, _))
  var parts = input.parts.map(part => Fitting(part))
  var spots = Spots {
    count,
    corners: List.filled(count * sizes.size, Corner { left: 0, top: 0 }),
    drawings: List.filled(count * sizes.size, u32(0)),
  }

  loop {
    var layout = Layout()
    if layout.measure(terms, parts) and layout.arrange(sizes, parts, edit spots, 0) {
      return layout
    }

    for (part, inner) in layout.questions.inners { parts[part].measure_around([inner]) }
    for (part, enclosure) in layout.questions.enclosures { parts[part].draw_around([enclosure]) }
  }
}

fn sample(written: Str, size: GlyphSize) -> Glyph {
  parts = [
    Part { name: "日", strokes: strokes_of(samples.sun) },
    Part { name: "口", strokes: strokes_of(box), room: room(25, 25, 75, 75) },
    Part { name: "丶", strokes: strokes_of("45,45; 55,55") },
    Part { name: "冖", strokes: strokes_of("12,30 0,48; 12,30 100,30 100,90") },
    Part { name: "力", strokes: strokes_of("0,30 100,30; 80,22 0,90") },
    Part { name: "一", strokes: strokes_of("0,0 100,0") },
    Part {
      name: "凵",
      strokes: strokes_of("0,25 0,100 100,100 100,25"),
      room: room(16, 0, 84, 84),
    },
    Part { name: "上", strokes: strokes_of("50,10") },
    Part { name: "下", strokes: strokes_of("50,90") },
    Part { name: "丿", strokes: strokes_of("100,0 0,100"), room: room(60, 60, 100, 100) },
  ]

  glyph_of(parts, written, size)
}

fn picture(glyph: Glyph) -> Text { glyph.picture(glyph.ink).join(" ") }

// Returns the left column from top to bottom.
fn left_edge(glyph: Glyph) -> Text { glyph.picture(glyph.ink).map(row => "{row[..1]}").join("") }

test "the denser part gets more rows" {
  expect left_edge(sample("⿱日口", 9)) == "#####.###"

  // The densities are 25 and 16, and there are 15 rows to share.
  expect left_edge(sample("⿱日口", 16)) == "#########.######"
  expect left_edge(sample("⿱口日", 16)) == "######.#########"
}

test "a sparse part gets no row to spare while a crowded one goes short" {
  // 一 needs one row, and the three 日 need 17. A spare row would be a blank under 一.
  glyph = sample("⿱一⿳日日日", 16)
  expect glyph.is_flagged() and left_edge(glyph) == "#".repeat(16)
}

test "a size is flagged exactly when the parts can't fit" (size: GlyphSize) {
  expect sample("⿳日口日", size).is_flagged() == (size < 5 + 1 + 3 + 1 + 5)
  expect sample("⿰⿱日日⿲口口口", size).is_flagged() == (size < 4 * 3 + 3)
}

test "a room grows to hold what's in it" (size: GlyphSize) {
  expect sample("⿴口⿱日日", size).is_flagged() == (size < 2 + 5 + 1 + 5 + 2)
  expect sample("⿰日⿴口⿴口日", size).is_flagged() == (size < 3 + 1 + 4 + 3 + 4)
}

test "what's enclosed keeps clear of walls and slants" {
  expect picture(sample("⿴口口", 7)) == "####### #.....# #.###.# #.#.#.# #.###.# #.....# #######"
  expect picture(sample("⿴丿口", 8))
    == ".......# ......#. .....#.. ....#... ...#.... ..#..### .#...#.# #....###"
}

test "a part turns to suit its box" {
  expect picture(sample("⿰丶口", 5)) == "..### #.#.# ..#.# #.#.# ..###"
  expect picture(sample("⿱丶口", 5)) == ".#.#. ..... ##### #...# #####"
}

test "parts that have one column between them are flagged, even if their ink could miss" {
  expect sample("⿴凵⿰上下", 5).is_flagged()
  expect not sample("⿴凵⿰上下", 7).is_flagged()
}

test "a dot at the end of a bar isn't drawn as more of the bar" {
  glyph = sample("⿳冖日口", 14)
  expect not glyph.is_flagged()
  rows = glyph.picture(glyph.ink)
  bar = rows.find_where(row => row.has('#')) else panic("it has ink")
  expect rows[bar].starts_with(".") and rows[bar + 1].starts_with("#")
}

test "a slant that crosses a bar still shows above it" {
  glyph = sample("⿱力力", 12)
  expect not glyph.is_flagged()
  rows = glyph.picture(glyph.ink)
  bar = rows.find("############") else panic("it has a bar")
  expect rows[..bar].any(row => row.has('#'))
}

// Whether the plain version finds a faultless drawing that fills the box to within a pixel.
fn can_fill(part: Part, extent: Extent) -> Bool {
  shape = plain_shape.Shape(Component(part.strokes))
  var inks = List<Ink>()
  [(0, 0), (0, 1), (1, 0), (1, 1)].any(((columns, rows)) => {
    tried = plain_shape.Extent { width: extent.width - columns, height: extent.height - rows }
    plain_snap.snap(shape, shape.rulers, tried, edit inks) is not none
  })
}

test "any parts get their needs if there's room, and are only flagged if they can't fill a box" (
  scribbles: [Scribble; 3],
  size: GlyphSize,
) {
  parts = List.filled_by(3, at => Part { name: "{at}", strokes: scribbled(scribbles[at]) })
  tight = parts.map(part => copy Fitting(part).tight)
  has_room = tight[0].any(a => tight[1].any(b => tight[2].any(c => {
    a.width + 1 + max(b.width, c.width) <= size and max(a.height, b.height + 1 + c.height) <= size
  })))

  glyph = glyph_of(parts, "⿰0⿱12", size)
  if not has_room { return }

  // The three parts are the first three nodes.
  boxes = laid_out(source_of(parts, "⿰0⿱12"), [size]).areas.map(area => area.extent())
  for at in 0..3 { expect tight[at].any(need => need.fits_in(boxes[at])) }
  for flag in glyph.flags {
    expect flag.reason.kind != :collided and not can_fill(parts[flag.part], boxes[flag.part])
  }
}

// Returns every extent that a node takes with no blanks, for each choice of its parts' needs, and
// the nodes of those parts. An enclosure is one part.
fn Layout.without_blanks(self, node: Int) -> (List<Extent>, List<Int>) {
  (axis, children): (Axis, List<Size>) = match @nodes[node].content {
    :two(along, two) => (along, two.list())
    :three(along, three) => (along, three.list())
    else => return (copy @extents(@nodes[node].needs.spaced), [node])
  }

  var extents: List<Extent> = [Extent { width: 0, height: 0 }], parts = List<Int>()
  for child in children {
    (choices, inside) = @without_blanks(child)
    extents = Set.of(extents.flat_map(a => choices.map(b => match axis {
      :across => Extent { width: a.width + b.width, height: max(a.height, b.height) }
      :down => Extent { width: max(a.width, b.width), height: a.height + b.height }
    }))).keys()

    parts.append(inside)
  }

  (extents, parts)
}

// Rule 7 of NOTES.md, for the whole character and for each group in it.
test "no part goes short if they'd all fit without blanks, however they nest" (_run: u32) {
  // The dots can be parted either way, so they have several needs.
  designs = [samples.sun, "45,45; 55,55", "20,20; 50,50; 80,80", samples.any_design(100)]
  parts = List.filled_by(4, at => Part { name: "{at}", strokes: strokes_of(designs[at]) })
    + [Part { name: "口", strokes: strokes_of(box), room: room(25, 25, 75, 75) }]

  // Splits in two come up twice as often as the others.
  operators = splits + [("⿰", 2), ("⿱", 2), ("⿴口", 1)]
  written = any_description(5, ["0", "1", "2", "3"], operators)
  trace((designs[3], written))
  sizes = List.filled_by(32, at => GlyphSize(at + 1))
  layout = laid_out(source_of(parts, written), sizes)
  for node in 0..layout.nodes.size {
    (extents, inside) = layout.without_blanks(node)
    for at in 0..sizes.size {
      if not extents.any(each => each.fits_in(layout.areas[node * sizes.size + at].extent())) {
        continue
      }

      for part in inside {
        given = layout.areas[part * sizes.size + at].extent()
        expect layout.extents(layout.nodes[part].needs.spaced).any(need => need.fits_in(given))
      }
    }
  }
}
