// Components for the other modules' tests.
import sim
import ./component { Component, Stroke }
import ./geometry { Point }

pub const parts: Str = embed "../examples/parts.txt"
pub const characters: Str = embed "../examples/characters.txt"

// Reads strokes such as "0,0 0,100; 0,0 100,0".
pub fn strokes_of(text: Str) -> List<Stroke> {
  text.split(';').map(stroke => stroke.words().map(word => {
    [some(x), some(y)] = word.split(',').map(number => number.to_int()) else panic("not a point")
    Point { x, y }
  }))
}

// Returns a file in which each semicolon has become a stroke's line, as in "part 丨;50,0 50,100".
pub fn with_strokes(text: Str) -> Text { text.replace(";", "\nstroke ") }

pub fn drawn(text: Str) -> Component { Component(strokes_of(text)) }

// 口, in three strokes.
pub const mouth = "0,0 0,100; 0,0 100,0 100,100; 0,100 100,100"

// 日
pub const sun = "0,0 0,100; 0,0 100,0 100,100; 0,50 100,50; 0,100 100,100"

// 木
pub const tree = "0,30 100,30; 50,0 50,100; 50,30 0,85; 50,30 100,85"

// Generated strokes use a coarse grid, so that they often meet, overlap and line up.
pub type Tick = Int where 0 <= it <= 4
pub type Scribble = List<(Tick, Tick, Tick, Tick)> where 1 <= it.size <= 5

pub fn scribbled(scribble: Scribble) -> List<Stroke> {
  scribble.map(((x0, y0, x1, y1)) => {
    stroke: Stroke = [Point { x: 25 * x0, y: 25 * y0 }, Point { x: 25 * x1, y: 25 * y1 }]
    stroke
  })
}

// Returns bars, slants, hooks and dots that lie in 0..=reach, in the form that `strokes_of` reads.
pub fn any_design(reach: Int) -> Text {
  step = sim.one_of([1, 5, 10, 20])
  List
    .filled_by(1 + Sim.below(4), _ => {
      var x = step * Sim.below(reach / step + 1), y = step * Sim.below(reach / step + 1)
      var points = "{x},{y}"
      for _ in 0..sim.one_of([1, 1, 1, 2, 3, 0]) {
        if Sim.below(3) > 0 { x = step * Sim.below(reach / step + 1) }
        if Sim.below(3) > 0 { y = step * Sim.below(reach / step + 1) }
        points.add(" {x},{y}")
      }

      points
    })
    .join(";")
}

// Returns bars or uprights on one line that joins them. Many are long and short pairs, and about
// half are centered. They lie in 0..=reach, and may have other strokes among them.
pub fn any_ladder(reach: Int) -> Text {
  is_upright = Sim.below(2) == 0
  var lines: List<(Int, Int, Int, Int)> = [(reach / 2, 0, reach / 2, reach)]
  rungs = 2 + Sim.below(3)
  for rung in 0..rungs {
    (y, start) = (reach * rung / (rungs - 1), 5 * Sim.below(reach / 10 + 1))
    end = reach - sim.one_of([start, 5 * Sim.below(reach / 10 + 1)])
    lines.insert(Sim.below(lines.size + 1), sim.one_of([(start, y, end, y), (end, y, start, y)]))
  }

  strokes = lines.map(((x0, y0, x1, y1)) => {
    if is_upright { "{y0},{x0} {y1},{x1}" } else { "{x0},{y0} {x1},{y1}" }
  })

  strokes.join(";") + if Sim.below(3) == 0 { ";" + any_design(reach) } else { "" }
}

// Returns strokes that each go some way along one track, in either direction, and the first of them
// that goes nowhere that the others don't. The track has two legs, at any angles.
pub fn any_overlaps() -> (Text, Int?) {
  legs = [(1 + Sim.below(12), Sim.below(13) - 6), (Sim.below(13), sim.one_of([-6, -5, 1, 4]))]
  is_turned = Sim.below(2) == 0
  track = List.filled_by(9, at => {
    (first, second) = (min(at, 4), max(at - 4, 0))
    (x, y) = (first * legs[0].0 + second * legs[1].0, 50 + first * legs[0].1 + second * legs[1].1)
    if is_turned { "{y},{x}" } else { "{x},{y}" }
  })

  runs = List.filled_by(2 + Sim.below(3), _ => (Sim.below(9), Sim.below(9)))
  strokes = runs.map(((from, to)) => {
    corner = if min(from, to) < 4 < max(from, to) { track[4][..] } else { "" }
    "{track[from]} {corner} {track[to]}"
  })

  // These count in half steps, so that they have the places between the track's points too.
  places = runs.map(((from, to)) => {
    List.filled_by(2 * (to - from).abs() + 1, at => 2 * min(from, to) + at)
  })

  buried = places.find_where(own => own.all(place => places.count(each => each.has(place)) > 1))
  (strokes.join(";"), buried)
}

// Each has the number of descriptions that follow it.
pub const splits: List<(Text, Int)> = [("⿰", 2), ("⿱", 2), ("⿲", 3), ("⿳", 3)]

// Returns a description that nests up to this deep. An operator that encloses is given with its
// outer part, as in ("⿴口", 1).
pub fn any_description(depth: Int, names: [Str], operators: [(Text, Int)]) -> Text {
  if depth == 0 { return sim.one_of(names) }
  (operator, count) = sim.one_of(operators)
  operator
    + List.filled_by(count, _ => any_description(Sim.below(depth), names, operators)).join("")
}

// Returns a file with no mistakes. One of its names needs escaping, in a page and in a terminal.
pub fn any_collection() -> Text {
  var text = with_strokes("""
    part a;{any_design(100)}
    part <b&'\u{202e}>;{any_design(100)}
    part 厂;{any_design(60)}
    room ⿸ {61 + Sim.below(30)},100 100,{Sim.below(90)}
    part 囗;0,0 100,0 100,100 0,100 0,0
    room ⿴ 20,20 80,80

    """)
  names = ["a", "\{<b&'\u{202e}>}", "厂", "囗"]
  operators = splits + [("⿸厂", 1), ("⿴囗", 1)]
  for code in reverse 0..4 {
    text.add("char U+E00{code} {any_description(Sim.below(5), names, operators)}\n")
  }

  text
}

// The same, with long and short pairs in a part that has no room and in one that encloses.
pub fn any_ladders() -> Text {
  var text = with_strokes("""
    part a;{any_ladder(100)}
    part b;{any_ladder(100)}
    part 厂;{any_ladder(60)}
    room ⿸ 70,20 100,100

    """)
  for at, written in ["a", "b", "⿰ab", "⿱ab", "⿸厂a", "⿱b⿸厂a"] {
    text.add("char U+E00{at} {written}\n")
  }

  text
}

// Returns a glyph of a BDF font. The rows have spaces between them.
pub fn bdf_glyph(name: Str, code: Int, cell: Int, box: Str, rows: Str) -> Text {
  "STARTCHAR {name}\nENCODING {code}\nSWIDTH 1000 0\nDWIDTH {cell} 0\nBBX {box}\nBITMAP\n"
    + rows.words().map(row => "{row}\n").join("")
    + "ENDCHAR\n"
}

// The header of somebody's own font. CHARS is on line 13.
pub fn town_header(bounds: Str, count: Int) -> Text {
  """
    STARTFONT 2.1
    COMMENT 鄉土誌
    FONT -town-song-medium-r-normal--6-60-72-72-c-60-iso10646-1
    SIZE 6 72 72
    FONTBOUNDINGBOX {bounds}
    STARTPROPERTIES 5
    PIXEL_SIZE 6
    FONT_ASCENT 5
    FONT_DESCENT 3
    CHARSET_REGISTRY "iso10646"
    CHARSET_ENCODING "1"
    ENDPROPERTIES
    CHARS {count}

    """
}

// A glyph of that font, which takes ten lines.
pub fn town_glyph(name: Str, code: Int, rows: Str = "40 E0 40") -> Text {
  bdf_glyph(name, code, 6, "3 3 0 0", rows)
}

pub fn town_font(glyphs: [Text], bounds: Str = "3 3 0 0") -> Text {
  town_header(bounds, glyphs.size) + glyphs.join("") + "ENDFONT\n"
}
