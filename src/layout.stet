// Lays a description out in a square. Going up the description, it finds the tight extents of each
// group of parts. Going down, it divides each box so that every part gets one of those, and shares
// out the spare pixels by density.
import parallel
import ./component { Component }
import ./description { Description }
import ./geometry { Axis }
import ./glyph { Glyph, GlyphSize, Placement }
import ./ink { Ink }
import ./shape { Extent, Shape, Snapping }
import ./share { Demand, share }
import ./snap
import ./source { Part }

// Where there's room, a blank between parts gets one pixel for every this many that they get.
const ink_per_blank = 14

// What's known of each part before any character is laid out.
pub type Library { pub readonly shapes: List<Shape>, tight: List<List<Extent>> }

// Snapping a part costs far more than drawing it, and the same part recurs in the same extent in
// many characters, so each core keeps its snappings here. They don't depend on what came before.
pub type Workbench { snappings: Map<(Size, Int, Int), Snapping?> = Map(), inks: List<Ink> = [] }

// A description, with what each group of parts needs. `needs` is never empty, and runs from narrow
// and tall to wide and flat.
data Node { needs: List<Extent>, strokes: Int, content: Content }
type Content = part(Size) | split(Axis, List<Node>)

data Area { left: Int, top: Int, extent: Extent }

pub fn Library.new(parts: [Part]) -> Library {
  shapes = parallel.map(parts, part => Shape(Component(part.strokes)))
  tight = parallel.map(shapes, shape => {
    var inks = List<Ink>()
    snap.tight_extents(shape, shape.rulers, edit inks)
  })

  Library { shapes, tight }
}

pub fn Workbench.new() -> Workbench { Workbench {} }

// Returns the character's glyph at each of the sizes.
pub fn Workbench.glyphs(
  edit self,
  library: Library,
  description: Description,
  sizes: [GlyphSize],
) -> List<Glyph> {
  root = @measure(library, description)
  var placements = List<Placement>()
  sizes.map(size => {
    placements.clear()
    @arrange(
      library,
      root,
      Area { left: 0, top: 0, extent: Extent { width: size, height: size } },
      edit placements,
    )
    Glyph(library.shapes, placements, size, edit @inks)
  })
}

fn Workbench.measure(edit self, library: Library, description: Description) -> Node {
  match description {
    :part(part) => {
      // A part that can't be drawn at any size is flagged later. It still gets a fair share.
      shape = library.shapes[part]
      needs: List<Extent> = if library.tight[part].is_empty() {
        [shape.rulers.least()]
      } else {
        library.tight[part]
      }

      Node { needs, strokes: shape.component.stroke_count(), content: :part(part) }
    }
    :split(axis, parts) => {
      children = parts.map(part => @measure(library, part))
      var needs = side_by_side(axis, children[0].needs, children[1].needs)
      for child in children[2..] { needs = side_by_side(axis, needs, child.needs) }
      Node { needs, strokes: children.sum(child => child.strokes), content: :split(axis, children) }
    }
  }
}

// Returns the tight extents of two groups along an axis, with a blank between them.
fn side_by_side(axis: Axis, first: [Extent], second: [Extent]) -> List<Extent> {
  var extents = List<Extent>()
  for a in first {
    for b in second {
      extents.push(match axis {
        :across => Extent { width: a.width + 1 + b.width, height: max(a.height, b.height) }
        :down => Extent { width: max(a.width, b.width), height: a.height + 1 + b.height }
      })
    }
  }

  snap.tightest(extents)
}

fn Workbench.arrange(
  edit self,
  library: Library,
  node: Node,
  area: Area,
  edit placements: List<Placement>,
) {
  match node.content {
    :part(part) => {
      shape = library.shapes[part]
      found = @snappings.get_or_insert_by((part, area.extent.width, area.extent.height), () => {
        snap.within(shape, shape.rulers, area.extent, library.tight[part], edit @inks)
      })

      snapping = found else snap.force(shape.rulers, area.extent)
      placements.push(Placement {
        part,
        left: area.left,
        top: area.top,
        snapping,
        is_forced: found is none,
      })
    }
    :split(axis, children) => for at, slice in divide(area, axis, children) {
      @arrange(library, children[at], slice, edit placements)
    }
  }
}

// Returns an area for each child. If they can't all have what they need, the blanks between them
// go first, and then they shrink in proportion.
fn divide(area: Area, axis: Axis, children: [Node]) -> List<Area> {
  pixels = area.extent.along(axis)
  if pixels < children.size { return children.map(_ => area) }

  needs = children.map(child => child.need(axis, area.extent))
  densities = List.filled_by(children.size, at => density(needs[at], children[at].strokes))
  has_blanks = needs.sum() + children.size - 1 <= pixels

  // Parts and blanks take turns.
  var demands = List<Demand>()
  for at, need in needs {
    if at > 0 {
      demands.push(Demand {
        least: Int(has_blanks),
        weight: if has_blanks { densities.sum() } else { 0 },
      })
    }

    demands.push(Demand {
      least: if needs.sum() <= pixels { need } else { 1 },
      weight: ink_per_blank * densities[at],
    })
  }

  var areas = List<Area>(), start = 0
  for at, length in share(pixels, demands) {
    if at % 2 == 0 { areas.push(area.slice(axis, start, length)) }
    start += length
  }

  areas
}

// How crowded a group is along an axis, by the pixels that it needs there and by its strokes.
fn density(least: Int, strokes: Int) -> Int { 3 * least + strokes }

// Returns the fewest pixels that this needs along an axis, given the area's size on the other. If
// that's too small for any of its extents, the one that comes closest counts.
fn Node.need(self, axis: Axis, area: Extent) -> Int {
  other = axis.other()
  best = @needs.min_by(need => (max(need.along(other), area.along(other)), need.along(axis)))
  (best else panic("every node has a need")).along(axis)
}

fn Area.slice(self, axis: Axis, start: Int, length: Int) -> Area {
  match axis {
    :across => Area { ..self, left: @left + start, extent: Extent { ..@extent, width: length } }
    :down => Area { ..self, top: @top + start, extent: Extent { ..@extent, height: length } }
  }
}
