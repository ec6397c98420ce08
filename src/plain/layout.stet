// Lays a description out in a square. Going up the description, it finds the tight extents of each
// group of parts. Going down, it divides each box so that every part gets one of those, and shares
// out the spare pixels by density.
import ./description { Description }
import ./fitting { Fit, Job, Library, Workbench }
import /src/geometry { Axis, Segment }
import ./glyph { Glyph, GlyphSize, Placement }
import ./shape { Extent }
import ./share { Demand, share }
import ./snap { tightest }

// Where there's room, a blank between parts gets one pixel for every this many that they get.
const ink_per_blank = 14

// A description, with what each group of parts needs. `needs` is never empty, and runs from narrow
// and tall to wide and flat.
data Node { needs: List<Extent>, strokes: Int, content: Content }
type Content = part(Size) | split(Axis, List<Node>) | enclosed(Size, Node)

data Area { left: Int, top: Int, extent: Extent }

// Returns the character's glyph at each of the sizes.
pub fn glyphs(
  description: Description,
  sizes: [GlyphSize],
  is_bold: Bool,
  library: Library,
  edit bench: Workbench,
) -> List<Glyph> {
  root = measure(description, library, edit bench)
  var placements = List<Placement>()
  sizes.map(size => {
    placements.clear()
    square = Area { left: 0, top: 0, extent: Extent { width: size, height: size } }
    arrange(root, square, library, edit bench, edit placements)
    Glyph(library.shapes, placements, size, is_bold, edit bench.inks)
  })
}

fn measure(description: Description, library: Library, edit bench: Workbench) -> Node {
  match description {
    :part(part) => Node {
      needs: bench.needs(library, Job { part, inner: none }),
      strokes: library.shapes[part].component.stroke_count(),
      content: :part(part),
    }
    :split(axis, parts) => {
      children = parts.map(part => measure(part, library, edit bench))
      var needs = side_by_side(axis, children[0].needs, children[1].needs, 1)
      for child in children[2..] { needs = side_by_side(axis, needs, child.needs, 1) }
      Node { needs, strokes: children.sum(child => child.strokes), content: :split(axis, children) }
    }
    :enclosed(part, inside) => {
      inner = measure(inside, library, edit bench)
      Node {
        needs: tightest(inner.needs.flat_map(need => bench.needs(library, Job {
          part,
          inner: need,
        }))),
        strokes: library.shapes[part].component.stroke_count() + inner.strokes,
        content: :enclosed(part, inner),
      }
    }
  }
}

// Returns its needs once the blanks between parts are given up. An enclosure is one part.
fn Node.bare_needs(self) -> List<Extent> {
  :split(axis, children) = @content else return @needs
  var needs = children[0].bare_needs()
  for child in children[1..] { needs = side_by_side(axis, needs, child.bare_needs(), 0) }
  needs
}

// Returns the tight extents of two groups along an axis, with this many pixels between them.
fn side_by_side(axis: Axis, first: [Extent], second: [Extent], blank: Int) -> List<Extent> {
  var extents = List<Extent>()
  for a in first {
    for b in second {
      extents.push(match axis {
        :across => Extent { width: a.width + blank + b.width, height: max(a.height, b.height) }
        :down => Extent { width: max(a.width, b.width), height: a.height + blank + b.height }
      })
    }
  }

  tightest(extents)
}

fn arrange(
  node: Node,
  area: Area,
  library: Library,
  edit bench: Workbench,
  edit placements: List<Placement>,
) {
  match node.content {
    :part(part) => placements.push(
      area.placement(part, bench.fit(library, Job { part, inner: none }, area.extent))
    )
    :split(axis, children) => for at, slice in divide(area, axis, children) {
      arrange(children[at], slice, library, edit bench, edit placements)
    }
    :enclosed(part, inner) => {
      fit = enclose(part, inner, area.extent, library, edit bench)
      placements.push(area.placement(part, fit))
      arrange(inner, area.room(library.room(part), fit), library, edit bench, edit placements)
    }
  }
}

// Fits an enclosing part around whichever of the inner needs leaves it the most to spare. If none
// fits, it's the inside that goes short.
fn enclose(
  part: Size,
  inner: Node,
  extent: Extent,
  library: Library,
  edit bench: Workbench,
) -> Fit {
  var best = inner.needs[0], best_spare = Int.min_value(), excess = Extent { width: 0, height: 0 }
  for need in inner.needs {
    for outer in bench.needs(library, Job { part, inner: need }) {
      spare = min(extent.width - outer.width, extent.height - outer.height)
      if spare > best_spare {
        (best, best_spare) = (need, spare)
        excess = Extent {
          width: max(outer.width - extent.width, 0),
          height: max(outer.height - extent.height, 0),
        }
      }
    }
  }

  granted = Extent {
    width: max(best.width - excess.width, 1),
    height: max(best.height - excess.height, 1),
  }

  bench.fit(library, Job { part, inner: granted }, extent)
}

// Returns an area for each child. If they can't all have what they need, the blanks between them
// go first, and then they shrink in proportion to their needs. But if all of their parts would fit
// with no blanks, each child gets enough for that.
fn divide(area: Area, axis: Axis, children: [Node]) -> List<Area> {
  pixels = area.extent.along(axis)

  // On one pixel they're sure to collide, and be flagged.
  if pixels < children.size {
    return children.map(_ => Area { ..area, extent: Extent { width: 1, height: 1 } })
  }

  bare = children.map(child => least_along(child.bare_needs(), axis, area.extent))
  would_fit = bare.sum() <= pixels
    and children.all(child => child.bare_needs().any(need => need.fits_in(area.extent)))
  floors = bare.map(need => if would_fit { need } else { 1 })
  needs = List.filled_by(children.size, at => {
    max(least_along(children[at].needs, axis, area.extent), floors[at])
  })

  densities = List.filled_by(children.size, at => density(needs[at], children[at].strokes))
  has_blanks = needs.sum() + children.size - 1 <= pixels

  // Parts and blanks take turns.
  var demands = List<Demand>()
  for at, need in needs {
    if at > 0 {
      demands.push(Demand {
        least: Int(has_blanks),
        weight: if has_blanks { densities.sum() } else { 0 },
      })
    }

    demands.push(
      if needs.sum() <= pixels {
        Demand { least: need, weight: ink_per_blank * densities[at] }
      } else {
        Demand { least: floors[at], weight: need }
      }
    )
  }

  var areas = List<Area>(), start = 0
  for at, length in share(pixels, demands) {
    if at % 2 == 0 { areas.push(area.slice(axis, start, length)) }
    start += length
  }

  areas
}

// How crowded a group is along an axis, by the pixels that it needs there and by its strokes. The
// constant keeps a simple part, such as 亻, from being starved beside a dense one.
fn density(least: Int, strokes: Int) -> Int { 3 * least + strokes + 6 }

// Returns the fewest pixels that a group needs along an axis, given the area's size on the other.
// If that's too small for any of its extents, the one that comes closest counts.
fn least_along(needs: [Extent], axis: Axis, area: Extent) -> Int {
  other = axis.other()
  best = needs.min_by(need => (max(need.along(other), area.along(other)), need.along(axis)))
  (best else panic("every node has a need")).along(axis)
}

fn Area.slice(self, axis: Axis, start: Int, length: Int) -> Area {
  match axis {
    :across => Area { ..self, left: @left + start, extent: Extent { ..@extent, width: length } }
    :down => Area { ..self, top: @top + start, extent: Extent { ..@extent, height: length } }
  }
}

// Returns where an enclosing part's room is, when the part fills this area.
fn Area.room(self, room: Segment, fit: Fit) -> Area {
  left = Int(fit.snapping.columns[room.low(:across)])
  top = Int(fit.snapping.rows[room.low(:down)])
  width = fit.snapping.columns[room.high(:across)] - left + 1
  height = fit.snapping.rows[room.high(:down)] - top + 1
  Area { left: @left + left, top: @top + top, extent: Extent { width, height } }
}

fn Area.placement(self, part: Size, fit: Fit) -> Placement {
  Placement { part, left: @left, top: @top, snapping: fit.snapping, is_forced: fit.is_forced }
}
