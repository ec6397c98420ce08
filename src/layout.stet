// Lays a description out in a square. Going up the description, it finds the tight extents of each
// group of parts. Going down, it divides each box so that every part gets one of those, and shares
// out the spare pixels by density.
import ./deal { Wants }
import ./description { Term }
import ./drawings { Corner }
import ./fitting { Area, Enclosing, Enclosure, Fitting }
import ./geometry { Axis }
import ./glyph { GlyphSize }
import ./shape { Extent }
import ./snap { add_tight }

// What the layout asked of enclosing parts, and they haven't worked out yet.
pub data Questions { inners: List<(u32, Extent)> = [], enclosures: List<(u32, Enclosure)> = [] }

// Where some parts go: `count` of them at the first size, then the same at the next, and so on.
// Until they're all drawn, an enclosing part has its drawing's number there, and any other its
// extent's.
pub data Spots { count: Int, corners: List<Corner>, drawings: List<u32> }

// One description, with what each group of parts needs. It's meant to be reused for the next.
pub type Layout {
  // Each comes after its children, so the last is the whole character.
  nodes: List<Node> = [],
  needs: List<Extent> = [],
  options: List<Option> = [],
  spots: Int = 0,
  // For each node, its area at each size.
  areas: List<Area> = [],
  pub questions: Questions = Questions {},
}

// Some neighboring items in one of the Layout's lists.
data Range { start: Size, end: Size }

// A group's tight extents, from narrow and tall to wide and flat. `spaced` has a blank between its
// parts and `bare` has none, where an enclosure and its contents are one part. They're only empty
// if a question is open.
data Needs { spaced: Range, bare: Range }

data Node { needs: Needs, strokes: Int, content: Content }

// A spot is a part's position among those of the description.
type Content =
  | part(spot: Int)
  | two(Axis, [Size; 2])
  | three(Axis, [Size; 3])
  | enclosed(spot: Int, part: u32, inner: Size, options: Range)

// One of an enclosing part's needs, when it holds one of the needs of what's inside it.
data Option { inner: Extent, outer: Extent }

// The area of anything that's inside a part that hasn't been drawn yet.
const unknown = Area { width: 0, height: 0 }

pub fn Layout.new() -> Layout { Layout {} }

// Returns false if it has to wait for the answers to its questions.
pub fn Layout.measure(edit self, description: [Term], parts: [Fitting]) -> Bool {
  @nodes.clear()
  @needs.clear()
  @options.clear()
  @spots = 0
  asked = @questions.inners.size
  var at = 0
  _ = @add_node(description, edit at, parts)
  @questions.inners.size == asked
}

fn Layout.add_node(edit self, description: [Term], edit at: Int, parts: [Fitting]) -> Size {
  (term, spot) = (description[at], @spots)
  at += 1
  @spots += Int(term is not :split(_, _))
  node = match term {
    :part(part) => {
      start = @needs.size
      for need in parts[part].needs { @needs.push(need) }
      Node {
        needs: Needs.of_one_part(Range { start, end: @needs.size }),
        strokes: parts[part].shape.stroke_count(),
        content: :part(spot),
      }
    }
    :split(axis, count) => {
      (a, b) = (@add_node(description, edit at, parts), @add_node(description, edit at, parts))
      needs = @side_by_side(axis, @nodes[a].needs, @nodes[b].needs)
      strokes = @nodes[a].strokes + @nodes[b].strokes
      if count == 2 {
        Node { needs, strokes, content: :two(axis, [a, b]) }
      } else {
        c = @add_node(description, edit at, parts)
        Node {
          needs: @side_by_side(axis, needs, @nodes[c].needs),
          strokes: strokes + @nodes[c].strokes,
          content: :three(axis, [a, b, c]),
        }
      }
    }
    :enclosed(part) => {
      inner = @add_node(description, edit at, parts)
      @around(spot, part, inner, parts)
    }
  }

  @nodes.push(node)
  @nodes.size - 1
}

fn Needs.of_one_part(extents: Range) -> Needs { Needs { spaced: extents, bare: extents } }

inline fn Layout.side_by_side(edit self, axis: Axis, first: Needs, second: Needs) -> Needs {
  Needs {
    spaced: @add_extents(axis, first.spaced, second.spaced, blank: 1),
    bare: @add_extents(axis, first.bare, second.bare, blank: 0),
  }
}

// Adds the tight extents of two groups along an axis, with this many pixels between them.
fn Layout.add_extents(edit self, axis: Axis, first: Range, second: Range, blank: Int) -> Range {
  start = @needs.size
  for i in first.start..first.end {
    for j in second.start..second.end {
      (a, b) = (@needs[i], @needs[j])
      add_tight(edit @needs, start, match axis {
        :across => Extent { width: a.width + blank + b.width, height: max(a.height, b.height) }
        :down => Extent { width: max(a.width, b.width), height: a.height + blank + b.height }
      })
    }
  }

  Range { start, end: @needs.size }
}

fn Layout.around(edit self, spot: Int, part: u32, inside: Size, parts: [Fitting]) -> Node {
  (start, first_option, asked) = (@needs.size, @options.size, @questions.inners.size)
  inners = @nodes[inside].needs.spaced
  for at in inners.start..inners.end {
    inner = @needs[at]
    outers = parts[part].needs_around(inner) else {
      @questions.inners.push((part, inner))
      continue
    }

    for outer in outers {
      @options.push(Option { inner, outer })
      add_tight(edit @needs, start, outer)
    }
  }

  if @questions.inners.size > asked { @needs.truncate(start) }
  Node {
    needs: Needs.of_one_part(Range { start, end: @needs.size }),
    strokes: parts[part].shape.stroke_count() + @nodes[inside].strokes,
    content: :enclosed(spot, part, inside, Range { start: first_option, end: @options.size }),
  }
}

// Fills in the spots of what was measured, from `first` on. Returns false
// if it has to wait for answers.
pub fn Layout.arrange(
  edit self,
  sizes: [GlyphSize],
  parts: [Fitting],
  edit spots: Spots,
  first: Int,
) -> Bool {
  (asked, count) = (@questions.enclosures.size, sizes.size)
  @areas.grow_to(@nodes.size * count, unknown)
  for at, size in sizes {
    @areas[(@nodes.size - 1) * count + at] = Area { width: u8(size), height: u8(size) }
  }

  for node in reverse 0..@nodes.size {
    match @nodes[node].content {
      :two(axis, children) => @divide<2, 3>(node, axis, children, count)
      :three(axis, children) => @divide<3, 5>(node, axis, children, count)
      :part(spot) => {
        for at, area in @areas[node * count..][..count] {
          if area.width > 0 { spots.set(at, first + spot, area, area.extent_number()) }
        }
      }
      :enclosed(spot, part, inner, options) => {
        for at in 0..count {
          area = @areas[node * count + at]
          @areas[inner * count + at] = unknown
          if area.width == 0 { continue }
          enclosure = area.holding(grant(@options[options.start..options.end], area.extent()))
          Enclosing { number, room } = parts[part].enclosing(enclosure) else {
            @questions.enclosures.push((part, enclosure))
            continue
          }

          spots.set(at, first + spot, area, number)
          @areas[inner * count + at] = Area {
            ..room,
            left: area.left + room.left,
            top: area.top + room.top,
          }
        }
      }
    }
  }

  @questions.enclosures.size == asked
}

inline fn Spots.set(edit self, size_at: Int, spot: Int, area: Area, drawing: u32) {
  @corners[size_at * @count + spot] = Corner { left: area.left, top: area.top }
  @drawings[size_at * @count + spot] = drawing
}

// Returns whichever of the inner needs leaves an enclosing part the most to spare. If none fits,
// it's the inside that goes short.
fn grant(options: [Option], extent: Extent) -> Area {
  best = options.min_by(
    option => max(option.outer.width - extent.width, option.outer.height - extent.height)
  )
  Option { inner, outer } = best else panic("every node has a need")
  Area {
    width: u8(max(inner.width - max(outer.width - extent.width, 0), 1)),
    height: u8(max(inner.height - max(outer.height - extent.height, 0), 1)),
  }
}

// Gives each child its area at each of the sizes. Parts and blanks take turns, and make m in all.
fn Layout.divide<n, m>(edit self, node: Int, axis: Axis, children: [Size; n], sizes: Int) {
  var strokes = [0; n]
  for k in 0..n { strokes[k] = @nodes[children[k]].strokes }
  var dealer = deal.dealer<n, m>(strokes)
  for at in 0..sizes {
    area = @areas[node * sizes + at]
    pixels = area.extent().along(axis)
    if pixels < n {
      // On one pixel they're sure to collide, and be flagged. An unknown area stays so.
      pixel = Area { ..area, width: min(area.width, 1), height: min(area.height, 1) }
      for k in 0..n { @areas[children[k] * sizes + at] = pixel }
      continue
    }

    lengths = dealer.deal(@wants<n>(node, axis, children, area.extent()), pixels)
    for k, own in cut<n, m>(area, axis, lengths) { @areas[children[k] * sizes + at] = own }
  }
}

// A child's floor is its bare need, if all of the node's parts fit in the area with no blanks.
// Otherwise some part has to go short, and each child is only sure of one pixel.
inline fn Layout.wants<n>(
  self,
  node: Int,
  axis: Axis,
  children: [Size; n],
  area: Extent,
) -> Wants<n> {
  claim every k in 0..n { result.floors[k] <= result.needs[k] }

  fits_bare = @extents(@nodes[node].needs.bare).any(each => each.fits_in(area))
  var needs = [0; n], floors = [1; n]
  for k in 0..n {
    Needs { spaced, bare } = @nodes[children[k]].needs
    if fits_bare { floors[k] = need(@extents(bare), axis, area) }

    // A group that's too large on the other axis can take more of this one without its blanks.
    needs[k] = max(need(@extents(spaced), axis, area), floors[k])
  }

  Wants { needs, floors }
}

inline fn Layout.extents(self, range: Range) -> [Extent] { @needs[range.start..range.end] }

// Returns the fewest pixels that a group needs along an axis, given the area's size on the other.
// If that's too small for any of its extents, the one that comes closest counts.
inline fn need(needs: [Extent], axis: Axis, area: Extent) -> Int {
  match axis {
    :across => needs[needs[..needs.size - 1].count(each => each.height > area.height)].width
    :down => needs[needs[1..].count(each => each.width <= area.width)].height
  }
}

// Cuts an area into these lengths, and returns every other one. The rest are blanks.
inline fn cut<n, m>(area: Area, axis: Axis, lengths: [Int; m]) -> [Area; n] {
  var areas = [area; n], start = 0
  for k in 0..m {
    if k % 2 == 0 { areas[k / 2] = slice(area, axis, u8(start), u8(lengths[k])) }
    start += lengths[k]
  }

  areas
}

fn slice(area: Area, axis: Axis, start: u8, length: u8) -> Area {
  match axis {
    :across => Area { ..area, left: area.left + start, width: length }
    :down => Area { ..area, top: area.top + start, height: length }
  }
}
