// Lays a description out in a square. Going up the description, it finds the tight extents of each
// group of parts. Going down, it divides each box so that every part gets one of those, and shares
// out the spare pixels by density.
import ./description { Term }
import ./fitting { Area, Enclosure, Fitting }
import ./geometry { Axis }
import ./glyph { GlyphSize }
import ./shape { Extent }
import ./share { Demand, share }
import ./snap { add_tight }

// Where there's room, a blank between parts gets one pixel for every this many that they get.
const ink_per_blank = 14

// What the layout asked of enclosing parts, and they haven't worked out yet.
pub data Questions { inners: List<(u32, Extent)> = [], enclosures: List<(u32, Enclosure)> = [] }

// One description, with what each group of parts needs. It's meant to be reused for the next.
pub type Layout {
  // Each comes after its children, so the last is the whole character.
  nodes: List<Node> = [],
  needs: List<Extent> = [],
  options: List<Option> = [],
  pub questions: Questions = Questions {},
}

// Some neighboring items in one of the Layout's lists.
data Range { start: Size, end: Size }

// `needs` runs from narrow and tall to wide and flat. It's only empty if a question is open.
data Node { needs: Range, strokes: Int, content: Content }

type Content =
  | part
  | two(Axis, [Size; 2])
  | three(Axis, [Size; 3])
  | enclosed(part: u32, inner: Size, options: Range)

// One of an enclosing part's needs, when it holds one of the needs of what's inside it.
data Option { inner: Extent, outer: Extent }

pub fn Layout.new() -> Layout { Layout {} }

// Returns false if it has to wait for the answers to its questions.
pub fn Layout.measure(edit self, description: [Term], parts: [Fitting]) -> Bool {
  @nodes.clear()
  @needs.clear()
  @options.clear()
  asked = @questions.inners.size
  var at = 0
  _ = @add_node(description, edit at, parts)
  @questions.inners.size == asked
}

fn Layout.add_node(edit self, description: [Term], edit at: Int, parts: [Fitting]) -> Size {
  at += 1
  node = match description[at - 1] {
    :part(part) => {
      start = @needs.size
      for need in parts[part].needs { @needs.push(need) }
      Node {
        needs: Range { start, end: @needs.size },
        strokes: parts[part].drawings.shape.stroke_count(),
        content: :part,
      }
    }
    :split(axis, count) => {
      (a, b) = (@add_node(description, edit at, parts), @add_node(description, edit at, parts))
      needs = @side_by_side(axis, @nodes[a].needs, @nodes[b].needs)
      strokes = @nodes[a].strokes + @nodes[b].strokes
      if count == 2 {
        Node { needs, strokes, content: :two(axis, [a, b]) }
      } else {
        c = @add_node(description, edit at, parts)
        Node {
          needs: @side_by_side(axis, needs, @nodes[c].needs),
          strokes: strokes + @nodes[c].strokes,
          content: :three(axis, [a, b, c]),
        }
      }
    }
    :enclosed(part) => {
      inner = @add_node(description, edit at, parts)
      @around(part, inner, parts)
    }
  }

  @nodes.push(node)
  @nodes.size - 1
}

// Adds the tight extents of two groups along an axis, with a blank between them.
fn Layout.side_by_side(edit self, axis: Axis, first: Range, second: Range) -> Range {
  start = @needs.size
  for i in first.start..first.end {
    for j in second.start..second.end {
      (a, b) = (@needs[i], @needs[j])
      add_tight(edit @needs, start, match axis {
        :across => Extent { width: a.width + 1 + b.width, height: max(a.height, b.height) }
        :down => Extent { width: max(a.width, b.width), height: a.height + 1 + b.height }
      })
    }
  }

  Range { start, end: @needs.size }
}

fn Layout.around(edit self, part: u32, inside: Size, parts: [Fitting]) -> Node {
  (start, first_option, asked) = (@needs.size, @options.size, @questions.inners.size)
  for at in @nodes[inside].needs.start..@nodes[inside].needs.end {
    inner = @needs[at]
    outers = parts[part].needs_around(inner) else {
      @questions.inners.push((part, inner))
      continue
    }

    for outer in outers {
      @options.push(Option { inner, outer })
      add_tight(edit @needs, start, outer)
    }
  }

  if @questions.inners.size > asked { @needs.truncate(start) }
  Node {
    needs: Range { start, end: @needs.size },
    strokes: parts[part].drawings.shape.stroke_count() + @nodes[inside].strokes,
    content: :enclosed(part, inside, Range { start: first_option, end: @options.size }),
  }
}

// Writes the area of each part of what was measured, in order. That of an enclosing part is
// followed by the extent that its room has to hold. Returns false if it has to wait for answers.
pub fn Layout.arrange(edit self, size: GlyphSize, parts: [Fitting], edit areas: [Area]) -> Bool {
  asked = @questions.enclosures.size
  _ = @fill(@nodes.size - 1, Area { width: u8(size), height: u8(size) }, parts, edit areas, 0)
  @questions.enclosures.size == asked
}

// Writes a node's areas from `at` on, and returns where they end.
inline fn Layout.fill(
  edit self,
  node: Size,
  area: Area,
  parts: [Fitting],
  edit areas: [Area],
  at: Int,
) -> Int {
  if @nodes[node].content is not :part { return @fill_group(node, area, parts, edit areas, at) }
  areas[at] = area
  at + 1
}

fn Layout.fill_group(
  edit self,
  node: Size,
  area: Area,
  parts: [Fitting],
  edit areas: [Area],
  at: Int,
) -> Int {
  var end = at
  match @nodes[node].content {
    :part => panic("a part isn't a group")
    :two(axis, children) => for k, box in @divide<2, 3>(area, axis, children) {
      end = @fill(children[k], box, parts, edit areas, end)
    }
    :three(axis, children) => for k, box in @divide<3, 5>(area, axis, children) {
      end = @fill(children[k], box, parts, edit areas, end)
    }
    :enclosed(part, inner, options) => {
      granted = grant(@options[options.start..options.end], area.extent())
      (areas[at], areas[at + 1]) = (area, granted)
      room = parts[part].enclosing(area.holding(granted))?.room else {
        @questions.enclosures.push((part, area.holding(granted)))
        return end
      }

      inside = Area { ..room, left: area.left + room.left, top: area.top + room.top }
      end = @fill(inner, inside, parts, edit areas, at + 2)
    }
  }

  end
}

// Returns whichever of the inner needs leaves an enclosing part the most to spare. If none fits,
// it's the inside that goes short.
fn grant(options: [Option], extent: Extent) -> Area {
  best = options.min_by(
    option => max(option.outer.width - extent.width, option.outer.height - extent.height)
  )
  Option { inner, outer } = best else panic("every node has a need")
  Area {
    width: u8(max(inner.width - max(outer.width - extent.width, 0), 1)),
    height: u8(max(inner.height - max(outer.height - extent.height, 0), 1)),
  }
}

// Returns an area for each child. If they can't all have what they need, the blanks between them
// go first, and then they shrink in proportion. Parts and blanks take turns, and make m in all.
inline fn Layout.divide<n, m>(self, area: Area, axis: Axis, children: [Size; n]) -> [Area; n] {
  var areas = [area; n]
  pixels = area.extent().along(axis)
  if pixels < n { return areas }

  var demands = [Demand { least: 0, weight: 0 }; m], needed = 0, densities = 0
  for k in 0..n {
    child = @nodes[children[k]]
    least = need(@needs[child.needs.start..child.needs.end], axis, area.extent())
    demands[2 * k] = Demand { least, weight: ink_per_blank * density(least, child.strokes) }
    needed += least
    densities += density(least, child.strokes)
  }

  if needed + n - 1 <= pixels {
    for k in 1..n { demands[2 * k - 1] = Demand { least: 1, weight: densities } }
  } else if needed > pixels {
    for k in 0..n { demands[2 * k].least = 1 }
  }

  lengths = share<m>(pixels, demands)
  var start = 0
  for k in 0..m {
    if k % 2 == 0 { areas[k / 2] = slice(area, axis, u8(start), u8(lengths[k])) }
    start += lengths[k]
  }

  areas
}

// How crowded a group is along an axis, by the pixels that it needs there and by its strokes. The
// constant keeps a plain part, such as 亻, from being starved beside a dense one.
fn density(least: Int, strokes: Int) -> Int { 3 * least + strokes + 6 }

// Returns the fewest pixels that a group needs along an axis, given the area's size on the other.
// If that's too small for any of its extents, the one that comes closest counts.
inline fn need(needs: [Extent], axis: Axis, area: Extent) -> Int {
  match axis {
    :across => needs[needs[..needs.size - 1].count(each => each.height > area.height)].width
    :down => needs[needs[1..].count(each => each.width <= area.width)].height
  }
}

fn slice(area: Area, axis: Axis, start: u8, length: u8) -> Area {
  match axis {
    :across => Area { ..area, left: area.left + start, width: length }
    :down => Area { ..area, top: area.top + start, height: length }
  }
}
