// Lays a description out in a square. Going up the description, it finds the tight extents of each
// group of parts. Going down, it divides each box so that every part gets one of those, and shares
// out the spare pixels by density.
import ./description { Term }
import ./drawings { Corner }
import ./fitting { Area, Enclosing, Enclosure, Fitting }
import ./geometry { Axis }
import ./glyph { GlyphSize }
import ./shape { Extent }
import ./share { Demand, share }
import ./snap { add_tight }

// Where there's room, a blank between parts gets one pixel for every this many that they get.
const ink_per_blank = 14

// What the layout asked of enclosing parts, and they haven't worked out yet.
pub data Questions { inners: List<(u32, Extent)> = [], enclosures: List<(u32, Enclosure)> = [] }

// Where some parts go: `count` of them at the first size, then the same at the next, and so on.
// Until they're all drawn, an enclosing part has its drawing's number there, and any other its
// extent's.
pub data Spots { count: Int, corners: List<Corner>, drawings: List<u32> }

// One description, with what each group of parts needs. It's meant to be reused for the next.
pub type Layout {
  // Each comes after its children, so the last is the whole character.
  nodes: List<Node> = [],
  needs: List<Extent> = [],
  options: List<Option> = [],
  spots: Int = 0,
  // For each node, its area at each size.
  areas: List<Area> = [],
  pub questions: Questions = Questions {},
}

// Some neighboring items in one of the Layout's lists.
data Range { start: Size, end: Size }

// A group's tight extents, from narrow and tall to wide and flat. `spaced` has a blank between its
// parts and `bare` has none, where an enclosure and its contents are one part. They're only empty
// if a question is open.
data Needs { spaced: Range, bare: Range }

data Node { needs: Needs, strokes: Int, content: Content }

// A spot is a part's position among those of the description.
type Content =
  | part(spot: Int)
  | two(Axis, [Size; 2])
  | three(Axis, [Size; 3])
  | enclosed(spot: Int, part: u32, inner: Size, options: Range)

// One of an enclosing part's needs, when it holds one of the needs of what's inside it.
data Option { inner: Extent, outer: Extent }

// The area of anything that's inside a part that hasn't been drawn yet.
const unknown = Area { width: 0, height: 0 }

pub fn Layout.new() -> Layout { Layout {} }

// Returns false if it has to wait for the answers to its questions.
pub fn Layout.measure(edit self, description: [Term], parts: [Fitting]) -> Bool {
  @nodes.clear()
  @needs.clear()
  @options.clear()
  @spots = 0
  asked = @questions.inners.size
  var at = 0
  _ = @add_node(description, edit at, parts)
  @questions.inners.size == asked
}

fn Layout.add_node(edit self, description: [Term], edit at: Int, parts: [Fitting]) -> Size {
  (term, spot) = (description[at], @spots)
  at += 1
  @spots += Int(term is not :split(_, _))
  node = match term {
    :part(part) => {
      start = @needs.size
      for need in parts[part].needs { @needs.push(need) }
      Node {
        needs: Needs.of_one_part(Range { start, end: @needs.size }),
        strokes: parts[part].shape.stroke_count(),
        content: :part(spot),
      }
    }
    :split(axis, count) => {
      (a, b) = (@add_node(description, edit at, parts), @add_node(description, edit at, parts))
      needs = @side_by_side(axis, @nodes[a].needs, @nodes[b].needs)
      strokes = @nodes[a].strokes + @nodes[b].strokes
      if count == 2 {
        Node { needs, strokes, content: :two(axis, [a, b]) }
      } else {
        c = @add_node(description, edit at, parts)
        Node {
          needs: @side_by_side(axis, needs, @nodes[c].needs),
          strokes: strokes + @nodes[c].strokes,
          content: :three(axis, [a, b, c]),
        }
      }
    }
    :enclosed(part) => {
      inner = @add_node(description, edit at, parts)
      @around(spot, part, inner, parts)
    }
  }

  @nodes.push(node)
  @nodes.size - 1
}

fn Needs.of_one_part(extents: Range) -> Needs { Needs { spaced: extents, bare: extents } }

inline fn Layout.side_by_side(edit self, axis: Axis, first: Needs, second: Needs) -> Needs {
  Needs {
    spaced: @add_extents(axis, first.spaced, second.spaced, blank: 1),
    bare: @add_extents(axis, first.bare, second.bare, blank: 0),
  }
}

// Adds the tight extents of two groups along an axis, with this many pixels between them.
fn Layout.add_extents(edit self, axis: Axis, first: Range, second: Range, blank: Int) -> Range {
  start = @needs.size
  for i in first.start..first.end {
    for j in second.start..second.end {
      (a, b) = (@needs[i], @needs[j])
      add_tight(edit @needs, start, match axis {
        :across => Extent { width: a.width + blank + b.width, height: max(a.height, b.height) }
        :down => Extent { width: max(a.width, b.width), height: a.height + blank + b.height }
      })
    }
  }

  Range { start, end: @needs.size }
}

fn Layout.around(edit self, spot: Int, part: u32, inside: Size, parts: [Fitting]) -> Node {
  (start, first_option, asked) = (@needs.size, @options.size, @questions.inners.size)
  inners = @nodes[inside].needs.spaced
  for at in inners.start..inners.end {
    inner = @needs[at]
    outers = parts[part].needs_around(inner) else {
      @questions.inners.push((part, inner))
      continue
    }

    for outer in outers {
      @options.push(Option { inner, outer })
      add_tight(edit @needs, start, outer)
    }
  }

  if @questions.inners.size > asked { @needs.truncate(start) }
  Node {
    needs: Needs.of_one_part(Range { start, end: @needs.size }),
    strokes: parts[part].shape.stroke_count() + @nodes[inside].strokes,
    content: :enclosed(spot, part, inside, Range { start: first_option, end: @options.size }),
  }
}

// Fills in the spots of what was measured, from `first` on. Returns false
// if it has to wait for answers.
pub fn Layout.arrange(
  edit self,
  sizes: [GlyphSize],
  parts: [Fitting],
  edit spots: Spots,
  first: Int,
) -> Bool {
  (asked, count) = (@questions.enclosures.size, sizes.size)
  @areas.grow_to(@nodes.size * count, unknown)
  for at, size in sizes {
    @areas[(@nodes.size - 1) * count + at] = Area { width: u8(size), height: u8(size) }
  }

  for node in reverse 0..@nodes.size {
    match @nodes[node].content {
      :two(axis, children) => @divide<2, 3>(node, axis, children, count)
      :three(axis, children) => @divide<3, 5>(node, axis, children, count)
      :part(spot) => {
        for at, area in @areas[node * count..][..count] {
          if area.width > 0 { spots.set(at, first + spot, area, area.extent_number()) }
        }
      }
      :enclosed(spot, part, inner, options) => {
        for at in 0..count {
          area = @areas[node * count + at]
          @areas[inner * count + at] = unknown
          if area.width == 0 { continue }
          enclosure = area.holding(grant(@options[options.start..options.end], area.extent()))
          Enclosing { number, room } = parts[part].enclosing(enclosure) else {
            @questions.enclosures.push((part, enclosure))
            continue
          }

          spots.set(at, first + spot, area, number)
          @areas[inner * count + at] = Area {
            ..room,
            left: area.left + room.left,
            top: area.top + room.top,
          }
        }
      }
    }
  }

  @questions.enclosures.size == asked
}

inline fn Spots.set(edit self, size_at: Int, spot: Int, area: Area, drawing: u32) {
  @corners[size_at * @count + spot] = Corner { left: area.left, top: area.top }
  @drawings[size_at * @count + spot] = drawing
}

// Returns whichever of the inner needs leaves an enclosing part the most to spare. If none fits,
// it's the inside that goes short.
fn grant(options: [Option], extent: Extent) -> Area {
  best = options.min_by(
    option => max(option.outer.width - extent.width, option.outer.height - extent.height)
  )
  Option { inner, outer } = best else panic("every node has a need")
  Area {
    width: u8(max(inner.width - max(outer.width - extent.width, 0), 1)),
    height: u8(max(inner.height - max(outer.height - extent.height, 0), 1)),
  }
}

// Gives each child its area at each of the sizes. Parts and blanks take turns, and make m in all.
fn Layout.divide<n, m>(edit self, node: Int, axis: Axis, children: [Size; n], sizes: Int) {
  var demands = [Demand { least: 0, weight: 0 }; m], last_needs = [0; n], dealt = 0
  for at in 0..sizes {
    invariant last_needs.sum() + n - 1 > dealt
      or every k in 0..n { demands[2 * k].least >= last_needs[k] }

    area = @areas[node * sizes + at]
    pixels = area.extent().along(axis)
    if pixels < n {
      // On one pixel they're sure to collide, and be flagged. An unknown area stays so.
      pixel = Area { ..area, width: min(area.width, 1), height: min(area.height, 1) }
      for k in 0..n { @areas[children[k] * sizes + at] = pixel }
      continue
    }

    bare = @bare_needs<n>(node, axis, children, area.extent())
    var needs = [0; n], needed = 0, is_same = true
    for k in 0..n {
      invariant needed == needs[..k].sum() and (not is_same or needs[..k] == last_needs[..k])
      invariant every done in 0..k { needs[done] >= bare[done] }

      // A group that's too large on the other axis can take more of this one without its blanks.
      needs[k] = max(need(@extents(@nodes[children[k]].needs.spaced), axis, area.extent()), bare[k])
      needed += needs[k]
      is_same &= needs[k] == last_needs[k]
    }

    // Pixels are dealt one at a time, so with the same demands the last size's deal can go on.
    if not (is_same & (needed + n - 1 <= dealt) & (dealt <= pixels)) {
      demands = @demands<n, m>(children, needs, bare, pixels)
    }

    lengths = share_among<n, m>(pixels, demands, proof_only(needs), proof_only(bare))
    (last_needs, dealt) = (needs, pixels)
    var start = 0
    for k in 0..m {
      if k % 2 == 0 {
        @areas[children[k / 2] * sizes + at] = slice(area, axis, u8(start), u8(lengths[k]))
      }

      demands[k].least = lengths[k]
      start += lengths[k]
    }
  }
}

inline fn Layout.extents(self, range: Range) -> [Extent] { @needs[range.start..range.end] }

// Returns what each child needs with no blanks, if all of a node's parts fit that way. If they
// don't, each is only sure of a pixel.
inline fn Layout.bare_needs<n>(
  self,
  node: Int,
  axis: Axis,
  children: [Size; n],
  area: Extent,
) -> [Int; n] {
  var bare = [1; n]
  if @extents(@nodes[node].needs.bare).any(each => each.fits_in(area)) {
    for k in 0..n {
      bare[k] = need(@extents(@nodes[children[k]].needs.bare), axis, area)
    }
  }

  bare
}

// Rule 7 of NOTES.md: no child goes short if there are pixels enough for them all, and while one
// does, no other has any to spare. Even then each gets its bare need.
inline fn share_among<n, m>(
  pixels: Size,
  demands: [Demand; m],
  needs: ProofOnly<[Int; n]>,
  bare: ProofOnly<[Int; n]>,
) -> [Int; m] {
  proved require every k in 0..n { demands[2 * k].least >= bare[k] }
  proved require needs.sum() > pixels or every k in 0..n { demands[2 * k].least >= needs[k] }
  proved require needs.sum() <= pixels or are_shrinking<n, m>(demands, needs)
  claim result.sum() == pixels
  claim every k in 0..n { result[2 * k] >= bare[k] }
  claim needs.sum() > pixels or every k in 0..n { result[2 * k] >= needs[k] }
  claim every short in 0..n, other in 0..n {
    if result[2 * short] < needs[short] { result[2 * other] <= needs[other] }
  }

  share<m>(pixels, demands)
}

// Whether each child's weight is its need, and the blanks have none.
spec fn are_shrinking<n, m>(demands: [Demand; m], needs: [Int; n]) -> Bool {
  demands.sum(demand => demand.weight) == needs.sum() and every k in 0..n {
    demands[2 * k].least <= needs[k] and demands[2 * k].weight == needs[k]
  }
}

// If the children can't all have what they need, the blanks between them go first, and then they
// shrink in proportion to their needs, but not below their bare needs.
inline fn Layout.demands<n, m>(
  self,
  children: [Size; n],
  needs: [Int; n],
  bare: [Int; n],
  pixels: Int,
) -> [Demand; m] {
  require needs.all(need => need > 0)
  proved require every k in 0..n { bare[k] <= needs[k] }

  claim every k in 0..n { result[2 * k].least >= bare[k] }
  claim needs.sum() > pixels or every k in 0..n { result[2 * k].least == needs[k] }
  claim needs.sum() <= pixels or are_shrinking<n, m>(result, needs)

  var demands = [Demand { least: 0, weight: 0 }; m], needed = 0, densities = 0
  for k in 0..n {
    (child, least) = (@nodes[children[k]], needs[k])
    demands[2 * k] = Demand { least, weight: ink_per_blank * density(least, child.strokes) }
    needed += least
    densities += density(least, child.strokes)
  }

  if needed + n - 1 <= pixels {
    for k in 1..n { demands[2 * k - 1] = Demand { least: 1, weight: densities } }
  } else if needed > pixels {
    for k in 0..n { demands[2 * k] = Demand { least: bare[k], weight: needs[k] } }
  }

  demands
}

// How crowded a group is along an axis, by the pixels that it needs there and by its strokes. The
// constant keeps a simple part, such as 亻, from being starved beside a dense one.
fn density(least: Int, strokes: Int) -> Int { 3 * least + strokes + 6 }

// Returns the fewest pixels that a group needs along an axis, given the area's size on the other.
// If that's too small for any of its extents, the one that comes closest counts.
inline fn need(needs: [Extent], axis: Axis, area: Extent) -> Int {
  match axis {
    :across => needs[needs[..needs.size - 1].count(each => each.height > area.height)].width
    :down => needs[needs[1..].count(each => each.width <= area.width)].height
  }
}

fn slice(area: Area, axis: Axis, start: u8, length: u8) -> Area {
  match axis {
    :across => Area { ..area, left: area.left + start, width: length }
    :down => Area { ..area, top: area.top + start, height: length }
  }
}
