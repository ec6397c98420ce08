// Answers the layout's two questions about a part: what it needs, and how it fits a given extent.
// They're asked in bulk, so that all of a part's answers come from one search.
part proofs/fitting

import ./bitmap { max_size }
import ./component { Component }
import ./doubts { doubts_of }
import ./drawings { DrawingId, Drawings }
import ./inspect { Inspector }
import ./memo { pack }
import ./ruler { Places, Ruler }
import ./shape { Checklist, Extent, Shape, Weight }
import ./snap { Aim, Fit, Search, Tight, nothing }
import ./source { Part }

// A rectangle of pixels.
pub data Area { left: u8 = 0, top: u8 = 0, width: u8, height: u8 }

// The extent of an enclosing part, and the one that its room has to hold, in a byte for each
// length. A single number is much quicker to look up than a record.
pub type Enclosure = u32

// `number` counts the part's drawings around a room, and `room` is from the part's own top left.
pub data Enclosing { number: u32, room: Area }

// Bit n of `widths` stands for a drawing that's n + 1 wide. They're in that order, from `first` on,
// and `flagged` has those that are flagged, which take more bytes.
data SameHeight { widths: u64, flagged: u64, first: DrawingId }

// What's been worked out about one part.
pub type Fitting {
  pub readonly shape: Shape,
  drawings: Drawings,
  // Its drawings around a room, by their numbers.
  around: List<DrawingId> = [],
  doubts: Checklist,
  // Its tight extents. If it has none it will be flagged, and its needs are an estimate, so that it
  // still has a fair share.
  pub readonly tight: List<Extent>,
  pub readonly needs: List<Extent>,
  outer: Box<Outer>?,
}
  claim @drawings.shape == @shape
  claim every id in @around { @drawings.has(id) }

// What's been worked out about a part with its room, by what's in the room.
data Outer {
  shape: Shape,
  doubts: Checklist,
  tight: Tight = Map(),
  // These are by `key`.
  needs: Map<u64, List<Extent>> = Map(),
  drawn: Map<Enclosure, Enclosing> = Map(),
}

// All of a part's drawings, and the ways to find them.
pub type Drawn {
  pub readonly drawings: Drawings,
  by_height: List<SameHeight>,
  around: List<DrawingId>,
}
  claim every at, row in @by_height { row.is_in(@drawings, at + 1, max_size) }
  claim every id in @around { @drawings.has(id) }

pub fn Area.extent(self) -> Extent { Extent { width: @width, height: @height } }

// Numbers every extent, by its height and then its width.
pub fn Area.extent_number(self) -> u32 { u32(@height - 1) * max_size + (@width - 1) }

pub fn Area.holding(self, inner: Area) -> Enclosure {
  [@width, @height, inner.width, inner.height].load_le32(0)
}

pub fn Fitting.new(part: Part, weight: Weight = :thin) -> Fitting {
  claim result.shape.design.is_made_of(part.strokes) and result.shape.weight == weight

  design = Component(part.strokes)
  shape = Shape(design, weight)
  doubts = doubts_of(shape)
  var search = Search(shape, doubts)
  tight = search.tight_extents(:every_rule, nothing)
  needs = needs_of(tight, search.least(nothing))
  outer = if part.room is some(room) {
    roomy = Shape(design.with_room(room))
    Box.of(Outer { doubts: doubts_of(roomy), shape: roomy })
  } else {
    none
  }

  Fitting { drawings: Drawings(shape), shape, doubts, tight, needs, outer }
}

fn key(inner: Extent) -> u64 { pack(u32(inner.width), u32(inner.height)) }

fn needs_of(tight: [Extent], least: Extent) -> List<Extent> {
  if tight.is_empty() { [least] } else { copy tight }
}

// This is none until `measure_around` has been given the inner extent.
pub fn Fitting.needs_around(self, inner: Extent) -> read List<Extent>? {
  (try @outer).needs.get(key(inner))
}

// This is none until `draw_around` has been given the enclosure.
pub fn Fitting.enclosing(self, enclosure: Enclosure) -> Enclosing? {
  (try @outer).drawn.get(enclosure)
}

// `draw_alone` has to have been given the extent.
pub inline fn Drawn.drawing(self, extent_number: u32) -> DrawingId {
  claim @drawings.inspected.get(result) is some(found)
    and found.extent
      == Extent { width: extent_number % max_size + 1, height: extent_number / max_size + 1 }

  height = u8(extent_number / max_size + 1)
  SameHeight { widths, flagged, first } = @by_height[height - 1]
  own = u64(1) << (extent_number % max_size)
  if widths & own == 0 { panic("a part is drawn at every extent that it's given") }
  proof finds_width(@by_height[height - 1], @drawings, height, extent_number % max_size)
  first + u32(@drawings.size_of(widths & (own - 1), flagged & (own - 1), height))
}

pub inline fn Drawn.drawing_around(self, number: u32) -> DrawingId {
  claim @drawings.has(result)

  @around[number]
}

pub fn Fitting.measure_around(edit self, inners: [Extent]) {
  claim @shape == old @shape

  if inners.is_empty() { return }
  edit outer = @outer else panic("a description only encloses with a part that has a room")
  var search = Search(outer.shape, outer.doubts)
  for inner in inners {
    if outer.needs.has(key(inner)) { continue }
    tight = outer.tight.get_or_insert_by(
      (:every_rule, inner),
      () => search.tight_extents(:every_rule, inner),
    )
    outer.needs[key(inner)] = needs_of(tight, search.least(inner))
  }
}

pub fn Fitting.draw_around(edit self, enclosures: [Enclosure]) {
  claim @shape == old @shape

  if enclosures.is_empty() { return }
  edit outer = @outer else panic("a description only encloses with a part that has a room")
  corners = outer.shape.lines[outer.shape.lines.size - 1].ends
  var search = Search(outer.shape, outer.doubts), inspector = Inspector()

  // A room often has no need to grow, and then different insides share one drawing.
  var by_places = Map<List<u8>, u32>(), places = List<u8>()
  for enclosure in enclosures {
    invariant @drawings.shape == @shape and every id in @around { @drawings.has(id) }

    if outer.drawn.has(enclosure) { continue }
    [width, height, inner_width, inner_height] = enclosure.le_bytes()
    (extent, inner) =
      (Extent { width, height }, Extent { width: inner_width, height: inner_height })
    var fit = search.fit(inner, extent, edit outer.tight)
    (left, right) = (fit.columns[corners.low(:across)], fit.columns[corners.high(:across)])
    (top, bottom) = (fit.rows[corners.low(:down)], fit.rows[corners.high(:down)])
    drop_room(edit fit.columns, outer.shape.rulers[0], @shape.rulers[0])
    drop_room(edit fit.rows, outer.shape.rulers[1], @shape.rulers[1])
    places.clear()
    places.extend([width, height, u8(Int(fit.is_forced))])
    for x in fit.columns[..@shape.rulers[0].coordinates.size] { places.push(x) }
    for y in fit.rows[..@shape.rulers[1].coordinates.size] { places.push(y) }
    outer.drawn[enclosure] = Enclosing {
      number: by_places.get_or_insert_by(places[..], () => {
        @around.push(@drawings.add(@shape, fit, extent, edit inspector))
        u32(@around.size - 1)
      }),
      room: Area { left, top, width: right - left + 1, height: bottom - top + 1 },
    }
  }
}

// Takes out the stops that only the room uses.
fn drop_room(edit places: Places, with_room: Ruler, alone: Ruler) {
  var kept = 0
  for stop, coordinate in with_room.coordinates {
    places[kept] = places[stop]
    kept += Int(alone.coordinates[kept] == coordinate)
  }
}

// Draws the part at each extent for which `wanted[height - 1]` has bit `width - 1`.
pub fn Fitting.draw_alone(take self, wanted: [u64]) -> Drawn {
  claim result.drawings.shape == @shape

  spec (shape, around) = (@shape, @around)
  var search = Search(@shape, @doubts), inspector = Inspector(), drawings = take @drawings
  var tight = Map.of_pairs([((Aim.every_rule, nothing), @tight)]), by_height = List<SameHeight>()
  drawings.reserve(
    List.filled_by(wanted.size, at => drawings.size_of(wanted[at], wanted[at], u8(at + 1))).sum()
  )

  by_height.reserve_exact(wanted.size)
  for at, widths in wanted {
    invariant drawings.shape == shape and every id in around { drawings.has(id) }
    invariant by_height.size == at
      and every done, row in by_height { row.is_in(drawings, done + 1, max_size) }

    spec before = drawings
    by_height.push(
      draw_widths(
        @shape,
        widths,
        u8(at + 1),
        edit drawings,
        extent => search.fit(nothing, extent, edit tight),
        edit inspector,
      )
    )
    prove every done in 0..at { by_height[done].is_in(drawings, done + 1, max_size) } by {
      row_stays(by_height[done], before, drawings, done + 1, max_size)
    }
  }

  drawings.shrink()
  Drawn { drawings, by_height, around: take @around }
}

inline fn draw_widths(
  shape: Shape,
  widths: u64,
  height: u8,
  edit drawings: Drawings,
  fit: fn(Extent) -> Fit,
  edit inspector: Inspector,
) -> SameHeight {
  proved require drawings.shape == shape
  claim drawings.extends(old drawings) and result.is_in(drawings, height, max_size)

  var drawn = SameHeight { widths, flagged: 0, first: drawings.next_id() }, left = widths
  proof row_starts(drawn, drawings, height)
  while left != 0 {
    invariant drawings.extends(old drawings)
      and drawn.widths == widths
      and drawn.has_come_to(left, drawings, height)

    spec (row, before) = (drawn, drawings)
    extent = Extent { width: left.trailing_zeros() + 1, height }
    id = drawings.add(shape, fit(extent), extent, edit inspector)
    drawn.flagged |= u64(Int(drawings.is_flagged(id))) << (extent.width - 1)
    proof row_grows(row, drawn, left, before, drawings, height, drawings.is_flagged(id))
    left &= left - 1
  }

  drawn
}

pub fn Drawn.into_drawings(take self) -> Drawings { take @drawings }
