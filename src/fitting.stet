// Answers the layout's two questions about a part: what it needs, and how it fits a given extent.
// They're asked in bulk, so that all of a part's answers come from one search.
import ./bitmap { max_size }
import ./component { Component }
import ./doubts { doubts_of }
import ./drawings { DrawingId, Drawings, Scratch }
import ./memo { pack }
import ./ruler { Places, Ruler }
import ./shape { Checklist, Extent, Shape }
import ./snap { Fit, Search, nothing }
import ./source { Part }

// A rectangle of pixels.
pub data Area { left: u8 = 0, top: u8 = 0, width: u8, height: u8 }

// The extent of an enclosing part, and the one that its room has to hold, in a byte for each
// length. A single number is much quicker to look up than a record.
pub type Enclosure = u32

// `room` is counted from the part's own top left.
pub data Enclosing { drawing: DrawingId, room: Area }

// Bit n of `widths` stands for a drawing that's n + 1 wide. They're in that order, from `first` on,
// and `faulty` has those with a fault, which take more bytes.
data SameHeight { widths: u64, faulty: u64, first: DrawingId }

// What's been worked out about one part.
pub type Fitting {
  pub readonly shape: Shape,
  drawings: Drawings,
  doubts: Checklist,
  // Its tight extents. If it has none it will be flagged, and its needs are an estimate, so that it
  // still has a fair share.
  pub readonly tight: List<Extent>,
  pub readonly needs: List<Extent>,
  outer: Box<Outer>?,
}
  claim @drawings.shape == @shape

// What's been worked out about a part with its room, by what's in the room.
data Outer {
  shape: Shape,
  doubts: Checklist,
  tight: Map<Extent, List<Extent>> = Map(),
  // These are by `key`.
  needs: Map<u64, List<Extent>> = Map(),
  drawn: Map<Enclosure, Enclosing> = Map(),
}

// All of a part's drawings, and the way to find those of the part alone.
pub type Drawn { pub readonly drawings: Drawings, by_height: List<SameHeight> }

pub fn Area.extent(self) -> Extent { Extent { width: @width, height: @height } }

// Numbers every extent, by its height and then its width.
pub fn Area.extent_number(self) -> u32 { u32(@height - 1) * max_size + (@width - 1) }

pub fn Area.holding(self, inner: Area) -> Enclosure {
  [@width, @height, inner.width, inner.height].load_le32(0)
}

pub fn Fitting.new(part: Part) -> Fitting {
  design = Component(part.strokes)
  shape = Shape(design)
  doubts = doubts_of(shape)
  var search = Search(shape, doubts)
  tight = search.tight_extents(nothing)
  needs = needs_of(tight, search.least(nothing))
  outer = if part.room is some(room) {
    roomy = Shape(design.with_room(room))
    Box.of(Outer { doubts: doubts_of(roomy), shape: roomy })
  } else {
    none
  }

  Fitting { drawings: Drawings(shape), shape, doubts, tight, needs, outer }
}

fn key(inner: Extent) -> u64 { pack(u32(inner.width), u32(inner.height)) }

fn needs_of(tight: [Extent], least: Extent) -> List<Extent> {
  if tight.is_empty() { [least] } else { copy tight }
}

// This is none until `measure_around` has been given the inner extent.
pub fn Fitting.needs_around(self, inner: Extent) -> read List<Extent>? {
  (try @outer).needs.get(key(inner))
}

// This is none until `draw_around` has been given the enclosure.
pub fn Fitting.enclosing(self, enclosure: Enclosure) -> Enclosing? {
  (try @outer).drawn.get(enclosure)
}

// `draw_alone` has to have been given the extent.
pub inline fn Drawn.drawing(self, extent_number: u32) -> DrawingId {
  height = u8(extent_number / max_size + 1)
  SameHeight { widths, faulty, first } = @by_height[height - 1]
  own = u64(1) << (extent_number % max_size)
  if widths & own == 0 { panic("a part is drawn at every extent that it's given") }
  first + u32(@drawings.size_of(widths & (own - 1), faulty & (own - 1), height))
}

pub fn Fitting.measure_around(edit self, inners: [Extent]) {
  if inners.is_empty() { return }
  edit outer = @outer else panic("a description only encloses with a part that has a room")
  var search = Search(outer.shape, outer.doubts)
  for inner in inners {
    if outer.needs.has(key(inner)) { continue }
    tight = outer.tight.get_or_insert_by(inner, () => search.tight_extents(inner))
    outer.needs[key(inner)] = needs_of(tight, search.least(inner))
  }
}

pub fn Fitting.draw_around(edit self, enclosures: [Enclosure]) {
  if enclosures.is_empty() { return }
  edit outer = @outer else panic("a description only encloses with a part that has a room")
  corners = outer.shape.lines[outer.shape.lines.size - 1].ends
  var search = Search(outer.shape, outer.doubts), scratch = Scratch()

  // A room often has no need to grow, and then different insides share one drawing.
  var by_places = Map<List<u8>, DrawingId>(), places = List<u8>()
  for enclosure in enclosures {
    if outer.drawn.has(enclosure) { continue }
    [width, height, inner_width, inner_height] = enclosure.le_bytes()
    (extent, inner) =
      (Extent { width, height }, Extent { width: inner_width, height: inner_height })
    var fit = search.fit(inner, extent, edit outer.tight)
    (left, right) = (fit.columns[corners.low(:across)], fit.columns[corners.high(:across)])
    (top, bottom) = (fit.rows[corners.low(:down)], fit.rows[corners.high(:down)])
    drop_room(edit fit.columns, outer.shape.rulers[0], @shape.rulers[0])
    drop_room(edit fit.rows, outer.shape.rulers[1], @shape.rulers[1])
    places.clear()
    places.extend([width, height, u8(Int(fit.is_forced))])
    for x in fit.columns[..@shape.rulers[0].coordinates.size] { places.push(x) }
    for y in fit.rows[..@shape.rulers[1].coordinates.size] { places.push(y) }
    outer.drawn[enclosure] = Enclosing {
      drawing: by_places.get_or_insert_by(
        places[..],
        () => @drawings.add(@shape, fit, extent, edit scratch),
      ),
      room: Area { left, top, width: right - left + 1, height: bottom - top + 1 },
    }
  }
}

// Takes out the stops that only the room uses.
fn drop_room(edit places: Places, with_room: Ruler, alone: Ruler) {
  var kept = 0
  for stop, coordinate in with_room.coordinates {
    places[kept] = places[stop]
    kept += Int(alone.coordinates[kept] == coordinate)
  }
}

// Draws the part at each extent for which `wanted[height - 1]` has bit `width - 1`.
pub fn Fitting.draw_alone(take self, wanted: [u64]) -> Drawn {
  var search = Search(@shape, @doubts), scratch = Scratch(), drawings = take @drawings
  var tight = Map.of_pairs([(nothing, @tight)])
  drawings.reserve(
    List.filled_by(wanted.size, at => drawings.size_of(wanted[at], wanted[at], u8(at + 1))).sum()
  )
  by_height = List.filled_by(wanted.size, at => {
    var drawn = SameHeight { widths: wanted[at], faulty: 0, first: drawings.next_id() }
    var left = wanted[at]
    for _ in 0..left.count_ones() {
      extent = Extent { width: left.trailing_zeros() + 1, height: at + 1 }
      id = drawings.add(@shape, search.fit(nothing, extent, edit tight), extent, edit scratch)
      drawn.faulty |= u64(Int(drawings.has_fault(id))) << (extent.width - 1)
      left &= left - 1
    }

    drawn
  })

  drawings.shrink()
  Drawn { drawings, by_height }
}

pub fn Drawn.into_drawings(take self) -> Drawings { take @drawings }
