// All the ways that one part is drawn. Adding a drawing inspects it, and moving it changes none of
// its faults, so one inspection serves every glyph that it goes into.
import ./bitmap { Bitmap, Pitch, margin, max_bytes, max_size }
import ./geometry { grid }
import ./inspect { Inspector }
import ./ruler { Place }
import ./shape { Extent, Fault, Pair, Piece, Shape, Snapping, Step, is_in_order }
import ./snap { Fit }

// Where a drawing begins among the bytes of its part's.
pub type DrawingId = u32

pub data Corner { left: u8, top: u8 }

pub data Placement { drawing: DrawingId, left: u8, top: u8 }

pub type Kind =
  // The worst fault that inspection found.
  | hidden
  | parted
  | touching
  | filled_in
  | cramped   // It has no such fault, but may have lost an end that should stick out.
  | collided  // It touches a part that was drawn before it.

// The strokes at fault are counted from 1, in the order that the part lists them, and 0 stands for
// none. So two reasons are equal exactly if their words are.
pub data Reason { kind: Kind, first: u32 = 0, second: u32 = 0 }

// A drawing is stored as its verdict, its width and its height, and then its rows. If it has a
// fault, the strokes and the rows of the lines to blame come next. Last is the pixel of each stop,
// across and down. A verdict is a Kind's position, or `passed`.
const header_size = 3
const strokes_size = 8
const passed = 255

// `bytes` has a margin at each end.
pub type Drawings {
  bytes: List<u8>,
  pub readonly steps: List<Step>,
  stops_across: u8,
  stops_down: u8,
  pub readonly shape: ProofOnly<Shape>,
}
  claim @shape.is_faithful() and @shape.design.has_no_room()
  claim @stops_across == @shape.rulers[0].coordinates.size
  claim @stops_down == @shape.rulers[1].coordinates.size

// What adding a drawing needs. It's meant to be reused.
pub type Scratch { inspector: Inspector = Inspector(), rows: [u8; max_bytes] = [0; max_bytes] }

pub fn Scratch.new() -> Scratch { Scratch {} }

pub fn Drawings.new(shape: Shape) -> Drawings {
  proved require shape.is_faithful() and shape.design.has_no_room()
  claim result.shape == shape

  Drawings {
    bytes: List.filled(2 * margin, u8(0)),
    stops_across: u8(shape.rulers[0].coordinates.size),
    stops_down: u8(shape.rulers[1].coordinates.size),
    steps: shape.checklist.steps,
    shape: proof_only(shape),
  }
}

// Returns the bytes that some drawings of one height take, and `faulty` has those with a fault. Bit
// n stands for a width of n + 1.
pub inline fn Drawings.size_of(self, widths: u64, faulty: u64, height: u8) -> Int {
  widths.count_ones() * (header_size + Int(@stops_across) + @stops_down)
    + faulty.count_ones() * strokes_size
    + (row_sizes(widths) + row_sizes(faulty)) * height
}

inline fn row_sizes(widths: u64) -> Int {
  2 * widths.count_ones() + 2 * (widths >> 16).count_ones() + 4 * (widths >> 32).count_ones()
}

pub fn Drawings.reserve(edit self, size: Int) { @bytes.reserve_exact(size) }

pub fn Drawings.shrink(edit self) { @bytes.shrink_to_fit() }

pub fn Drawings.next_id(self) -> DrawingId { u32(@bytes.size - margin) }

pub simd fn Drawings.add(
  edit self,
  shape: Shape,
  fit: Fit,
  extent: Extent,
  edit scratch: Scratch,
) -> DrawingId {
  proved require shape == @shape

  check_places(fit.columns[..@stops_across], extent.width)
  check_places(fit.rows[..@stops_down], extent.height)
  snapping = Snapping { columns: fit.columns, rows: fit.rows }
  worst = scratch.inspector.inspect(shape, snapping, extent, edit scratch.rows)

  (id, own) = (@next_id(), u64(1) << (extent.width - 1))
  @bytes.grow_by(@size_of(own, if worst is none { 0 } else { own }, u8(extent.height)), 0)
  edit stored = @bytes[id..]
  stored[0] = if fit.is_forced { u8(Int(Kind.cramped)) } else { passed }
  (stored[1], stored[2]) = (u8(extent.width), u8(extent.height))
  size = rows_size(stored)
  stored[header_size..][..size].copy_from(scratch.rows[..size])
  if worst is some(number) {
    reason = blame(shape.checklist.fault(number), shape, snapping, extent, edit scratch.rows)
    stored[0] = u8(Int(reason.kind))
    stored.store_le32(header_size + size, reason.first)
    stored.store_le32(header_size + size + 4, reason.second)
    stored[header_size + size + strokes_size..][..size].copy_from(scratch.rows[..size])
  }

  columns_at = places_start(stored)
  store_places(fit.columns[..@stops_across], edit stored[columns_at..])
  store_places(fit.rows[..@stops_down], edit stored[columns_at + @stops_across..])
  id
}

// Draws the lines that are at fault into `rows`.
fn blame(
  fault: Fault,
  shape: Shape,
  snapping: Snapping,
  extent: Extent,
  edit rows: [u8; max_bytes],
) -> Reason {
  (kind, pair) = match fault {
    :hidden(stroke) => (Kind.hidden, Pair { first: stroke.start, second: stroke.end - 1 })
    :parted(both) => (Kind.parted, both)
    :touching(both) => (Kind.touching, both)
    :filled_in(both) => (Kind.filled_in, both)
  }

  (a, b) = (shape.lines[pair.first], shape.lines[pair.second])
  first = shape.checklist.steps[a.start..if kind == :hidden { b.start } else { a.end }]
  second = shape.checklist.steps[b.start..b.end]
  pitch = bitmap.pitch_for(extent.width)
  if pitch.words_for(extent.height) <= 8 {
    draw_steps<8>([first, second], snapping, pitch, edit rows)
  } else {
    draw_steps<64>([first, second], snapping, pitch, edit rows)
  }

  Reason { kind, first: a.stroke + 1, second: if kind == :hidden { 0 } else { b.stroke + 1 } }
}

simd fn draw_steps<n>(
  groups: [[Step]],
  snapping: Snapping,
  pitch: Pitch,
  edit rows: [u8; max_bytes],
) {
  var drawn = bitmap.blank<n>()
  for steps in groups {
    for step in steps {
      (x0, y0, x1, y1) = snapping.placed(step.piece)
      drawn = drawn.union(bitmap.line<n>(pitch, x0, y0, x1, y1))
    }
  }

  for k in 0..n { rows.store_le64(8 * k, drawn.words[k]) }
}

inline fn rows_size(stored: [u8]) -> Int { Int(stored[2]) * (bitmap.pitch_for(stored[1]).bits / 8) }

inline fn is_fault(verdict: u8) -> Bool { verdict < Int(Kind.cramped) }

inline fn places_start(stored: [u8]) -> Int {
  header_size
    + rows_size(stored)
    + if is_fault(stored[0]) { strokes_size + rows_size(stored) } else { 0 }
}

// The search isn't proved, so this checks all that an inspection takes for granted of it.
inline fn check_places(places: [Place], pixels: Int) {
  require 0 < pixels <= max_size

  claim is_in_order(places, places.size, pixels)

  var next = pixels - 1
  for stop, place in reverse places {
    invariant next < pixels and every later in stop..places.size { next <= places[later] < pixels }
    invariant every later in stop..places.size, at in stop..later { places[at] <= places[later] }

    if place > next {
      panic("a stop was placed out of order, or outside its part's box")
    }

    next = Int(place)
  }
}

inline fn store_places(places: [Place], edit stored: [u8]) {
  require places.size <= stored.size

  for stop, place in places { stored[stop] = place }
}

// A drawing is read through a window as large as the glyph, which begins `top` rows above it.
pub inline fn Drawings.prefetch(self, id: DrawingId, top: u8, pitch: Pitch) {
  row_size = if pitch == :medium { 4 } else { 2 }
  window = Int(id) + header_size - row_size * top
  for at in [window, window + 8 * row_size * row_size - 1, Int(id), Int(id) + 64] {
    @bytes.prefetch(at)
  }
}

pub inline fn Drawings.has_fault(self, id: DrawingId) -> Bool { is_fault(@bytes[id]) }

// Returns why any glyph that has this drawing is flagged.
pub inline fn Drawings.reason(self, id: DrawingId) -> Reason? {
  stored = @bytes[id..]
  if stored[0] == passed { return none }
  if not is_fault(stored[0]) { return Reason { kind: :cramped } }
  at = header_size + rows_size(stored)
  Reason {
    kind: Kind.all[stored[0]],
    first: stored.load_le32(at),
    second: stored.load_le32(at + 4),
  }
}

// Returns a drawing's pixels, at its place in a square of this size.
pub inline fn Drawings.ink<n>(self, at: Placement, size: Int, pitch: Pitch) -> Bitmap<n> {
  @stamp<n>(at, header_size, size, pitch)
}

// The same, for the lines that are to blame in a drawing that's flagged.
pub inline fn Drawings.blamed<n>(self, at: Placement, size: Int, pitch: Pitch) -> Bitmap<n> {
  skipped = if @has_fault(at.drawing) { rows_size(@bytes[at.drawing..]) + strokes_size } else { 0 }
  @stamp<n>(at, header_size + skipped, size, pitch)
}

inline fn Drawings.stamp<n>(
  self,
  at: Placement,
  offset: Int,
  size: Int,
  pitch: Pitch,
) -> Bitmap<n> {
  start = Int(at.drawing) + offset
  (width, height) = (Int(@bytes[Int(at.drawing) + 1]), Int(@bytes[Int(at.drawing) + 2]))
  if max(at.left + width, at.top + height) > size {
    panic("a stroke was placed outside the square")
  }

  bitmap.stamp<n>(
    pitch,
    @bytes,
    start,
    bitmap.pitch_for(width),
    at.left,
    at.top,
    at.top + height - 1,
  )
}

// Returns the pixel of each stop, across and then down, for `redraw`.
pub inline fn Drawings.places(self, id: DrawingId) -> ([u8], [u8]) {
  columns = @bytes[Int(id) + places_start(@bytes[id..])..]
  (columns[..grid + 1], columns[@stops_across..][..grid + 1])
}

// Returns the pixels of one step of a drawing.
pub inline fn redraw<n>(
  step: Step,
  columns: [u8],
  rows: [u8],
  at: Placement,
  pitch: Pitch,
) -> Bitmap<n> {
  Piece { x0, y0, x1, y1 } = step.piece
  (left, top) = (Int(at.left), Int(at.top))
  bitmap.line<n>(pitch, left + columns[x0], top + rows[y0], left + columns[x1], top + rows[y1])
}
