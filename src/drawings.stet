// All the ways that one part is drawn. Adding a drawing inspects it, and moving it changes none of
// its faults, so one inspection serves every glyph that it goes into.
import ./bitmap { Bitmap, Pitch, margin, max_bytes }
import ./geometry { grid }
import ./inspect { Inspector }
import ./ruler { Place }
import ./shape { Extent, Piece, Shape, Snapping, Step }
import ./snap { Fit }

// Where a drawing begins among the bytes of its part's.
pub type DrawingId = u32

pub data Corner { left: u8, top: u8 }

pub data Placement { part: u32, drawing: DrawingId, left: u8, top: u8 }

pub type Reason =
  | fault(u32)  // The worst that inspection found, by its number in the shape's checklist.
  | cramped     // It has no such fault, but may have lost an end that should stick out.
  | collided    // It touches a part that was drawn before it.

// A drawing is stored as its verdict, its width and its height, then its rows, and then the pixel
// of each stop, across and down. A verdict is one of these two, or the number of a fault.
const header_size = 6
const passed = u32.max_value()
const cramped = passed - 1

// `bytes` has a margin at each end.
pub type Drawings { bytes: List<u8>, stops_across: u8, stops_down: u8, pub readonly shape: Shape }

// What adding a drawing needs. It's meant to be reused.
pub type Scratch { inspector: Inspector = Inspector(), rows: [u8; max_bytes] = [0; max_bytes] }

pub fn Scratch.new() -> Scratch { Scratch {} }

pub fn Drawings.new(take shape: Shape) -> Drawings {
  Drawings {
    bytes: List.filled(2 * margin, u8(0)),
    stops_across: u8(shape.rulers[0].coordinates.size),
    stops_down: u8(shape.rulers[1].coordinates.size),
    shape,
  }
}

// Returns the bytes that some drawings of one height take. Bit n stands for a width of n + 1.
pub inline fn Drawings.size_of(self, widths: u64, height: u8) -> Int {
  row_sizes =
    2 * widths.count_ones() + 2 * (widths >> 16).count_ones() + 4 * (widths >> 32).count_ones()
  widths.count_ones() * (header_size + Int(@stops_across) + @stops_down) + row_sizes * height
}

pub fn Drawings.reserve(edit self, size: Int) { @bytes.reserve_exact(size) }

pub fn Drawings.next_id(self) -> DrawingId { u32(@bytes.size - margin) }

pub fn Drawings.add(edit self, fit: Fit, extent: Extent, edit scratch: Scratch) -> DrawingId {
  snapping = Snapping { columns: fit.columns, rows: fit.rows }
  worst = scratch.inspector.inspect(@shape, snapping, extent, edit scratch.rows)

  id = @next_id()
  @bytes.grow_by(@size_of(u64(1) << (extent.width - 1), u8(extent.height)), 0)
  edit stored = @bytes[id..]
  stored.store_le32(0, worst else if fit.is_forced { cramped } else { passed })
  (stored[4], stored[5]) = (u8(extent.width), u8(extent.height))
  columns_at = places_start(stored)
  stored[header_size..columns_at].copy_from(scratch.rows[..columns_at - header_size])
  store_places(fit.columns[..@stops_across], extent.width, edit stored[columns_at..])
  store_places(fit.rows[..@stops_down], extent.height, edit stored[columns_at + @stops_across..])
  id
}

inline fn places_start(stored: [u8]) -> Int {
  header_size + Int(stored[5]) * (bitmap.pitch_for(stored[4]).bits / 8)
}

inline fn store_places(places: [Place], pixels: Int, edit stored: [u8]) {
  require places.size <= stored.size

  var next = pixels - 1
  for stop, place in reverse places {
    if place > next {
      panic("a stop was placed out of order, or outside its part's box")
    }

    (stored[stop], next) = (place, Int(place))
  }
}

pub inline fn Drawings.prefetch(self, id: DrawingId) {
  @bytes.prefetch(id)
  @bytes.prefetch(Int(id) + 64)
}

// Returns why any glyph that has this drawing is flagged.
pub inline fn Drawings.reason(self, id: DrawingId) -> Reason? {
  verdict = @bytes.load_le32(id)
  if verdict == passed { none } else if verdict == cramped { :cramped } else { :fault(verdict) }
}

// Returns a drawing's pixels, at its place in a square of this size.
pub inline fn Drawings.ink<n>(self, at: Placement, size: Int, pitch: Pitch) -> Bitmap<n> {
  start = Int(at.drawing) + header_size
  (width, height) = (Int(@bytes[start - 2]), Int(@bytes[start - 1]))
  if max(at.left + width, at.top + height) > size {
    panic("a stroke was placed outside the square")
  }

  bitmap.stamp<n>(
    pitch,
    @bytes,
    start,
    bitmap.pitch_for(width),
    at.left,
    at.top,
    at.top + height - 1,
  )
}

// Returns the pixel of each stop, across and then down, for `redraw`.
pub inline fn Drawings.places(self, id: DrawingId) -> ([u8], [u8]) {
  columns = @bytes[Int(id) + places_start(@bytes[id..])..]
  (columns[..grid + 1], columns[@stops_across..][..grid + 1])
}

// Returns the pixels of one step of a drawing.
pub inline fn redraw<n>(
  step: Step,
  columns: [u8],
  rows: [u8],
  at: Placement,
  pitch: Pitch,
) -> Bitmap<n> {
  Piece { x0, y0, x1, y1 } = step.piece
  (left, top) = (Int(at.left), Int(at.top))
  bitmap.line<n>(pitch, left + columns[x0], top + rows[y0], left + columns[x1], top + rows[y1])
}
