// All the ways that one part is drawn. Adding a drawing inspects it, and moving it changes none of
// its faults, so one inspection serves every glyph that it goes into.
part proofs/drawings

import ./bitmap { Bitmap, Pitch, margin, max_bytes, max_size, has_stored_pixel }
import ./blame { Blame, Kind, Reason }
import ./bold { Span, span_of }
import ./geometry { grid }
import ./inspect { Inspector, are_rows_of, can_inspect }
import ./ruler { Place, Ruler }
import ./shape {
  Extent, Piece, Shape, Snapping, Step, Weight, is_in_order, is_stretched, sketch_fills,
  sketch_is_in_box,
}
import ./sketch { Sketch, stays_in_box }
import ./snap { Fit }
import ./thick { Thick, span_at }

// Where a drawing begins among the bytes of its part's.
pub type DrawingId = u32

pub data Corner { left: u8, top: u8 }

pub data Placement { drawing: DrawingId, left: u8, top: u8 }

pub inline fn Placement.corner(self) -> Corner { Corner { left: @left, top: @top } }

// What's wrong with a drawing in bold, if anything, by the columns that it has to spread in. That
// depends on where it's placed, so its lines in red are only drawn when they're asked for.
type BoldBlames = Map<(DrawingId, Span), Blame>

// A drawing is stored as its verdict, its width and its height, and then its rows. Last is the
// pixel of each stop, across and down. A verdict is `passed`, or else the Kind of its Blame, whose
// two strokes and lines in red follow the rows. A thin Blame is stored ready drawn for speed, since
// one drawing may go into thousands of glyphs.
const header_size = 3
const strokes_size = 8
const passed = 255

// What the claims know of a drawing. Only one that's passed can be in a glyph that has no flag.
pub spec data Inspected { sketch: Sketch, extent: Extent, is_passed: Bool }

pub spec fn Inspected.is_sound(self) -> Bool {
  @sketch.is_in_box(@extent.width, @extent.height)
    and @sketch.fills(@extent.width, @extent.height)
    and (@sketch.is_faultless() or not @is_passed)
}

// `bytes` has a margin at each end.
pub type Drawings {
  bytes: List<u8>,
  pub readonly steps: List<Step>,
  stops_across: u8,
  stops_down: u8,
  weight: Weight,
  bold_blames: BoldBlames = Map(),
  pub readonly shape: ProofOnly<Shape>,
  pub readonly inspected: ProofOnly<SpecMap<Int, Inspected>>,
}
  // Each drawing is of this part, fills its box, is only passed if it has no fault, and is stored
  // as it was inspected.
  claim every _, drawing in @inspected {
    drawing.sketch.design == @shape.design and drawing.is_sound()
  }
  claim every id, drawing in @inspected {
    is_stored(@bytes, id, drawing) and id + head_size(drawing.extent) <= @bytes.size - margin
  }
  // In bold, each drawing has a blame for every span in which it has a fault.
  claim @weight == @shape.weight
  claim every id, drawing in @inspected { @weight == :thin or is_judged(@bold_blames, id, drawing) }
  claim @shape.is_faithful() and @shape.design.has_no_room()
  claim @stops_across == @shape.rulers[0].coordinates.size
  claim @stops_down == @shape.rulers[1].coordinates.size

pub fn Drawings.new(shape: Shape) -> Drawings {
  proved require shape.is_faithful() and shape.design.has_no_room()
  claim result.shape == shape

  Drawings {
    bytes: List.filled(2 * margin, u8(0)),
    stops_across: u8(shape.rulers[0].coordinates.size),
    stops_down: u8(shape.rulers[1].coordinates.size),
    steps: shape.checklist.steps,
    weight: shape.weight,
    shape: proof_only(shape),
    inspected: proof_only(SpecMap<Int, Inspected>()),
  }
}

pub spec fn Drawings.has(self, id: Int) -> Bool { @inspected.has(id) }

// Whether bold gives a drawing a reason to be flagged, if it takes this many columns.
pub spec fn Drawings.is_flagged_by_bold(self, id: Int, span: Int) -> Bool {
  @shape.weight == :bold and has_blame(@bold_blames, id, span)
}

// Whether this is the same part, and still has every drawing that `earlier` had.
pub spec fn Drawings.extends(self, earlier: Drawings) -> Bool {
  @shape == earlier.shape
    and every id, drawing in earlier.inspected { @inspected.get(id) == drawing }
}

// Returns the bytes that some drawings of one height take, and `flagged` has those with a Blame.
// Bit n stands for a width of n + 1.
pub inline fn Drawings.size_of(self, widths: u64, flagged: u64, height: u8) -> Int {
  widths.count_ones() * (header_size + Int(@stops_across) + @stops_down)
    + flagged.count_ones() * strokes_size
    + (row_sizes(widths) + row_sizes(flagged)) * height
}

inline fn row_sizes(widths: u64) -> Int {
  2 * widths.count_ones() + 2 * (widths >> 16).count_ones() + 4 * (widths >> 32).count_ones()
}

pub fn Drawings.reserve(edit self, size: Int) {
  claim self == old self

  @bytes.reserve_exact(size)
}

pub fn Drawings.shrink(edit self) {
  claim self == old self

  @bytes.shrink_to_fit()
}

// Where the next drawing will begin.
pub spec fn Drawings.end(self) -> Int { @bytes.size - margin }

pub fn Drawings.next_id(self) -> DrawingId { u32(@bytes.size - margin) }

pub simd fn Drawings.add(
  edit self,
  shape: Shape,
  fit: Fit,
  extent: Extent,
  edit inspector: Inspector,
) -> DrawingId {
  spec sketch = shape.sketch(Snapping { columns: fit.columns, rows: fit.rows })
  proved require shape == @shape
  claim result == (old self).end() and @extends(old self)
  claim @inspected.get(result) is some(drawing)
    and drawing.sketch == sketch
    and drawing.extent == extent
    and (not drawing.is_passed or not fit.is_forced)
  claim @end() == result + @drawing_size(extent, @is_flagged(result))

  check_places(fit.columns[..@stops_across], extent.width)
  check_places(fit.rows[..@stops_down], extent.height)
  check_fill(fit.columns, shape.rulers[0], extent.width)
  check_fill(fit.rows, shape.rulers[1], extent.height)
  snapping = Snapping { columns: fit.columns, rows: fit.rows }
  worst = inspector.inspect(shape, snapping, extent)
  blame = thin_blame_for(shape, worst, fit.is_forced)

  (id, own) = (@next_id(), u64(1) << (extent.width - 1))
  size = @size_of(own, if blame is none { 0 } else { own }, u8(extent.height))
  proof size_of_one(self, extent, blame is not none)
  proof sketch_is_in_box(shape, snapping, extent)
  proof sketch_fills(shape, snapping, extent)
  @bytes.grow_by(size, 0)
  store(shape, fit, extent, blame, inspector.rows, edit @bytes[id..], proof_only(sketch))

  spec drawing = Inspected { sketch, extent, is_passed: blame is none }
  proof stays_stored(@bytes[id..], 0, @bytes, id, drawing)
  prove every earlier, other in @inspected { is_stored(@bytes, earlier, other) }

  if @weight == :bold {
    judge_in_bold(shape, snapping, extent, worst is none, id, edit @bold_blames)
  }

  @inspected = proof_only(@inspected.with_entry(id, drawing))
  id
}

// `worst` is the number of the fault that inspection found.
inline fn thin_blame_for(shape: Shape, worst: u32?, is_forced: Bool) -> Blame? {
  claim (result is none) == (worst is none and not is_forced)

  if worst is some(number) { return Blame.for_fault(shape.checklist.fault(number), shape) }
  if is_forced { Blame.for_lack_of_room(shape) } else { none }
}

// Adds a drawing's bold blames, both at the square's right edge and away from it.
fn judge_in_bold(
  shape: Shape,
  snapping: Snapping,
  extent: Extent,
  is_faultless: Bool,
  id: DrawingId,
  edit blames: BoldBlames,
) {
  spec sketch = shape.sketch(snapping)
  proved require can_inspect(shape, snapping, extent)
  claim every key, _ in old blames { blames.has(key) }
  claim every span in max(extent.width, 2)..min(extent.width + 1, max_size) + 1 {
    has_blame(blames, id, span) or Thick { sketch, span }.is_faultless()
  }

  for span in max(extent.width, 2)..min(extent.width + 1, max_size) + 1 {
    if bold_blame_for(shape, snapping, extent, span, is_faultless) is some(found) {
      blames[(id, span)] = found
    }
  }
}

// A lost slant ranks below a fault that the drawing has without bold.
fn bold_blame_for(
  shape: Shape,
  snapping: Snapping,
  extent: Extent,
  span: Span,
  is_faultless: Bool,
) -> Blame? {
  proved require can_inspect(shape, snapping, extent) and extent.width <= span
  claim if result is none {
    Thick { sketch: shape.sketch(snapping), span }.is_faultless()
  }

  if bold.worst_fault(shape, snapping, extent, span) is some(fault) {
    return Blame.for_fault(fault, shape)
  }

  if not (is_faultless and bold.loses_slant(shape, snapping, span)) { return none }
  Blame.for_lack_of_room(shape)
}

// `rows` has what inspection drew.
inline fn store(
  shape: Shape,
  fit: Fit,
  extent: Extent,
  blame: Blame?,
  rows: [u8; max_bytes],
  edit stored: [u8],
  sketch: ProofOnly<Sketch>,
) {
  proved require are_rows_of(rows, 0, sketch, extent)
    and sketch.is_in_box(extent.width, extent.height)
  claim stored.size >= header_size and stored[1] == extent.width and stored[2] == extent.height
  claim (stored[0] == passed) == (blame is none)
  claim are_rows_of(stored, header_size, sketch, extent)

  stored[0] = if blame is some(found) { u8(Int(found.reason.kind)) } else { passed }
  (stored[1], stored[2]) = (u8(extent.width), u8(extent.height))
  size = rows_size(stored)
  stored[header_size..][..size].copy_from(rows[..size])
  if blame is some(found) {
    store_blame(found, shape, fit, extent, edit stored[header_size + size..][..strokes_size + size])
  }

  (across, down) = (shape.rulers[0].coordinates.size, shape.rulers[1].coordinates.size)
  columns_at = places_start(stored)
  store_places(fit.columns[..across], edit stored[columns_at..])
  store_places(fit.rows[..down], edit stored[columns_at + across..])
  proof rows_are_copied(rows, 0, stored, header_size, sketch, extent)
}

inline fn store_blame(blame: Blame, shape: Shape, fit: Fit, extent: Extent, edit stored: [u8]) {
  stored.store_le32(0, blame.reason.first)
  stored.store_le32(4, blame.reason.second)
  pitch = bitmap.pitch_for(extent.width)
  if pitch.words_for(extent.height) <= 8 {
    store_red_rows<8>(blame, shape.checklist.steps, fit, pitch, edit stored[strokes_size..])
  } else {
    store_red_rows<64>(blame, shape.checklist.steps, fit, pitch, edit stored[strokes_size..])
  }
}

simd fn store_red_rows<n>(blame: Blame, steps: [Step], fit: Fit, pitch: Pitch, edit stored: [u8]) {
  red = draw_blamed<n>(blame, steps, fit.columns, fit.rows, Corner { left: 0, top: 0 }, pitch)
  var rows = [u8(0); max_bytes]
  red.store(edit rows)
  stored.copy_from(rows[..stored.size])
}

inline fn rows_size(stored: [u8]) -> Int { Int(stored[2]) * (bitmap.pitch_for(stored[1]).bits / 8) }

inline fn places_start(stored: [u8]) -> Int {
  header_size
    + rows_size(stored)
    + if stored[0] == passed { 0 } else { strokes_size + rows_size(stored) }
}

// The search isn't proved, so this checks all that an inspection takes for granted of it.
inline fn check_places(places: [Place], pixels: Int) {
  require 0 < pixels <= max_size

  claim is_in_order(places, places.size, pixels)

  var next = pixels - 1
  for place in reverse places {
    if place > next {
      panic("a stop was placed out of order, or outside its part's box")
    }

    next = Int(place)
  }
}

// Rule 6 of NOTES.md, along one axis.
inline fn check_fill(places: [Place], ruler: Ruler, pixels: Int) {
  claim is_stretched(places, ruler.coordinates, pixels)

  last = ruler.coordinates.size - 1
  if ruler.coordinates[last] != grid or places[last] - places[0] + 1 < pixels - 1 {
    panic("a part was drawn smaller than its box")
  }
}

inline fn store_places(places: [Place], edit stored: [u8]) {
  require places.size <= stored.size

  for stop, place in places { stored[stop] = place }
}

// A drawing is read through a window as large as the glyph, which begins `top` rows above it.
pub inline fn Drawings.prefetch(self, id: DrawingId, top: u8, pitch: Pitch) {
  row_size = if pitch == :medium { 4 } else { 2 }
  window = Int(id) + header_size - row_size * top
  for at in [window, window + 8 * row_size * row_size - 1, Int(id), Int(id) + 64] {
    @bytes.prefetch(at)
  }
}

// Whether any glyph that has this drawing is flagged, at either weight.
pub inline fn Drawings.is_flagged(self, id: DrawingId) -> Bool { @bytes[id] != passed }

// Returns why a glyph is flagged if it has a drawing at this place in a square of this size.
pub inline fn Drawings.reason_at(self, at: Placement, size: Int) -> Reason? {
  claim if @inspected.get(at.drawing) is some(drawing) {
    span = span_at(drawing.extent.width, at.left, size)
    (result is none) == (drawing.is_passed and not @is_flagged_by_bold(at.drawing, span))
      and (@shape.weight == :thin
        or @is_flagged_by_bold(at.drawing, span)
        or Thick { sketch: drawing.sketch, span }.is_faultless())
  }

  if @bold_blame_at(at, size) is some(found) { found.reason } else { @thin_reason(at.drawing) }
}

inline fn Drawings.thin_reason(self, id: DrawingId) -> Reason? {
  claim if @inspected.get(id) is some(drawing) { (result is none) == drawing.is_passed }

  if not @is_flagged(id) { return none }
  stored = @bytes[id..]
  at = header_size + rows_size(stored)
  Reason {
    kind: Kind.all[stored[0]],
    first: stored.load_le32(at),
    second: stored.load_le32(at + 4),
  }
}

inline fn Drawings.bold_blame_at(self, at: Placement, size: Int) -> Blame? {
  if @weight == :thin { return none }
  try @bold_blames.get((at.drawing, span_of(@bytes[Int(at.drawing) + 1], at.left, size)))
}

// Returns a drawing's pixels before any bold, at its place in a square of this size.
pub inline fn Drawings.ink<n>(self, at: Placement, size: Int, pitch: Pitch) -> Bitmap<n> {
  proved require 0 < size and pitch.holds(n, size - 1, size - 1)
  claim if @inspected.get(at.drawing) is some(drawing) {
    at.left + drawing.extent.width <= size
      and at.top + drawing.extent.height <= size
      and every x in 0..max_size, y in 0..max_size {
        result.has(pitch, x, y) == drawing.sketch.has_ink(x - at.left, y - at.top)
      }
  }

  proof if @inspected.get(at.drawing) is some(drawing) {
    rows_stay_in_box(@bytes, Int(at.drawing) + header_size, drawing)
  }

  @stamp<n>(at, header_size, size, pitch)
}

// Returns some of a drawing's pixels, at the part's weight.
pub inline fn Drawings.weighted<n>(self, thin: Bitmap<n>, size: Int, pitch: Pitch) -> Bitmap<n> {
  claim if @shape.weight == :thin {
    result == thin
  } else {
    size > pitch.bits or result.is_bold_of(thin, pitch, size)
  }

  if @weight == :bold { thin.thickened(pitch, size) } else { thin }
}

// Returns the lines that are to blame in a drawing that's flagged, at its place and its weight.
pub inline fn Drawings.red_ink<n>(self, at: Placement, size: Int, pitch: Pitch) -> Bitmap<n> {
  if @bold_blame_at(at, size) is some(found) { return @bold_red_ink<n>(found, at, size, pitch) }
  offset = header_size + rows_size(@bytes[at.drawing..]) + strokes_size
  @weighted<n>(@stamp<n>(at, offset, size, pitch), size, pitch)
}

fn Drawings.bold_red_ink<n>(
  self,
  blame: Blame,
  at: Placement,
  size: Int,
  pitch: Pitch,
) -> Bitmap<n> {
  (columns, rows) = @places(at.drawing)
  draw_blamed<n>(blame, @steps, columns, rows, at.corner(), pitch).thickened(pitch, size)
}

inline fn Drawings.stamp<n>(
  self,
  at: Placement,
  offset: Int,
  size: Int,
  pitch: Pitch,
) -> Bitmap<n> {
  start = Int(at.drawing) + offset
  (width, height) = (Int(@bytes[Int(at.drawing) + 1]), Int(@bytes[Int(at.drawing) + 2]))
  if max(at.left + width, at.top + height) > size {
    panic("a stroke was placed outside the square")
  }

  bitmap.stamp<n>(
    pitch,
    @bytes,
    start,
    bitmap.pitch_for(width),
    at.left,
    at.top,
    at.top + height - 1,
  )
}

// Returns the pixel of each stop, across and then down, for `redraw`.
pub inline fn Drawings.places(self, id: DrawingId) -> ([u8], [u8]) {
  columns = @bytes[Int(id) + places_start(@bytes[id..])..]
  (columns[..grid + 1], columns[@stops_across..][..grid + 1])
}

// Returns the pixels of the lines to blame, before any bold.
inline fn draw_blamed<n>(
  blame: Blame,
  steps: [Step],
  columns: [u8],
  rows: [u8],
  corner: Corner,
  pitch: Pitch,
) -> Bitmap<n> {
  var drawn = bitmap.blank<n>()
  for blamed in [steps[blame.first.0..blame.first.1], steps[blame.second.0..blame.second.1]] {
    for step in blamed {
      drawn = drawn.union(redraw<n>(step, columns, rows, corner, pitch))
    }
  }

  drawn
}

// Returns the pixels of one step of a drawing.
pub inline fn redraw<n>(
  step: Step,
  columns: [u8],
  rows: [u8],
  corner: Corner,
  pitch: Pitch,
) -> Bitmap<n> {
  Piece { x0, y0, x1, y1 } = step.piece
  (left, top) = (Int(corner.left), Int(corner.top))
  bitmap.line<n>(pitch, left + columns[x0], top + rows[y0], left + columns[x1], top + rows[y1])
}
