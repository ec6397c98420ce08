// How a part's bytes stand for its drawings.
part of drawings

// The bytes of a drawing's header and rows.
spec fn head_size(extent: Extent) -> Int {
  header_size + bitmap.pitch_for(extent.width).bytes_in(extent.height)
}

pub spec fn Drawings.drawing_size(self, extent: Extent, is_flagged: Bool) -> Int {
  rows = bitmap.pitch_for(extent.width).bytes_in(extent.height)
  header_size
    + rows
    + @shape.rulers[0].coordinates.size
    + @shape.rulers[1].coordinates.size
    + if is_flagged { strokes_size + rows } else { 0 }
}

spec fn is_stored(bytes: [u8], id: Int, drawing: Inspected) -> Bool {
  opaque

  0 <= id
    and id + header_size <= bytes.size
    and id + head_size(drawing.extent) <= bytes.size
    and (bytes[id] == passed) == drawing.is_passed
    and bytes[id + 1] == drawing.extent.width
    and bytes[id + 2] == drawing.extent.height
    and are_rows_of(bytes, id + header_size, drawing.sketch, drawing.extent)
}

proof fn size_of_one(all: Drawings, extent: Extent, is_flagged: Bool) {
  require 0 < extent.width <= max_size, 0 < extent.height <= max_size

  spec own = u64(1) << (extent.width - 1)
  claim all.size_of(own, if is_flagged { own } else { 0 }, u8(extent.height))
    == all.drawing_size(extent, is_flagged)

  row_size_of_one(extent.width - 1)
}

proof fn row_size_of_one(bit: bitmap.Pixel) {
  claim (u64(1) << bit).count_ones() == 1 by bits
  claim row_sizes(u64(1) << bit) == if bit < 16 { 2 } else if bit < 32 { 4 } else { 8 } by bits
}

proof fn rows_are_copied(
  from: [u8],
  from_start: Int,
  to: [u8],
  to_start: Int,
  sketch: Sketch,
  extent: Extent,
) {
  spec pitch = bitmap.pitch_for(extent.width)
  spec size = pitch.bytes_in(extent.height)

  require from_start >= 0, to_start >= 0, from_start + size <= from.size, to_start + size <= to.size
  require are_rows_of(from, from_start, sketch, extent)
  require every at in 0..size { to[to_start + at] == from[from_start + at] }

  claim are_rows_of(to, to_start, sketch, extent)
}

proof fn stays_stored(from: [u8], from_id: Int, to: [u8], to_id: Int, drawing: Inspected) {
  spec size = head_size(drawing.extent)

  require is_stored(from, from_id, drawing),
    from_id >= 0,
    from_id + size <= from.size,
    to_id >= 0,
    to_id + size <= to.size
  require every at in 0..size { to[to_id + at] == from[from_id + at] }

  claim is_stored(to, to_id, drawing)
}

// The stored rows have all of a drawing's pixels, so moving them loses none.
proof fn rows_stay_in_box(bytes: [u8], start: Int, drawing: Inspected) {
  spec (sketch, extent) = (drawing.sketch, drawing.extent)
  spec pitch = bitmap.pitch_for(extent.width)

  require drawing.is_sound(), are_rows_of(bytes, start, sketch, extent)

  claim every x in -256..max_size, y in -256..max_size {
    sketch.has_ink(x, y) == (0 <= y < extent.height and has_stored_pixel(bytes, start, pitch, x, y))
  }

  claim every x in 0..max_size, y in 0..extent.height {
    if has_stored_pixel(bytes, start, pitch, x, y) { x < extent.width }
  } by {
    stays_in_box(sketch, extent.width, extent.height, x, y)
  }
}

spec fn has_blame(blames: BoldBlames, id: Int, span: Int) -> Bool {
  0 <= id <= u32.max_value() and 2 <= span <= max_size and blames.has((u32(id), span))
}

spec fn is_judged(blames: BoldBlames, id: Int, drawing: Inspected) -> Bool {
  every span in max(drawing.extent.width, 2)..min(drawing.extent.width + 1, max_size) + 1 {
    has_blame(blames, id, span) or Thick { sketch: drawing.sketch, span }.is_faultless()
  }
}
