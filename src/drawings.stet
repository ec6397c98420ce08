// All the ways that one part is drawn. Adding a drawing inspects it, and moving it changes none of
// its faults, so one inspection serves every glyph that it goes into.
import ./inspect { Inspector }
import ./shape { Extent, Shape, Snapping }
import ./snap { Fit }

// The position of a drawing among those of its part.
pub type DrawingId = u32

pub type Reason =
  | fault(u32)  // The worst that inspection found, by its position in the shape's faults.
  | cramped     // It has no such fault, but may have lost an end that should stick out.
  | collided    // It touches a part that was drawn before it.

// A drawing is stored as its verdict, and then the pixel of each stop, across and down. That's
// smaller than its bitmap. A verdict is one of these two, or the position of a fault.
const verdict_size = 4
const passed = u32.max_value()
const cramped = passed - 1

pub type Drawings { pub readonly shape: Shape, bytes: List<u8> = [], pub readonly count: u32 = 0 }

pub fn Drawings.new(take shape: Shape) -> Drawings { Drawings { shape } }

inline fn Drawings.stops(self) -> (Int, Int) {
  (@shape.rulers[0].coordinates.size, @shape.rulers[1].coordinates.size)
}

inline fn Drawings.start(self, id: Int) -> Int { id * (verdict_size + @stops().0 + @stops().1) }

pub fn Drawings.reserve(edit self, more: Int) { @bytes.reserve_exact(@start(more)) }

pub fn Drawings.add(edit self, fit: Fit, extent: Extent, edit inspector: Inspector) -> DrawingId {
  snapping = Snapping { columns: fit.columns[..@stops().0], rows: fit.rows[..@stops().1] }
  if not is_within(snapping.columns, extent.width) or not is_within(snapping.rows, extent.height) {
    panic("a stroke was placed outside its part's box")
  }

  worst = inspector.worst_fault(@shape, snapping, extent)
  @bytes.put_le32(worst else if fit.is_forced { cramped } else { passed })
  @bytes.extend(snapping.columns)
  @bytes.extend(snapping.rows)
  @count += 1
  @count - 1
}

fn is_within(places: [u8], pixels: Int) -> Bool {
  places.is_sorted() and places[places.size - 1] < pixels
}

pub inline fn Drawings.prefetch(self, id: DrawingId) { @bytes.prefetch(@start(id)) }

// Returns why any glyph that has this drawing is flagged.
pub inline fn Drawings.reason(self, id: DrawingId) -> Reason? {
  verdict = @bytes.load_le32(@start(id))
  if verdict == passed { none } else if verdict == cramped { :cramped } else { :fault(verdict) }
}

pub inline fn Drawings.snapping(self, id: DrawingId, left: u8, top: u8) -> Snapping {
  places = @bytes[@start(id) + verdict_size..]
  Snapping { columns: places[..@stops().0], rows: places[@stops().0..][..@stops().1], left, top }
}
