// Why counting the narrower drawings of a height finds where the next one begins.
part of fitting

spec fn below(mask: u64, bit: Int) -> u64 {
  if bit >= 64 { mask } else if bit <= 0 { 0 } else { mask & ((u64(1) << bit) - 1) }
}

spec fn SameHeight.id(self, drawings: Drawings, height: Int, bit: Int) -> Int {
  opaque

  @first + weight(
    below(@widths, bit),
    below(@flagged, bit),
    drawings.drawing_size(Extent { width: 1, height: 0 }, false),
    height,
  )
}

spec fn weight(widths: u64, flagged: u64, fixed: Int, height: Int) -> Int {
  widths.count_ones() * fixed
    + flagged.count_ones() * 8
    + (row_sizes(widths) + row_sizes(flagged)) * height
}

spec fn row_sizes(widths: u64) -> Int {
  2 * widths.count_ones() + 2 * (widths >> 16).count_ones() + 4 * (widths >> 32).count_ones()
}

// Whether each of its drawings that's up to this wide is where `id` says.
spec fn SameHeight.is_in(self, drawings: Drawings, height: Int, widest: Int) -> Bool {
  opaque

  every bit in 0..widest {
    if has_bit(@widths, bit) {
      drawings.inspected.get(@id(drawings, height, bit)) is some(found)
        and found.extent.width == bit + 1
        and found.extent.height == height
    }
  }
}

// Whether it has all its drawings but those in `left`, and no other came after them.
spec fn SameHeight.has_come_to(self, left: u64, drawings: Drawings, height: Int) -> Bool {
  bit = Int(left.trailing_zeros())
  left == @widths & ~below(@widths, bit)
    and @flagged == below(@flagged, bit)
    and @is_in(drawings, height, bit)
    and drawings.end() == @id(drawings, height, bit)
}

proof fn finds_width(row: SameHeight, drawings: Drawings, height: u8, bit: bitmap.Pixel) {
  spec own = u64(1) << bit

  require row.widths & own != 0

  claim has_bit(row.widths, bit)
  claim row.id(drawings, height, bit)
    == row.first + drawings.size_of(row.widths & (own - 1), row.flagged & (own - 1), height)
}

proof fn row_stays(row: SameHeight, before: Drawings, after: Drawings, height: Int, widest: Int) {
  require row.is_in(before, height, widest), after.extends(before)
  claim row.is_in(after, height, widest)

  prove every bit in 0..widest { row.id(after, height, bit) == row.id(before, height, bit) }
}

proof fn row_starts(row: SameHeight, drawings: Drawings, height: Int) {
  require row.flagged == 0, row.first == drawings.end()
  claim row.has_come_to(row.widths, drawings, height)

  prove below(row.widths, row.widths.trailing_zeros()) == 0
  prove every bit in 0..row.widths.trailing_zeros() { not has_bit(row.widths, bit) }
}

proof fn takes_lowest(widths: u64, left: u64, flagged: u64, own: u64) {
  spec bit = Int(left.trailing_zeros())
  spec rest = left & (left -% 1)
  spec next = Int(rest.trailing_zeros())

  require left != 0,
    left == widths & ~below(widths, bit),
    flagged == below(flagged, bit),
    own == 0 or own == u64(1) <<% bit

  claim bit < next <= 64
    and not has_bit(below(widths, bit), bit)
    and not has_bit(flagged, bit) by bits
  claim rest == widths & ~below(widths, next) by bits
  claim below(widths, next) == below(widths, bit) | (u64(1) <<% bit) by bits
  claim below(flagged | own, next) == flagged | own by bits
  claim every other in 0..64 {
    if bit < other < next { not has_bit(widths, other) }
  } by bits

  claim every other in 0..64 {
    if other <= bit { below(flagged | own, other) == below(flagged, other) }
  } by bits
}

proof fn counts_one_more(mask: u64, bit: bitmap.Pixel) {
  require not has_bit(mask, bit)
  claim (mask | (u64(1) <<% bit)).count_ones() == mask.count_ones() + 1
}

proof fn row_sizes_grow(mask: u64, bit: bitmap.Pixel) {
  spec more = mask | (u64(1) <<% bit)

  require not has_bit(mask, bit)

  claim more.count_ones() == mask.count_ones() + 1
  claim row_sizes(more) == row_sizes(mask) + if bit < 16 { 2 } else if bit < 32 { 4 } else { 8 }

  prove more >> 16 == if bit < 16 { mask >> 16 } else { (mask >> 16) | (u64(1) <<% (bit - 16)) }
  prove more >> 32 == if bit < 32 { mask >> 32 } else { (mask >> 32) | (u64(1) <<% (bit - 32)) }
  if bit >= 16 { counts_one_more(mask >> 16, bit - 16) }
  if bit >= 32 { counts_one_more(mask >> 32, bit - 32) }
}

proof fn weight_grows(
  widths: u64,
  flagged: u64,
  fixed: Int,
  height: Int,
  bit: bitmap.Pixel,
  is_flagged: Bool,
) {
  spec own = u64(1) <<% bit
  spec rows = bitmap.pitch_for(bit + 1).bytes_in(height)

  require not has_bit(widths, bit), not has_bit(flagged, bit)

  claim weight(widths | own, flagged | if is_flagged { own } else { 0 }, fixed, height)
    == weight(widths, flagged, fixed, height) + fixed + rows + if is_flagged { 8 + rows } else { 0 }

  row_sizes_grow(widths, bit)
  row_sizes_grow(flagged, bit)
}

proof fn row_grows(
  row: SameHeight,
  grown: SameHeight,
  left: u64,
  before: Drawings,
  after: Drawings,
  height: u8,
  is_flagged: Bool,
) {
  spec bit = Int(left.trailing_zeros())
  spec extent = Extent { width: bit + 1, height }
  spec own = if is_flagged { u64(1) <<% bit } else { u64(0) }

  require left != 0, row.has_come_to(left, before, height), after.extends(before)
  require grown == SameHeight { ..row, flagged: row.flagged | own }
  require after.inspected.get(before.end()) is some(found) and found.extent == extent
  require after.end() == before.end() + after.drawing_size(extent, is_flagged)

  claim grown.has_come_to(left & (left - 1), after, height)

  next = Int((left & (left - 1)).trailing_zeros())
  takes_lowest(row.widths, left, row.flagged, own)
  row_stays(row, before, after, height, bit)
  prove row.id(after, height, bit) == row.id(before, height, bit)
  prove every other in 0..bit + 1 {
    grown.id(after, height, other) == row.id(after, height, other)
  }

  weight_grows(
    below(row.widths, bit),
    row.flagged,
    after.drawing_size(Extent { width: 1, height: 0 }, false),
    height,
    bit,
    is_flagged,
  )
  prove after.end() == grown.id(after, height, next)
}
