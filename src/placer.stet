// Shares out the pixels along one axis, for a search that keeps adding gaps. The same gaps come up
// again and again, with other gaps and sizes on the other axis, so each placing is made just once.
import ./bitmap { max_size }
import ./geometry { grid }
import ./memo { Memo, mix, pack }
import ./ruler { Block, Gap, Place, Places, Room, Ruler, Separations, Stop, lanes, pushed }

// The position of a placing in its Placer.
pub type PlacingId = u32

data Placing {
  pixels: u8,
  // The gaps that it has besides the ruler's own are in this range of the Placer's.
  gaps_start: u32,
  gaps_end: u32,
  summary: Summary,
  // The last of its Sequels, counted from 1.
  last_sequels: u32 = 0,
}

// What a search needs to know of a placing.
pub data Summary {
  id: PlacingId,
  // How far the stops are from their proportional places, in all.
  strain: u32,
  // Placings share this if their watched stops are the same distances apart.
  look: u32,
}

// Two stops that might mend a fault if they were a pixel further apart, and at least `least`. It
// only applies while that comes to no more than `most`.
pub data Remedy { from: Stop, to: Stop, least: u8 = 1, most: u8 = max_size }

// The placings that one fault's remedies lead to from another, as a range of `summaries`.
data Sequels { fault: u32, start: u32, end: u32, earlier: u32 }

pub type Placer {
  pub readonly separations: Separations,
  coordinates: List<Block>,
  // This has every bit set for a watched stop, and none for the others.
  watched: List<Block>,
  first_watched: Stop,
  placings: List<Placing> = [],
  // Each placing's gaps are in the order of their ranks.
  gaps: List<Gap> = [],
  // For each placing, the pixel of each stop, then the earliest that it could be, then the latest.
  // It ends with enough zeros for `places`.
  marks: List<Place> = List.filled(grid, Place(0)),
  // For each look, how far each watched stop is from the first of them.
  distances: List<u8> = [],
  sequels: List<Sequels> = [],
  pub readonly summaries: List<Summary> = [],
  // These find a placing by its pixels alone or by a hash of its gaps, and a look by its hash.
  loosest: [PlacingId?; max_size + 1] = [none; max_size + 1],
  by_gaps: Memo = Memo(),
  by_look: Memo = Memo(),
  // What the ruler's own gaps do, for each number of pixels that has a placing.
  own_pushes: List<Pushes> = [],
  own_pushes_at: [u16; max_size + 1] = [0; max_size + 1],
  // Scratch space.
  pushes: List<Pushes>,
}

// Where stops end up when gaps push them away from the start or the end of the axis. `late` and
// `early` begin at the proportional places, and `head` and `tail` with every stop at that edge.
data Pushes { late: Block, head: Block, early: Block, tail: Block }

pub fn Placer.new(ruler: Ruler, watched_stops: [Stop] = []) -> Placer {
  separations = ruler.separations()
  zeros = [i16(0); lanes]
  var coordinates = List.filled(separations.blocks, zeros)
  for stop, coordinate in ruler.coordinates { coordinates[stop / lanes][stop % lanes] = coordinate }
  pushes =
    List.filled(separations.blocks, Pushes { late: zeros, head: zeros, early: zeros, tail: zeros })
  var watched = List.filled(separations.blocks, zeros)
  for stop in watched_stops { watched[stop / lanes][stop % lanes] = -1 }
  Placer { separations, coordinates, watched, first_watched: watched_stops.min() else 0, pushes }
}

inline fn Placer.stride(self) -> Int { lanes * Int(@separations.blocks) }

// Returns the pixel of each stop, and then some that mean nothing.
pub inline fn Placer.places(self, id: PlacingId) -> [Place] {
  @marks[3 * @stride() * id..][..grid + 1]
}

pub inline fn Placer.summary(self, id: PlacingId) -> Summary { @placings[id].summary }

// Whether the placing's pixels are enough for this gap too.
pub inline fn Placer.has_room(self, id: PlacingId, gap: Gap) -> Bool {
  earliest = (3 * Int(id) + 1) * @stride()
  Int(@marks[earliest + gap.from]) + gap.pixels <= @marks[earliest + @stride() + gap.to]
}

// Returns a copy of a placing's places.
pub fn Placer.copied(self, id: PlacingId) -> Places {
  var places: Places = [0; grid + 1]
  for stop, place in @places(id)[..@separations.stops] { places[stop] = place }
  places
}

// Returns the placing that has only the ruler's own gaps and the room, which have to fit.
pub fn Placer.start(edit self, room: Room, pixels: Int) -> PlacingId {
  id = @loosest[pixels] else @place_loosest(pixels)
  @loosest[pixels] = id
  if room.pixels == 0 { return id }
  @stricter(id, Gap { from: room.from, to: room.to, pixels: u8(room.pixels) })
}

// Returns the placing that has this gap too, in place of any narrower one between the same stops.
// It has to have room for the gap.
pub simd fn Placer.stricter(edit self, id: PlacingId, gap: Gap) -> PlacingId {
  Placing { pixels, gaps_start, gaps_end, .. } = @placings[id]
  start = @gaps.size
  var hash = 2 * u64(pixels) +% scrambled(gap), is_added = false
  for at in gaps_start..gaps_end {
    kept = @gaps[at]
    if kept.rank() == gap.rank() and kept.pixels >= gap.pixels {
      @gaps.truncate(start)
      return id
    }

    if kept.rank() >= gap.rank() and not is_added {
      @gaps.push(gap)
      is_added = true
      if kept.rank() == gap.rank() { continue }
    }

    @gaps.push(kept)
    hash +%= scrambled(kept)
  }

  if not is_added { @gaps.push(gap) }
  known = u32(@by_gaps.get_or_make(hash >> 1, () => u64(@placings.size)))
  if @placings.get(known) is some(twin)
      and twin.pixels == pixels
      and @gaps[twin.gaps_start..twin.gaps_end] == @gaps[start..] {
    @gaps.truncate(start)
    return known
  }

  @place(pixels, start)
}

inline fn scrambled(gap: Gap) -> u64 { mix(1 << 40, (u64(gap.rank()) << 8) | gap.pixels) }

// Returns the range of `summaries` with the placings that a fault's remedies lead to from this one.
pub inline fn Placer.follow(
  edit self,
  id: PlacingId,
  fault: u32,
  remedies: [Remedy],
) -> (u32, u32) {
  var number = @placings[id].last_sequels
  while number > 0 {
    known = @sequels[number - 1]
    if known.fault == fault { return (known.start, known.end) }
    number = known.earlier
  }

  @apply(id, fault, remedies)
}

simd fn Placer.apply(edit self, id: PlacingId, fault: u32, remedies: [Remedy]) -> (u32, u32) {
  start = u32(@summaries.size)
  for Remedy { from, to, least, most } in remedies {
    gap = Gap { from, to, pixels: max(@places(id)[to] - @places(id)[from] + 1, least) }
    if (gap.pixels <= most) & @has_room(id, gap) {
      next = @stricter(id, gap)
      @summaries.push(@summary(next))
    }
  }

  end = u32(@summaries.size)
  @sequels.push(Sequels { fault, start, end, earlier: @placings[id].last_sequels })
  @placings[id].last_sequels = u32(@sequels.size)
  (start, end)
}

simd fn Placer.place_loosest(edit self, pixels: Int) -> PlacingId {
  require 1 <= pixels <= max_size

  (blocks, scale) = (Int(@separations.blocks), i16(pixels - 1))
  @own_pushes_at[pixels] = u16(@own_pushes.size)
  for block in 0..blocks {
    var late = block_of(k => @coordinates[block][k] * scale)
    var early = block_of(k => grid * scale - late[k])
    for stop in 0..@separations.stops {
      coordinate = @coordinates[stop / lanes][stop % lanes]
      late = pushed(late, @separations.after[stop * blocks + block], coordinate * scale)
      early = pushed(early, @separations.before[stop * blocks + block], (grid - coordinate) * scale)
    }

    (head, tail) =
      (@separations.after[block], @separations.before[(@separations.stops - 1) * blocks + block])
    @own_pushes.push(Pushes { late, head, early, tail })
  }

  @place(u8(pixels), @gaps.size)
}

// Puts each stop near its proportional place among this many pixels, and keeps the ruler's gaps and
// those from `gaps_start` on.
simd fn Placer.place(edit self, pixels: u8, gaps_start: Size) -> PlacingId {
  // Most rulers have one block, and their copy of the code needs no loops.
  if @separations.blocks == 1 {
    @place_blocks(1, pixels, gaps_start)
  } else {
    @place_blocks(@separations.blocks, pixels, gaps_start)
  }
}

inline fn Placer.place_blocks(edit self, blocks: Int, pixels: u8, gaps_start: Size) -> PlacingId {
  require 1 <= pixels <= max_size

  stride = lanes * blocks
  scale = i16(pixels - 1)
  last = scale * grid
  for block in 0..blocks { @pushes[block] = @own_pushes[@own_pushes_at[pixels] + block] }
  push_apart(@separations, @gaps[gaps_start..], edit @pushes[..blocks])

  id = u32(@placings.size)
  (start, look_start) = (@marks.size - grid, @distances.size)
  for _ in 0..blocks {
    @distances.extend([u8(0); lanes])
    @marks.extend([Place(0); 3 * lanes])
  }

  var strain = u32(0)
  for block, pushes in @pushes[..blocks] {
    // One solution makes room by pushing stops later, and the other by pushing them earlier. Their
    // mean keeps the gaps too, and spreads a crowd evenly to both sides.
    earliest = block_of(k => max(pushes.head[k], 0))
    latest = block_of(k => last - max(pushes.tail[k], 0))
    twice = block_of(k => min(pushes.late[k], latest[k]) + max(last - pushes.early[k], earliest[k]))

    // Ties round away from the middle. That keeps a symmetric design symmetric, and narrows no gap.
    places = block_of(k => (twice[k] + if twice[k] < last { grid - 1 } else { grid }) / (2 * grid))
    at = start + block * lanes
    store(places, edit @marks[at..][..lanes])
    store(block_of(k => earliest[k] / grid), edit @marks[at + stride..][..lanes])
    store(block_of(k => latest[k] / grid), edit @marks[at + 2 * stride..][..lanes])
    (watched, origin) = (@watched[block], i16(@marks[start + @first_watched]))
    distances = block_of(k => (places[k] - origin) & watched[k])
    edit stored = @distances[look_start + block * lanes..][..lanes]
    for k in 0..lanes { stored[k] = u8(distances[k]) }

    coordinates = @coordinates[block]
    errors = block_of(k => i16((places[k] * grid - coordinates[k] * scale).abs()))
    var total = i32(0)
    for k in 0..lanes { total += errors[k] }
    strain += u32(total)
  }

  look = @share_look(look_start, stride)
  @placings.push(Placing {
    pixels,
    gaps_start: u32(gaps_start),
    gaps_end: u32(@gaps.size),
    summary: Summary { id, strain, look },
  })

  id
}

inline fn push_apart(separations: Separations, gaps: [Gap], edit pushes: [Pushes]) {
  for at, ahead in gaps {
    back = gaps[gaps.size - 1 - at]
    late = pushes[ahead.from / lanes].late[ahead.from % lanes] + i16(ahead.pixels) * grid
    head = pushes[ahead.from / lanes].head[ahead.from % lanes] + i16(ahead.pixels) * grid
    early = pushes[back.to / lanes].early[back.to % lanes] + i16(back.pixels) * grid
    tail = pushes[back.to / lanes].tail[back.to % lanes] + i16(back.pixels) * grid
    for block, edit pushing in pushes {
      after = separations.after[Int(ahead.to) * pushes.size + block]
      before = separations.before[Int(back.from) * pushes.size + block]
      pushing.late = pushed(pushing.late, after, late)
      pushing.head = pushed(pushing.head, after, head)
      pushing.early = pushed(pushing.early, before, early)
      pushing.tail = pushed(pushing.tail, before, tail)
    }
  }
}

// Drops the look that was just added if there's one like it, and returns where the one kept starts.
inline fn Placer.share_look(edit self, start: Size, stride: Int) -> u32 {
  var hash = u64(1)
  for at in 0..stride by 8 { hash = mix(hash, @distances.load_le64(start + at)) }
  known = u32(@by_look.get_or_make(hash, () => u64(start)))
  if known == start { return known }

  for at in 0..stride by 8 {
    if @distances.load_le64(known + at) != @distances.load_le64(start + at) { return u32(start) }
  }

  @distances.truncate(start)
  known
}

inline fn block_of(lane: fn(Int) -> i16) -> Block {
  var block = [i16(0); lanes]
  for k in 0..lanes { block[k] = lane(k) }
  block
}

inline fn store(pixels: Block, edit bytes: [Place]) {
  require bytes.size == lanes

  var narrow = [Place(0); lanes]
  for k in 0..lanes { narrow[k] = Place(pixels[k]) }
  for k in 0..lanes { bytes[k] = narrow[k] }
}
