// One axis of a component. Every coordinate that its strokes use is a stop. Stops keep their order,
// and a gap holds two of them a number of pixels apart.
import ./bitmap { max_size }
import ./geometry { Coordinate, grid }

// A stop's position in its ruler.
pub type Stop = u8 where it <= grid

pub data Gap { from: Stop, to: Stop, pixels: u8 }

// The gap for what a part encloses, which may be far more than any glyph has.
pub data Room { from: Stop = 0, to: Stop = 0, pixels: Int = 0 }

pub type Place = u8 where it < max_size

// The pixel for each stop. Other entries mean nothing.
pub type Places = [Place; grid + 1]

pub type Ruler {
  // These are in order, and include both edges of the grid.
  pub readonly coordinates: List<u8>,
  // These are sorted by `to`, so that one pass in either direction can satisfy them all.
  gaps: List<Gap>,
}
  claim are_in_order(@coordinates)

pub spec fn are_in_order(coordinates: [u8]) -> Bool {
  every later in 0..coordinates.size, at in 0..later { coordinates[at] < coordinates[later] }
}

// A vector, with a distance for each of 16 stops. A pixel is `grid` of its units, which makes each
// stop's proportional place exact.
pub const lanes = 16
pub type Block = [i16; lanes]

// The distance to a stop that lies the other way. No chain of gaps adds enough to make it positive.
const unreachable: i16 = -20_000

// How far each stop has to be from every other, through any chain of gaps.
pub type Separations {
  pub readonly stops: Int,
  // Each stop has this many blocks in each list.
  pub readonly blocks: u8,
  pub readonly after: List<Block>,
  pub readonly before: List<Block>,
}

pub fn Ruler.new(used: [Coordinate]) -> Ruler {
  var words: [u64; 2] = [1, 1 << (grid - 64)], coordinates = List<u8>()
  for coordinate in used { words[coordinate / 64] |= u64(1) << (coordinate % 64) }
  for at in 0..2 {
    invariant are_in_order(coordinates) and every each in coordinates { each < 64 * at }

    while words[at] != 0 {
      invariant are_in_order(coordinates)
        and every each in coordinates { each < 64 * at + words[at].trailing_zeros() }

      prove (words[at] & (words[at] - 1)).trailing_zeros() > words[at].trailing_zeros() by bits
      coordinates.push(u8(64 * at + words[at].trailing_zeros()))
      words[at] &= words[at] - 1
    }
  }

  gaps =
    List.filled_by(coordinates.size - 1, at => Gap { from: Stop(at), to: Stop(at + 1), pixels: 0 })
  Ruler { coordinates, gaps }
}

pub fn Ruler.stop(self, coordinate: Coordinate) -> Stop {
  claim @coordinates.get(result) == u8(coordinate)

  Stop(@coordinates.find(u8(coordinate)) else panic("every coordinate in use is a stop"))
}

// Holds two stops apart, unless they're the same one.
pub fn Ruler.keep(edit self, a: Stop, b: Stop, pixels: u8) {
  // Any more, and the longest chain wouldn't fit in a Block.
  require pixels <= 2

  claim @coordinates == old @coordinates

  if a == b { return }
  gap = Gap { from: min(a, b), to: max(a, b), pixels }
  at = @gaps.partition_point(other => other.rank() < gap.rank())
  if edit @gaps.get(at) is some(known) and known.rank() == gap.rank() {
    known.pixels = max(pixels, known.pixels)
  } else {
    @gaps.insert(at, gap)
  }
}

// Orders gaps by their ends.
pub fn Gap.rank(self) -> u32 { (u32(@to) << 8) | @from }

pub fn Ruler.separations(self) -> Separations {
  stops = @coordinates.size
  blocks = stops.ceil_div(lanes)
  var after = List.filled(stops * blocks, [unreachable; lanes])
  for stop in 0..stops { after[stop * blocks + stop / lanes][stop % lanes] = 0 }

  var before = after
  for block in 0..blocks {
    for gap in reverse @gaps {
      (from, to) = (gap.from * blocks + block, gap.to * blocks + block)
      after[from] = pushed(after[from], after[to], i16(gap.pixels) * grid)
    }

    for gap in @gaps {
      (from, to) = (gap.from * blocks + block, gap.to * blocks + block)
      before[to] = pushed(before[to], before[from], i16(gap.pixels) * grid)
    }
  }

  Separations { stops, blocks: u8(blocks), after, before }
}

// Moves each distance out to at least its separation past `start`.
pub inline fn pushed(distances: Block, separations: Block, start: i16) -> Block {
  var moved = [i16(0); lanes]
  for k in 0..lanes { moved[k] = max(distances[k], separations[k] + start) }
  moved
}

// Returns the fewest pixels from one stop on to another.
pub fn Separations.between(self, from: Int, to: Int) -> Int {
  require 0 <= from <= to

  @after[from * @blocks + to / lanes][to % lanes] / grid
}

fn Separations.around(self, room: Room, from: Int, to: Int) -> Int {
  direct = @between(from, to)
  if room.pixels == 0 or from > room.from or to < room.to { return direct }
  max(direct, @between(from, room.from) + room.pixels + @between(room.to, to))
}

// Returns the fewest pixels that have room for every gap.
pub fn Separations.least(self, room: Room) -> Int { @around(room, 0, @stops - 1) + 1 }

// For too few pixels: scales the tightest placing down, which breaks some gaps.
pub fn Separations.squeeze(self, room: Room, pixels: Int) -> Places {
  require 1 <= pixels < @least(room)

  length = @least(room) - 1
  var places: Places = [0; grid + 1]
  for stop in 0..@stops {
    (earliest, latest) = (@around(room, 0, stop), length - @around(room, stop, @stops - 1))
    places[stop] = u8(((earliest + latest) * (pixels - 1) + length) / (2 * length))
  }

  places
}
