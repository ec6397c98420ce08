// Shares out the pixels along one axis of a component. Every coordinate that its strokes use is a
// stop. Stops keep their order, and a gap holds two of them a number of pixels apart.
import /src/geometry { Coordinate, grid }

pub data Gap { from: Coordinate, to: Coordinate, pixels: Int } where from < to, pixels >= 0

// The pixel for each stop, by its coordinate. Other entries mean nothing.
pub type Places = [u8; grid + 1]

pub type Ruler {
  // These are in order, and include both edges of the grid.
  stops: List<Coordinate>,
  // These are sorted by `to`, so that one pass in either direction can satisfy them all.
  gaps: List<Gap>,
}

pub fn Ruler.new(coordinates: [Coordinate]) -> Ruler {
  var stops: List<Coordinate> = [0, grid]
  stops.extend(coordinates)
  stops.sort()
  stops.dedup()
  gaps = List.filled_by(stops.size - 1, at => Gap { from: stops[at], to: stops[at + 1], pixels: 0 })
  Ruler { stops, gaps }
}

// Both ends of the gap have to be stops.
pub fn Ruler.keep(edit self, gap: Gap) {
  at = @gaps.partition_point(other => (other.to, other.from) < (gap.to, gap.from))
  if edit @gaps.get(at) is some(known) and known.to == gap.to and known.from == gap.from {
    known = Gap { ..gap, pixels: max(gap.pixels, known.pixels) }
  } else {
    @gaps.insert(at, gap)
  }
}

// Returns the fewest pixels that have room for every gap.
pub fn Ruler.least(self) -> Int {
  var earliest = [0; grid + 1]
  @push_forward(edit earliest, 1)
  earliest[grid] + 1
}

// Puts each stop near its proportional place among this many pixels, and keeps every gap.
pub fn Ruler.place(self, pixels: Int) -> Places {
  require @least() <= pixels <= 256

  // In these two, a pixel is `grid` units long, which makes each proportional place exact.
  last = (pixels - 1) * grid
  var late = [0; grid + 1], early = [0; grid + 1]
  for stop in @stops {
    late[stop] = stop * (pixels - 1)
    early[stop] = late[stop]
  }

  // One solution makes room by pushing stops later, and the other by pushing them earlier. Their
  // mean keeps the gaps too, and spreads a crowd evenly to both sides.
  @push_forward(edit late, grid)
  late[grid] = last
  @push_back(edit late, grid)
  @push_back(edit early, grid)
  early[0] = 0
  @push_forward(edit early, grid)

  // Ties round away from the middle. That keeps a symmetric design symmetric, and narrows no gap.
  var places: Places = [0; grid + 1]
  for stop in @stops {
    twice = late[stop] + early[stop]
    places[stop] = u8((twice + grid - Int(twice < last)) / (2 * grid))
  }

  places
}

// For too few pixels: scales the tightest placing down, which breaks some gaps.
pub fn Ruler.squeeze(self, pixels: Int) -> Places {
  require 1 <= pixels < @least(), pixels <= 256

  var earliest = [0; grid + 1], latest = [0; grid + 1]
  @push_forward(edit earliest, 1)
  span = earliest[grid]
  latest.fill(span)
  @push_back(edit latest, 1)

  var places: Places = [0; grid + 1]
  for stop in @stops {
    places[stop] = u8(((earliest[stop] + latest[stop]) * (pixels - 1) + span) / (2 * span))
  }

  places
}

// Returns how far the stops are from their proportional places, in all.
pub fn Ruler.strain(self, places: Places) -> Int {
  @stops.sum(stop => (Int(places[stop]) * grid - stop * Int(places[grid])).abs())
}

fn Ruler.push_forward(self, edit at: [Int; grid + 1], pixel: Int) {
  for gap in @gaps {
    at[gap.to] = max(at[gap.to], at[gap.from] + gap.pixels * pixel)
  }
}

fn Ruler.push_back(self, edit at: [Int; grid + 1], pixel: Int) {
  for gap in reverse @gaps {
    at[gap.from] = min(at[gap.from], at[gap.to] - gap.pixels * pixel)
  }
}
