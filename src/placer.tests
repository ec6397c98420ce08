import sim
import ./geometry { Coordinate }
import ./plain/ruler as plain

type Width = u8 where it <= 2
type Wishes = List<(Coordinate, Coordinate, Width)> where it.size <= 24

// Returns the same ruler both ways.
fn rulers(wishes: [(Coordinate, Coordinate, Width)]) -> (Ruler, plain.Ruler) {
  used = wishes.map(wish => wish.0) + wishes.map(wish => wish.1)
  var fast = Ruler(used), slow = plain.Ruler(used)
  for (a, b, pixels) in wishes {
    fast.keep(fast.stop(a), fast.stop(b), pixels)
    if a != b {
      slow.keep(plain.Gap { from: min(a, b), to: max(a, b), pixels })
    }
  }

  (fast, slow)
}

fn Ruler.any_gap(self, pixels: Int) -> (Gap, plain.Gap) {
  to = 1 + Sim.below(@coordinates.size - 1)
  from = Sim.below(to)
  (
    Gap { from: u8(from), to: u8(to), pixels: u8(pixels) },
    plain.Gap { from: @coordinates[from], to: @coordinates[to], pixels },
  )
}

fn Ruler.agrees(self, fast: [Place], slow: plain.Places) -> Bool {
  fast[..@coordinates.size] == @coordinates.map(coordinate => Place(slow[coordinate]))
}

test "as gaps are added, stops go where the plain ruler puts them" (wishes: Wishes, spare: u8) {
  (fast, loosest) = rulers(wishes)
  pixels = loosest.least() + spare % (max_size + 1 - loosest.least())
  var placer = Placer(fast), slow = loosest
  var id = placer.start(Room {}, pixels)
  for _ in 0..20 {
    places = slow.place(pixels)
    expect fast.agrees(placer.places(id), places)
      and placer.summary(id).strain == slow.strain(places)

    (gap, plain_gap) = fast.any_gap(Sim.below(pixels + 1))
    var stricter = slow
    stricter.keep(plain_gap)
    expect placer.has_room(id, gap) == (stricter.least() <= pixels)
    if stricter.least() <= pixels { (id, slow) = (placer.stricter(id, gap), stricter) }
  }
}

fn expect_plain_squeeze(wishes: [(Coordinate, Coordinate, Width)], inner: u8) {
  (fast, empty) = rulers(wishes)
  (gap, plain_gap) = fast.any_gap(inner)
  room = Room { from: gap.from, to: gap.to, pixels: inner }
  var slow = copy empty
  slow.keep(plain_gap)
  separations = fast.separations()
  expect separations.least(room) == slow.least()
  for pixels in 1..min(slow.least(), max_size + 1) {
    expect fast.agrees(separations.squeeze(room, pixels), slow.squeeze(pixels))
  }
}

test "stops are squeezed around a room as the plain ruler does it" (wishes: Wishes, inner: u8) {
  expect_plain_squeeze(wishes, inner)
}

test "the longest chain of gaps doesn't overflow" {
  expect_plain_squeeze(
    List.filled_by(grid, at => (Coordinate(at), Coordinate(at + 1), Width(2))),
    255,
  )
}
