type Width = Int where 0 <= it <= 3
type Spare = Int where 0 <= it <= 20
type Wishes = List<(Coordinate, Coordinate, Width)> where it.size <= 12

fn gaps_of(wishes: Wishes) -> List<Gap> {
  wishes
    .filter(((a, b, _)) => a != b)
    .map(((a, b, pixels)) => Gap { from: min(a, b), to: max(a, b), pixels })
}

fn ruler_with(gaps: [Gap]) -> Ruler {
  var ruler = Ruler(gaps.map(gap => gap.from) + gaps.map(gap => gap.to))
  for gap in gaps { ruler.keep(gap) }
  ruler
}

// Places bars that each need a blank before the next.
fn bars(coordinates: [Coordinate], pixels: Int) -> List<Int> {
  gaps = List.filled_by(coordinates.size - 1, at => Gap {
    from: coordinates[at],
    to: coordinates[at + 1],
    pixels: 2,
  })

  places = ruler_with(gaps).place(pixels)
  coordinates.map(stop => Int(places[stop]))
}

test "bars are placed in proportion, until a crowd needs more" {
  expect bars([0, 50, 100], 9) == [0, 4, 8]
  expect bars([0, 30, 70, 100], 16) == [0, 4, 11, 15]
  expect bars([0, 5, 10, 100], 11) == [0, 2, 4, 10]
  expect bars([45, 50, 55], 11) == [3, 5, 7]
  expect bars([0, 90, 95, 100], 7) == [0, 2, 4, 6]
}

test "every gap is kept, and the stops fill the pixels in order" (wishes: Wishes, spare: Spare) {
  gaps = gaps_of(wishes)
  ruler = ruler_with(gaps)
  pixels = ruler.least() + spare
  places = ruler.place(pixels)
  expect places[0] == 0 and places[grid] == pixels - 1
  expect ruler.stops.map(stop => places[stop]).is_sorted()
  expect gaps.all(gap => Int(places[gap.to]) - places[gap.from] >= gap.pixels)
}

// The most pixels that a chain of gaps from this coordinate on adds up to.
fn longest_chain(gaps: [Gap], from: Int) -> Int {
  gaps.filter(gap => gap.from >= from).map(gap => gap.pixels + longest_chain(gaps, gap.to)).max()
    else 0
}

test "the least size is that of the longest chain of gaps" (wishes: Wishes) {
  gaps = gaps_of(wishes)
  expect ruler_with(gaps).least() == longest_chain(gaps, 0) + 1
}

test "squeezed stops stay in order and inside" (wishes: Wishes) {
  ruler = ruler_with(gaps_of(wishes))
  for pixels in 1..ruler.least() {
    places = ruler.squeeze(pixels)
    expect ruler.stops.map(stop => places[stop]).is_sorted() and places[grid] == pixels - 1
  }
}
