// Deals the pixels along one axis to n groups of parts, and to the blanks between them. Groups and
// blanks take turns, and make m in all.
import ./share { Demand, share }

// Where there's room, a blank between parts gets one pixel for every this many that they get.
const ink_per_blank = 14

// What each group asks for. Its floor is what it keeps even when it goes short of its need.
pub data Wants<n> { needs: [Int; n], floors: [Int; n] }

// Pixels are dealt one at a time, so the deal for one size can often go on for the next. That's
// only for speed. Each demand's least is what it has been dealt, and they come to `dealt` in all.
pub type Dealer<n, m> {
  strokes: [Int; n],
  demands: [Demand; m] = [Demand { least: 0, weight: 0 }; m],
  needs: [Int; n] = [0; n],
  dealt: Int = 0,
}
  claim @needs.sum() + n - 1 > @dealt or every k in 0..n { @demands[2 * k].least >= @needs[k] }

// It's given the number of strokes in each group.
pub inline fn dealer<n, m>(strokes: [Int; n]) -> Dealer<n, m> { Dealer { strokes } }

// Returns the length of each group and blank.
pub inline fn Dealer.deal(edit self, wants: Wants<n>, pixels: Size) -> [Int; m] {
  proved require every k in 0..n { wants.floors[k] <= wants.needs[k] }

  if not @can_go_on(wants.needs, pixels) { @demands = demands_of<n, m>(wants, @strokes, pixels) }
  lengths = share_among<n, m>(pixels, @demands, proof_only(wants))
  for k in 0..m { @demands[k].least = lengths[k] }
  (@needs, @dealt) = (wants.needs, pixels)
  lengths
}

// A new deal would have the same demands, if the needs are the same and already had their blanks.
inline fn Dealer.can_go_on(self, needs: [Int; n], pixels: Int) -> Bool {
  claim result == (needs == @needs and needs.sum() + n - 1 <= @dealt <= pixels)

  (needs == @needs) & (needs.sum() + n - 1 <= @dealt) & (@dealt <= pixels)
}

// Rule 7 of NOTES.md: no group goes short if there are pixels enough for them all, and while one
// does, no other has any to spare. Even then each gets its floor.
inline fn share_among<n, m>(
  pixels: Size,
  demands: [Demand; m],
  wants: ProofOnly<Wants<n>>,
) -> [Int; m] {
  spec needs = wants.needs
  spec floors = wants.floors
  proved require every k in 0..n { demands[2 * k].least >= floors[k] }
  proved require needs.sum() > pixels or every k in 0..n { demands[2 * k].least >= needs[k] }
  proved require needs.sum() <= pixels or are_shrinking<n, m>(demands, needs)
  claim result.sum() == pixels
  claim every k in 0..n { result[2 * k] >= floors[k] }
  claim needs.sum() > pixels or every k in 0..n { result[2 * k] >= needs[k] }
  claim every short in 0..n, other in 0..n {
    if result[2 * short] < needs[short] { result[2 * other] <= needs[other] }
  }

  share<m>(pixels, demands)
}

// Whether each group's weight is its need, and the blanks have none.
spec fn are_shrinking<n, m>(demands: [Demand; m], needs: [Int; n]) -> Bool {
  demands.sum(demand => demand.weight) == needs.sum() and every k in 0..n {
    demands[2 * k].least <= needs[k] and demands[2 * k].weight == needs[k]
  }
}

// If the groups can't all have what they need, the blanks between them go first, and then they
// shrink in proportion to their needs, but not below their floors.
inline fn demands_of<n, m>(wants: Wants<n>, strokes: [Int; n], pixels: Int) -> [Demand; m] {
  require wants.needs.all(need => need > 0)
  proved require every k in 0..n { wants.floors[k] <= wants.needs[k] }

  claim every k in 0..n { result[2 * k].least >= wants.floors[k] }
  claim wants.needs.sum() > pixels or every k in 0..n { result[2 * k].least == wants.needs[k] }
  claim wants.needs.sum() <= pixels or are_shrinking<n, m>(result, wants.needs)

  var demands = [Demand { least: 0, weight: 0 }; m], needed = 0, densities = 0
  for k in 0..n {
    least = wants.needs[k]
    demands[2 * k] = Demand { least, weight: ink_per_blank * density(least, strokes[k]) }
    needed += least
    densities += density(least, strokes[k])
  }

  if needed + n - 1 <= pixels {
    for k in 1..n { demands[2 * k - 1] = Demand { least: 1, weight: densities } }
  } else if needed > pixels {
    for k in 0..n {
      demands[2 * k] = Demand { least: wants.floors[k], weight: wants.needs[k] }
    }
  }

  demands
}

// How crowded a group is along an axis, by the pixels that it needs there and by its strokes. The
// constant keeps a simple part, such as 亻, from being starved beside a dense one.
fn density(least: Int, strokes: Int) -> Int { 3 * least + strokes + 6 }
