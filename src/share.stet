// Divides a run of pixels among the parts that lie along it.

pub data Demand { least: Size, weight: Size }

// Gives each demand its least, and then deals out the other pixels one at a time, each to the
// demand that's furthest below its weight (Sainte-Laguë's method). A tie goes to the later one,
// since the right or lower part of a character is written larger.
pub inline fn share<n>(pixels: Size, demands: [Demand; n]) -> [Int; n] {
  require demands.size > 0, demands.sum(demand => demand.least) <= pixels

  // No demand goes short, and every pixel is given out once.
  claim result.size == demands.size and result.sum() == pixels
  claim every at in 0..demands.size { result[at] >= demands[at].least }

  // If the weights come to all the pixels or more, none is dealt a pixel beyond its weight.
  claim if pixels <= demands.sum(demand => demand.weight) {
    every at in 0..n { result[at] <= max(demands[at].least, demands[at].weight) }
  }

  var shares = [0; n]
  for at in 0..n { shares[at] = demands[at].least }
  for dealt in shares.sum()..pixels {
    invariant shares.sum() == dealt
    invariant if pixels <= demands.sum(demand => demand.weight) {
      every at in 0..n { shares[at] <= max(demands[at].least, demands[at].weight) }
    }

    // Nothing is indexed by `best`, so that the shares can stay in registers.
    var best = 0, weight = demands[0].weight, divisor = 2 * shares[0] + 1
    for at in 1..n {
      invariant 0 <= best < at
        and weight == demands[best].weight
        and divisor == 2 * shares[best] + 1
      invariant shares[best] < weight
        or every done in 0..at { shares[done] >= demands[done].weight }

      proof short_comes_first(weight, shares[best], demands[at].weight, shares[at])
      proof short_comes_first(demands[at].weight, shares[at], weight, shares[best])
      is_better = demands[at].weight * divisor >= weight * (2 * shares[at] + 1)
      best = if is_better { at } else { best }
      weight = if is_better { demands[at].weight } else { weight }
      divisor = if is_better { 2 * shares[at] + 1 } else { divisor }
    }

    for at in 0..n { shares[at] += Int(at == best) }
  }

  shares
}

// A demand that's below its weight is dealt to before one that has reached its own.
proof fn short_comes_first(weight: Int, held: Int, other_weight: Int, other_held: Int) {
  claim if 0 <= held < weight and 0 <= other_weight <= other_held {
    weight * (2 * other_held + 1) > other_weight * (2 * held + 1)
  }
}
