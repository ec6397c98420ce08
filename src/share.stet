// Divides a run of pixels among the parts that lie along it.

pub data Demand { least: Size, weight: Size }

// Gives each demand its least, and then deals out the other pixels one at a time, each to the
// demand that's furthest below its weight (Sainte-Laguë's method). A tie goes to the later one,
// since the right or lower part of a character is written larger.
pub fn share<n>(pixels: Size, demands: [Demand; n]) -> [Int; n] {
  require demands.size > 0, demands.sum(demand => demand.least) <= pixels

  // No demand goes short, and every pixel is given out once.
  tested claim result.size == demands.size and result.sum() == pixels
  tested claim every at in 0..demands.size { result[at] >= demands[at].least }

  var shares = [0; n]
  for at in 0..n { shares[at] = demands[at].least }
  for _ in shares.sum()..pixels {
    var best = 0
    for at in 1..demands.size {
      if demands[at].weight * (2 * shares[best] + 1)
          >= demands[best].weight * (2 * shares[at] + 1) {
        best = at
      }
    }

    shares[best] += 1
  }

  shares
}
