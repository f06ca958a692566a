// Divides the light at one point of the picture among the projectors, in whole numbers.

// What the shares at a point add up to. It's large because the eye sees very small steps near
// black.
pub const full = 1_000_000

pub type Share = Int where 0 <= it <= full

// How strongly a projector bids for a point. The limit keeps `full * weight` inside an Int.
pub type Weight = Int where 0 <= it <= 1 << 43

// Returns a share for each weight, in proportion to it but never above its limit. What one can't
// take goes to the rest, again by their weights, so one that's fading out keeps fading.
pub fn share_within(weights: [Weight], limits: [Share]) -> List<Int> {
  proved require weights.size == limits.size and limits.sum() >= full
  proved require every weight in weights { weight > 0 }

  claim terminates
  claim result.size == limits.size
  claim result.sum() == full
  claim every at, share in result { 0 <= share <= limits[at] }

  // Each round either gives out all that's left, or brings one more share to its limit.
  var shares = List.filled(limits.size, 0), left: Share = full
  while left > 0 {
    decreases left
    invariant shares.size == limits.size and shares.sum() + left == full
    invariant every at, share in shares { 0 <= share <= limits[at] }

    bidding: List<Weight> = List.filled_by(limits.size, at => {
      if shares[at] < limits[at] { weights[at] } else { 0 }
    })

    prove any at in 0..limits.size { shares[at] < limits[at] }
    offers = share_out(bidding, left)
    spec before = left
    for at, offered in offers {
      invariant shares.size == limits.size and shares.sum() + left == full
      invariant every other, share in shares { 0 <= share <= limits[other] }
      invariant left <= before and (left < before or offers[..at].sum() == 0)
      invariant every later in at..offers.size {
        offers[later] == 0 or shares[later] < limits[later]
      }

      taken = min(offered, limits[at] - shares[at])
      shares[at] += taken
      left -= taken
    }
  }

  shares
}

// Divides `total` in proportion to the weights. What one share loses by rounding is carried to the
// next, so nothing is lost in the end.
fn share_out(weights: [Weight], total: Share = full) -> List<Int> {
  proved require weights.any(weight => weight > 0)

  claim result.size == weights.size
  claim result.sum() == total
  claim every at, share in result {
    share >= 0 and if weights[at] == 0 { share == 0 }
  }

  // Each share is less than one away from its exact proportion.
  claim every at, share in result {
    (share * weights.sum() - total * weights[at]).abs() < weights.sum()
  }

  whole = weights.sum()
  var shares = List<Int>(), carry = 0
  for at, weight in weights {
    invariant 0 <= carry < whole and shares.sum() * whole + carry == total * weights[..at].sum()

    due = total * weight + carry
    shares.push(due / whole)
    carry = due % whole
  }

  shares
}

expect share_out([5]) == [1_000_000]
expect share_out([1, 0, 3]) == [250_000, 0, 750_000]
expect share_out([1, 1, 1, 0]) == [333_333, 333_333, 333_334, 0]
expect share_out([1 << 43, 1, 1 << 43]) == [499_999, 1, 500_000]

expect share_within([1, 3], [full, full]) == [250_000, 750_000]
expect share_within([1, 3, 96], [full, full, 200_000]) == [200_000, 600_000, 200_000]
expect share_within([1, 1 << 43, 5], [400_000, 600_000, 0]) == [400_000, 600_000, 0]

test "shares that are below their limits stay in proportion" (bids: List<(u16, u16)>) {
  // The first bidder can take whatever the others can't.
  weights: List<Weight> =
    List.filled_by(bids.size + 1, at => if at == 0 { 100 } else { Int(bids[at - 1].0) + 1 })
  limits: List<Share> =
    List.filled_by(bids.size + 1, at => if at == 0 { full } else { 10 * Int(bids[at - 1].1) })
  shares = share_within(weights, limits)

  // A share can be off by one in each round.
  for at, share in shares {
    due = F64(shares[0]) * F64(weights[at]) / 100.0
    slack = F64(shares.size) * (1.0 + F64(weights[at]) / 100.0)
    expect (F64(share) - min(due, F64(limits[at]))).abs() <= slack
  }
}
