// Divides the light at one point of the picture among the projectors, in whole numbers.

// What the shares at a point add up to. It's large because the eye sees very small steps near
// black.
pub const full = 1_000_000

// How strongly a projector bids for a point. The limit keeps `full * weight` inside an Int.
pub type Weight = Int where 0 <= it <= 1 << 43

// Returns a share for each weight, in proportion to it. What one share loses by rounding is carried
// to the next, so nothing is lost in the end.
pub fn share_out(weights: [Weight]) -> List<Int> {
  require weights.any(weight => weight > 0)

  claim result.size == weights.size
  claim result.sum() == full
  claim every at, share in result {
    share >= 0 and if weights[at] == 0 { share == 0 }
  }

  // Each share is less than one away from its exact proportion.
  claim every at, share in result {
    (share * weights.sum() - full * weights[at]).abs() < weights.sum()
  }

  whole = weights.sum()
  var shares = List<Int>(), carry = 0
  for at, weight in weights {
    invariant 0 <= carry < whole and shares.sum() * whole + carry == full * weights[..at].sum()

    due = full * weight + carry
    shares.push(due / whole)
    carry = due % whole
  }

  shares
}

expect share_out([5]) == [1_000_000]
expect share_out([1, 0, 3]) == [250_000, 0, 750_000]
expect share_out([1, 1, 1, 0]) == [333_333, 333_333, 333_334, 0]
expect share_out([1 << 43, 1, 1 << 43]) == [499_999, 1, 500_000]
