// Sums up a projector's shares as a percentage, which the report prints and switching off goes by.
import ./blend { Blend }
import ./shares { full }

// How much of the light a projector gives, to the nearest percent with halves rounded up. It's none
// if the projector has no share at all.
pub fn of(blend: Blend, projector: Int) -> Int? {
  spec given = blend.shares.sum(column => column.sum(sample => sample[projector]))
  spec all_light = 1_000_000 * blend.shares.size * blend.shares.size
  claim (result is none) == (given == 0)
  claim if result is some(percent) and given > 0 {
    (2 * percent - 1) * all_light <= 200 * given < (2 * percent + 1) * all_light
  }

  total = blend.shares.sum(column => column.sum(sample => sample[projector]))
  whole = full * blend.shares.size * blend.shares.size
  if total == 0 { none } else { (200 * total + whole) / (2 * whole) }
}
