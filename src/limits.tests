type Exponent = Int where -1080 <= it <= 60

test "projectors can take the full total between them, even when that needs all their light" (
  first: u16,
  others: List<u16>,
  exponent: Exponent,
) {
  lights = (others + [first]).map(part => (F64(part) + 0.1) * F64(2).pow(F64(exponent)))
  expect lights.sum(most => Int(limit(most, lights.sum()))) >= full
}

test "limits are only lifted if they fall short, and never for a projector that has none" {
  expect lifted_if_short([400_000, 0, 600_000], 1e-60) == [400_000, 0, 600_000]
  expect lifted_if_short([1, 0, 1], F64.infinity()) == [full, 0, full]
}
