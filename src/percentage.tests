import ./brightness { Brightness }

// The second projector's percentage, if it has this share at one of four samples.
fn percent_for(share: Int) -> Int? {
  shares: List<List<List<Int>>> = [[[full, 0], [full - share, share]], [[full, 0], [full, 0]]]
  of(Blend { shares, brightness: Brightness { lux: 1.0, limited_by: 0 } }, 1)
}

test "a percentage is the nearest, with halves rounded up, and is none for no share at all" {
  expect [0, 1, 19_999, 20_000, 179_999, 180_000, full].map(share => percent_for(share))
    == [none, 0, 0, 1, 4, 5, 25]
}
