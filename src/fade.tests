import vectors { vec2 }

// The strengths along a picture of one row, with cells of 0.25 meters and a fade of 1.
fn along_row(margins: [F64?]) -> List<Strength> {
  strengths(margins.map(margin => List.filled(1, margin)), vec2(0.25, 9.0), 1.0)
    .map(column => column[0])
}

test "a projector that lights every sample doesn't fade, however near its edge" {
  expect along_row([0.01, 0.26, 0.01]) == [65_536, 65_536, 65_536]
}

test "the fade rises from a shadow, and is half at half its width" {
  expect along_row([none, 9.0, 9.0, 9.0, 9.0, 9.0]) == [1, 10_240, 32_768, 55_296, 65_536, 65_536]
}

test "it rises from the image's true edge, between samples" {
  expect along_row([none, 0.125, 0.375]) == [1, strength(0.125), strength(0.375)]
}

test "it spreads equally in every direction, by meters and not by samples" {
  var margins: List<List<F64?>> = List.filled(5, List.filled(9, some(9.0)))
  margins[2][4] = none
  fade = strengths(margins, vec2(0.2, 0.1), 1.0)
  expect [fade[0][4], fade[4][4], fade[2][0], fade[2][8]].all(found => found == strength(0.4))
  expect [fade[0][8], fade[4][0], fade[4][8]].all(found => found == fade[0][0])
}
