import vectors { vec2 }

test "a projector that lights every sample doesn't fade" {
  expect strengths([[true, true], [true, true]], vec2(1.0, 1.0), 3.0)
    == [[65_536, 65_536], [65_536, 65_536]]
}

test "the fade rises from an edge, and is half at half its width" {
  reached: List<List<Bool>> = [[false], [true], [true], [true], [true], [true]]
  expect strengths(reached, vec2(0.25, 9.0), 1.0).map(column => column[0])
    == [1, 10_240, 32_768, 55_296, 65_536, 65_536]
}

test "it spreads equally in every direction, by meters and not by samples" {
  reached = List.filled_by(5, column => List.filled_by(9, row => (column, row) != (2, 4)))
  fade = strengths(reached, vec2(0.2, 0.1), 1.0)
  expect [fade[0][4], fade[4][4], fade[2][0], fade[2][8]].all(found => found == strength(0.4))
  expect [fade[0][8], fade[4][0], fade[4][8]].all(found => found == fade[0][0])
}
