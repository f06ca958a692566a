// Reads a drawing with a line for each column, in which # is a lit sample.
fn largest_in(drawing: [Str]) -> Square? {
  largest(drawing.map(line => line.bytes.map(mark => mark == '#')), drawing[0].size, vec2(1.0, 1.0))
}

expect largest([], 0, vec2(1.0, 1.0)) is none
expect largest_in(["..", ".."]) is none
expect largest_in(["..", ".#"]) == Square { column: 1, row: 1, side: 1 }

test "one dark sample keeps the square away" {
  expect largest_in(["####", "#.##", "####", "####", "####"])
    == Square { column: 2, row: 0, side: 3 }
}

test "of equal squares, the one nearest the middle is chosen" {
  expect largest_in(["######", "######"]) == Square { column: 0, row: 2, side: 2 }
  expect largest_in(["##", "##", "##", "##"]) == Square { column: 1, row: 0, side: 2 }
}

test "of two that are equally near, the first is chosen" {
  expect largest_in(["##.##", "##.##"]) == Square { column: 0, row: 0, side: 2 }
  expect largest_in(["#", ".", "#"]) == Square { column: 0, row: 0, side: 1 }
}
