// Reads a drawing with a line for each column, in which # is a lit sample. A sample at a corner is
// [ if it's only lit on a square's left edge, and ] if it's lit anywhere else.
fn lit_in(drawing: [Str]) -> Lit {
  rest = drawing.map(line => line.bytes.map(mark => mark is '#' | ']'))
  Lit {
    left: drawing.map(line => line.bytes.map(mark => mark is '#' | '[')),
    inner: rest,
    right: rest,
  }
}

fn largest_in(drawing: [Str]) -> Square? {
  largest(lit_in(drawing), drawing[0].size, vec2(1.0, 1.0))
}

expect largest(lit_in([]), 0, vec2(1.0, 1.0)) is none
expect largest_in(["..", ".."]) is none
expect largest_in(["..", ".#"]) is none
expect largest_in(["...", ".##", ".##"]) == Square { column: 1, row: 1, side: 2 }

test "a square starts, crosses or ends at a corner only if that face of it is lit" {
  expect largest_in(["####", "[[[[", "####", "####"]) == Square { column: 1, row: 0, side: 3 }
  expect largest_in(["####", "]]]]", "####", "####"]) == Square { column: 0, row: 0, side: 4 }
  expect largest_in(["]]]]", "]]]]", "####", "]]]]"]) == Square { column: 2, row: 1, side: 2 }
}

test "one dark sample keeps the square away" {
  expect largest_in(["####", "#.##", "####", "####", "####"])
    == Square { column: 2, row: 0, side: 3 }
}

test "of equal squares, the one nearest the middle is chosen" {
  expect largest_in(["######", "######"]) == Square { column: 0, row: 2, side: 2 }
  expect largest_in(["##", "##", "##", "##"]) == Square { column: 1, row: 0, side: 2 }
}

test "of two that are equally near, the first is chosen" {
  expect largest_in(["##.##", "##.##"]) == Square { column: 0, row: 0, side: 2 }
  expect largest_in(["##", "##", "..", "##", "##"]) == Square { column: 0, row: 0, side: 2 }
}
