// Finds the largest fully lit square of samples. The sampling grid's cells have the picture's
// proportions, so on the wall that square is the largest picture.
import vectors { Vec2, vec2 }

// `side` by `side` samples, of which the lowest and leftmost is at `column` and `row`.
pub data Square { column: Int, row: Int, side: Int }

// Whether there's a sample at this place, and it's lit.
pub spec fn is_lit(lit: [List<Bool>], column: Int, row: Int) -> Bool {
  0 <= column < lit.size and 0 <= row < lit[column].size and lit[column][row]
}

pub spec fn is_all_lit(lit: [List<Bool>], column: Int, row: Int, side: Int) -> Bool {
  every x in column..column + side {
    every y in row..row + side { is_lit(lit, x, y) }
  }
}

// Whether the square that ends just before column `right` and row `top` is all lit.
spec fn fits(lit: [List<Bool>], right: Int, top: Int, side: Int) -> Bool {
  is_all_lit(lit, right - side, top - side, side)
}

spec fn is_largest_at(lit: [List<Bool>], right: Int, top: Int, side: Int) -> Bool {
  0 <= side <= min(right, top)
    and fits(lit, right, top, side)
    and not fits(lit, right, top, side + 1)
}

// `lit` has a list of `rows` samples for each column. Among squares of equal size, this chooses the
// one nearest to the middle, given the width and height of a `cell`, and then the leftmost and
// lowest. Returns none if nothing is lit.
pub fn largest(lit: [List<Bool>], rows: Size, cell: Vec2<F64>) -> Square? {
  require every samples in lit { samples.size == rows }

  claim if result is some(best) {
    best.side >= 1 and is_all_lit(lit, best.column, best.row, best.side)
  }

  claim every column: Int, row: Int, side: Int {
    if side >= 1 and is_all_lit(lit, column, row, side) {
      result is some(best) and side <= best.side
    }
  }

  var best = Square { column: 0, row: 0, side: 0 }
  var sides = List.filled(rows + 1, 0)
  for column in 0..lit.size {
    invariant every right in 1..column + 1 {
      every top in 1..rows + 1 { not fits(lit, right, top, best.side + 1) }
    }

    sides = next_sides(lit, column, sides)
    spec earlier = best.side
    for top in 1..rows + 1 {
      invariant best.side >= earlier and is_all_lit(lit, best.column, best.row, best.side)
      invariant every below in 1..top { sides[below] <= best.side }

      side = sides[top]
      found = Square { column: column + 1 - side, row: top - side, side }
      if side > best.side
          or (side == best.side
            and found.off_center(lit.size, rows, cell) < best.off_center(lit.size, rows, cell)) {
        best = found
      }
    }
  }

  prove every column: Int, row: Int, side: Int {
    if is_all_lit(lit, column, row, side) { side <= best.side }
  } by {
    if side > best.side and is_all_lit(lit, column, row, side) {
      prove is_lit(lit, column, row) and is_lit(lit, column + side - 1, row + side - 1)
    }
  }

  if best.side > 0 { best } else { none }
}

// Item `top` of the result is the side of the largest lit square that ends with this column, just
// below row `top`. `before` holds the same for the column before.
fn next_sides(lit: [List<Bool>], column: Int, before: [Int]) -> List<Int> {
  proved require 0 <= column < lit.size and before.size == lit[column].size + 1
  proved require every top, side in before { is_largest_at(lit, column, top, side) }
  claim result.size == before.size
  claim every top, side in result { is_largest_at(lit, column + 1, top, side) }

  var sides: List<Int> = [0]
  for row, is_on in lit[column] {
    invariant sides.size == row + 1
    invariant every top, side in sides { is_largest_at(lit, column + 1, top, side) }

    // A square is its last sample, and the three squares that are one smaller and end beside that.
    least = min(sides[row], min(before[row], before[row + 1]))
    sides.push(if is_on { least + 1 } else { 0 })
  }

  sides
}

// How far the square's middle is from the grid's.
fn Square.off_center(self, columns: Int, rows: Int, cell: Vec2<F64>) -> F64 {
  half_cells = vec2(F64(2 * @column + @side - columns), F64(2 * @row + @side - rows))
  (half_cells * cell).length() / 2.0
}
