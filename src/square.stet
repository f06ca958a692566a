// Finds the largest fully lit square of samples. The sampling grid's cells have the picture's
// proportions, so on the wall that square is the largest picture.
import parallel
import vectors { Vec2, vec2 }

// `side` by `side` samples, of which the lowest and leftmost is at `column` and `row`.
pub data Square { column: Int, row: Int, side: Int }

// Which samples are lit, with a list for each column. A sample at a corner of the wall can be lit
// on one face and not the other, so that depends on whether it's on a square's left or right edge.
pub data Lit { left: List<List<Bool>>, inner: List<List<Bool>>, right: List<List<Bool>> }

pub spec fn Lit.has_size(self, columns: Int, rows: Int) -> Bool {
  @left.size == columns
    and @inner.size == columns
    and @right.size == columns
    and every column in 0..columns {
      @left[column].size == rows and @inner[column].size == rows and @right[column].size == rows
    }
}

// Whether every sample is lit in the square that ends just before column `right` and row `top`. It
// takes two edges to make a picture.
pub spec fn Lit.covers(self, right: Int, top: Int, side: Int) -> Bool {
  side >= 2
    and is_run(@left, right - side, top, side)
    and is_run(@right, right - 1, top, side)
    and every x in right - side + 1..right - 1 {
      every y in top - side..top { is_lit(@inner, x, y) }
    }
}

// Whether there's a sample at this place, and it's lit.
spec fn is_lit(lit: [List<Bool>], column: Int, row: Int) -> Bool {
  0 <= column < lit.size and 0 <= row < lit[column].size and lit[column][row]
}

// Whether this many samples of a column are lit, just below row `top`.
spec fn is_run(lit: [List<Bool>], column: Int, top: Int, count: Int) -> Bool {
  every y in top - count..top { is_lit(lit, column, y) }
}

spec fn is_longest_run(lit: [List<Bool>], column: Int, top: Int, count: Int) -> Bool {
  0 <= count <= top and is_run(lit, column, top, count) and not is_lit(lit, column, top - count - 1)
}

spec fn is_all_lit(lit: [List<Bool>], column: Int, row: Int, side: Int) -> Bool {
  every x in column..column + side {
    every y in row..row + side { is_lit(lit, x, y) }
  }
}

// Whether the square that ends just before column `right` and row `top` is all lit.
spec fn fits(lit: [List<Bool>], right: Int, top: Int, side: Int) -> Bool {
  is_all_lit(lit, right - side, top - side, side)
}

spec fn is_largest_at(lit: [List<Bool>], right: Int, top: Int, side: Int) -> Bool {
  0 <= side <= min(right, top)
    and fits(lit, right, top, side)
    and not fits(lit, right, top, side + 1)
}

// Among squares of equal size, this chooses the one nearest to the middle, given the width and
// height of a `cell`, and then the leftmost and lowest. Returns none if not one cell is lit.
pub fn largest(lit: Lit, rows: Size, cell: Vec2<F64>) -> Square? {
  proved require lit.has_size(lit.inner.size, rows)
  claim if result is some(best) {
    lit.covers(best.column + best.side, best.row + best.side, best.side)
  }

  claim every right: Int, top: Int, side: Int {
    if lit.covers(right, top, side) { result is some(best) and side <= best.side }
  }

  columns = lit.inner.size
  left_runs = parallel.filled_by(columns, column => runs(lit.left, column))
  var best = Square { column: 0, row: 0, side: 0 }
  var sides = List.filled(rows + 1, 0)
  for column in 0..columns {
    invariant every right: Int, top: Int, side: Int {
      if right <= column and lit.covers(right, top, side) { side <= best.side }
    }

    right_runs = runs(lit.right, column)
    spec earlier = best.side
    for top in 0..rows + 1 {
      invariant best.side >= earlier
      invariant best.side == 0
        or lit.covers(best.column + best.side, best.row + best.side, best.side)
      invariant every below: Int, side: Int {
        if below < top and lit.covers(column + 1, below, side) { side <= best.side }
      }

      if top < 2 { continue }

      // Between its edges, a square has three that are two smaller, each a row above the last.
      inside = min(sides[top], min(sides[top - 1], sides[top - 2]))
      most = min(min(inside + 2, right_runs[top]), column + 1)
      proof left_edge_decides(lit, column, top, sides, right_runs[top], most)
      if most < best.side { continue }
      side = side_to_left_edge(lit, left_runs, column, top, most) else continue
      found = Square { column: column + 1 - side, row: top - side, side }
      if side > best.side
          or (side == best.side
            and found.off_center(columns, rows, cell) < best.off_center(columns, rows, cell)) {
        best = found
      }
    }

    sides = next_sides(lit.inner, column, sides)
  }

  if best.side > 0 { best } else { none }
}

// Up to `most`, a square that ends with this column is lit if its left edge is, and none is larger.
proof fn left_edge_decides(
  lit: Lit,
  column: Int,
  top: Int,
  sides: [Int],
  right_run: Int,
  most: Int,
) {
  require 2 <= top < sides.size, is_longest_run(lit.right, column, top, right_run)
  require every below, side in sides { is_largest_at(lit.inner, column, below, side) }
  require most
    == min(min(min(sides[top], min(sides[top - 1], sides[top - 2])) + 2, right_run), column + 1)
  claim every side: Int {
    lit.covers(column + 1, top, side)
      == (2 <= side <= most and is_run(lit.left, column + 1 - side, top, side))
  }
}

// The largest side up to `most` for which a square's left edge is lit, if the square ends with this
// column, just below row `top`.
fn side_to_left_edge(lit: Lit, left_runs: [List<Int>], column: Int, top: Int, most: Int) -> Int? {
  proved require every x in 0..column + 1 {
    x < left_runs.size
      and 0 <= top < left_runs[x].size
      and is_longest_run(lit.left, x, top, left_runs[x][top])
  }

  proved require most <= column + 1
  claim if result is some(side) {
    2 <= side <= most and is_run(lit.left, column + 1 - side, top, side)
  }

  claim every side in 2..most + 1 {
    if is_run(lit.left, column + 1 - side, top, side) { result is some(found) and side <= found }
  }

  for side in reverse 2..most + 1 {
    if left_runs[column + 1 - side][top] >= side { return side }
  }

  none
}

// Item `top` of the result is how many samples in a row are lit in a column, just below row `top`.
fn runs(lit: [List<Bool>], column: Int) -> List<Int> {
  proved require 0 <= column < lit.size
  claim result.size == lit[column].size + 1
  claim every top, count in result { is_longest_run(lit, column, top, count) }

  var counts: List<Int> = [0]
  for row, has_light in lit[column] {
    counts.push(if has_light { counts[row] + 1 } else { 0 })
  }

  counts
}

// Item `top` of the result is the side of the largest lit square that ends with this column, just
// below row `top`. `before` holds the same for the column before.
fn next_sides(lit: [List<Bool>], column: Int, before: [Int]) -> List<Int> {
  proved require 0 <= column < lit.size and before.size == lit[column].size + 1
  proved require every top, side in before { is_largest_at(lit, column, top, side) }
  claim result.size == before.size
  claim every top, side in result { is_largest_at(lit, column + 1, top, side) }

  var sides: List<Int> = [0]
  for row, has_light in lit[column] {
    // Each row so far has its side, and the next one is worked out from the last of them.
    invariant sides.size == row + 1
    invariant every top, side in sides { is_largest_at(lit, column + 1, top, side) }

    // A square is its last sample, and the three squares that are one smaller and end beside that.
    least = min(sides[row], min(before[row], before[row + 1]))
    sides.push(if has_light { least + 1 } else { 0 })
  }

  sides
}

// How far the square's middle is from the grid's.
fn Square.off_center(self, columns: Int, rows: Int, cell: Vec2<F64>) -> F64 {
  half_cells = vec2(F64(2 * @column + @side - columns), F64(2 * @row + @side - rows))
  (half_cells * cell).length() / 2.0
}
