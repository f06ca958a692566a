import ./halls

fn grid_for(wide: hall.RatioTerm, high: hall.RatioTerm, spacing: Length) -> Grid {
  Grid(Wall(halls.flat([halls.straight("a", 0.0)]).wall), Proportions { wide, high }, spacing)
}

test "the samples reach both ends of the wall, and no further" {
  grid = grid_for(2, 1, 0.1)
  expect (grid.columns, grid.rows) == (101, 81)
  expect (grid_for(1, 1, 0.3).columns, grid_for(1, 1, 0.3).rows) == (34, 14)
}

test "the spacing is a cell's longer side" {
  wide = grid_for(1920, 1080, 0.02)
  expect (wide.cell_width, wide.cell_height) == (20_000_000, 11_250_000)
  tall = grid_for(3, 4, 0.02)
  expect (tall.cell_width, tall.cell_height) == (15_000_000, 20_000_000)
}

test "a grid that wouldn't fit in memory is refused" {
  expect grid_for(1, each(1, 1_000_000), 0.001) fails TooManySamples {}
}

test "a grid of just the largest size is accepted" {
  points: hall.Outline = [
    hall.OutlinePoint { x: 0.0, y: 6.0 },
    hall.OutlinePoint { x: 49.99, y: 6.0 },
  ]
  square = Proportions { wide: 1, high: 1 }
  grid = Grid(Wall(hall.WallShape { points, top: 49.99 }), square, 0.01)
  expect grid.columns * grid.rows == 25_000_000
  expect Grid(Wall(hall.WallShape { points, top: 50.0 }), square, 0.01) fails TooManySamples {}
}
