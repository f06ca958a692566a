// Chooses where on the wall the picture goes.
import parallel
import vectors { Vec2, vec2 }
import ./grid { Grid, Rectangle, meters }
import ./hall { Lux }
import ./room { Room, WallPoint }
import ./square { Lit, Square }
import ./wall { Face }

pub data Picture { grid: Grid, samples: Square, rectangle: Rectangle }

pub data NothingFits { least_lux: Lux }

NothingFits is Shown {
  fn text(self) -> Text {
    checks = "check the aims, and that the wall's points run from left to right"
    cure = if @least_lux > 0.0 { ", or lower least_lux" } else { "" }
    "no picture fits in the light: {checks}{cure}"
  }
}

// Whether these samples are all on the wall, and lit.
pub spec fn is_fully_lit(room: Room, grid: Grid, least_lux: Lux, samples: Square) -> Bool {
  every x in 0..samples.side {
    every y in 0..samples.side {
      0 <= samples.column + x < grid.columns
        and 0 <= samples.row + y < grid.rows
        and room.is_lit(grid.sample_in(room.wall, samples, x, y), least_lux)
    }
  }
}

// Whether some projector reaches each of the picture's samples, however dimly. With a least_lux of
// 0, that's all that it takes to light one.
pub spec fn Picture.is_fully_reached(self, room: Room) -> Bool {
  is_fully_lit(room, @grid, 0.0, @samples)
}

pub fn choose(room: Room, grid: Grid, least_lux: Lux) -> Picture {
  claim if succeeds {
    result.grid == grid
      and result.rectangle == grid.rectangle(result.samples)
      and result.grid.spans(result.rectangle, result.samples)
  }

  claim if succeeds {
    result.samples.side >= 2 and is_fully_lit(room, grid, least_lux, result.samples)
  }

  // Nothing larger is fully lit, and it only fails if not even one cell is.
  claim every other: Square {
    if other.side >= 2 and is_fully_lit(room, grid, least_lux, other) {
      succeeds and other.side <= result.samples.side
    }
  }

  inner = parallel.filled_by(grid.columns, column => {
    List.filled_by(grid.rows, row => room.is_lit(grid.sample(room.wall, column, row), least_lux))
  })

  left = relit_at_corners(room, grid, least_lux, inner, :after)
  right = relit_at_corners(room, grid, least_lux, inner, :before)
  lit = Lit { left, inner, right }
  prove every other: Square {
    if other.side >= 2 and is_fully_lit(room, grid, least_lux, other) {
      lit.covers(other.column + other.side, other.row + other.side, other.side)
    }
  }

  samples = square.largest(lit, grid.rows, grid.cell_size()) else fail NothingFits { least_lux }
  Picture { grid, samples, rectangle: grid.rectangle(samples) }
}

// The same lists of which samples are lit, but with those at the wall's corners on this face.
fn relit_at_corners(
  room: Room,
  grid: Grid,
  least_lux: Lux,
  lit: [List<Bool>],
  face: Face,
) -> List<List<Bool>> {
  claim result.size == lit.size
  claim every column, samples in result {
    if grid.is_at_corner(room.wall, column) {
      samples.size == grid.rows and every row, has_light in samples {
        has_light == room.is_lit(grid.sample(room.wall, column, row, face), least_lux)
      }
    } else {
      samples == lit[column]
    }
  }

  parallel.filled_by(lit.size, column => {
    if not grid.is_at_corner(room.wall, column) { return lit[column] }
    List.filled_by(
      grid.rows,
      row => room.is_lit(grid.sample(room.wall, column, row, face), least_lux),
    )
  })
}

// The width and height in meters.
pub fn Picture.size(self) -> Vec2<F64> { vec2(meters(@rectangle.width), meters(@rectangle.height)) }

// The lower left corner, in meters along the wall and above the floor.
pub fn Picture.corner(self, room: Room) -> Vec2<F64> {
  vec2(meters(@rectangle.left), room.wall.bottom + meters(@rectangle.bottom))
}

// The sample that's x to the right of the picture's lower left corner, and y above it. It's inline
// so that the prover sees the very samples that `is_fully_lit` is about.
pub inline fn Picture.sample(self, room: Room, x: Int, y: Int) -> WallPoint {
  @grid.sample_in(room.wall, @samples, x, y)
}

// Where a point is, in meters to the right of the picture's lower left corner and above it.
pub fn Picture.offset_of(self, room: Room, point: WallPoint) -> Vec2<F64> {
  vec2(point.spot.along, point.height) - @corner(room)
}

// The same, as parts of the picture's width and height, or none if it's outside the picture.
pub fn Picture.locate(self, room: Room, point: WallPoint) -> Vec2<F64>? {
  place = @offset_of(room, point) / @size()
  if 0.0 <= place.x <= 1.0 and 0.0 <= place.y <= 1.0 { place } else { none }
}
