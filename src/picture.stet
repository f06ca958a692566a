// Chooses where on the wall the picture goes.
import parallel
import vectors { Vec2, vec2 }
import ./grid { Face, Grid, Rectangle, meters }
import ./hall { Lux }
import ./room { Projector, Room, WallPoint }
import ./square { Lit, Square }

pub data Picture { grid: Grid, samples: Square, rectangle: Rectangle }

pub data NothingFits { least_lux: Lux }

NothingFits is Shown {
  fn text(self) -> Text {
    checks = "check the aims, and that the wall's points run from left to right"
    cure = if @least_lux > 0.0 { ", or lower least_lux" } else { "" }
    "no picture fits in the light: {checks}{cure}"
  }
}

pub fn reaches(
  room: Room,
  grid: Grid,
  projector: Projector,
  column: Int,
  row: Int,
  face: Face,
) -> Bool {
  room.pixel_lighting(projector, grid.sample(room.wall, column, row, face)) is not none
}

// The lux that each projector's full white puts on a sample.
pub fn lights_on(room: Room, grid: Grid, column: Int, row: Int, face: Face) -> List<F64> {
  claim result.size == room.projectors.size
  claim every at, projector in room.projectors {
    if reaches(room, grid, projector, column, row, face) {
      identical(result[at], projector.lux_on(grid.sample(room.wall, column, row, face)))
    } else {
      result[at] == 0.0
    }
  }

  point = grid.sample(room.wall, column, row, face)
  room.projectors.map(projector => {
    if room.pixel_lighting(projector, point) is none { 0.0 } else { projector.lux_on(point) }
  })
}

// A billionth may be missing, since the optics may work out an exact 100 as 99.999999999999.
fn is_enough(lux: F64, least_lux: Lux) -> Bool { lux >= least_lux * (1.0 - 1e-9) }

pub fn is_lit(room: Room, grid: Grid, least_lux: Lux, column: Int, row: Int, face: Face) -> Bool {
  // No sample that has the light is passed over, and none that lacks it is lit.
  claim result
    == ((any projector in room.projectors { reaches(room, grid, projector, column, row, face) })
      and if least_lux > 0.0 {
        lights_on(room, grid, column, row, face).sum() >= least_lux * (1.0 - 1e-9)
      })

  // A hall with no least_lux is spared the time of adding up the light.
  room.projectors.any(projector => reaches(room, grid, projector, column, row, face))
    and (least_lux == 0.0 or is_enough(lights_on(room, grid, column, row, face).sum(), least_lux))
}

// Whether these samples are all on the wall, and lit.
pub spec fn is_fully_lit(room: Room, grid: Grid, least_lux: Lux, samples: Square) -> Bool {
  every column in samples.column..samples.column + samples.side {
    every row in samples.row..samples.row + samples.side {
      0 <= column < grid.columns
        and 0 <= row < grid.rows
        and is_lit(room, grid, least_lux, column, row, grid.face(room.wall, samples, column))
    }
  }
}

pub fn choose(room: Room, grid: Grid, least_lux: Lux) -> Picture {
  claim if succeeds {
    result.grid == grid
      and result.rectangle == grid.rectangle(result.samples)
      and result.grid.spans(result.rectangle, result.samples)
  }

  claim if succeeds {
    result.samples.side >= 2 and is_fully_lit(room, grid, least_lux, result.samples)
  }

  // Nothing larger is fully lit, and it only fails if not even one cell is.
  claim every other: Square {
    if other.side >= 2 and is_fully_lit(room, grid, least_lux, other) {
      succeeds and other.side <= result.samples.side
    }
  }

  inner = parallel.filled_by(grid.columns, column => {
    List.filled_by(grid.rows, row => is_lit(room, grid, least_lux, column, row, :usual))
  })

  left = with_corners_on(room, grid, least_lux, inner, :after)
  right = with_corners_on(room, grid, least_lux, inner, :before)
  lit = Lit { left, inner, right }
  prove every other: Square {
    if other.side >= 2 and is_fully_lit(room, grid, least_lux, other) {
      lit.covers(other.column + other.side, other.row + other.side, other.side)
    }
  }

  samples = square.largest(lit, grid.rows, grid.cell_size()) else fail NothingFits { least_lux }
  Picture { grid, samples, rectangle: grid.rectangle(samples) }
}

// The same lists of which samples are lit, but with those at the wall's corners on this face.
fn with_corners_on(
  room: Room,
  grid: Grid,
  least_lux: Lux,
  lit: [List<Bool>],
  face: Face,
) -> List<List<Bool>> {
  claim result.size == lit.size
  claim every column, samples in result {
    if grid.is_at_corner(room.wall, column) {
      samples.size == grid.rows and every row, is_on in samples {
        is_on == is_lit(room, grid, least_lux, column, row, face)
      }
    } else {
      samples == lit[column]
    }
  }

  parallel.filled_by(lit.size, column => {
    if not grid.is_at_corner(room.wall, column) { return lit[column] }
    List.filled_by(grid.rows, row => is_lit(room, grid, least_lux, column, row, face))
  })
}

// The width and height in meters.
pub fn Picture.size(self) -> Vec2<F64> { vec2(meters(@rectangle.width), meters(@rectangle.height)) }

// The lower left corner, in meters along the wall and above the floor.
pub fn Picture.corner(self, room: Room) -> Vec2<F64> {
  vec2(meters(@rectangle.left), room.wall.bottom + meters(@rectangle.bottom))
}

pub fn Picture.face(self, room: Room, x: Int) -> Face {
  @grid.face(room.wall, @samples, @samples.column + x)
}

// The sample that's x to the right of the picture's lower left corner, and y above it.
pub fn Picture.sample(self, room: Room, x: Int, y: Int) -> WallPoint {
  @grid.sample(room.wall, @samples.column + x, @samples.row + y, @face(room, x))
}

pub fn Picture.is_reached(self, room: Room, projector: Projector, x: Int, y: Int) -> Bool {
  reaches(room, @grid, projector, @samples.column + x, @samples.row + y, @face(room, x))
}

// Where a point is, in meters to the right of the picture's lower left corner and above it.
pub fn Picture.offset_of(self, room: Room, point: WallPoint) -> Vec2<F64> {
  vec2(point.spot.along, point.height) - @corner(room)
}

// The same, as parts of the picture's width and height, or none if it's outside the picture.
pub fn Picture.locate(self, room: Room, point: WallPoint) -> Vec2<F64>? {
  place = @offset_of(room, point) / @size()
  if 0.0 <= place.x <= 1.0 and 0.0 <= place.y <= 1.0 { place } else { none }
}
