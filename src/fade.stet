// Fades a projector out toward the edges of its light, so that a small error in its aim gives a
// gentle change in brightness, and not a seam.
import parallel
import vectors { Vec2 }
import ./picture { Picture }
import ./room { Projector, Room, WallPoint }

const strongest = 65_536

// It's never 0, so a projector that's alone at its edge can still take the whole share there.
pub type Strength = Int where 1 <= it <= strongest

// A projector's strength at each of the picture's samples. It fades over a third of the picture's
// shorter side.
pub fn across(room: Room, picture: Picture, projector: Projector) -> List<List<Strength>> {
  side = picture.samples.side
  margins = parallel.filled_by(side, x => {
    List.filled_by(side, y => margin_at(room, projector, picture.sample(room, x, y)))
  })

  strengths(margins, picture.grid.cell_size(), min(picture.size().x, picture.size().y) / 3.0)
}

// About how many meters a point is inside the projector's image, or none if it isn't reached.
fn margin_at(room: Room, projector: Projector, point: WallPoint) -> F64? {
  pixel = try room.pixel_lighting(projector, point)
  projector.lens.pixels_from_edge(pixel) * projector.pixel_size(point)
}

// `margins` has a list for each column. It says how many meters each sample is inside the
// projector's image, or has none if the projector doesn't light it. The strength rises smoothly
// over `width` meters from where the light ends. It doesn't fall at the picture's own border, since
// no other projector takes over there.
fn strengths(margins: [List<F64?>], cell: Vec2<F64>, width: F64) -> List<List<Strength>> {
  var distances = List.filled_by(margins.size, column => {
    List.filled_by(margins[column].size, row => known_distance(margins, column, row, width))
  })

  // One sweep carries distances up and to the right. Turning the samples around lets the same sweep
  // carry them back.
  for _ in 0..2 {
    sweep(edit distances, cell)
    distances.reverse()
    for edit column in distances { column.reverse() }
  }

  distances.map(column => column.map(distance => strength(distance / width)))
}

// Beside an unlit sample, the margin says where in between the light ends. Counting from the unlit
// sample alone would turn a slanting edge into stairs.
fn known_distance(margins: [List<F64?>], column: Int, row: Int, width: F64) -> F64 {
  margin = margins[column][row] else return 0.0
  for x in max(column - 1, 0)..min(column + 2, margins.size) {
    for y in max(row - 1, 0)..min(row + 2, margins[x].size) {
      if margins[x][y] is none { return min(margin, width) }
    }
  }

  width
}

// Lowers each distance to that of a neighbor that's already been visited, plus the step from it.
// Paths run along cells' sides and diagonals, which is near enough to straight for a fade.
fn sweep(edit distances: [List<F64>], cell: Vec2<F64>) {
  diagonal = cell.length()
  steps = [(-1, -1, diagonal), (-1, 0, cell.x), (-1, 1, diagonal), (0, -1, cell.y)]
  for column in 0..distances.size {
    for row in 0..distances[column].size {
      for (across, up, step) in steps {
        neighbor = distances.get(column + across)?.get(row + up) else continue
        distances[column][row] = min(distances[column][row], neighbor + step)
      }
    }
  }
}

fn strength(part: F64) -> Strength {
  (part * part * (3.0 - 2.0 * part) * F64(strongest)).round().to_int_clamped(1, strongest)
}
