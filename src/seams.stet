// Finds where projectors only just meet. Every sample there is lit, but a dark line that's thinner
// than a cell could run between them.
import parallel
import ./grid { meters }
import ./picture { Picture }
import ./room { Room }

// In meters along the wall.
pub data Stretch { from: F64, to: F64 }

// Returns the stretches in which some cell of the picture has no one projector on all its corners.
pub fn find(room: Room, picture: Picture) -> List<Stretch> {
  cells = picture.samples.side - 1
  has_seam = parallel.filled_by(cells, x => any y in 0..cells { is_seam(room, picture, x, y) })

  var stretches = List<Stretch>()
  for x in 0..cells {
    if not has_seam[x] { continue }
    from = picture.corner(room).x + meters(x * picture.grid.cell_width)
    to = from + meters(picture.grid.cell_width)
    if x > 0 and has_seam[x - 1] {
      stretches[stretches.size - 1].to = to
    } else {
      stretches.push(Stretch { from, to })
    }
  }

  stretches
}

fn is_seam(room: Room, picture: Picture, x: Int, y: Int) -> Bool {
  corners = [(x, y), (x + 1, y), (x, y + 1), (x + 1, y + 1)]
  not room.projectors.any(projector => {
    corners.all(((column, row)) => picture.is_reached(room, projector, column, row))
  })
}
