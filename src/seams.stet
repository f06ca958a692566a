// Finds where projectors only just meet, or a thin shadow falls. Every sample there is lit, but a
// dark line that's thinner than a cell could run between them.
import parallel
import ./grid { meters }
import ./picture { Picture }
import ./room { Room }

// Shadows are looked for this many nanometers apart. A pillar's is always several times as wide.
const probe_spacing = 1_000_000

// In meters along the wall.
pub data Stretch { from: F64, to: F64 }

// Returns the stretches in which some cell of the picture has no one projector that lights it all.
pub fn find(room: Room, picture: Picture) -> List<Stretch> {
  cells = picture.samples.side - 1
  has_seam = parallel.filled_by(cells, x => is_seam(room, picture, x))

  var stretches = List<Stretch>()
  for x in 0..cells {
    if not has_seam[x] { continue }
    from = picture.corner(room).x + meters(x * picture.grid.cell_width)
    to = from + meters(picture.grid.cell_width)
    if x > 0 and has_seam[x - 1] {
      stretches[stretches.size - 1].to = to
    } else {
      stretches.push(Stretch { from, to })
    }
  }

  stretches
}

// This is about the cells between the picture's columns x and x + 1.
fn is_seam(room: Room, picture: Picture, x: Int) -> Bool {
  // Shadows are upright, so one look across serves for all of them.
  width = picture.grid.cell_width
  left = picture.rectangle.left + x * width
  right_edge = picture.rectangle.left + picture.rectangle.width
  spots = List.filled_by(width / probe_spacing, at => {
    along = left + (at + 1) * probe_spacing
    is_last = along + probe_spacing > right_edge
    if is_last { room.wall.spot_ending(meters(along)) } else { room.wall.spot_at(meters(along)) }
  })

  unshadowed =
    room.projectors.filter(projector => spots.all(spot => room.has_clear_path(projector, spot)))
  any y in 0..picture.samples.side - 1 {
    corners = [(x, y), (x + 1, y), (x, y + 1), (x + 1, y + 1)]
    not unshadowed.any(projector => {
      corners.all(((column, row)) => room.reaches(projector, picture.sample(room, column, row)))
    })
  }
}
