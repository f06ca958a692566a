// Finds where projectors only just meet, or a thin shadow falls. Every sample there is lit, but a
// dark line that's thinner than a cell could run between them.
import parallel
import ./grid { meters }
import ./picture { Picture }
import ./room { Room }
import ./wall { Face, Spot }

// Shadows are looked for this many nanometers apart. A pillar's is always several times as wide.
const probe_spacing = 1_000_000

// A stretch of the wall, in meters along it.
pub data Seam { from: F64, to: F64 }

// Returns the stretches in which some cell of the picture has no one projector that lights it all.
pub fn find(room: Room, picture: Picture) -> List<Seam> {
  cells = picture.samples.side - 1
  has_seam = parallel.filled_by(cells, x => is_seam(room, picture, x))

  var seams = List<Seam>()
  for x in 0..cells {
    if not has_seam[x] { continue }
    from = picture.corner(room).x + meters(x * picture.grid.cell_width)
    to = from + meters(picture.grid.cell_width)
    if x > 0 and has_seam[x - 1] {
      seams[seams.size - 1].to = to
    } else {
      seams.push(Seam { from, to })
    }
  }

  seams
}

// This is about the cells between the picture's columns x and x + 1.
fn is_seam(room: Room, picture: Picture, x: Int) -> Bool {
  // Shadows are upright, so one look across serves for all of them.
  spots = probes(room, picture, x)
  unshadowed =
    room.projectors.filter(projector => spots.all(spot => room.has_clear_path(projector, spot)))
  any y in 0..picture.samples.side - 1 {
    corners = [(x, y), (x + 1, y), (x, y + 1), (x + 1, y + 1)]
    not unshadowed.any(projector => {
      corners.all(((column, row)) => room.reaches(projector, picture.sample(room, column, row)))
    })
  }
}

// The spots to look for shadows at, from just past the picture's column x up to the next one.
fn probes(room: Room, picture: Picture, x: Int) -> List<Spot> {
  width = picture.grid.cell_width
  List.filled_by(width / probe_spacing, at => {
    offset = x * width + (at + 1) * probe_spacing
    room.wall.spot_on(probe_face(picture, offset), meters(picture.rectangle.left + offset))
  })
}

// The picture's last probe stands for its right edge, so it's on the same face as the samples
// there. Otherwise a side wall that's just beyond the picture could pass for a shadow in it. The
// left edge needs no such care, since the first probe is too far from it to be at a corner with it.
fn probe_face(picture: Picture, offset: Int) -> Face {
  if picture.rectangle.width - offset < probe_spacing { :before } else { :usual }
}
