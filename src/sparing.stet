// Switches off the projectors that hardly help, so far as the picture can spare them.
import parallel
import ./blend { Blend }
import ./hall { Hall, LeastPercent, Lux }
import ./picture { Picture, is_fully_lit, is_lit }
import ./room { Projector, Room }

// One that lights none of the picture isn't weak, since that's probably a mistake in its aim.
fn is_weak(percent: Int?, least_percent: LeastPercent) -> Bool {
  percent is some(given) and given < least_percent
}

// Whether the rooms differ in nothing but which projectors are on.
pub spec fn is_same_but_for_switches(room: Room, other: Room) -> Bool {
  identical(room.wall, other.wall)
    and room.pillars == other.pillars
    and room.projectors.size == other.projectors.size
    and every at, projector in room.projectors {
      identical(projector, Projector { ..other.projectors[at], is_on: projector.is_on })
    }
}

// They're all judged by what they give in `room`. The picture comes first, so a weak one stays on
// if a sample would be unlit without it. If only some can go, the weakest go first.
pub fn without_weak(hall: Hall, room: Room, picture: Picture) -> Room {
  proved require picture.samples.side >= 1
  proved require is_fully_lit(room, picture.grid, hall.least_lux, picture.samples)
  claim is_fully_lit(result, picture.grid, hall.least_lux, picture.samples)
  claim is_same_but_for_switches(result, room)
  claim every at, projector in result.projectors {
    if room.projectors[at].is_on and not projector.is_on {
      Blend(room, picture).percent_from(at) is some(given) and given < hall.least_percent
    }
  }

  blend = Blend(room, picture)
  percents = List.filled_by(room.projectors.size, at => blend.percent_from(at))
  weak =
    List.filled_by(percents.size, at => at).filter(at => is_weak(percents[at], hall.least_percent))
  var kept = room
  for at in weak.sorted_by(at => percents[at] else panic("a weak projector gives some light")) {
    invariant is_fully_lit(kept, picture.grid, hall.least_lux, picture.samples)

    fewer = kept.switched_off(at)
    if lights_all(fewer, picture, hall.least_lux) { kept = fewer }
  }

  kept
}

fn lights_all(room: Room, picture: Picture, least_lux: Lux) -> Bool {
  claim result
    == every column in picture.samples.column..picture.samples.column + picture.samples.side {
      every row in picture.samples.row..picture.samples.row + picture.samples.side {
        is_lit(
          room,
          picture.grid,
          least_lux,
          column,
          row,
          picture.grid.face(room.wall, picture.samples, column),
        )
      }
    }

  samples = picture.samples
  lit = parallel.filled_by(samples.side, x => {
    List.filled_by(
      samples.side,
      y => is_lit(
        room,
        picture.grid,
        least_lux,
        samples.column + x,
        samples.row + y,
        picture.face(room, x),
      ),
    )
  })

  prove every column in samples.column..samples.column + samples.side {
    every row in samples.row..samples.row + samples.side {
      lit[column - samples.column][row - samples.row] == is_lit(
        room,
        picture.grid,
        least_lux,
        column,
        row,
        picture.grid.face(room.wall, samples, column),
      )
    }
  }

  lit.all(column => not column.has(false))
}
