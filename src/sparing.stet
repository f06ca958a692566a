// Switches off the projectors that hardly help, so far as the picture can spare them.
import parallel
import ./blend { Blend }
import ./hall { Hall, LeastPercent, Lux }
import ./picture { Picture, is_lit }
import ./room { Room }

// One that lights none of the picture isn't weak, since that's probably a mistake in its aim.
fn is_weak(percent: Int?, least_percent: LeastPercent) -> Bool {
  percent is some(given) and given < least_percent
}

// They're all judged by what they give in `room`. The picture comes first, so a weak one stays on
// if a sample would be unlit without it. If only some can go, the weakest go first.
pub fn without_weak(hall: Hall, room: Room, picture: Picture) -> Room {
  blend = Blend(room, picture)
  percents = List.filled_by(room.projectors.size, at => blend.percent_from(at))
  weak =
    List.filled_by(percents.size, at => at).filter(at => is_weak(percents[at], hall.least_percent))
  var kept = room
  for at in weak.sorted_by(at => percents[at] else panic("a weak projector gives some light")) {
    fewer = kept.switched_off(at)
    if lights_all(fewer, picture, hall.least_lux) { kept = fewer }
  }

  kept
}

fn lights_all(room: Room, picture: Picture, least_lux: Lux) -> Bool {
  samples = picture.samples
  is_column_lit = parallel.filled_by(samples.side, x => {
    every row in samples.row..samples.row + samples.side {
      is_lit(room, picture.grid, least_lux, samples.column + x, row)
    }
  })

  not is_column_lit.has(false)
}
