// Switches off the projectors that hardly help, so far as the picture can spare them.
import parallel
import ./blend { Blend }
import ./brightness { at_dimmest_sample }
import ./hall { LeastPercent, Lux }
import ./percentage
import ./picture { Picture, is_fully_lit }
import ./room { Projector, Room }

// One that lights none of the picture isn't weak, since that's probably a mistake in its aim.
fn is_weak(percent: Int?, least_percent: LeastPercent) -> Bool {
  percent is some(given) and given < least_percent
}

// Whether the rooms differ in nothing but which projectors are on.
pub spec fn is_same_but_for_switches(room: Room, other: Room) -> Bool {
  identical(room.wall, other.wall)
    and room.pillars == other.pillars
    and room.projectors.size == other.projectors.size
    and every at, projector in room.projectors {
      identical(projector, Projector { ..other.projectors[at], is_on: projector.is_on })
    }
}

// The projectors that give too little in `room`, with the weakest first.
pub fn find_weak(room: Room, picture: Picture, least_percent: LeastPercent) -> List<Int> {
  proved require picture.samples.side >= 1
  proved require picture.is_fully_reached(room)
  claim every at in result {
    0 <= at < room.projectors.size
      and least_percent > 0
      and percentage.of(Blend(room, picture), at) is some(given)
      and given < least_percent
  }

  if least_percent == 0 { return [] }
  blend = Blend(room, picture)
  percents = List.filled_by(room.projectors.size, at => percentage.of(blend, at))
  weak = List.filled_by(percents.size, at => at).filter(at => is_weak(percents[at], least_percent))
  weak.sorted_by(at => percents[at] else panic("a weak projector gives some light"))
}

// Tries the weak projectors in turn. The picture comes first, so one stays on if a sample would be
// unlit without it, or the picture too dim.
pub fn without(weak: [Int], room: Room, picture: Picture, least_lux: Lux) -> Room {
  proved require picture.samples.side >= 1
  proved require is_fully_lit(room, picture.grid, least_lux, picture.samples)
  claim is_fully_lit(result, picture.grid, least_lux, picture.samples)
  claim is_same_but_for_switches(result, room)
  claim every at, projector in result.projectors {
    if room.projectors[at].is_on and not projector.is_on { weak.has(at) }
  }

  claim if any at, projector in result.projectors { projector.is_on != room.projectors[at].is_on } {
    not (at_dimmest_sample(result, picture).lux
      < at_dimmest_sample(room, picture).lux * 0.8 * (1.0 - 1e-9))
  }

  if weak.is_empty() { return room }
  with_all_on = at_dimmest_sample(room, picture).lux
  var kept = room
  for at in weak {
    fewer = kept.switched_off(at)
    if is_too_dim(at_dimmest_sample(fewer, picture).lux, with_all_on) { continue }
    if lights_all(fewer, picture, least_lux) { kept = fewer }
  }

  kept
}

// Four fifths is enough. A billionth may be missing, since the optics round.
fn is_too_dim(lux: F64, with_all_on: F64) -> Bool { lux < with_all_on * 0.8 * (1.0 - 1e-9) }

fn lights_all(room: Room, picture: Picture, least_lux: Lux) -> Bool {
  claim result == every x in 0..picture.samples.side {
    every y in 0..picture.samples.side { room.is_lit(picture.sample(room, x, y), least_lux) }
  }

  side = picture.samples.side
  lit = parallel.filled_by(side, x => {
    List.filled_by(side, y => room.is_lit(picture.sample(room, x, y), least_lux))
  })

  lit.all(column => not column.has(false))
}
