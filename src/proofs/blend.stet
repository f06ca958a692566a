// What a blend needs of its picture, and what follows from its shares being fair.
part of blend

// Every sample has the light for a picture that's as bright as the dimmest.
proof fn has_light_everywhere(room: Room, picture: Picture, lux: F64) {
  require picture.is_fully_reached(room), is_dimmest_light(room, picture, lux)
  claim every x in 0..picture.samples.side {
    every y in 0..picture.samples.side { has_light(room, picture.sample(room, x, y), lux) }
  }
}

// Only a projector that reaches a sample has a share of it, so one that a pillar blocks has none.
pub proof fn none_in_shadow(room: Room, picture: Picture, shares: [List<List<Int>>]) {
  require is_fair_everywhere(room, picture, shares)
  claim every x, column in shares {
    every y, sample in column {
      every at, projector in room.projectors {
        if picture.sample(room, x, y) returns point {
          if room.is_shadowed(projector, point.spot) returns true { sample[at] == 0 }
        }
      }
    }
  }
}
