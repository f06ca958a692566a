// Why the picture is never dimmer than least_lux.
part of brightness

// The dimmest sample is lit like the rest, so the picture has the light that a lit sample needs.
pub proof fn dimmest_is_lit(room: Room, picture: Picture, least_lux: Lux, lux: F64) {
  require is_fully_lit(room, picture.grid, least_lux, picture.samples)
  require is_dimmest_light(room, picture, lux)
  claim if least_lux > 0.0 { lux >= least_lux * (1.0 - 1e-9) }

  prove every x in 0..picture.samples.side {
    every y in 0..picture.samples.side { room.is_lit(picture.sample(room, x, y), least_lux) }
  }
}
