// Works out everything that the report and the pictures are drawn from.
import ./blend { Blend }
import ./brightness
import ./grid { Grid }
import ./hall { Hall, Pixels }
import ./percentage
import ./picture { Picture, is_fully_lit }
import ./placement { Crop, Placement }
import ./room { Room }
import ./shadows { Disc }
import ./sparing
import ./square { Square }
import ./wall { Wall }

// `weak` lists the projectors that would give under least_percent with all of them on. Each is
// either switched off or needed.
pub data Plan { room: Room, picture: Picture, blend: Blend, weak: List<Int> }

pub fn Plan.new(hall: Hall) -> Plan {
  // Every projector and every pillar is taken into account.
  claim if succeeds {
    result.room.projectors.size == hall.projectors.size
      and result.room.pillars == hall.pillars.map(pillar => Disc.around(pillar))
  }

  // The samples cover the whole of the hall's wall, as closely as its file asks.
  claim if succeeds {
    identical(result.room.wall, Wall(hall.wall))
      and result.picture.grid.covers(result.room.wall)
      and result.picture.grid.is_spaced(hall.sample_spacing)
  }

  // The claims below are about the picture's samples, and those are just the ones in its rectangle.
  claim if succeeds {
    result.picture.grid.spans(result.picture.rectangle, result.picture.samples)
  }

  // The picture has the proportions that the hall's file asks for.
  claim if succeeds {
    rectangle = result.picture.rectangle
    rectangle.width > 0
      and rectangle.width * hall.picture.high == rectangle.height * hall.picture.wide
  }

  // It has no unlit sample, and nothing larger is fully lit, even with every projector on.
  claim if succeeds {
    is_fully_lit(result.room, result.picture.grid, hall.least_lux, result.picture.samples)
  }

  claim if succeeds and Room(hall) returns its_room {
    every other: Square {
      if is_fully_lit(its_room, result.picture.grid, hall.least_lux, other) {
        other.side <= result.picture.samples.side
      }
    }
  }

  // Once a hall has a grid, it's only refused if not one cell is lit.
  claim if Grid(Wall(hall.wall), hall.picture, hall.sample_spacing) returns its_grid {
    if Room(hall) returns its_room {
      every other: Square {
        if other.side >= 2 and is_fully_lit(its_room, its_grid, hall.least_lux, other) { succeeds }
      }
    }
  }

  // At every sample of the picture, the shares add up to the full total.
  claim if succeeds {
    blend.is_fair_everywhere(result.room, result.picture, result.blend.shares)
  }

  // A projector has no share of a sample that a pillar hides from it.
  claim if succeeds {
    every x, column in result.blend.shares {
      every y, sample in column {
        every at, projector in result.room.projectors {
          if result.picture.sample(result.room, x, y) returns point {
            if result.room.is_shadowed(projector, point.spot) returns true { sample[at] == 0 }
          }
        }
      }
    }
  }

  // The picture asks no projector for more light than it has, beyond the rounding of its share.
  claim if succeeds {
    (shares, lux) = (result.blend.shares, result.blend.brightness.lux)
    blend.is_affordable(result.room, result.picture, shares, lux)
  }

  // It's as bright as all the projectors together can make its dimmest sample.
  claim if succeeds {
    brightness.is_dimmest_light(result.room, result.picture, result.blend.brightness.lux)
  }

  // It's limited by the projector that puts the most light on that sample.
  claim if succeeds {
    brightness.is_rightly_blamed(result.room, result.picture, result.blend.brightness)
  }

  // It's never dimmer than the hall's file allows, beyond a billionth.
  claim if succeeds and hall.least_lux > 0.0 {
    result.blend.brightness.lux >= hall.least_lux * (1.0 - 1e-9)
  }

  // The room is the hall's, but for the projectors that are switched off.
  claim if succeeds and Room(hall) returns its_room {
    sparing.is_same_but_for_switches(result.room, its_room)
  }

  // Each of those would light some of the picture with all of them on, but under least_percent.
  claim if succeeds and Room(hall) returns its_room {
    every at, projector in result.room.projectors {
      if not projector.is_on {
        hall.least_percent > 0
          and percentage.of(Blend(its_room, result.picture), at) is some(given)
          and given < hall.least_percent
      }
    }
  }

  // Switching off never costs more than a fifth of the brightness, beyond a billionth.
  claim if succeeds and Room(hall) returns its_room {
    if not result.room.projectors.all(projector => projector.is_on) {
      with_all_on = brightness.at_dimmest_sample(its_room, result.picture).lux
      not (result.blend.brightness.lux < with_all_on * 0.8 * (1.0 - 1e-9))
    }
  }

  all_on = Room(hall)
  grid = Grid(all_on.wall, hall.picture, hall.sample_spacing)
  chosen = picture.choose(all_on, grid, hall.least_lux)
  weak = sparing.find_weak(all_on, chosen, hall.least_percent)
  room = sparing.without(weak, all_on, chosen, hall.least_lux)
  blended = Blend(room, chosen)
  prove identical(blended.brightness.lux, brightness.at_dimmest_sample(room, chosen).lux)
  prove every projector in all_on.projectors { projector.is_on }
  proof brightness.dimmest_is_lit(room, chosen, hall.least_lux, blended.brightness.lux)
  proof blend.none_in_shadow(room, chosen, blended.shares)
  Plan { blend: blended, room, picture: chosen, weak }
}

// Where a photo of this size goes. The report and the frames both go by this.
pub fn Plan.place(self, photo: Pixels, crop: Crop) -> Placement {
  Placement(photo, @picture.grid.proportions, crop)
}
