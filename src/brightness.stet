// Sets the picture's brightness. An even picture can be no brighter than its dimmest sample.
part proofs/brightness

import parallel
import ./hall { Lux }
import ./picture { Picture, is_fully_lit }
import ./room { Room }

// The most lux that the whole picture can have, and the projector that does the most for its
// dimmest sample.
pub data Brightness { lux: F64, limited_by: Int }

// All the light on the sample at x and y. Like `Picture.sample`, it's inline for the prover's sake.
inline fn total_at(room: Room, picture: Picture, x: Int, y: Int) -> F64 {
  room.lights_on(picture.sample(room, x, y)).sum()
}

// Whether this is all the light that gets to the picture's dimmest sample. However the light is
// shared out, no even picture can have more.
pub spec fn is_dimmest_light(room: Room, picture: Picture, lux: F64) -> Bool {
  side = picture.samples.side
  (any x in 0..side {
    any y in 0..side { identical(lux, total_at(room, picture, x, y)) }
  })
    and every x in 0..side {
      every y in 0..side { not (lux > total_at(room, picture, x, y)) }
    }
}

// Whether the picture is as dim as this at some sample, and no projector puts more light there than
// the one that it's limited by.
pub spec fn is_rightly_blamed(room: Room, picture: Picture, brightness: Brightness) -> Bool {
  0 <= brightness.limited_by < room.projectors.size and any x in 0..picture.samples.side {
    any y in 0..picture.samples.side {
      identical(brightness.lux, total_at(room, picture, x, y))
        and gives_most(room.lights_on(picture.sample(room, x, y)), brightness.limited_by)
    }
  }
}

spec fn gives_most(lights: [F64], at: Int) -> Bool {
  0 <= at < lights.size and every other in lights { not (other > lights[at]) }
}

pub fn at_dimmest_sample(room: Room, picture: Picture) -> Brightness {
  proved require picture.samples.side >= 1
  claim is_dimmest_light(room, picture, result.lux)
  claim is_rightly_blamed(room, picture, result)

  side = picture.samples.side
  totals = parallel.filled_by(side, x => List.filled_by(side, y => total_at(room, picture, x, y)))
  (x, y) = find_least(totals)
  limited_by = room.lights_on(picture.sample(room, x, y)).find_max_by(lux => lux)
    else panic("a hall has a projector")
  Brightness { lux: totals[x][y], limited_by }
}

// The column and row of the smallest number.
fn find_least(numbers: [List<F64>]) -> (Int, Int) {
  proved require numbers.size > 0 and numbers[0].size > 0
  claim 0 <= result.0 < numbers.size and 0 <= result.1 < numbers[result.0].size
  claim every column in numbers { is_least(numbers[result.0][result.1], column) }

  var found = (0, 0), least = numbers[0][0]
  for x, column in numbers {
    invariant identical(least, numbers[found.0][found.1])

    for y, number in column {
      if number < least { (found, least) = ((x, y), number) }
    }
  }

  found
}

spec fn is_least(least: F64, numbers: [F64]) -> Bool {
  every number in numbers { not (least > number) }
}
