// Sets the picture's brightness, and shares out every sample of it among the projectors.
part proofs/blend

import parallel
import ./fade
import ./hall { Lux }
import ./picture { Picture, is_fully_lit }
import ./room { Projector, Room, WallPoint }
import ./shares { Share, Weight, full, share_within }

// `shares[x][y]` has a share for each projector, at the sample that's x to the right of the
// picture's lower left corner and y above it.
pub data Blend { shares: List<List<List<Int>>>, brightness: Brightness }

// The most lux that the whole picture can have, and the projector that does the most for its
// dimmest sample.
pub data Brightness { lux: F64, limited_by: Int }

// Whether these shares suit a sample.
pub spec fn is_fair(room: Room, point: WallPoint, shares: [Int]) -> Bool {
  shares.size == room.projectors.size and shares.sum() == full and every at, share in shares {
    share >= 0 and if share > 0 { room.reaches(room.projectors[at], point) }
  }
}

pub spec fn is_fair_everywhere(room: Room, picture: Picture, shares: [List<List<Int>>]) -> Bool {
  shares.size == picture.samples.side and every x, column in shares {
    column.size == picture.samples.side
      and every y, sample in column { is_fair(room, picture.sample(room, x, y), sample) }
  }
}

inline fn total_at(room: Room, picture: Picture, x: Int, y: Int) -> F64 {
  room.lights_on(picture.sample(room, x, y)).sum()
}

// Whether this is all the light that gets to the picture's dimmest sample. However the light is
// shared out, no even picture can have more.
pub spec fn is_dimmest_light(room: Room, picture: Picture, lux: F64) -> Bool {
  side = picture.samples.side
  (any x in 0..side {
    any y in 0..side { identical(lux, total_at(room, picture, x, y)) }
  })
    and every x in 0..side {
      every y in 0..side { not (lux > total_at(room, picture, x, y)) }
    }
}

// Whether the picture is as dim as this at some sample, and no projector puts more light there than
// the one that it's limited by.
pub spec fn is_rightly_blamed(room: Room, picture: Picture, brightness: Brightness) -> Bool {
  0 <= brightness.limited_by < room.projectors.size and any x in 0..picture.samples.side {
    any y in 0..picture.samples.side {
      identical(brightness.lux, total_at(room, picture, x, y))
        and gives_most(room.lights_on(picture.sample(room, x, y)), brightness.limited_by)
    }
  }
}

spec fn gives_most(lights: [F64], at: Int) -> Bool {
  0 <= at < lights.size and every other in lights { not (other > lights[at]) }
}

// The dimmest sample is lit like the rest, so the picture has the light that a lit sample needs.
pub proof fn dimmest_is_lit(room: Room, picture: Picture, least_lux: Lux, lux: F64) {
  require is_fully_lit(room, picture.grid, least_lux, picture.samples)
  require is_dimmest_light(room, picture, lux)
  claim if least_lux > 0.0 { lux >= least_lux * (1.0 - 1e-9) }

  prove every x in 0..picture.samples.side {
    every y in 0..picture.samples.side { room.is_lit(picture.sample(room, x, y), least_lux) }
  }
}

// Only a projector that reaches a sample has a share of it, so one that a pillar blocks has none.
pub proof fn none_in_shadow(room: Room, picture: Picture, shares: [List<List<Int>>]) {
  require is_fair_everywhere(room, picture, shares)
  claim every x, column in shares {
    every y, sample in column {
      every at, projector in room.projectors {
        if picture.sample(room, x, y) returns point {
          if room.is_shadowed(projector, point.spot) returns true { sample[at] == 0 }
        }
      }
    }
  }
}

// The largest share that a projector with `most` lux for a point can take of a picture of `lux`.
// It's rounded up, or the shares of the dimmest sample couldn't add up to the full total.
fn limit(most: F64, lux: F64) -> Share {
  // One share less is within what it has. The range runs from far below starlight to far above
  // sunlight.
  claim if 1e-30 <= most <= 1e30 and 1e-30 <= lux <= 1e30 {
    F64(result - 1) * lux / 1e6 <= most * (1.0 + 1e-12)
  }

  if most < lux { (most / lux * F64(full)).ceil().to_int_clamped(1, full) } else { full }
}

fn limits_at(room: Room, point: WallPoint, lux: F64) -> List<Share> {
  room.projectors.map(projector => {
    if room.reaches(projector, point) { limit(projector.lux_on(point), lux) } else { 0 }
  })
}

// Whether the prover can follow the rounding in a picture of this many lux.
fn is_ordinary(lux: F64) -> Bool { 1e-50 <= lux <= 1e50 }

// The limits are proved to leave room for the full total in any ordinary picture, and no hall is
// known in which they don't. If one has such a sample, the total comes first, and they're lifted.
fn with_room(take limits: List<Share>, lux: F64) -> List<Share> {
  if is_ordinary(lux) or limits.sum() >= full { return limits }
  limits.map(most => if most > 0 { full } else { 0 })
}

spec fn needs_lifting(room: Room, point: WallPoint, lux: F64) -> Bool {
  not is_ordinary(lux) and limits_at(room, point, lux).sum() < full
}

// Whether some projector reaches a sample, and all of them together have this many lux for it.
spec fn has_light(room: Room, point: WallPoint, lux: F64) -> Bool {
  room.is_reached(point) and not (lux > room.lights_on(point).sum())
}

spec fn can_give(room: Room, point: WallPoint, shares: [Int], lux: F64) -> Bool {
  shares.size <= room.projectors.size and every at, share in shares {
    if share > 0 and not needs_lifting(room, point, lux) {
      share <= limit(room.projectors[at].lux_on(point), lux)
    }
  }
}

// Whether a picture of this many lux asks no projector for more than its limit at any sample.
pub spec fn is_affordable(
  room: Room,
  picture: Picture,
  shares: [List<List<Int>>],
  lux: F64,
) -> Bool {
  every x, column in shares {
    every y, sample in column { can_give(room, picture.sample(room, x, y), sample, lux) }
  }
}

pub fn Blend.new(room: Room, picture: Picture) -> Blend {
  proved require picture.samples.side >= 1
  proved require picture.is_fully_reached(room)
  claim is_fair_everywhere(room, picture, result.shares)
  claim is_affordable(room, picture, result.shares, result.brightness.lux)
  claim is_dimmest_light(room, picture, result.brightness.lux)
  claim is_rightly_blamed(room, picture, result.brightness)
  claim identical(result.brightness, at_dimmest_sample(room, picture))

  brightness = at_dimmest_sample(room, picture)
  proof has_light_everywhere(room, picture, brightness.lux)
  fades = parallel.map(room.projectors, projector => fade_of(room, picture, projector))
  shares = parallel.filled_by(
    picture.samples.side,
    x => column_shares(room, picture, x, fades, brightness.lux),
  )
  Blend { shares, brightness }
}

// How much of the light a projector gives, to the nearest percent with halves rounded up. It's none
// if the projector has no share at all.
pub fn Blend.percent_from(self, projector: Int) -> Int? {
  spec given = @shares.sum(column => column.sum(sample => sample[projector]))
  spec all_light = 1_000_000 * @shares.size * @shares.size
  claim (result is none) == (given == 0)
  claim if result is some(percent) and given > 0 {
    (2 * percent - 1) * all_light <= 200 * given < (2 * percent + 1) * all_light
  }

  total = @shares.sum(column => column.sum(sample => sample[projector]))
  whole = full * @shares.size * @shares.size
  if total == 0 { none } else { (200 * total + whole) / (2 * whole) }
}

fn fade_of(room: Room, picture: Picture, projector: Projector) -> List<List<fade.Strength>> {
  side = picture.samples.side
  margins = parallel.filled_by(side, x => {
    List.filled_by(side, y => margin_at(room, projector, picture.sample(room, x, y)))
  })

  fade.strengths(margins, picture.grid.cell_size(), min(picture.size().x, picture.size().y) / 3.0)
}

// About how many meters a point is inside the projector's image, or none if it isn't reached.
fn margin_at(room: Room, projector: Projector, point: WallPoint) -> F64? {
  pixel = try room.pixel_lighting(projector, point)
  projector.lens.pixels_from_edge(pixel) * projector.pixel_size(point)
}

fn column_shares(
  room: Room,
  picture: Picture,
  x: Int,
  fades: [List<List<fade.Strength>>],
  lux: F64,
) -> List<List<Int>> {
  proved require every y in 0..picture.samples.side {
    has_light(room, picture.sample(room, x, y), lux)
  }

  claim result.size == picture.samples.side
  claim every y, sample in result {
    is_fair(room, picture.sample(room, x, y), sample)
      and can_give(room, picture.sample(room, x, y), sample, lux)
  }

  List.filled_by(picture.samples.side, y => {
    shares_at(room, picture.sample(room, x, y), fades.map(strengths => strengths[x][y]), lux)
  })
}

// A projector bids in proportion to the light that it can put on the sample, so that away from
// their edges all of them work equally hard. Where one fades out and the rest lack the light to
// make a picture of `lux`, it fades later.
fn shares_at(room: Room, point: WallPoint, strengths: [fade.Strength], lux: F64) -> List<Int> {
  proved require has_light(room, point, lux)
  claim is_fair(room, point, result) and can_give(room, point, result, lux)

  weights: List<Weight> = List.filled_by(room.projectors.size, at => {
    bid(room.projectors[at].lux_on(point), strengths[at])
  })

  limits = limits_at(room, point, lux)
  proof if is_ordinary(lux) { limits_leave_room(limits, room.lights_on(point), lux) }

  share_within(weights, with_room(limits, lux))
}

// Light counts in hundredths of a lux, up to ten times sunlight. The clamp only affects who does
// the work, and not how bright the result is.
fn bid(lux: F64, strength: fade.Strength) -> Weight {
  claim result > 0

  (lux * 100.0).to_int_clamped(1, 100_000_000) * strength
}

pub fn at_dimmest_sample(room: Room, picture: Picture) -> Brightness {
  proved require picture.samples.side >= 1
  claim is_dimmest_light(room, picture, result.lux)
  claim is_rightly_blamed(room, picture, result)

  side = picture.samples.side
  totals = parallel.filled_by(side, x => List.filled_by(side, y => total_at(room, picture, x, y)))
  (x, y) = find_least(totals)
  limited_by = room.lights_on(picture.sample(room, x, y)).find_max_by(lux => lux)
    else panic("a hall has a projector")
  Brightness { lux: totals[x][y], limited_by }
}

// The column and row of the smallest number.
fn find_least(numbers: [List<F64>]) -> (Int, Int) {
  proved require numbers.size > 0 and numbers[0].size > 0
  claim 0 <= result.0 < numbers.size and 0 <= result.1 < numbers[result.0].size
  claim every column in numbers { is_least(numbers[result.0][result.1], column) }

  var found = (0, 0), least = numbers[0][0]
  for x, column in numbers {
    invariant identical(least, numbers[found.0][found.1])

    for y, number in column {
      if number < least { (found, least) = ((x, y), number) }
    }
  }

  found
}

spec fn is_least(least: F64, numbers: [F64]) -> Bool {
  every number in numbers { not (least > number) }
}
