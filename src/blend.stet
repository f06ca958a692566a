// Shares out every sample of the picture among the projectors, and sets the picture's brightness.
import parallel
import vectors { vec2 }
import ./fade
import ./grid { meters }
import ./picture { Picture, is_fully_lit, is_lit }
import ./room { Projector, Room, WallPoint }
import ./shares { Weight, full, share_out }

// `shares[x][y]` has a share for each projector, at the sample that's x to the right of the
// picture's lower left corner and y above it.
pub data Blend { shares: List<List<List<Int>>>, brightness: Brightness }

// The most lux that the whole picture can have, and the projector that can't give more.
pub data Brightness { lux: F64, limited_by: Int }

// Whether these shares suit the sample at x and y.
pub spec fn is_fair(room: Room, picture: Picture, x: Int, y: Int, shares: [Int]) -> Bool {
  shares.size == room.projectors.size and shares.sum() == full and every at, share in shares {
    share >= 0 and if share > 0 { picture.is_reached(room, room.projectors[at], x, y) }
  }
}

pub spec fn is_fair_everywhere(room: Room, picture: Picture, shares: [List<List<Int>>]) -> Bool {
  shares.size == picture.samples.side and every x, column in shares {
    column.size == picture.samples.side
      and every y, sample in column { is_fair(room, picture, x, y, sample) }
  }
}

// The lux that each projector's full white puts on the sample at x and y.
fn lights_at(room: Room, picture: Picture, x: Int, y: Int) -> List<F64> {
  point = picture.sample(room, x, y)
  room.projectors.map(projector => {
    if picture.is_reached(room, projector, x, y) { projector.lux_on(point) } else { 0.0 }
  })
}

// Whether this is all the light that gets to the picture's dimmest sample. However the light is
// shared out, no even picture can have more.
pub spec fn is_dimmest_light(room: Room, picture: Picture, lux: F64) -> Bool {
  side = picture.samples.side
  (any x in 0..side {
    any y in 0..side { identical(lux, lights_at(room, picture, x, y).sum()) }
  })
    and every x in 0..side {
      every y in 0..side { not (lux > lights_at(room, picture, x, y).sum()) }
    }
}

// The brightest picture in which a projector that has `most` lux for a point can give its share.
fn limit(most: F64, share: Int) -> F64 {
  // Its share of that is all that it has, to within rounding. The range runs from far below
  // starlight to far above sunlight.
  claim if 0 < share <= full and 1e-30 <= most <= 1e30 {
    (result * F64(share) / 1e6 - most).abs() <= most * 1e-12
  }

  most * F64(full) / F64(share)
}

spec fn limit_at(room: Room, picture: Picture, x: Int, y: Int, at: Int, share: Int) -> F64 {
  limit(room.projectors[at].lux_on(picture.sample(room, x, y)), share)
}

spec fn can_give(room: Room, picture: Picture, x: Int, y: Int, shares: [Int], lux: F64) -> Bool {
  shares.size <= room.projectors.size and every at, share in shares {
    if share > 0 { not (lux > limit_at(room, picture, x, y, at, share)) }
  }
}

// Whether a picture of this many lux asks no projector for more light than it has at any sample.
pub spec fn is_affordable(
  room: Room,
  picture: Picture,
  shares: [List<List<Int>>],
  lux: F64,
) -> Bool {
  not lux.is_nan() and every x, column in shares {
    every y, sample in column { can_give(room, picture, x, y, sample, lux) }
  }
}

// Whether the projector that's said to limit the picture gives all that it has at some sample.
pub spec fn is_brightest(
  room: Room,
  picture: Picture,
  shares: [List<List<Int>>],
  brightness: Brightness,
) -> Bool {
  at = brightness.limited_by
  brightness.lux == F64.infinity()
    or 0 <= at < room.projectors.size and any x, column in shares {
      any y, sample in column {
        at < sample.size
          and sample[at] > 0
          and brightness.lux == limit_at(room, picture, x, y, at, sample[at])
      }
    }
}

pub fn Blend.new(room: Room, picture: Picture) -> Blend {
  proved require is_fully_lit(room, picture.grid, picture.samples), picture.samples.side >= 1
  claim is_fair_everywhere(room, picture, result.shares)
  claim is_affordable(room, picture, result.shares, result.brightness.lux)
  claim is_brightest(room, picture, result.shares, result.brightness)
  claim is_dimmest_light(room, picture, result.brightness.lux)

  fades = parallel.map(room.projectors, projector => fade_of(room, picture, projector))
  shares = parallel.filled_by(picture.samples.side, x => column_shares(room, picture, x, fades))
  Blend { brightness: brightest(room, picture, shares), shares }
}

fn fade_of(room: Room, picture: Picture, projector: Projector) -> List<List<fade.Strength>> {
  side = picture.samples.side
  margins = parallel.filled_by(side, x => {
    List.filled_by(side, y => margin_at(room, projector, picture.sample(room, x, y)))
  })

  cell = vec2(meters(picture.grid.cell_width), meters(picture.grid.cell_height))
  fade.strengths(margins, cell, min(picture.size().x, picture.size().y) / 3.0)
}

// About how many meters a point is inside the projector's image, or none if it isn't reached.
fn margin_at(room: Room, projector: Projector, point: WallPoint) -> F64? {
  pixel = try room.pixel_lighting(projector, point)
  projector.lens.pixels_from_edge(pixel) * projector.pixel_size(point)
}

fn column_shares(
  room: Room,
  picture: Picture,
  x: Int,
  fades: [List<List<fade.Strength>>],
) -> List<List<Int>> {
  proved require is_fully_lit(room, picture.grid, picture.samples), 0 <= x < picture.samples.side
  claim result.size == picture.samples.side
  claim every y, sample in result { is_fair(room, picture, x, y, sample) }

  List.filled_by(picture.samples.side, y => {
    shares_at(room, picture, x, y, fades.map(strengths => strengths[x][y]))
  })
}

// A projector bids in proportion to the light that it can put on the sample, so that away from
// their edges all of them work equally hard.
fn shares_at(
  room: Room,
  picture: Picture,
  x: Int,
  y: Int,
  strengths: [fade.Strength],
) -> List<Int> {
  proved require is_lit(room, picture.grid, picture.samples.column + x, picture.samples.row + y)
  claim is_fair(room, picture, x, y, result)

  point = picture.sample(room, x, y)
  weights: List<Weight> = List.filled_by(room.projectors.size, at => {
    projector = room.projectors[at]
    if picture.is_reached(room, projector, x, y) {
      bid(projector.lux_on(point), strengths[at])
    } else {
      0
    }
  })

  share_out(weights)
}

// Light counts in hundredths of a lux, up to ten times sunlight. The clamp only affects who does
// the work, and not how bright the result is.
fn bid(lux: F64, strength: fade.Strength) -> Weight {
  claim result > 0

  (lux * 100.0).to_int_clamped(1, 100_000_000) * strength
}

fn brightest(room: Room, picture: Picture, shares: [List<List<Int>>]) -> Brightness {
  proved require is_fair_everywhere(room, picture, shares)
  claim is_affordable(room, picture, shares, result.lux)
  claim is_brightest(room, picture, shares, result)

  var brightness = Brightness { lux: F64.infinity(), limited_by: 0 }
  for x, column in shares {
    // The brightness only falls, so the samples that are done can still afford it.
    invariant is_affordable(room, picture, shares[..x], brightness.lux)

    for y, sample in column {
      invariant is_affordable(room, picture, shares[..x], brightness.lux)
      invariant every below in 0..y {
        can_give(room, picture, x, below, column[below], brightness.lux)
      }

      invariant is_brightest(room, picture, shares, brightness)

      point = picture.sample(room, x, y)
      spec earlier = brightness.lux
      for at, share in sample {
        invariant brightness.lux <= earlier
        invariant can_give(room, picture, x, y, sample[..at], brightness.lux)

        if share == 0 { continue }
        lux = limit(room.projectors[at].lux_on(point), share)
        if lux < brightness.lux { brightness = Brightness { lux, limited_by: at } }
      }
    }
  }

  brightness
}
