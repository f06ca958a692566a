// Shares out every sample of the picture among the projectors. Each bids by its light and its fade,
// and gets no more than its limit.
part proofs/blend

import parallel
import ./brightness { Brightness, at_dimmest_sample, is_dimmest_light, is_rightly_blamed }
import ./fade
import ./limits { can_give, has_light }
import ./picture { Picture }
import ./room { Room, WallPoint }
import ./shares { Weight, full, share_within }

// `shares[x][y]` has a share for each projector, at the sample that's x to the right of the
// picture's lower left corner and y above it.
pub data Blend { shares: List<List<List<Int>>>, brightness: Brightness }

// Whether these shares suit a sample.
pub spec fn is_fair(room: Room, point: WallPoint, shares: [Int]) -> Bool {
  shares.size == room.projectors.size and shares.sum() == full and every at, share in shares {
    share >= 0 and if share > 0 { room.reaches(room.projectors[at], point) }
  }
}

pub spec fn is_fair_everywhere(room: Room, picture: Picture, shares: [List<List<Int>>]) -> Bool {
  shares.size == picture.samples.side and every x, column in shares {
    column.size == picture.samples.side
      and every y, sample in column { is_fair(room, picture.sample(room, x, y), sample) }
  }
}

// Whether a picture of this many lux asks no projector for more than its limit at any sample.
pub spec fn is_affordable(
  room: Room,
  picture: Picture,
  shares: [List<List<Int>>],
  lux: F64,
) -> Bool {
  every x, column in shares {
    every y, sample in column { can_give(room, picture.sample(room, x, y), sample, lux) }
  }
}

pub fn Blend.new(room: Room, picture: Picture) -> Blend {
  proved require picture.samples.side >= 1
  proved require picture.is_fully_reached(room)
  claim is_fair_everywhere(room, picture, result.shares)
  claim is_affordable(room, picture, result.shares, result.brightness.lux)
  claim is_dimmest_light(room, picture, result.brightness.lux)
  claim is_rightly_blamed(room, picture, result.brightness)
  claim identical(result.brightness, at_dimmest_sample(room, picture))

  brightness = at_dimmest_sample(room, picture)
  proof has_light_everywhere(room, picture, brightness.lux)
  fades = parallel.map(room.projectors, projector => fade.across(room, picture, projector))
  shares = parallel.filled_by(
    picture.samples.side,
    x => column_shares(room, picture, x, fades, brightness.lux),
  )
  Blend { shares, brightness }
}

fn column_shares(
  room: Room,
  picture: Picture,
  x: Int,
  fades: [List<List<fade.Strength>>],
  lux: F64,
) -> List<List<Int>> {
  proved require every y in 0..picture.samples.side {
    has_light(room, picture.sample(room, x, y), lux)
  }

  claim result.size == picture.samples.side
  claim every y, sample in result {
    is_fair(room, picture.sample(room, x, y), sample)
      and can_give(room, picture.sample(room, x, y), sample, lux)
  }

  List.filled_by(picture.samples.side, y => {
    shares_at(room, picture.sample(room, x, y), fades.map(strengths => strengths[x][y]), lux)
  })
}

// A projector bids in proportion to the light that it can put on the sample, so that away from
// their edges all of them work equally hard. Where one fades out and the rest lack the light to
// make a picture of `lux`, it fades later.
fn shares_at(room: Room, point: WallPoint, strengths: [fade.Strength], lux: F64) -> List<Int> {
  proved require has_light(room, point, lux)
  claim is_fair(room, point, result) and can_give(room, point, result, lux)

  weights: List<Weight> = List.filled_by(room.projectors.size, at => {
    bid(room.projectors[at].lux_on(point), strengths[at])
  })

  share_within(weights, limits.on_sample(room, point, lux))
}

// Light counts in hundredths of a lux, up to ten times sunlight. The clamp only affects who does
// the work, and not how bright the result is.
fn bid(lux: F64, strength: fade.Strength) -> Weight {
  claim result > 0

  (lux * 100.0).to_int_clamped(1, 100_000_000) * strength
}
