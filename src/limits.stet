// The largest share that each projector can take of a sample, with the light that it has there.
part proofs/limits

import ./room { Room, WallPoint }
import ./shares { Share, full }

// Whether some projector reaches a sample, and all of them together have this many lux for it.
pub spec fn has_light(room: Room, point: WallPoint, lux: F64) -> Bool {
  room.is_reached(point) and not (lux > room.lights_on(point).sum())
}

// Whether these shares of a sample ask no projector for more than its limit.
pub spec fn can_give(room: Room, point: WallPoint, shares: [Int], lux: F64) -> Bool {
  shares.size <= room.projectors.size and every at, share in shares {
    if share > 0 and not needs_lifting(room, point, lux) {
      share <= limit(room.projectors[at].lux_on(point), lux)
    }
  }
}

// Returns a limit for each projector, in a picture of this many lux.
pub fn on_sample(room: Room, point: WallPoint, lux: F64) -> List<Share> {
  proved require has_light(room, point, lux)
  claim result.size == room.projectors.size and result.sum() >= full

  found = by_light(room, point, lux)
  proof if is_ordinary(lux) { limits_allow_full(found, room.lights_on(point), lux) }
  lifted_if_short(found, lux)
}

fn by_light(room: Room, point: WallPoint, lux: F64) -> List<Share> {
  room.projectors.map(projector => {
    if room.reaches(projector, point) { limit(projector.lux_on(point), lux) } else { 0 }
  })
}

// The largest share that a projector with `most` lux for a point can take of a picture of `lux`.
// It's rounded up, or the shares of the dimmest sample couldn't add up to the full total.
fn limit(most: F64, lux: F64) -> Share {
  // One share less is within what it has. The range runs from far below starlight to far above
  // sunlight.
  claim if 1e-30 <= most <= 1e30 and 1e-30 <= lux <= 1e30 {
    F64(result - 1) * lux / 1e6 <= most * (1.0 + 1e-12)
  }

  if most < lux { (most / lux * F64(full)).ceil().to_int_clamped(1, full) } else { full }
}

// Whether the prover can follow the rounding in a picture of this many lux.
pub fn is_ordinary(lux: F64) -> Bool { 1e-50 <= lux <= 1e50 }

// The limits are proved to allow the full total in any ordinary picture, and no hall is known in
// which they don't. If one has such a sample, the total comes first, and they're lifted.
fn lifted_if_short(take limits: List<Share>, lux: F64) -> List<Share> {
  if is_ordinary(lux) or limits.sum() >= full { return limits }
  limits.map(most => if most > 0 { full } else { 0 })
}

spec fn needs_lifting(room: Room, point: WallPoint, lux: F64) -> Bool {
  not is_ordinary(lux) and by_light(room, point, lux).sum() < full
}
