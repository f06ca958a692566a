// A projector's fade mask. Multiplying what it shows by the mask leaves just its share of the
// light.
import vectors { Vec2 }
import ./image { Image, gray }
import ./plan { Plan }
import ./room { WallPoint }

pub fn draw(plan: Plan, projector: Int) -> Image {
  Image.painted(
    plan.room.projectors[projector].lens.pixels,
    pixel => gray(level(plan, projector, pixel)),
  )
}

// The mask's value for one pixel, where 0 is black and 1 is white.
fn level(plan: Plan, at: Int, pixel: Vec2<F64>) -> F64 {
  // A pixel is black unless its light lands in the picture.
  claim result == 0.0
    or (plan.room.follow(plan.room.projectors[at], pixel) is :wall(landing)
      and plan.picture.locate(plan.room, landing) is not none)

  projector = plan.room.projectors[at]
  :wall(point) = plan.room.follow(projector, pixel) else return 0.0
  place = plan.picture.locate(plan.room, point) else return 0.0
  power = portion(plan, at, point, place) * plan.blend.brightness.lux / projector.lux_on(point)

  // Between samples, the picture may ask for a little more than the projector has.
  min(power, 1.0).pow(1.0 / projector.gamma)
}

// The part of the light at a point that one projector gives, given that it reaches the point.
// Another's light may end between samples, and then those that remain divide its share.
fn portion(plan: Plan, at: Int, point: WallPoint, place: Vec2<F64>) -> F64 {
  own = share_between_samples(plan, at, place)
  if own == 0.0 { return 0.0 }

  var total = own
  for other, projector in plan.room.projectors {
    if other == at { continue }
    share = share_between_samples(plan, other, place)
    if share > 0.0 and plan.room.pixel_lighting(projector, point) is not none { total += share }
  }

  own / total
}

// Interpolates a projector's shares at the four samples around a place in the picture.
fn share_between_samples(plan: Plan, at: Int, place: Vec2<F64>) -> F64 {
  cells = plan.picture.samples.side - 1
  scaled = place * F64(cells)

  // The picture's right and upper edges belong to the last cell.
  x = scaled.x.floor().to_int_clamped(0, cells - 1)
  y = scaled.y.floor().to_int_clamped(0, cells - 1)
  (across, up) = (scaled.x - F64(x), scaled.y - F64(y))

  (left, right) = (plan.blend.shares[x], plan.blend.shares[x + 1])
  lower = F64(left[y][at]) * (1.0 - across) + F64(right[y][at]) * across
  upper = F64(left[y + 1][at]) * (1.0 - across) + F64(right[y + 1][at]) * across
  lower * (1.0 - up) + upper * up
}
