// A projector's fade mask. Multiplying what it shows by the mask leaves just its share of the
// light.
import vectors { Vec2 }
import ./image { Image, gray }
import ./plan { Plan }
import ./room { WallPoint }

const white = 255

// The power of each signal.
pub type Steps = List<F64> where it.size == white + 1, are_rising(it)

// A part of the light that the mask lets through.
pub type Light = F64 where 0.0 <= it <= 1.0

fn are_rising(steps: [F64]) -> Bool {
  every at, step in steps {
    0.0 <= step <= 1.0 and every lower in 0..at { steps[lower] < step }
  }
}

// Whether the ray through a place in the projector's image gets past the pillars, to the picture.
pub spec fn lands_in_picture(plan: Plan, at: Int, pixel: Vec2<F64>) -> Bool {
  plan.room.follow(plan.room.projectors[at], pixel) is :wall(landing)
    and plan.picture.locate(plan.room, landing) is not none
}

// The mask's value for one pixel.
pub spec fn level_at(plan: Plan, at: Int, pixel: Vec2<F64>) -> F64 {
  level(power(plan, at, pixel), steps_for(plan.room.projectors[at].gamma), pixel)
}

pub fn draw(plan: Plan, at: Int) -> Image {
  claim result.pixels == plan.room.projectors[at].lens.pixels
  claim if not plan.room.projectors[at].is_on { result.is_black() }

  // A pixel is black unless its light lands in the picture.
  claim every y in 0..result.pixels.height {
    every x in 0..result.pixels.width {
      every channel in 0..3 {
        result.byte_at(x, y, channel) == 0 or lands_in_picture(plan, at, image.middle(x, y))
      }
    }
  }

  // The frames' proof compares their bytes with these.
  claim every y in 0..result.pixels.height {
    every x in 0..result.pixels.width {
      every channel in 0..3 {
        result.byte_at(x, y, channel) == image.to_byte(level_at(plan, at, image.middle(x, y)))
      }
    }
  }

  projector = plan.room.projectors[at]
  steps = steps_for(projector.gamma)
  Image.painted(projector.lens.pixels, pixel => gray(level(power(plan, at, pixel), steps, pixel)))
}

pub fn steps_for(gamma: F64) -> Steps {
  List.filled_by(white + 1, signal => (F64(signal) / F64(white)).pow(gamma))
}

// The value that gives a pixel the power that's wanted, where 0 is black and 1 is white.
pub fn level(wanted: F64, steps: [F64], pixel: Vec2<F64>) -> F64 {
  claim if wanted == 0.0 { result == 0.0 }

  F64(dithered(wanted, steps, pixel)) / F64(white)
}

// The value for a pixel that has this power in the mask, and gives a part of that light.
pub fn dimmed_level(light: Light, full: F64, steps: Steps, pixel: Vec2<F64>) -> F64 {
  claim image.to_byte(result) <= image.to_byte(level(full, steps, pixel))

  proof dims(light * full, full, steps, pixel)
  level(light * full, steps, pixel)
}

// Asking a pixel for less never gives it a higher signal, since its place in the dither is the
// same.
proof fn dims(less: F64, wanted: F64, steps: Steps, pixel: Vec2<F64>) {
  require not (less > 0.0) or less <= wanted
  claim dithered(less, steps, pixel) <= dithered(wanted, steps, pixel)

  (low, high) = (step_below(less, steps), step_below(wanted, steps))
  if less > 0.0 {
    prove if low > high { steps[high + 1] <= steps[low] }
    prove low <= high
    prove steps[low] < steps[low + 1]
    prove part_of_step(less, steps[low], steps[low + 1])
      <= part_of_step(wanted, steps[low], steps[low + 1])
  }
}

// The signal for a pixel, given the power of each signal in `steps`. In a dim picture, one step can
// be a tenth of the light, so taking the nearest would leave bands. Instead, neighboring pixels mix
// the step below and the step above, so that together they have the power that's wanted.
fn dithered(wanted: F64, steps: [F64], pixel: Vec2<F64>) -> Int {
  claim if wanted == 0.0 { result == 0 }

  if not (wanted > 0.0) { return 0 }
  below = step_below(wanted, steps)
  part = part_of_step(wanted, steps[below], steps[below + 1])

  // These are Roberts's R2 numbers, which spread evenly from 0 to 1 over any patch of pixels.
  turns = 0.754_877_666_2 * pixel.x + 0.569_840_291 * pixel.y
  if part > turns - turns.floor() { below + 1 } else { below }
}

fn part_of_step(wanted: F64, from: F64, to: F64) -> F64 { (wanted - from) / (to - from) }

// The highest signal under white that has no more than the power that's wanted.
fn step_below(wanted: F64, steps: [F64]) -> Int {
  claim 0 <= result < white
  claim result == 0 or steps[result] <= wanted
  claim result == white - 1 or not (steps[result + 1] <= wanted)

  steps[1..white].partition_point(step => step <= wanted)
}

// The part of its full light that one pixel should give.
pub fn power(plan: Plan, at: Int, pixel: Vec2<F64>) -> F64 {
  claim result == 0.0 or lands_in_picture(plan, at, pixel)

  :wall(point) = plan.room.follow(plan.room.projectors[at], pixel) else return 0.0
  place = plan.picture.locate(plan.room, point) else return 0.0
  min(power_on(plan, at, point, place), 1.0)
}

// The same, for a point that the projector reaches. Another's light may end between samples, and
// then those that remain divide its share.
fn power_on(plan: Plan, at: Int, point: WallPoint, place: Vec2<F64>) -> F64 {
  var total = 0.0, own_load = 0.0, heaviest_load = 0.0
  for other, projector in plan.room.projectors {
    share = share_between_samples(plan, other, place)
    if share == 0.0 { continue }
    if other != at and plan.room.pixel_lighting(projector, point) is none { continue }

    load = share * plan.blend.brightness.lux / projector.lux_on(point)
    total += share
    heaviest_load = max(heaviest_load, load)
    if other == at { own_load = load }
  }

  // The margin keeps a projector that's at just its full power on the quick path.
  if heaviest_load < total * 1.000_001 { return own_load / total }
  power_with_help(plan, at, point, place, total)
}

// Between samples, the picture may ask a projector for more than it has: just around a corner, its
// light may only graze the wall. Then those that have light to spare each give the same part of it.
// `total` adds up the shares of the projectors that reach the point.
fn power_with_help(plan: Plan, at: Int, point: WallPoint, place: Vec2<F64>, total: F64) -> F64 {
  lux = plan.blend.brightness.lux
  var missing = lux, spare = 0.0, own = 0.0
  for other, projector in plan.room.projectors {
    if other != at and plan.room.pixel_lighting(projector, point) is none { continue }

    (share, most) = (share_between_samples(plan, other, place), projector.lux_on(point))
    given = if share == 0.0 { 0.0 } else { min(lux * share / total, most) }
    missing -= given
    spare += most - given
    if other == at { own = given / most }
  }

  if missing >= spare { 1.0 } else { own + (1.0 - own) * max(missing, 0.0) / spare }
}

// Interpolates a projector's shares at the four samples around a place in the picture.
fn share_between_samples(plan: Plan, at: Int, place: Vec2<F64>) -> F64 {
  cells = plan.picture.samples.side - 1
  scaled = place * F64(cells)

  // The picture's right and upper edges belong to the last cell.
  x = scaled.x.floor().to_int_clamped(0, cells - 1)
  y = scaled.y.floor().to_int_clamped(0, cells - 1)
  (across, up) = (scaled.x - F64(x), scaled.y - F64(y))

  (left, right) = (plan.blend.shares[x], plan.blend.shares[x + 1])
  lower = F64(left[y][at]) * (1.0 - across) + F64(right[y][at]) * across
  upper = F64(left[y + 1][at]) * (1.0 - across) + F64(right[y + 1][at]) * across
  lower * (1.0 - up) + upper * up
}
