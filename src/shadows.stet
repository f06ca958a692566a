// Decides whether a pillar is in a beam's way. Pillars run from floor to ceiling, so that's a
// question about the floor plan. It's answered in whole millimeters, where nothing is rounded.
import vectors { Vec2 }
import ./hall

// Rounding a pillar's center and a beam's ends to millimeters brings them at most 1.42 mm closer
// together or further apart. Pillars are made this much thicker, so that it never frees a beam.
const margin = 2

// Everything in a hall is within a few kilometers of its origin, even on a bulge.
pub type Millimeters = Int where -10_000_000 <= it <= 10_000_000

pub data Point { x: Millimeters, y: Millimeters }
pub data Disc { center: Point, radius: Millimeters }

// Whether a number of millimeters is the nearest to a length in meters.
spec fn is_nearest(rounded: Millimeters, meters: F64) -> Bool {
  if meters.abs() <= 10_000.0 { (F64(rounded) - meters * 1000.0).abs() <= 0.500_001 }
}

pub fn Point.near(place: Vec2<F64>) -> Point {
  claim is_nearest(result.x, place.x) and is_nearest(result.y, place.y)

  Point { x: millimeters(place.x), y: millimeters(place.y) }
}

pub fn Disc.around(pillar: hall.Pillar) -> Disc {
  claim is_nearest(result.center.x, pillar.x) and is_nearest(result.center.y, pillar.y)

  // It's 2 mm thicker all around than the pillar, rounded up to a whole one.
  claim 1.999_999 <= F64(result.radius) - pillar.diameter * 500.0 <= 3.000_001

  radius = (pillar.diameter * 500.0).ceil().to_int() else panic("a diameter is in range")
  Disc { center: Point.near(pillar.center()), radius: radius + margin }
}

fn millimeters(meters: F64) -> Millimeters {
  claim is_nearest(result, meters)

  (meters * 1000.0).round().to_int() else panic("a place in the hall is finite")
}

// Whether the point that's `part / whole` of the way along the beam is in the disc or on its edge.
pub spec fn Disc.covers(self, from: Point, to: Point, part: Int, whole: Int) -> Bool {
  x = (from.x - @center.x) * whole + (to.x - from.x) * part
  y = (from.y - @center.y) * whole + (to.y - from.y) * part
  is_fraction(part, whole) and x * x + y * y <= @radius * @radius * whole * whole
}

pub fn Disc.blocks(self, from: Point, to: Point) -> Bool {
  claim result == any part: Int, whole: Int { @covers(from, to, part, whole) }

  (x, y) = (@center.x - from.x, @center.y - from.y)
  (run_x, run_y) = (to.x - from.x, to.y - from.y)

  // At t of the way along, the squared distance to the center, less the squared radius, is
  // a t² - 2 b t + c.
  a = run_x * run_x + run_y * run_y
  b = x * run_x + y * run_y
  c = x * x + y * y - @radius * @radius

  comes_down(a, b, c)
}

// Whether a t² - 2 b t + c is 0 or less for some t from 0 to 1. It's lowest at t = b / a.
fn comes_down(a: Int, b: Int, c: Int) -> Bool {
  proved require a >= 0
  claim result == any part: Int, whole: Int { is_down_at(a, b, c, part, whole) }

  prove every part: Int, whole: Int {
    if is_down_at(a, b, c, part, whole) {
      if b <= 0 { c <= 0 } else if b >= a { a - 2 * b + c <= 0 } else { a * c <= b * b }
    }
  } by {
    down_at_the_lowest(a, b, c, part, whole)
  }

  if b <= 0 {
    prove is_down_at(a, b, c, 0, 1) == (c <= 0)
    c <= 0
  } else if b >= a {
    prove is_down_at(a, b, c, 1, 1) == (a - 2 * b + c <= 0)
    a - 2 * b + c <= 0
  } else {
    prove if a * c <= b * b { is_down_at(a, b, c, b, a) }
    i128(a) * c <= i128(b) * b
  }
}

spec fn is_fraction(part: Int, whole: Int) -> Bool { 0 <= part <= whole and whole > 0 }

spec fn is_down_at(a: Int, b: Int, c: Int, part: Int, whole: Int) -> Bool {
  is_fraction(part, whole) and a * part * part - 2 * b * part * whole + c * whole * whole <= 0
}

proof fn down_at_the_lowest(a: Int, b: Int, c: Int, part: Int, whole: Int) {
  require a >= 0
  claim if is_down_at(a, b, c, part, whole) {
    if b <= 0 { c <= 0 } else if b >= a { a - 2 * b + c <= 0 } else { a * c <= b * b }
  }

  // Completing the square gives a * value = miss² + (a c - b²) whole².
  value = a * part * part - 2 * b * part * whole + c * whole * whole
  miss = a * part - b * whole
  if is_down_at(a, b, c, part, whole) and 0 < b < a { prove miss * miss >= 0 and a * value <= 0 }
}
