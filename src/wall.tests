import math { pi }
import vectors { vec2 }

// Each point is an x, a y and a bulge.
fn wall_through(points: [(F64, F64, F64)]) -> Wall {
  Wall(WallShape { points: points.map(((x, y, bulge)) => OutlinePoint { x, y, bulge }), top: 3.0 })
}

fn is_at(place: Vec2<F64>, x: F64, y: F64) -> Bool { (place - vec2(x, y)).length() < 1e-6 }

test "a half circle has the length and the normals of one" {
  wall = wall_through([(-2.0, 0.0, 0.0), (2.0, 0.0, 2.0)])
  expect wall.length.is_near(2.0 * pi, 1e-9)
  expect is_at(wall.spot_at(0.0).place, -2.0, 0.0) and is_at(wall.spot_at(0.0).normal, 1.0, 0.0)
  expect is_at(wall.spot_at(pi).place, 0.0, 2.0) and is_at(wall.spot_at(pi).normal, 0.0, -1.0)
  expect is_at(wall.spot_at(wall.length).place, 2.0, 0.0)
}

test "a ray finds the wall, however flat the curve" {
  wall = wall_through([(-2.0, 5.0, 0.0), (2.0, 5.0, each(0.0, 1e-300, 1e-8, -1e-8))])
  hit = wall.first_hit(vec2(0.0, 0.0), vec2(0.2, 1.0)) else panic("the ray missed")
  expect hit.reach.is_near(5.0, 1e-6) and hit.spot.along.is_near(3.0, 1e-6)
  expect wall.first_hit(vec2(0.0, 0.0), each(vec2(0.5, 1.0), vec2(0.0, -1.0), vec2(1.0, 0.0)))
    is none
}

test "a ray doesn't slip through a corner" {
  wall = wall_through([(-2.0, 3.0, 0.0), (0.1, 5.3, 0.3), (2.0, 3.0, 0.0)])
  hit = wall.first_hit(vec2(0.0, 0.0), vec2(0.1, 5.3)) else panic("the ray missed")
  expect is_at(hit.spot.place, 0.1, 5.3)
}

test "a part of the wall that juts out hides what's behind it" {
  wall = wall_through([(-4.0, 5.0, 0.0), (-1.0, 5.0, 0.0), (1.0, 5.0, -1.0), (4.0, 5.0, 0.0)])
  beside_the_bump = wall.spot_at(3.0 + pi + 0.1)
  expect wall.is_in_sight(beside_the_bump, vec2(1.0, 0.0))
  expect not wall.is_in_sight(beside_the_bump, vec2(-4.0, 3.0))
  expect not wall.is_in_sight(beside_the_bump, vec2(1.0, 9.0))
}

type Bulge = Int where -30 <= it <= 30
type Percent = Int where 0 <= it <= 100

test "a ray from just in front of a spot finds that spot" (
  left: Bulge,
  right: Bulge,
  part: Percent,
) {
  wall =
    wall_through([(-6.0, 5.0, 0.0), (0.0, 5.0, F64(left) / 20.0), (6.0, 6.0, F64(right) / 20.0)])
  spot = wall.spot_at(wall.length * F64(part) / 100.0)
  hit = wall.first_hit(spot.place + spot.normal * 0.001, -spot.normal) else panic("the ray missed")
  expect is_at(hit.spot.place, spot.place.x, spot.place.y)
  expect hit.spot.along.is_near(spot.along, 1e-6)
}

type Decimeters = Int where -60 <= it <= 60
type Stride = Int where 1 <= it <= 20

test "light that runs along the wall doesn't light it, and from a millimeter in front it does" (
  x: Decimeters,
  y: Decimeters,
  across: Stride,
  ahead: Stride,
  is_curved: Bool,
) {
  (start, run) = (vec2(F64(x), F64(y)) / 10.0, vec2(F64(across), F64(ahead)) / 10.0)
  (end, bulge) = (start + run, if is_curved { run.length() / 2.0 } else { 0.0 })
  wall = wall_through([(start.x, start.y, 0.0), (end.x, end.y, bulge)])

  // A half circle sets out at a right angle to the string between its ends.
  heading = if is_curved { run.perpendicular() } else { run }
  (in_line, forward) = (start - heading * 3.0, -heading.perpendicular() / heading.length())
  expect not wall.is_in_sight(wall.spot_at(0.0), in_line)
  expect wall.is_in_sight(wall.spot_at(0.0), in_line + forward * 0.001)
}
