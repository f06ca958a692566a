import vectors { vec2 }
import ./photos { black_and_white }

fn upright(x: F64, y: F64, width: F64, height: F64) -> Footprint {
  Footprint { middle: vec2(x, y), first_side: vec2(width, 0.0), second_side: vec2(0.0, height) }
}

fn turned(patch: Footprint, degrees: F64) -> Footprint {
  turn = vec2(degrees.to_radians().cos(), degrees.to_radians().sin())
  (first_side, second_side) = (patch.first_side.rotate(turn), patch.second_side.rotate(turn))
  Footprint { ..patch, first_side, second_side }
}

test "a pixel that covers just one of the photo's has that one's light" {
  dot = black_and_white(3, 3, (x, y) => x == 1 and y == 2)
  (x, y) = (each(0..3), each(0..3))
  expect upright(F64(x) + 0.5, F64(y) + 0.5, 1.0, 1.0).light_in(dot) == dot.light_at(x, y)
}

test "a pixel that covers many has their average light, and none from further away" {
  dots = black_and_white(40, 40, (x, y) => (x == 13 and y == 27) or x < 9 or x > 30 or y > 30)
  expect upright(20.0, 20.0, 20.0, 20.0).light_in(dots).x.is_near(1.0 / 400.0, 1e-12)
}

test "a small photo is enlarged smoothly, however the pixel is turned" {
  ramp = black_and_white(2, 2, (x, _) => x == 1)
  degrees = each(0.0, 10.0, 45.0)
  for step in 0..=200 {
    x = F64(step) / 100.0
    light = turned(upright(x, 0.7, 0.05, 0.005), degrees).light_in(ramp)
    expect light.x.is_near((x - 0.5).clamp(0.0, 1.0), 0.001)
  }
}

test "a long, slanting pixel has the light along its own slant" {
  band = black_and_white(60, 60, (x, y) => (x - y).abs() <= 4)
  thin = upright(30.0, 30.0, 50.0, 2.0)
  expect turned(thin, 45.0).light_in(band).x > 0.99
  expect turned(thin, -45.0).light_in(band).x.is_near(9.0 / 2.0.sqrt() / 50.0, 0.01)
}

type Hundredths = Int where 0 <= it <= 4000
type Long = Int where 400 <= it <= 1500

test "a checkerboard has just half the light, up to its corners" (
  x: Hundredths,
  y: Hundredths,
  width: Long,
  height: Long,
  degrees: u8,
) {
  patch = upright(F64(x) / 100.0, F64(y) / 100.0, F64(width) / 100.0, F64(height) / 100.0)
  expect turned(patch, F64(degrees)).light_in(photos.checkerboard(40, 40)).x.is_near(0.5, 1e-9)
}

test "a slanting pixel in a checkerboard's very corner has half the light too" {
  patch = turned(upright(0.0, 0.0, 4.0, 11.64), 25.0)
  expect patch.light_in(photos.checkerboard(40, 40)).x.is_near(0.5, 1e-9)
}

test "white is exactly white, for a pixel of any shape, anywhere on the photo" (
  place: [u8; 2],
  sides: [i8; 4],
) {
  (width, height) = each((1, 1), (1, 30), (30, 1), (9, 7))
  scale = each(1e-9, 0.03, 1.0, 1e9)
  patch = Footprint {
    middle: vec2(F64(place[0]) / 255.0 * F64(width), F64(place[1]) / 255.0 * F64(height)),
    first_side: vec2(F64(sides[0]), F64(sides[1])) * scale,
    second_side: vec2(F64(sides[2]), F64(sides[3])) * scale,
  }

  expect patch.light_in(photos.white(width, height)) == gray(1.0)
}
