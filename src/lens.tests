// It throws an image of 4 by 2 meters on a screen that's 6 meters away.
fn lens_with(aim: Aim, shift: F64 = 0.0) -> Lens {
  Lens(vec3(0.0, 0.0, 1.0), aim, Pixels { width: 400, height: 200 }, 1.5, shift)
}

fn is_parallel(a: Vec3<F64>, b: Vec3<F64>) -> Bool {
  (a.normalize_or_zero() - b.normalize_or_zero()).length() < 1e-9
}

test "the throw ratio sets the image's size, and the shift raises it" {
  expect is_parallel(lens_with(Aim {}).ray(vec2(0.0, 0.0)), vec3(-2.0, 6.0, 1.0))
  expect is_parallel(lens_with(Aim {}, 0.5).ray(vec2(400.0, 200.0)), vec3(2.0, 6.0, 0.0))
}

test "a lens turns right, tilts up and rolls clockwise" {
  middle = vec2(200.0, 100.0)
  expect is_parallel(lens_with(Aim { turn: 90.0 }).ray(middle), vec3(1.0, 0.0, 0.0))
  expect is_parallel(lens_with(Aim { turn: 90.0, tilt: 45.0 }).ray(middle), vec3(1.0, 0.0, 1.0))

  // The middle of the image's top edge moves to the right.
  expect is_parallel(lens_with(Aim { roll: 90.0 }).ray(vec2(200.0, 0.0)), vec3(1.0, 6.0, 0.0))
}

test "no pixel reaches a point behind the lens or outside the image" {
  point = each(vec3(0.0, -6.0, 1.0), vec3(0.0, 0.0, 1.0), vec3(2.1, 6.0, 1.0), vec3(0.0, 6.0, 2.1))
  expect lens_with(Aim {}).pixel_toward(point) is none
}

test "a point on a pixel's ray leads back to that pixel" (
  turn: i8,
  tilt: i8,
  roll: i8,
  x: u8,
  y: u8,
) {
  lens = lens_with(Aim { turn: F64(turn), tilt: F64(tilt), roll: F64(roll) }, 0.3)
  pixel = vec2(0.5 + F64(x) * 1.5, 0.5 + F64(y) * 0.75)
  found = lens.pixel_toward(lens.position + lens.ray(pixel) * 7.0) else panic("it's in the image")
  expect (found - pixel).length() < 1e-6
}

test "a pixel's area is that of the patch between its corners' rays" {
  lens = lens_with(Aim { turn: each(0.0, 40.0), tilt: each(0.0, -25.0), roll: 10.0 })
  landings = [vec2(30.0, 20.0), vec2(30.001, 20.0), vec2(30.0, 20.001)].map(pixel => {
    ray = lens.ray(pixel)
    lens.position + ray * (6.0 / ray.y)
  })

  patch = (landings[1] - landings[0]).cross(landings[2] - landings[0]).length() * 1e6
  expect (lens.pixel_area(landings[0], vec2(0.0, -1.0)) / patch).is_near(1.0, 1e-4)
}
