// An ideal lens, which turns pixels into rays and points back into pixels. A pixel's place is
// measured from the image's top left corner, so the first pixel's middle is at (0.5, 0.5).
import vectors { Vec2, Vec3, vec2, vec3 }
import ./hall { Aim, Pixels }

pub type Lens {
  pub readonly position: Vec3<F64>,
  pub readonly pixels: Pixels,
  forward: Vec3<F64>,
  right: Vec3<F64>,
  down: Vec3<F64>,
  focal_length: F64,  // In pixels.
  axis: Vec2<F64>,    // The place in the image that's straight ahead.
}

pub fn Lens.new(
  position: Vec3<F64>,
  aim: Aim,
  pixels: Pixels,
  throw_ratio: F64,
  shift: F64,
) -> Lens {
  (turn, tilt, roll) = (aim.turn.to_radians(), aim.tilt.to_radians(), aim.roll.to_radians())
  forward = vec3(turn.sin() * tilt.cos(), turn.cos() * tilt.cos(), tilt.sin())
  level_right = vec3(turn.cos(), -turn.sin(), 0.0)
  right = level_right * roll.cos() + forward.cross(level_right) * roll.sin()
  Lens {
    position,
    pixels,
    forward,
    right,
    down: forward.cross(right),
    focal_length: throw_ratio * F64(pixels.width),
    axis: vec2(F64(pixels.width) / 2.0, F64(pixels.height) * (0.5 + shift)),
  }
}

// The direction of the ray through a place in the image.
pub fn Lens.ray(self, pixel: Vec2<F64>) -> Vec3<F64> {
  slope = (pixel - @axis) / @focal_length
  @forward + @right * slope.x + @down * slope.y
}

// The place in the image whose ray passes through a point, or none if that's outside the image.
pub fn Lens.pixel_toward(self, point: Vec3<F64>) -> Vec2<F64>? {
  path = point - @position
  depth = path.dot(@forward)
  pixel = @axis + vec2(path.dot(@right), path.dot(@down)) * (@focal_length / depth)
  is_inside = 0.0 <= pixel.x <= F64(@pixels.width) and 0.0 <= pixel.y <= F64(@pixels.height)
  if depth > 0.0 and is_inside { pixel } else { none }
}

// How many pixels a place in the image is from its nearest edge.
pub fn Lens.pixels_from_edge(self, pixel: Vec2<F64>) -> F64 {
  min(min(pixel.x, F64(@pixels.width) - pixel.x), min(pixel.y, F64(@pixels.height) - pixel.y))
}

// The square meters that one pixel covers at a point on an upright surface.
pub fn Lens.pixel_area(self, point: Vec3<F64>, normal: Vec2<F64>) -> F64 {
  path = point - @position
  depth = path.dot(@forward)
  (depth / @focal_length).powi(2) * depth / path.xy().dot(normal).abs()
}

// Where a pixel lands on such a surface, the two sides of the patch that it covers. Each is in
// meters to the right along the surface, and up it.
pub fn Lens.pixel_sides(self, point: Vec3<F64>, normal: Vec2<F64>) -> [Vec2<F64>; 2] {
  [@pixel_side(point, normal, @right), @pixel_side(point, normal, @down)]
}

// A step of one pixel across the beam is followed along the ray, back to the surface.
fn Lens.pixel_side(self, point: Vec3<F64>, normal: Vec2<F64>, direction: Vec3<F64>) -> Vec2<F64> {
  path = point - @position
  step = direction * (path.dot(@forward) / @focal_length)
  side = step - path * (step.xy().dot(normal) / path.xy().dot(normal))
  vec2(normal.cross(side.xy()), side.z)
}
