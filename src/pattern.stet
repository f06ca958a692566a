// A projector's alignment grid: a pattern that's square on the wall, warped to fit its pixels.
import vectors { Vec2, vec3 }
import ./image { Color, Image, gray }
import ./plan { Plan }

// The grid has this many squares along the picture's shorter side.
const squares = 6.0

// Lines that are out of step show their projectors' own colors.
const tints: List<Color> = [
  vec3(1.0, 0.25, 0.2),
  vec3(0.2, 1.0, 0.25),
  vec3(0.3, 0.45, 1.0),
  vec3(1.0, 0.85, 0.1),
  vec3(1.0, 0.2, 0.9),
  vec3(0.1, 0.9, 1.0),
]

// The light between the lines, and outside the picture, is left on dimly to show where it falls.
const inside_glow = 0.3
const outside_glow = 0.17

pub fn draw(plan: Plan, at: Int) -> Image {
  claim if not plan.room.projectors[at].is_on { result.is_black() }

  projector = plan.room.projectors[at]
  tint = tints[at % tints.size]
  Image.painted(projector.lens.pixels, pixel => {
    point = match plan.room.follow(projector, pixel) {
      :wall(point) => point
      :pillar | :off => return gray(0.0)
      :lost => return tint * outside_glow
    }

    size = plan.picture.size()
    tint * shade(
      plan.picture.offset_of(plan.room, point) - size / 2.0,
      size,
      projector.pixel_size(point),
    )
  })
}

// The pattern's brightness at a place, in meters from the middle of a picture of this size.
fn shade(place: Vec2<F64>, size: Vec2<F64>, pixel_size: F64) -> F64 {
  overhang = place.abs() - size / 2.0
  past_border = max(overhang.x, overhang.y)
  square = min(size.x, size.y) / squares
  thin = square / 40.0

  border = stroke(past_border.abs(), 2.0 * thin, pixel_size)
  if past_border > 0.0 { return max(outside_glow, border) }

  from_lines = place.map(length => (length - (length / square).round() * square).abs())
  from_axes = min(place.x.abs(), place.y.abs())

  // Squares all look alike, so the diagonals give away a projector that's out by a whole one. The
  // circle shows whether the picture is stretched.
  from_diagonals = place.abs().cross(size).abs() / size.length()
  from_circle = (place.length() - 2.5 * square).abs()

  nearest = min(min(from_lines.x, from_lines.y), min(from_diagonals, from_circle))
  bold = max(border, stroke(from_axes, 2.0 * thin, pixel_size))
  max(max(bold, stroke(nearest, thin, pixel_size)), inside_glow)
}

// How much of a pixel a line covers, at this distance from its middle. A line is never drawn
// thinner than a pixel, or it would break up.
fn stroke(distance: F64, width: F64, pixel_size: F64) -> F64 {
  (0.5 + (max(width, pixel_size) / 2.0 - distance) / pixel_size).clamp(0.0, 1.0)
}
