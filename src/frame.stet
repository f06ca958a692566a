// What one projector shows of a photo: warped to fit its pixels, and masked.
import vectors { Vec2, vec2 }
import ./footprint { Footprint }
import ./hall { Pixels }
import ./image { Color, Image, gray }
import ./mask
import ./photo { Photo }
import ./placement { Crop, Placement }
import ./plan { Plan }

pub fn draw(plan: Plan, at: Int, photo: Photo, crop: Crop) -> Image {
  projector = plan.room.projectors[at]
  placed = plan.place(photo.pixels, crop)
  steps = mask.steps_for(projector.gamma)
  Image.painted(projector.lens.pixels, pixel => {
    covered = footprint_of(plan, at, photo.pixels, placed, pixel) else return gray(0.0)
    power = mask.power(plan, at, pixel)
    covered.light_in(photo).map(light => mask.level(light * power, steps, pixel))
  })
}

// The patch of the photo that a projector's pixel covers, or none if its middle misses the photo.
fn footprint_of(
  plan: Plan,
  at: Int,
  pixels: Pixels,
  placed: Placement,
  pixel: Vec2<F64>,
) -> Footprint? {
  projector = plan.room.projectors[at]
  :wall(point) = plan.room.follow(projector, pixel) else return none
  on_photo = try placed.locate(try plan.picture.locate(plan.room, point))

  // The photo's rows are counted downward.
  size = vec2(F64(pixels.width), F64(pixels.height))
  pixels_per_meter = vec2(size.x, -size.y) / (plan.picture.size() * placed.span())
  [first, second] = projector.lens.pixel_sides(point.position(), point.spot.normal)
  Footprint {
    middle: on_photo * size,
    first_side: first * pixels_per_meter,
    second_side: second * pixels_per_meter,
  }
}
