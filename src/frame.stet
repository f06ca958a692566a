// What one projector shows of a photo: warped to fit its pixels, and masked.
import vectors { Vec2, vec2 }
import ./footprint { Footprint }
import ./hall { Pixels }
import ./image { Color, Image, gray }
import ./mask
import ./photo { Photo }
import ./placement { Crop, Placement }
import ./plan { Plan }

// Whether the ray through a place in the projector's image gets to the part of a photo that shows.
spec fn lands_on_photo(plan: Plan, at: Int, placed: Placement, pixel: Vec2<F64>) -> Bool {
  plan.room.follow(plan.room.projectors[at], pixel) is :wall(landing)
    and plan.picture.locate(plan.room, landing) is some(place)
    and placed.locate(place) is not none
}

pub fn draw(plan: Plan, at: Int, photo: Photo, crop: Crop) -> Image {
  claim result.pixels == plan.room.projectors[at].lens.pixels
  claim if not plan.room.projectors[at].is_on { result.is_black() }

  // A pixel is black unless its middle lands on the photo.
  claim every y in 0..result.pixels.height {
    every x in 0..result.pixels.width {
      every channel in 0..3 {
        result.byte_at(x, y, channel) == 0
          or lands_on_photo(plan, at, plan.place(photo.pixels, crop), image.middle(x, y))
      }
    }
  }

  // No pixel is brighter than the mask's.
  claim if mask.draw(plan, at) returns its_mask {
    every y in 0..result.pixels.height {
      every x in 0..result.pixels.width {
        every channel in 0..3 {
          result.byte_at(x, y, channel) is some(byte)
            and its_mask.byte_at(x, y, channel) is some(most)
            and byte <= most
        }
      }
    }
  }

  projector = plan.room.projectors[at]
  placed = plan.place(photo.pixels, crop)
  steps = mask.steps_for(projector.gamma)
  Image.painted(projector.lens.pixels, pixel => color(plan, at, photo, placed, steps, pixel))
}

fn color(
  plan: Plan,
  at: Int,
  photo: Photo,
  placed: Placement,
  steps: mask.Steps,
  pixel: Vec2<F64>,
) -> Color {
  claim result == gray(0.0) or lands_on_photo(plan, at, placed, pixel)
  claim every channel in 0..3 {
    image.to_byte(result.component(channel))
      <= image.to_byte(mask.level(mask.power(plan, at, pixel), steps, pixel))
  }

  covered = footprint_of(plan, at, photo.pixels, placed, pixel) else return gray(0.0)
  power = mask.power(plan, at, pixel)
  covered.light_in(photo).map(light => mask.dimmed_level(light, power, steps, pixel))
}

// The patch of the photo that a projector's pixel covers, or none if its middle misses the photo.
fn footprint_of(
  plan: Plan,
  at: Int,
  pixels: Pixels,
  placed: Placement,
  pixel: Vec2<F64>,
) -> Footprint? {
  projector = plan.room.projectors[at]
  :wall(point) = plan.room.follow(projector, pixel) else return none
  on_photo = try placed.locate(try plan.picture.locate(plan.room, point))

  // The photo's rows are counted downward.
  size = vec2(F64(pixels.width), F64(pixels.height))
  pixels_per_meter = vec2(size.x, -size.y) / (plan.picture.size() * placed.span())
  [first, second] = projector.lens.pixel_sides(point.position(), point.spot.normal)
  Footprint {
    middle: on_photo * size,
    first_side: first * pixels_per_meter,
    second_side: second * pixels_per_meter,
  }
}
