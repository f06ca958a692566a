// The audience preview. Its upper half shows all the alignment patterns at once, and its lower half
// a travel picture through the masks. Both are made by throwing the very images that are saved. So
// is each photo's preview, which is the size of one half.
import vectors { Vec2, vec2 }
import ./hall { Hall, Pixels }
import ./image { Color, Image, gray }
import ./plan { Plan }
import ./room { WallPoint }
import ./scenery
import ./view { View }

const half = Pixels { width: 1280, height: 512 }
const divider_height = 4
const screen_gamma = 2.2

// Each of the preview's pixels is the average of these rays, to smooth its edges.
const offsets = [vec2(-0.375, -0.125), vec2(0.125, -0.375), vec2(0.375, 0.125), vec2(-0.125, 0.375)]

// `patterns` and `masks` have an image for each projector.
pub fn draw(hall: Hall, plan: Plan, patterns: [Image], masks: [Image]) -> Image {
  view = View(hall, plan, half)
  lower_start = half.height + divider_height
  Image.painted(Pixels { width: half.width, height: lower_start + half.height }, pixel => {
    if pixel.y < F64(half.height) {
      photograph(view, plan, pixel, point => pattern_light(plan, patterns, point))
    } else if pixel.y < F64(lower_start) {
      gray(0.5)
    } else {
      photograph(view, plan, pixel - vec2(0.0, F64(lower_start)), point => {
        scenery_light(plan, masks, point)
      })
    }
  })
}

// `frames` has an image for each projector.
pub fn of_frames(hall: Hall, plan: Plan, frames: [Image]) -> Image {
  view = View(hall, plan, half)
  Image.painted(
    half,
    pixel => photograph(view, plan, pixel, point => frame_light(plan, frames, point)),
  )
}

fn photograph(
  view: View,
  plan: Plan,
  pixel: Vec2<F64>,
  projected: fn(WallPoint) -> Color,
) -> Color {
  var total = gray(0.0)
  for offset in offsets { total += view.light_at(plan, pixel + offset, projected) }
  (total / F64(offsets.size)).map(light => light.pow(1.0 / screen_gamma))
}

// The patterns are all drawn equally bright, so that a dim projector's can be read too.
fn pattern_light(plan: Plan, patterns: [Image], point: WallPoint) -> Color {
  var light = gray(0.0)
  for at, projector in plan.room.projectors {
    pixel = plan.room.pixel_lighting(projector, point) else continue
    light += power_of(patterns[at].color_at(pixel), screen_gamma)
  }

  light
}

// The scenery runs on past the picture's border, so it's only the masks that cut it off.
fn scenery_light(plan: Plan, masks: [Image], point: WallPoint) -> Color {
  size = plan.picture.size()
  place = (plan.picture.offset_of(plan.room, point) - vec2(size.x / 2.0, 0.0)) / size.y
  color = scenery.color_at(place).map(level => level.clamp(0.0, 1.0).pow(screen_gamma))

  // A mask is gray, so one of its colors stands for all three.
  color * (lux_from(plan, masks, point).x / plan.blend.brightness.lux)
}

// The light on a point when each projector shows its frame, as a part of the picture's brightness.
fn frame_light(plan: Plan, frames: [Image], point: WallPoint) -> Color {
  lux_from(plan, frames, point) / plan.blend.brightness.lux
}

// The lux on a point when each projector shows its image.
fn lux_from(plan: Plan, images: [Image], point: WallPoint) -> Color {
  var lux = gray(0.0)
  for at, projector in plan.room.projectors {
    pixel = plan.room.pixel_lighting(projector, point) else continue
    lux += power_of(images[at].color_at(pixel), projector.gamma) * projector.lux_on(point)
  }

  lux
}

// The part of its full light that a signal gives. `pow` is the slowest part of a
// preview, and a gray needs it only once.
fn power_of(signal: Color, gamma: F64) -> Color {
  if signal == gray(signal.x) {
    gray(signal.x.pow(gamma))
  } else {
    signal.map(level => level.pow(gamma))
  }
}
