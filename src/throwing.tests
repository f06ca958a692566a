// Throws finished images at the wall, a pixel at a time, to where the model lands them.
import vectors { Vec2, vec2 }
import ./hall { Hall, Projector }
import ./image { Color, Image, gray }
import ./model { Model }
import ./plan { Plan }

// Calls `visit` with the middle of each of a projector's pixels.
pub fn each_pixel(projector: Projector, visit: fn(Vec2<F64>)) {
  for y in 0..projector.pixels.height {
    for x in 0..projector.pixels.width { visit(vec2(F64(x) + 0.5, F64(y) + 0.5)) }
  }
}

// The picture is cut into 15 by 6 patches. For each pixel that isn't black, this calls `arrive`
// with where it lands, in patches from the lower left corner, and with its lumens. It expects no
// light to fall anywhere but in the picture.
pub fn throw_on_patches(hall: Hall, plan: Plan, images: [Image], arrive: fn(Vec2<F64>, Color)) {
  model = Model(hall)
  (corner, size) = (plan.picture.corner(plan.room), plan.picture.size())
  for at, projector in hall.projectors {
    lumens_per_pixel = projector.lumens / F64(projector.pixels.width * projector.pixels.height)
    each_pixel(projector, pixel => {
      levels = images[at].color_at(pixel)
      if levels == gray(0.0) { return }

      landed = model.landing(projector, pixel) else panic("a pixel that's on misses the wall")
      patch = (landed - corner) / size * vec2(15.0, 6.0)
      expect 0.0 < patch.x < 15.0 and 0.0 < patch.y < 6.0
      arrive(patch, levels.map(level => level.pow(projector.gamma)) * lumens_per_pixel)
    })
  }
}
