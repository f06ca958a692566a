import vectors { vec3 }
import ./frame
import ./halls { flat, straight }
import ./mask
import ./photo

test "the preview shows what the given images throw on the wall" {
  hall = flat([straight("a", 0.05)])
  plan = Plan(hall)
  black = Image.painted(hall.projectors[0].pixels, _ => gray(0.0))
  lit = mask.draw(plan, 0)
  (upper, lower) = (vec2(640.0, 150.0), vec2(640.0, 666.0))

  patterns_only = draw(hall, plan, [lit], [black])
  expect patterns_only.color_at(upper) == gray(1.0) and patterns_only.color_at(lower).x < 0.2

  show_only = draw(hall, plan, [black], [lit])
  expect show_only.color_at(upper).x < 0.2 and show_only.color_at(lower).x > 0.5

  // Beside the picture, the wall stays dark.
  expect show_only.color_at(vec2(100.0, 666.0)).x < 0.2
}

test "the preview's picture is even, whatever each projector's lumens and gamma" {
  bright = hall.Projector { ..straight("b", 1.55, 4800.0), gamma: 1.5 }
  wide = hall.Proportions { wide: 5, high: 2 }
  plan = Plan(Hall { ..flat([straight("a", -1.55), bright]), picture: wide })
  masks = [mask.draw(plan, 0), mask.draw(plan, 1)]
  for x in [10, 20, 50, 60] {
    expect lux_from(plan, masks, plan.picture.sample(plan.room, x, 30)).x.is_near(100.0, 1.5)
  }
}

test "a photo's preview has it upright and unmirrored, in its own colors, whatever the gammas" {
  bright = hall.Projector { ..straight("b", 1.55, 4800.0), gamma: 1.5 }
  wide = hall.Proportions { wide: 5, high: 2 }
  described = Hall { ..flat([straight("a", -1.55), bright]), picture: wide }
  plan = Plan(described)
  shown = photo.parse("P3 2 2 4  4 0 0  0 4 0  0 0 4  2 2 2")
  seen = of_frames(described, plan, List.filled_by(2, at => frame.draw(plan, at, shown, 0)))

  // The photo is 2.8 meters square. The wall has a glow of its own.
  camera = View(described, plan, half).camera
  for (x, z, color) in [
    (-1.0, 3.0, vec3(1.0, 0.0, 0.0)),
    (1.0, 3.0, vec3(0.0, 1.0, 0.0)),
    (-1.0, 1.0, vec3(0.0, 0.0, 1.0)),
    (1.0, 1.0, gray(0.5)),
    (2.0, 2.0, gray(0.0)),
  ] {
    pixel = camera.pixel_toward(vec3(x, 6.0, z)) else panic("the picture is in view")
    light = seen.color_at(pixel).map(level => level.pow(2.2)) - gray(0.012)
    expect (light - color.map(level => level.pow(2.2))).max_abs_component() < 0.02
  }
}
