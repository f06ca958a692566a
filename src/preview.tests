import ./halls { flat, straight }
import ./mask

test "the preview shows what the given images throw on the wall" {
  hall = flat([straight("a", 0.05)])
  plan = Plan(hall)
  black = Image.painted(hall.projectors[0].pixels, _ => gray(0.0))
  lit = mask.draw(plan, 0)
  (upper, lower) = (vec2(640.0, 150.0), vec2(640.0, 666.0))

  grids_only = draw(hall, plan, [lit], [black])
  expect grids_only.color_at(upper) == gray(1.0) and grids_only.color_at(lower).x < 0.2

  show_only = draw(hall, plan, [black], [lit])
  expect show_only.color_at(upper).x < 0.2 and show_only.color_at(lower).x > 0.5

  // Beside the picture, the wall stays dark.
  expect show_only.color_at(vec2(100.0, 666.0)).x < 0.2
}

test "the preview's picture is even, whatever each projector's lumens and gamma" {
  bright = hall.Projector { ..straight("b", 1.55, 4800.0), gamma: 1.5 }
  wide = hall.Proportions { wide: 5, high: 2 }
  plan = Plan(Hall { ..flat([straight("a", -1.55), bright]), picture: wide })
  masks = [mask.draw(plan, 0), mask.draw(plan, 1)]
  for x in [10, 20, 50, 60] {
    expect masked_lux(plan, masks, plan.picture.sample(plan.room, x, 30)).is_near(100.0, 1.5)
  }
}
