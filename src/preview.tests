import ./halls { flat, straight }
import ./mask

test "the preview shows what the given images throw on the wall" {
  hall = flat([straight("a", 0.05)])
  plan = Plan(hall)
  black = Image.painted(hall.projectors[0].pixels, _ => gray(0.0))
  lit = mask.draw(plan, 0)
  (upper, lower) = (vec2(640.0, 150.0), vec2(640.0, 666.0))

  grids_only = draw(hall, plan, [lit], [black])
  expect grids_only.color_at(upper) == gray(1.0) and grids_only.color_at(lower).x < 0.2

  show_only = draw(hall, plan, [black], [lit])
  expect show_only.color_at(upper).x < 0.2 and show_only.color_at(lower).x > 0.5

  // Beside the picture, the wall stays dark.
  expect show_only.color_at(vec2(100.0, 666.0)).x < 0.2
}
