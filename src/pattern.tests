import vectors { vec2 }
import ./hall { Hall, Pillar, Proportions }
import ./halls { borrowed, flat, straight }
import ./model { Model }

// On a picture of 12 by 6 meters, whose squares are a meter wide.
fn shade_at(x: F64, y: F64, pixel_size: F64 = 0.005) -> F64 {
  shade(vec2(x, y), vec2(12.0, 6.0), pixel_size)
}

test "the lines, the border, the diagonals and the circle are drawn" {
  (x, y) = each((4.0, 0.5), (-4.5, 1.0), (6.01, 0.5), (0.5, -3.0), (-3.3, 1.65), (0.7, 2.4))
  expect shade_at(x, y) == 1.0
}

test "the rest is dim, and the lines stop at the border" {
  expect shade_at(4.5, 0.5) == inside_glow
  expect shade_at(7.0, 0.0) == outside_glow
}

test "a line doesn't vanish between large pixels" { expect shade_at(4.04, 0.5, 0.1) > 0.5 }

test "each projector has its own color, and leaves pillars dark" {
  pillar = Pillar { x: -0.35, y: 3.0, diameter: 0.2 }
  hall = flat([straight("a", 0.05), straight("b", 1.05)], [pillar])
  plan = Plan(Hall { ..hall, picture: Proportions { wide: 4, high: 1 } })
  (first, second) = (draw(plan, 0), draw(plan, 1))
  expect first.color_at(vec2(48.0, 60.0)) == gray(0.0)
  expect first.color_at(vec2(120.0, 5.0)).dominant_axis() == 0
  expect second.color_at(vec2(120.0, 5.0)).dominant_axis() == 1
}

test "the colors are red, green, blue, yellow, magenta and cyan, and then repeat" {
  plan = Plan(flat(List.filled_by(7, at => straight("p{at}", 0.05))))
  channels = List.filled_by(7, at => {
    color = draw(plan, at).color_at(vec2(80.0, 5.0))
    [color.x, color.y, color.z].map(level => if level > 0.1 { "1" } else { "0" }).join("")
  })

  expect channels == ["100", "010", "001", "110", "101", "011", "100"]
}

test "a projector that misses the wall still glows, so that it can be aimed" {
  plan = Plan(flat([straight("a", 0.05), straight("stray", 20.0)]))
  expect draw(plan, 1).color_at(vec2(80.0, 60.0)).y.is_near(outside_glow, 0.01)
}

test "a projector that's switched off doesn't glow, on the wall or off it" {
  plan = Plan(flat([straight("a", 0.05), straight("b", 4.05)]))
  dark = draw(Plan { ..plan, room: plan.room.switched_off(1) }, 1)
  expect dark == Image.painted(dark.pixels, _ => gray(0.0))
}

// Halfway from the background's 77 to 255.
fn is_bright(grid: Image, pixel: Vec2<F64>) -> Bool {
  grid.color_at(pixel).max_abs_component() * 255.0 > 165.5
}

test "a side wall that's lit at a slant has all its upright lines" {
  points = [(-1.0, 3.0), (-1.0, 6.0), (2.0, 6.0)]
  hall = Hall {
    ..halls.along(points, [borrowed("a", 0.0)]),
    picture: Proportions { wide: 8, high: 3 },
  }

  plan = Plan(hall)
  expect plan.blend.brightness.lux.is_near(32.0, 1e-6)

  // The side wall has six of them, and those at 2.08 and 2.41 meters are the fourth and fifth.
  (grid, size) = (draw(plan, 0), plan.picture.size())
  for count in 2..8 {
    along = plan.picture.corner(plan.room).x + size.x / 2.0 - F64(count) * size.y / 6.0
    expect Model(hall).light(hall.projectors[0], vec2(along, 2.2)) is some(light)
      and is_bright(grid, light.pixel)
  }
}
