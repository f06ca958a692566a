import vectors { vec2 }
import ./hall { Hall, Pillar, Proportions }
import ./halls { Shape, flat, straight }
import ./model { Model }

fn wide_plan(hall: Hall) -> Plan {
  Plan(Hall { ..hall, picture: Proportions { wide: 4, high: 1 } })
}

test "a projector with twice the lumens is turned down to half, by its own gamma" {
  bright = hall.Projector { ..straight("b", 1.55, 2400.0), gamma: 2.0 }
  plan = wide_plan(flat([straight("a", -1.55), bright]))
  expect power(plan, 0, vec2(80.0, 60.0)).is_near(1.0, 1e-6)
  expect power(plan, 1, vec2(80.0, 60.0)).is_near(0.5, 1e-6)

  // That's a signal of 180.3.
  mask = draw(plan, 1)
  signals = List.filled_by(100, x => mask.color_at(vec2(50.0 + F64(x), 60.0)).x * 255.0)
  expect signals.all(signal => signal.round() == 180.0 or signal.round() == 181.0)
  expect (signals.sum() / 100.0).is_near(180.31, 0.03)
}

test "the mask is black above the picture, and on a pillar" {
  pillar = Pillar { x: -0.35, y: 3.0, diameter: 0.2 }
  mask = draw(wide_plan(flat([straight("a", 0.05), straight("b", 1.05)], [pillar])), 0)
  expect mask.color_at(vec2(20.0, 60.0)) == gray(1.0)
  expect mask.color_at(each(vec2(20.0, 5.0), vec2(48.0, 60.0))) == gray(0.0)
}

test "there's no dark seam where projectors overlap by less than a cell" {
  // Their light overlaps from 5.03 to 5.07 meters along the wall, and no sample is in between.
  plan = wide_plan(flat([straight("a", -1.93), straight("b", 2.03)]))
  for millimeters in 5001..5100 by 2 {
    point = WallPoint { spot: plan.room.wall.spot_at(F64(millimeters) / 1000.0), height: 2.0 }
    var total = 0.0
    for at, projector in plan.room.projectors {
      pixel = plan.room.pixel_lighting(projector, point) else continue
      total += power(plan, at, pixel)
    }

    expect total.is_near(1.0, 1e-6)
  }
}

// Expects the masks to make the picture's brightness at a place, or to give all the light that gets
// there if that's less.
fn expect_even_at(model: Model, plan: Plan, place: Vec2<F64>) {
  var given = 0.0, most = 0.0
  for at, projector in model.hall.projectors {
    light = model.light(projector, place) else continue

    // The model doesn't know of the pillars' margin.
    if plan.room.follow(plan.room.projectors[at], light.pixel) is :pillar { continue }
    given += power(plan, at, light.pixel) * light.lux
    most += light.lux
  }

  expect given.is_near(min(most, plan.blend.brightness.lux), 0.001)
}

test "between samples, the picture is even right up to a corner" {
  set_time_limit(120s)
  described = halls.odd(each(Shape.all), each(2, 5))
  (plan, model) = (Plan(described), Model(described))
  (corner, size) = (plan.picture.corner(plan.room), plan.picture.size())
  for x in 0..3000 {
    for y in 0..7 {
      expect_even_at(
        model,
        plan,
        corner + size * vec2((F64(x) + 0.5) / 3000.0, (F64(y) + 0.5) / 7.0),
      )
    }
  }
}

test "a projector that reaches no sample still fills a shadow between them" {
  // The pole's shadow runs from 5.03 to 5.07 meters along the wall, and the spotlight's image from
  // 5.01 to 5.09.
  spotlight = hall.Projector {
    ..straight("spotlight", 1.05, 1.0),
    aim: hall.Aim { turn: -9.462 },
    throw_ratio: 77.0,
  }

  described = flat([straight("a", 0.05), spotlight], [Pillar { x: 0.05, y: 3.0, diameter: 0.02 }])
  plan = wide_plan(described)
  expect plan.blend.shares.all(column => column.all(sample => sample[1] == 0))
  expect power(plan, 1, vec2(80.0, 60.0)) > 0.0
  for millimeters in 5001..5100 by 2 {
    expect_even_at(Model(described), plan, vec2(F64(millimeters) / 1000.0, 2.0))
  }
}

type Tenths = Int where 1 <= it <= 100

test "each pixel is within a step of its power, and 16 by 16 of them within 3% of one" (
  level: u16,
  gamma: Tenths,
  left: hall.PixelCount,
  top: hall.PixelCount,
) {
  steps = List.filled_by(256, signal => (F64(signal) / 255.0).pow(F64(gamma) / 10.0))
  wanted = (F64(level) / 65_535.0).pow(F64(gamma) / 10.0)
  below = min(Int(level) / 257, 254)
  var total = 0.0
  for x in left..left + 16 {
    for y in top..top + 16 {
      signal = dithered(wanted, steps, vec2(F64(x) - 0.5, F64(y) - 0.5))
      expect signal == below or signal == below + 1
      total += steps[signal]
    }
  }

  // 256 of the R2 numbers are never more than 2.87% from evenly spread.
  expect (total / 256.0 - wanted).abs() <= 0.03 * (steps[below + 1] - steps[below])
}
