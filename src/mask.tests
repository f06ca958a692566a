import vectors { vec2 }
import ./hall { Hall, Pillar, Proportions }
import ./halls { Shape, flat, straight }
import ./model { Model }
import ./seams
import ./throwing { throw_on_patches }

fn wide_plan(hall: Hall) -> Plan {
  Plan(Hall { ..hall, picture: Proportions { wide: 4, high: 1 } })
}

test "a projector with twice the lumens is turned down to half, by its own gamma" {
  bright = hall.Projector { ..straight("b", 1.55, 2400.0), gamma: 2.0 }
  plan = wide_plan(flat([straight("a", -1.55), bright]))
  expect power(plan, 0, vec2(80.0, 60.0)).is_near(1.0, 1e-6)
  expect power(plan, 1, vec2(80.0, 60.0)).is_near(0.5, 1e-6)

  // That's a signal of 180.3.
  mask = draw(plan, 1)
  signals = List.filled_by(100, x => mask.color_at(vec2(50.0 + F64(x), 60.0)).x * 255.0)
  expect signals.all(signal => signal.round() == 180.0 or signal.round() == 181.0)
  expect (signals.sum() / 100.0).is_near(180.31, 0.03)
}

test "the mask is black above the picture, and on a pillar" {
  pillar = Pillar { x: -0.35, y: 3.0, diameter: 0.2 }
  mask = draw(wide_plan(flat([straight("a", 0.05), straight("b", 1.05)], [pillar])), 0)
  expect mask.color_at(vec2(20.0, 60.0)) == gray(1.0)
  expect mask.color_at(each(vec2(20.0, 5.0), vec2(48.0, 60.0))) == gray(0.0)
}

test "there's no dark seam where projectors overlap by less than a cell" {
  // Their light overlaps from 5.03 to 5.07 meters along the wall, and no sample is in between.
  plan = wide_plan(flat([straight("a", -1.93), straight("b", 2.03)]))
  for millimeters in 5001..5100 by 2 {
    point = WallPoint { spot: plan.room.wall.spot_at(F64(millimeters) / 1000.0), height: 2.0 }
    var total = 0.0
    for at, projector in plan.room.projectors {
      pixel = plan.room.pixel_lighting(projector, point) else continue
      total += power(plan, at, pixel)
    }

    expect total.is_near(1.0, 1e-6)
  }
}

// Light meters stand at the corners of 15 by 6 patches of the picture. Returns their readings, as
// parts of the picture's brightness, and expects no light to fall anywhere else.
fn meter_readings(described: Hall, plan: Plan) -> List<List<F64>> {
  masks = List.filled_by(described.projectors.size, at => draw(plan, at))

  // Each pixel's lumens go to the four meters around it, the nearest getting the most, so that no
  // reading depends on how pixels line up.
  var lumens = [[0.0; 7]; 16]
  throw_on_patches(described, plan, masks, (patch, arrived) => {
    (column, row) = (patch.x.floor().to_int_clamped(), patch.y.floor().to_int_clamped())
    for (x, y) in [(column, row), (column + 1, row), (column, row + 1), (column + 1, row + 1)] {
      nearness = (1.0 - (patch.x - F64(x)).abs()) * (1.0 - (patch.y - F64(y)).abs())
      lumens[x][y] += nearness * arrived.x
    }
  })

  size = plan.picture.size()
  due = size.x / 15.0 * size.y / 6.0 * plan.blend.brightness.lux
  lumens.map(column => column.map(arrived => arrived / due))
}

fn expect_even(described: Hall, tolerance: F64 = 0.01) {
  for column in meter_readings(described, Plan(described))[1..15] {
    for reading in column[1..6] { expect (reading - 1.0).abs() < tolerance }
  }
}

test "the masks make an even picture, and spill nothing on the pillar or around the picture" {
  seed = each(0..9)
  described = halls.crooked(seed)
  plan = Plan(described)
  (corner, size) = (plan.picture.corner(plan.room), plan.picture.size())
  readings = meter_readings(described, plan)

  // Only the samples are sure to be lit. The first hall has a real gap between two of them, so its
  // meters may read low there, but only where the user is warned of it.
  warned = seams.find(plan.room, plan.picture)
  for x in 1..15 {
    (from, to) = (corner.x + size.x * F64(x - 1) / 15.0, corner.x + size.x * F64(x + 1) / 15.0)
    is_at_gap = seed == 0 and warned.any(seam => seam.from < to and from < seam.to)
    least = if is_at_gap { 0.9 } else { 0.99 }
    for y in 1..6 { expect least < readings[x][y] < 1.01 }
  }
}

test "the masks are even across corners and bumps, however a projector hangs" {
  set_time_limit(120s)
  (shape, seed) = (each(Shape.all), each(2, 5))
  var described = halls.odd(shape, seed)

  // A pixel has just one level. These projectors have so few that only three or four columns of
  // them graze a side of the chimney, so there it takes a real projector's pixels to be even within
  // 1%.
  if shape is :chimney {
    expect_even(described, tolerance: 0.02)
    for at in 0..3 {
      described.projectors[at].pixels = hall.Pixels { width: 1280, height: 800 }
    }
  }

  expect_even(described)
}

test "the masks are even when the picture is so dim that they have only a few levels" {
  set_time_limit(120s)
  var described = halls.odd(each(Shape.bay, Shape.chimney), 2)
  described.projectors[2].lumens = each(100.0, 10.0, 1.0)
  expect Plan(described).blend.brightness.lux < 7.0
  expect_even(described)
}

test "the masks are even in a picture that least_lux has made smaller" {
  set_time_limit(120s)
  described = halls.odd(each(Shape.bay, Shape.wave), 2)
  brighter = Hall { ..described, least_lux: 1.2 * Plan(described).blend.brightness.lux }
  expect Plan(brighter).picture.samples.side < Plan(described).picture.samples.side
  expect_even(brighter)
}

test "the masks are even once the others have taken over from a projector that's switched off" {
  set_time_limit(120s)
  var described = Hall { ..halls.odd(each(Shape.bay, Shape.wave), 2), least_percent: 20 }
  described.projectors.insert(1, hall.Projector {
    ..described.projectors[1],
    name: "twin",
    lumens: 600.0,
  })

  expect not Plan(described).room.projectors[1].is_on
  expect_even(described)
}

// Expects the masks to make the picture's brightness at a place, or to give all the light that gets
// there if that's less.
fn expect_even_at(model: Model, plan: Plan, place: Vec2<F64>) {
  var given = 0.0, most = 0.0
  for at, projector in model.hall.projectors {
    light = model.light(projector, place) else continue

    // The model doesn't know of the pillars' margin.
    if plan.room.follow(plan.room.projectors[at], light.pixel) is :pillar { continue }
    given += power(plan, at, light.pixel) * light.lux
    most += light.lux
  }

  expect given.is_near(min(most, plan.blend.brightness.lux), 0.001)
}

test "between samples, the picture is even right up to a corner" {
  set_time_limit(120s)
  described = halls.odd(each(Shape.all), each(2, 5))
  (plan, model) = (Plan(described), Model(described))
  (corner, size) = (plan.picture.corner(plan.room), plan.picture.size())
  for x in 0..3000 {
    for y in 0..7 {
      expect_even_at(
        model,
        plan,
        corner + size * vec2((F64(x) + 0.5) / 3000.0, (F64(y) + 0.5) / 7.0),
      )
    }
  }
}

test "a projector that reaches no sample still fills a shadow between them" {
  // The pole's shadow runs from 5.03 to 5.07 meters along the wall, and the spotlight's image from
  // 5.01 to 5.09.
  spotlight = hall.Projector {
    ..straight("spotlight", 1.05, 1.0),
    aim: hall.Aim { turn: -9.462 },
    throw_ratio: 77.0,
  }

  described = flat([straight("a", 0.05), spotlight], [Pillar { x: 0.05, y: 3.0, diameter: 0.02 }])
  plan = wide_plan(described)
  expect plan.blend.shares.all(column => column.all(sample => sample[1] == 0))
  expect power(plan, 1, vec2(80.0, 60.0)) > 0.0
  for millimeters in 5001..5100 by 2 {
    expect_even_at(Model(described), plan, vec2(F64(millimeters) / 1000.0, 2.0))
  }
}

type Tenths = Int where 1 <= it <= 100

test "each pixel is within a step of its power, and 16 by 16 of them within 3% of one" (
  level: u16,
  gamma: Tenths,
  left: hall.PixelCount,
  top: hall.PixelCount,
) {
  steps = List.filled_by(256, signal => (F64(signal) / 255.0).pow(F64(gamma) / 10.0))
  wanted = (F64(level) / 65_535.0).pow(F64(gamma) / 10.0)
  below = min(Int(level) / 257, 254)
  var total = 0.0
  for x in left..left + 16 {
    for y in top..top + 16 {
      signal = dithered(wanted, steps, vec2(F64(x) - 0.5, F64(y) - 0.5))
      expect signal == below or signal == below + 1
      total += steps[signal]
    }
  }

  // 256 of the R2 numbers are never more than 2.87% from evenly spread.
  expect (total / 256.0 - wanted).abs() <= 0.03 * (steps[below + 1] - steps[below])
}
