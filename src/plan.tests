// Checks the finished pictures against a plain model of the hall, by throwing each pixel's lumens
// at the wall and adding up what arrives.
import vectors { Vec2, vec2 }
import ./hall { Projector, Proportions, WallPoint }
import ./halls { Shape }
import ./mask
import ./model { Model, rotated }
import ./pattern
import ./report
import ./seams

fn lumens_per_pixel(projector: Projector) -> F64 {
  projector.lumens / F64(projector.pixels.width * projector.pixels.height)
}

fn each_pixel(projector: Projector, visit: fn(Vec2<F64>)) {
  for y in 0..projector.pixels.height {
    for x in 0..projector.pixels.width { visit(vec2(F64(x) + 0.5, F64(y) + 0.5)) }
  }
}

test "the program and the model agree on what light gets to each sample of the whole wall" {
  set_time_limit(120s)
  hall = halls.odd(each(Shape.all), each(1, 2))
  plan = Plan(hall)
  expect plan.room.wall.length.is_near(Model(hall).length(), 1e-9)

  // The program may also give up a beam that passes within its margin of a pillar.
  (model, cautious) = (Model(hall), Model(hall, spare: 0.005))
  var lit = 0
  for column in 0..plan.picture.grid.columns {
    for row in 0..plan.picture.grid.rows by 7 {
      point = plan.picture.grid.sample(plan.room.wall, column, row)
      place = vec2(F64(40 * column), F64(200 + 16 * row)) / 1000.0
      for at, projector in plan.room.projectors {
        if plan.room.pixel_lighting(projector, point) is some(pixel) {
          expect model.light(hall.projectors[at], place) is some(light)
            and (light.pixel - pixel).length() < 1e-6
            and light.lux.is_near(projector.lux_on(point), 1e-6)
          lit += 1
        } else {
          expect cautious.light(hall.projectors[at], place) is none
        }
      }
    }
  }

  expect lit > 5000
}

test "the picture is as bright as the light allows, however unequal the projectors" {
  set_time_limit(120s)
  var hall = halls.odd(each(Shape.all), each(2, 8))
  hall.projectors.push(Projector {
    ..halls.straight("extra", 0.3, each(20.0, 900.0)),
    throw_ratio: 1.0,
  })

  (plan, model, cautious) = (Plan(hall), Model(hall), Model(hall, spare: 0.005))
  (corner, side) = (plan.picture.corner(plan.room), plan.picture.samples.side)

  // The truth is between these, since the program keeps a margin around the pillars.
  var most = F64.infinity(), least = F64.infinity()
  for x in 0..side {
    for y in 0..side {
      place = corner + vec2(F64(40 * x), F64(16 * y)) / 1000.0
      most = min(most, model.lux(place))
      least = min(least, cautious.lux(place))
    }
  }

  expect least - 1e-6 < plan.blend.brightness.lux < most + 1e-6
}

// In these halls a cell is 100 by 40 millimeters, and the samples start 200 above the floor.
fn coarse(shape: Shape, seed: Int, least_lux: F64) -> Hall {
  Hall { ..halls.odd(shape, seed), sample_spacing: 0.1, least_lux }
}

fn coarse_place(column: Int, row: Int) -> Vec2<F64> {
  vec2(F64(100 * column), F64(200 + 40 * row)) / 1000.0
}

test "the picture has least_lux at every sample, and no larger one has" {
  set_time_limit(120s)
  hall = coarse(each(Shape.all), each(2, 5), each(40.0, 130.0))
  (plan, model, cautious) = (Plan(hall), Model(hall), Model(hall, spare: 0.005))
  (grid, chosen) = (plan.picture.grid, plan.picture.samples)
  expect every x in 0..chosen.side {
    every y in 0..chosen.side {
      model.lux(coarse_place(chosen.column + x, chosen.row + y)) >= hall.least_lux
    }
  }

  is_bright = List.filled_by(grid.columns, column => {
    List.filled_by(grid.rows, row => cautious.lux(coarse_place(column, row)) >= hall.least_lux)
  })

  larger = chosen.side + 1
  for column in 0..=grid.columns - larger {
    for row in 0..=grid.rows - larger {
      expect is_bright[column..][..larger].any(samples => samples[row..][..larger].has(false))
    }
  }
}

test "setting least_lux to the printed brightness gives the same picture again" {
  set_time_limit(120s)
  hall = coarse(each(Shape.all), each(2, 5), each(0.0, 130.0))
  plan = Plan(hall)
  line = report.describe(hall, plan).lines()[3]
  printed = line.words().get(1)?.to_float() else panic("the fourth line has the brightness")
  again = Plan(Hall { ..hall, least_lux: printed })
  expect again.picture == plan.picture and again.blend == plan.blend
}

test "the masks are even in a picture that least_lux has made smaller" {
  set_time_limit(120s)
  hall = halls.odd(each(Shape.bay, Shape.wave), 2)
  brighter = Hall { ..hall, least_lux: 1.2 * Plan(hall).blend.brightness.lux }
  expect Plan(brighter).picture.samples.side < Plan(hall).picture.samples.side
  expect_even(brighter)
}

test "the masks are even once the others have taken over from a projector that's switched off" {
  set_time_limit(120s)
  var hall = Hall { ..halls.odd(each(Shape.bay, Shape.wave), 2), least_percent: 20 }
  hall.projectors.insert(1, Projector { ..hall.projectors[1], name: "twin", lumens: 600.0 })
  expect not Plan(hall).room.projectors[1].is_on
  expect_even(hall)
}

// Light meters stand at the corners of 15 by 6 patches of the picture. Returns their readings, as
// parts of the picture's brightness, and expects no light to fall anywhere else.
fn meter_readings(hall: Hall, plan: Plan) -> List<List<F64>> {
  model = Model(hall)
  (corner, size) = (plan.picture.corner(plan.room), plan.picture.size())

  // Each pixel's lumens go to the four meters around it, the nearest getting the most, so that no
  // reading depends on how pixels line up.
  var lumens = [[0.0; 7]; 16]
  for at, projector in hall.projectors {
    image = mask.draw(plan, at)
    each_pixel(projector, pixel => {
      level = image.color_at(pixel).x
      if level == 0.0 { return }

      landed = model.landing(projector, pixel) else panic("a pixel that's on hits a pillar")
      patch = (landed - corner) / size * vec2(15.0, 6.0)
      expect 0.0 < patch.x < 15.0 and 0.0 < patch.y < 6.0
      (column, row) = (patch.x.floor().to_int_clamped(), patch.y.floor().to_int_clamped())
      for (x, y) in [(column, row), (column + 1, row), (column, row + 1), (column + 1, row + 1)] {
        nearness = (1.0 - (patch.x - F64(x)).abs()) * (1.0 - (patch.y - F64(y)).abs())
        lumens[x][y] += nearness * level.pow(projector.gamma) * lumens_per_pixel(projector)
      }
    })
  }

  due = size.x / 15.0 * size.y / 6.0 * plan.blend.brightness.lux
  lumens.map(column => column.map(arrived => arrived / due))
}

test "the masks make an even picture, and spill nothing on the pillar or around the picture" {
  seed = each(0..9)
  hall = halls.crooked(seed)
  plan = Plan(hall)
  (corner, size) = (plan.picture.corner(plan.room), plan.picture.size())
  readings = meter_readings(hall, plan)

  // Only the samples are sure to be lit. The first hall has a real gap between two of them, so its
  // meters may read low there, but only where the user is warned of it.
  warned = seams.find(plan.room, plan.picture)
  for x in 1..15 {
    (from, to) = (corner.x + size.x * F64(x - 1) / 15.0, corner.x + size.x * F64(x + 1) / 15.0)
    is_at_gap = seed == 0 and warned.any(seam => seam.from < to and from < seam.to)
    least = if is_at_gap { 0.9 } else { 0.99 }
    for y in 1..6 { expect least < readings[x][y] < 1.01 }
  }
}

fn expect_even(hall: Hall, tolerance: F64 = 0.01) {
  for column in meter_readings(hall, Plan(hall))[1..15] {
    for reading in column[1..6] { expect (reading - 1.0).abs() < tolerance }
  }
}

test "the masks are even across corners and bumps, however a projector hangs" {
  set_time_limit(120s)
  (shape, seed) = (each(Shape.all), each(2, 5))
  var hall = halls.odd(shape, seed)

  // A pixel has just one level. These projectors have so few that only three or four columns of
  // them graze a side of the chimney, so there it takes a real projector's pixels to be even within
  // 1%.
  if shape is :chimney {
    expect_even(hall, tolerance: 0.02)
    for at in 0..3 {
      hall.projectors[at].pixels = Pixels { width: 1280, height: 800 }
    }
  }

  expect_even(hall)
}

test "the masks are even when the picture is so dim that they have only a few levels" {
  set_time_limit(120s)
  var hall = halls.odd(each(Shape.bay, Shape.chimney), 2)
  hall.projectors[2].lumens = each(100.0, 10.0, 1.0)
  expect Plan(hall).blend.brightness.lux < 7.0
  expect_even(hall)
}

test "every projector's grid lines land on the same lines of the wall" {
  expect_grids_line_up(halls.crooked(each(0..4)))
}

test "the grids line up across corners and bumps, however a projector hangs" {
  set_time_limit(120s)
  expect_grids_line_up(halls.odd(each(Shape.all), each(1, 2)))
}

fn expect_grids_line_up(hall: Hall) {
  (plan, model, cautious) = (Plan(hall), Model(hall), Model(hall, spare: 0.005))
  size = plan.picture.size()
  middle = plan.picture.corner(plan.room) + size / 2.0
  var on_lines = 0
  for at, projector in hall.projectors {
    image = pattern.draw(plan, at)
    each_pixel(projector, pixel => {
      // This is in the grid's squares, of which the picture has 15 by 6.
      landed = model.landing(projector, pixel) else return
      place = (landed - middle).abs() / (size.y / 6.0)
      if place.x > 7.4 or place.y > 2.9 { return }

      level = image.color_at(pixel).max_abs_component()
      from_line = min((place.x - place.x.round()).abs(), (place.y - place.y.round()).abs())
      from_others = min((place.length() - 2.5).abs(), (place.y - 0.4 * place.x).abs())

      // A line is never thinner than a pixel, and a pixel that only grazes the wall is long.
      if min(from_line, from_others) > 0.1 and level >= 0.35 {
        expect [vec2(1.0, 0.0), vec2(-1.0, 0.0), vec2(0.0, 1.0), vec2(0.0, -1.0)].any(step => {
          model.landing(projector, pixel + step) is some(next)
            and min(from_line, from_others) * (size.y / 6.0) < (next - landed).length()
        })
      }

      // Only a pixel that passes within a pillar's margin may be black.
      if from_line < 0.005 and (level > 0.0 or cautious.landing(projector, pixel) is not none) {
        expect level > 0.7
        on_lines += 1
      }
    })
  }

  expect on_lines > 500
}

test "a wing of the wall that points straight at the projector isn't part of the picture" {
  var winged = halls.flat([Projector { ..halls.straight("a", -3.0), throw_ratio: 0.5 }])
  winged.wall.points = [(-2.0, 3.0), (-1.0, 6.0), (5.0, 6.0)].map(((x, y)) => WallPoint { x, y })
  plan = Plan(winged)

  // The wing is 3.16 meters long. Beyond it, 1,200 lumens are spread over 12 by 9 meters.
  expect plan.picture.corner(plan.room).x.is_near(3.2, 1e-9)
  expect plan.blend.brightness.lux.is_near(1200.0 / 108.0, 1e-9)
}

type Tens = Int where -3 <= it <= 3
type Swing = Int where 0 <= it <= 13
type Cells = Int where 1 <= it <= 20
type Term = Int where 1 <= it <= 16

// A front wall that's 4 meters long, and the picture that fills it. `slant` and `bend` are in tens
// of degrees, and the projector is `aside` half meters to the right.
data Front { slant: Tens, bend: Tens, aside: Tens, high: Term, extra_width: Term }

fn Front.hall(self) -> Hall {
  angle = F64(10 * @bend).to_radians() / 2.0
  (half_chord, bulge) = if @bend == 0 {
    (2.0, 0.0)
  } else {
    (2.0 * angle.sin() / angle, 2.0 * (1.0 - angle.cos()) / angle)
  }

  half = rotated(vec2(half_chord, 0.0), F64(10 * @slant))
  projector = Projector { ..halls.straight("a", F64(@aside) / 2.0), throw_ratio: 0.4 }
  var hall = halls.along([(-half.x, 6.0 - half.y), (half.x, 6.0 + half.y)], [projector])
  hall.wall.points[1].bulge = bulge
  hall.picture = Proportions { wide: @high + @extra_width, high: @high }
  hall.wall.top = 1.000_001 + 4.0 * F64(@high) / F64(hall.picture.wide)
  Hall { ..hall, sample_spacing: 0.1 }
}

// The far end of a side wall, which is swung away from pointing straight at the lens. If it's swung
// outward, it casts no shadow on the front wall.
fn side_wall_end(corner: WallPoint, lens: Vec2<F64>, degrees: Int, length: F64) -> WallPoint {
  heading = rotated((lens - corner.place()).normalize_or_zero(), F64(degrees))
  end = corner.place() + heading * length
  WallPoint { x: end.x, y: end.y }
}

fn expect_front_light(front: Front, left: Swing, right: Swing, cells: Cells) {
  var hall = front.hall()
  (model, height) = (Model(hall), 4.0 * F64(hall.picture.high) / F64(hall.picture.wide))
  var lux = F64.infinity()
  for x in 0..=40 {
    for y in 0..=40 {
      lux = min(lux, model.lux(vec2(F64(x) / 10.0, 1.0 + F64(y) / 40.0 * height)))
    }
  }

  [first, last] = copy hall.wall.points else panic("a front wall has two points")
  (lens, length) = (hall.projectors[0].position.point().xy(), F64(cells) / 10.0)
  hall.wall.points = [
    side_wall_end(first, lens, -15 * left, length),
    first,
    last,
    side_wall_end(last, lens, 15 * right, length),
  ]

  // A cell can be a few nanometers short, to keep its proportions.
  for least_lux in [0.0, 0.9999 * lux] {
    plan = Plan(Hall { ..hall, least_lux })
    expect plan.picture.corner(plan.room).x.is_near(length, 1e-5)
    expect plan.picture.size().x.is_near(4.0, 1e-5)
    expect (plan.blend.brightness.lux / lux).is_near(1.0, 1e-5)
    expect seams.find(plan.room, plan.picture).is_empty()
  }
}

test "a picture from corner to corner has the light of its own wall, whatever is beyond" (
  front: Front,
  left: Swing,
  right: Swing,
  cells: Cells,
) {
  set_time_limit(120s)
  expect_front_light(front, left, right, cells)
}

test "side walls that point straight at the lens cast no shadow on the corners" {
  expect_front_light(Front { slant: 2, bend: -1, aside: 0, high: 1, extra_width: 1 }, 0, 0, 19)
}

test "a picture that's on a side wall by as little as a millimeter has that wall's light" {
  (left, right) = each((3.999, 4.0), (4.001, 3.998))
  points = [(-2.0, left), (-2.0, 6.0), (2.0, 6.0), (2.0, right)]
  expect Plan(halls.along(points, [halls.borrowed("a", 0.0)])).blend.brightness.lux
    .is_near(64.0, 0.1)
}

test "a picture that ends at a corner isn't brightened by the wall beyond either" {
  // The picture is just the side wall, which the light grazes, and is dimmest at the corner.
  points = each([(-1.0, 2.98), (-1.0, 6.0), (-0.98, 6.0)], [(0.98, 6.0), (1.0, 6.0), (1.0, 2.98)])
  wide_angle = Projector { ..halls.borrowed("a", 0.0), throw_ratio: 0.6 }
  plan =
    Plan(Hall { ..halls.along(points, [wide_angle]), picture: Proportions { wide: 4, high: 3 } })
  expect plan.blend.brightness.lux.is_near(8.0, 1e-6)
}
