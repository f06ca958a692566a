// Checks a plan's light, picture and brightness against a plain model of the hall.
import vectors { Vec2, vec2 }
import ./hall { Projector, Proportions, OutlinePoint }
import ./halls { Shape }
import ./model { Model, rotated }
import ./report
import ./seams

test "the program and the model agree on what light gets to each sample of the whole wall" {
  set_time_limit(120s)
  hall = halls.odd(each(Shape.all), each(1, 2))
  plan = Plan(hall)
  expect plan.room.wall.length.is_near(Model(hall).length(), 1e-9)

  (model, cautious) = (Model(hall), Model.cautious(hall))
  var lit = 0
  for column in 0..plan.picture.grid.columns {
    for row in 0..plan.picture.grid.rows by 7 {
      point = plan.picture.grid.sample(plan.room.wall, column, row)
      place = vec2(F64(40 * column), F64(200 + 16 * row)) / 1000.0
      for at, projector in plan.room.projectors {
        if plan.room.pixel_lighting(projector, point) is some(pixel) {
          expect model.light(hall.projectors[at], place) is some(light)
            and (light.pixel - pixel).length() < 1e-6
            and light.lux.is_near(projector.lux_on(point), 1e-6)
          lit += 1
        } else {
          expect cautious.light(hall.projectors[at], place) is none
        }
      }
    }
  }

  expect lit > 5000
}

test "the picture is as bright as the light allows, however unequal the projectors" {
  set_time_limit(120s)
  var hall = halls.odd(each(Shape.all), each(2, 8))
  hall.projectors.push(Projector {
    ..halls.straight("extra", 0.3, each(20.0, 900.0)),
    throw_ratio: 1.0,
  })

  (plan, model, cautious) = (Plan(hall), Model(hall), Model.cautious(hall))
  (corner, side) = (plan.picture.corner(plan.room), plan.picture.samples.side)

  // The truth is between these, since the program keeps a margin around the pillars.
  cell = vec2(40.0, 16.0)
  (least, most) = (cautious.dimmest(corner, cell, side), model.dimmest(corner, cell, side))
  expect least - 1e-6 < plan.blend.brightness.lux < most + 1e-6
}

// In these halls a cell is 100 by 40 millimeters, and the samples start 200 above the floor.
fn coarse(shape: Shape, seed: Int, least_lux: F64) -> Hall {
  Hall { ..halls.odd(shape, seed), sample_spacing: 0.1, least_lux }
}

fn coarse_place(column: Int, row: Int) -> Vec2<F64> {
  vec2(F64(100 * column), F64(200 + 40 * row)) / 1000.0
}

test "the picture has least_lux at every sample, and no larger one has" {
  set_time_limit(120s)
  hall = coarse(each(Shape.all), each(2, 5), each(40.0, 130.0))
  (plan, model, cautious) = (Plan(hall), Model(hall), Model.cautious(hall))
  (grid, chosen) = (plan.picture.grid, plan.picture.samples)
  expect every x in 0..chosen.side {
    every y in 0..chosen.side {
      model.lux(coarse_place(chosen.column + x, chosen.row + y)) >= hall.least_lux
    }
  }

  is_bright = List.filled_by(grid.columns, column => {
    List.filled_by(grid.rows, row => cautious.lux(coarse_place(column, row)) >= hall.least_lux)
  })

  larger = chosen.side + 1
  for column in 0..=grid.columns - larger {
    for row in 0..=grid.rows - larger {
      expect is_bright[column..][..larger].any(samples => samples[row..][..larger].has(false))
    }
  }
}

test "setting least_lux to the printed brightness gives the same picture again" {
  set_time_limit(120s)
  hall = coarse(each(Shape.all), each(2, 5), each(0.0, 130.0))
  plan = Plan(hall)
  line = report.describe_alone(hall, plan).lines()[3]
  printed = line.words().get(1)?.to_float() else panic("the fourth line has the brightness")
  again = Plan(Hall { ..hall, least_lux: printed })
  expect again.picture == plan.picture and again.blend == plan.blend
}

test "a wing of the wall that points straight at the projector isn't part of the picture" {
  var winged = halls.flat([Projector { ..halls.straight("a", -3.0), throw_ratio: 0.5 }])
  winged.wall.points = [(-2.0, 3.0), (-1.0, 6.0), (5.0, 6.0)].map(((x, y)) => OutlinePoint { x, y })
  plan = Plan(winged)

  // The wing is 3.16 meters long. Beyond it, 1,200 lumens are spread over 12 by 9 meters.
  expect plan.picture.corner(plan.room).x.is_near(3.2, 1e-9)
  expect plan.blend.brightness.lux.is_near(1200.0 / 108.0, 1e-9)
}

type Tens = Int where -3 <= it <= 3
type Swing = Int where 0 <= it <= 13
type Cells = Int where 1 <= it <= 20
type Term = Int where 1 <= it <= 16

// A front wall that's 4 meters long, and the picture that fills it. `slant` and `bend` are in tens
// of degrees, and the projector is `aside` half meters to the right.
data Front { slant: Tens, bend: Tens, aside: Tens, high: Term, extra_width: Term }

fn Front.hall(self) -> Hall {
  angle = F64(10 * @bend).to_radians() / 2.0
  (half_chord, bulge) = if @bend == 0 {
    (2.0, 0.0)
  } else {
    (2.0 * angle.sin() / angle, 2.0 * (1.0 - angle.cos()) / angle)
  }

  half = rotated(vec2(half_chord, 0.0), F64(10 * @slant))
  projector = Projector { ..halls.straight("a", F64(@aside) / 2.0), throw_ratio: 0.4 }
  var hall = halls.along([(-half.x, 6.0 - half.y), (half.x, 6.0 + half.y)], [projector])
  hall.wall.points[1].bulge = bulge
  hall.picture = Proportions { wide: @high + @extra_width, high: @high }
  hall.wall.top = 1.000_001 + 4.0 * F64(@high) / F64(hall.picture.wide)
  Hall { ..hall, sample_spacing: 0.1 }
}

// The far end of a side wall, which is swung away from pointing straight at the lens. If it's swung
// outward, it casts no shadow on the front wall.
fn side_wall_end(corner: OutlinePoint, lens: Vec2<F64>, degrees: Int, length: F64) -> OutlinePoint {
  heading = rotated((lens - corner.place()).normalize_or_zero(), F64(degrees))
  end = corner.place() + heading * length
  OutlinePoint { x: end.x, y: end.y }
}

fn expect_front_light(front: Front, left: Swing, right: Swing, cells: Cells) {
  var hall = front.hall()
  (model, height) = (Model(hall), 4.0 * F64(hall.picture.high) / F64(hall.picture.wide))
  lux = model.dimmest(vec2(0.0, 1.0), vec2(100.0, 25.0 * height), 41)

  [first, last] = copy hall.wall.points else panic("a front wall has two points")
  (lens, length) = (hall.projectors[0].position.point().xy(), F64(cells) / 10.0)
  hall.wall.points = [
    side_wall_end(first, lens, -15 * left, length),
    first,
    last,
    side_wall_end(last, lens, 15 * right, length),
  ]

  // A cell can be a few nanometers short, to keep its proportions.
  for least_lux in [0.0, 0.9999 * lux] {
    plan = Plan(Hall { ..hall, least_lux })
    expect plan.picture.corner(plan.room).x.is_near(length, 1e-5)
    expect plan.picture.size().x.is_near(4.0, 1e-5)
    expect (plan.blend.brightness.lux / lux).is_near(1.0, 1e-5)
    expect seams.find(plan.room, plan.picture).is_empty()
  }
}

test "a picture from corner to corner has the light of its own wall, whatever is beyond" (
  front: Front,
  left: Swing,
  right: Swing,
  cells: Cells,
) {
  set_time_limit(120s)
  expect_front_light(front, left, right, cells)
}

test "side walls that point straight at the lens cast no shadow on the corners" {
  expect_front_light(Front { slant: 2, bend: -1, aside: 0, high: 1, extra_width: 1 }, 0, 0, 19)
}

test "a picture that's on a side wall by as little as a millimeter has that wall's light" {
  (left, right) = each((3.999, 4.0), (4.001, 3.998))
  points = [(-2.0, left), (-2.0, 6.0), (2.0, 6.0), (2.0, right)]
  expect Plan(halls.along(points, [halls.borrowed("a", 0.0)])).blend.brightness.lux
    .is_near(64.0, 0.1)
}

test "a picture that ends at a corner isn't brightened by the wall beyond either" {
  // The picture is just the side wall, which the light grazes, and is dimmest at the corner.
  points = each([(-1.0, 2.98), (-1.0, 6.0), (-0.98, 6.0)], [(0.98, 6.0), (1.0, 6.0), (1.0, 2.98)])
  wide_angle = Projector { ..halls.borrowed("a", 0.0), throw_ratio: 0.6 }
  plan =
    Plan(Hall { ..halls.along(points, [wide_angle]), picture: Proportions { wide: 4, high: 3 } })
  expect plan.blend.brightness.lux.is_near(8.0, 1e-6)
}
