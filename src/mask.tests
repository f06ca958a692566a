import vectors { vec2 }
import ./hall { Hall, Pillar, Proportions }
import ./halls { flat, straight }

fn wide_plan(hall: Hall) -> Plan {
  Plan(Hall { ..hall, picture: Proportions { wide: 4, high: 1 } })
}

test "a projector with twice the lumens is turned down to half, by its own gamma" {
  bright = hall.Projector { ..straight("b", 1.55, 2400.0), gamma: 2.0 }
  plan = wide_plan(flat([straight("a", -1.55), bright]))
  expect level(plan, 0, vec2(80.0, 60.0)).is_near(1.0, 1e-6)
  expect level(plan, 1, vec2(80.0, 60.0)).is_near(F64(0.5).sqrt(), 1e-6)
}

test "the mask is black above the picture, and on a pillar" {
  pillar = Pillar { x: -0.35, y: 3.0, diameter: 0.2 }
  mask = draw(wide_plan(flat([straight("a", 0.05), straight("b", 1.05)], [pillar])), 0)
  expect mask.color_at(vec2(20.0, 60.0)) == gray(1.0)
  expect mask.color_at(each(vec2(20.0, 5.0), vec2(48.0, 60.0))) == gray(0.0)
}

test "there's no dark seam where projectors overlap by less than a cell" {
  // Their light overlaps from 5.03 to 5.07 meters along the wall, and no sample is in between.
  plan = wide_plan(flat([straight("a", -1.93), straight("b", 2.03)]))
  for millimeters in 5001..5100 by 2 {
    point = WallPoint { spot: plan.room.wall.spot_at(F64(millimeters) / 1000.0), height: 2.0 }
    var power = 0.0
    for at, projector in plan.room.projectors {
      pixel = plan.room.pixel_lighting(projector, point) else continue
      power += level(plan, at, pixel).pow(2.2)
    }

    expect power.is_near(1.0, 1e-6)
  }
}
