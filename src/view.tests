import ./hall { Position }
import ./halls { flat, straight }

const pixels = Pixels { width: 200, height: 100 }

// Whether the middle of the view shows a part of the wall that the projectors could light.
fn sees_wall(hall: Hall) -> Bool {
  plan = Plan(hall)
  View(hall, plan, pixels).light_at(plan, vec2(100.0, 50.0), _ => gray(1.0)).x > 1.0
}

test "the whole picture is in view, with or without a seat" {
  hall = Hall {
    ..halls.small_example(),
    seat: each(none, some(Position { x: -3.0, y: 0.0, z: 3.0 })),
  }

  plan = Plan(hall)
  last = plan.picture.samples.side - 1
  point = plan.picture.sample(plan.room, each(0, last / 2, last), each(0, last))
  expect View(hall, plan, pixels).camera.pixel_toward(point.position()) is not none
}

test "a pillar hides the wall only if it's in front of the seat" {
  seat = Position { x: 0.0, y: -4.0, z: 1.2 }
  for (y, is_seen) in [(-2.0, false), (-6.0, true), (8.0, true)] {
    hall = flat([straight("a", 0.05)], [Pillar { x: 0.0, y, diameter: 0.5 }])
    expect sees_wall(Hall { ..hall, seat }) == is_seen
  }
}

test "the picture doesn't show through the back of the wall" {
  expect not sees_wall(Hall {
    ..flat([straight("a", 0.05)]),
    seat: Position { x: 0.0, y: 9.0, z: 1.2 },
  })
}

test "a kink in the middle of the wall doesn't move the usual seat to one side" {
  var kinked = flat([straight("a", 0.05)])
  kinked.wall.points.insert(1, hall.WallPoint { x: -0.2, y: 6.0 })
  kinked.wall.points.insert(2, hall.WallPoint { x: 0.3, y: 6.3 })
  expect View(kinked, Plan(kinked), pixels).camera.position.x.abs() < 0.5
}
