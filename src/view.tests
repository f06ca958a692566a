import ./hall { Position, Proportions }
import ./halls { borrowed, flat, straight }

const pixels = Pixels { width: 200, height: 100 }

// Whether the middle of the view shows a part of the wall that the projectors could light.
fn sees_wall(hall: Hall) -> Bool {
  plan = Plan(hall)
  View(hall, plan, pixels).light_at(plan, vec2(100.0, 50.0), _ => gray(1.0)).x > 1.0
}

test "the whole picture is in view, with or without a seat" {
  hall = Hall {
    ..halls.small_example(),
    seat: each(none, some(Position { x: -3.0, y: 0.0, z: 3.0 })),
  }

  plan = Plan(hall)
  last = plan.picture.samples.side - 1
  point = plan.picture.sample(plan.room, each(0, last / 2, last), each(0, last))
  expect View(hall, plan, pixels).camera.pixel_toward(point.position()) is not none
}

test "a pillar hides the wall only if it's in front of the seat" {
  seat = Position { x: 0.0, y: -4.0, z: 1.2 }
  for (y, is_seen) in [(-2.0, false), (-6.0, true), (8.0, true)] {
    hall = flat([straight("a", 0.05)], [Pillar { x: 0.0, y, diameter: 0.5 }])
    expect sees_wall(Hall { ..hall, seat }) == is_seen
  }
}

test "the picture doesn't show through the back of the wall" {
  expect not sees_wall(Hall {
    ..flat([straight("a", 0.05)]),
    seat: Position { x: 0.0, y: 9.0, z: 1.2 },
  })
}

test "a kink in the middle of the wall doesn't move the usual seat to one side" {
  var kinked = flat([straight("a", 0.05)])
  kinked.wall.points.insert(1, hall.OutlinePoint { x: -0.2, y: 6.0 })
  kinked.wall.points.insert(2, hall.OutlinePoint { x: 0.3, y: 6.3 })
  expect View(kinked, Plan(kinked), pixels).camera.position.x.abs() < 0.5
}

// The part of the picture's width that can be seen from the usual seat.
fn part_seen(hall: Hall) -> F64 {
  plan = Plan(hall)
  (view, side) = (View(hall, plan, pixels), plan.picture.samples.side)
  var seen = 0
  for x in 0..side {
    point = plan.picture.sample(plan.room, x, side / 2)
    pixel = view.camera.pixel_toward(point.position()) else continue
    light = view.light_at(plan, pixel, shown => {
      gray(if shown.spot.along.is_near(point.spot.along, 1e-6) { 1.0 } else { 0.0 })
    })

    if light.x > 1.0 { seen += 1 }
  }

  F64(seen) / F64(side)
}

// A part of the wall, a meter wide, juts out by `depth`, or is set back if that's negative. The
// projectors light all of the wall between them.
fn with_chimney(left: F64, depth: F64) -> Hall {
  var described = flat([-4.0, 4.0].map(x => hall.Projector {
    ..straight("p{x.to_int_clamped()}", x),
    throw_ratio: 0.3,
  }))

  (right, front) = (left + 1.0, 6.0 - depth)
  described.wall.points = [
    (-5.0, 6.0),
    (left, 6.0),
    (left, front),
    (right, front),
    (right, 6.0),
    (5.0, 6.0),
  ].map(((x, y)) => hall.OutlinePoint { x, y })
  Hall { ..described, picture: hall.Proportions { wide: 4, high: 1 } }
}

test "the usual seat faces the picture when its middle is on the side of a chimney" {
  expect part_seen(with_chimney(0.2, 0.5)) > 0.85
}

test "the usual seat isn't just behind a pillar" {
  pair =
    flat([straight("a", -1.85), straight("b", 1.85)], [Pillar { x: 0.0, y: -1.2, diameter: 0.5 }])
  expect part_seen(Hall { ..pair, picture: hall.Proportions { wide: 3, high: 1 } }) > 0.85
}

type Aside = Int where -15 <= it <= 15
type Behind = Int where 5 <= it <= 70

test "wherever a chimney, a niche or a pillar is, the usual seat sees most of the picture" (
  left: Aside,
  is_niche: Bool,
  pillar_x: Aside,
  pillar_y: Behind,
) {
  var described = with_chimney(F64(left) / 10.0, if is_niche { -0.5 } else { 0.5 })
  described.pillars = [Pillar { x: F64(pillar_x) / 10.0, y: F64(pillar_y) / -10.0, diameter: 0.5 }]
  expect part_seen(described) > 0.75
}

// The size of a photo's preview.
const preview_pixels = Pixels { width: 1280, height: 512 }

fn is_in_view(view: View, plan: Plan, offset: Vec2<F64>) -> Bool {
  place = plan.picture.corner(plan.room) + offset
  point = WallPoint { spot: plan.room.wall.spot_at(place.x), height: place.y }
  view.camera.pixel_toward(point.position()) is not none
}

fn expect_whole_photo(hall: Hall) {
  plan = Plan(hall)
  (view, size) = (View(hall, plan, preview_pixels), plan.picture.size())
  for across in [-0.75, 0.0, 0.75] {
    for up in [0.0, size.y] {
      expect is_in_view(view, plan, vec2(size.x / 2.0 + across * size.y, up))
    }
  }
}

fn borrowed_at(name: Str, x: F64, y: F64, z: F64) -> hall.Projector {
  hall.Projector { ..borrowed(name, x), position: Position { x, y, z } }
}

test "the usual seat sees all of a 3:2 photo that's high on the wall" {
  var high = halls.along([(-1.0, 6.0), (1.0, 6.0)], [borrowed_at("a", 0.0, 0.0, 7.5)])
  high.wall = hall.WallShape { ..high.wall, bottom: 7.0, top: 8.125 }
  expect_whole_photo(high)
}

// A picture of 12:1 on three walls.
fn three_walls() -> Hall {
  sides = [("l", 2.0), ("r", -2.0)].map(((name, x)) => hall.Projector {
    ..borrowed_at(name, x, 4.0, 2.5),
    aim: Aim { turn: -45.0 * x },
    throw_ratio: 0.5,
  })

  points = [(-3.0, 0.0), (-3.0, 8.0), (3.0, 8.0), (3.0, 0.0)]
  var room = halls.along(points, [borrowed_at("a", 0.0, 0.0, 2.5)] + sides)
  room.wall = hall.WallShape { ..room.wall, bottom: 1.5, top: 3.3 }
  Hall { ..room, picture: Proportions { wide: 12, high: 1 } }
}

test "a seat at the back of a room sees all of a 3:2 photo, though the picture is on three walls" {
  expect_whole_photo(Hall {
    ..three_walls(),
    sample_spacing: 0.1,
    seat: Position { x: 0.0, y: 0.0, z: 1.3 },
  })
}

test "a front seat in the example sees all of a 3:2 photo" {
  expect_whole_photo(Hall { ..halls.small_example(), seat: Position { x: 0.0, y: 5.0, z: 1.3 } })
}

type Venue = example | three_walls | high | tall | coarse

fn Venue.hall(self) -> Hall {
  var plain = flat([straight("a", 0.05)])
  match self {
    :example => return halls.small_example()
    :three_walls => return Hall { ..three_walls(), sample_spacing: 0.2 }
    :high => {
      plain.wall = hall.WallShape { ..plain.wall, bottom: 20.0, top: 24.0 }
      plain.projectors[0].position.z = 22.0
    }
    :tall => plain.picture = Proportions { wide: 1, high: 3 }
    :coarse => plain.sample_spacing = 1.0
  }

  plain
}

type Bearing = Int where -180 <= it <= 180
type Doublings = Int where 0 <= it <= 12
type EyeHeight = Int where -2 <= it <= 30

// The seat is from one sample_spacing to a few hundred meters from the picture's middle.
test "from any seat, the picture's middle is in view from bottom to top" (
  venue: Venue,
  seat: (Bearing, Doublings, EyeHeight)?,
) {
  var hall = venue.hall()
  plan = Plan(hall)
  size = plan.picture.size()
  if seat is some((bearing, doublings, eye)) {
    (angle, distance) = (F64(bearing).to_radians(), hall.sample_spacing * 1.6.powi(doublings))
    middle = plan.room.wall.spot_at(plan.picture.corner(plan.room).x + size.x / 2.0)
    place = middle.place + vec2(angle.sin(), -angle.cos()) * distance
    hall.seat = Position { x: place.x, y: place.y, z: F64(eye) }
  }

  view = View(hall, plan, preview_pixels)
  for up in [0.0, size.y] { expect is_in_view(view, plan, vec2(size.x / 2.0, up)) }
}
