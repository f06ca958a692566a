import vectors { vec2 }

fn blocks_beam(from: (Int, Int), to: (Int, Int)) -> Bool {
  disc = Disc { center: Point { x: 0, y: 0 }, radius: 100 }
  disc.blocks(Point { x: from.0, y: from.1 }, Point { x: to.0, y: to.1 })
}

test "a beam that only grazes a pillar is blocked" {
  expect blocks_beam((100, -500), (100, 500))
  expect not blocks_beam((101, -500), (101, 500))
}

test "a pillar behind the projector or the wall blocks nothing" {
  expect not blocks_beam((0, 101), (0, 500))
  expect not blocks_beam((0, -500), (0, -101))
}

test "the longest beam doesn't overflow" {
  expect blocks_beam((-10_000_000, -10_000_000), (10_000_000, 10_000_000))
}

test "rounding to millimeters never frees a beam" (x: i16, y: i16, turn: u16, size: u16) {
  pillar = hall.Pillar {
    x: F64(x) / 3001.0,
    y: F64(y) / 3001.0,
    diameter: 0.001 + F64(size) / 30_001.0,
  }

  outward = vec2(F64(turn).cos(), F64(turn).sin())
  edge = pillar.center() + outward * (pillar.diameter / 2.0)
  run = outward.perpendicular() * 4.0
  expect Disc.around(pillar).blocks(Point.near(edge - run), Point.near(edge + run))

  clear = edge + outward * 0.005
  expect not Disc.around(pillar).blocks(Point.near(clear - run), Point.near(clear + run))
}

test "a beam stays blocked when it and the pillar are both rounded the worst way" {
  // The beam runs diagonally, just inside the pillar. Rounding takes each 0.69 mm from the other.
  pillar = hall.Pillar { x: 0.000_49, y: 0.000_49, diameter: 0.2 }
  (from, to) = (vec2(-0.999_49, 1.141_51), vec2(1.141_51, -0.999_49))
  expect (from.mix(to, 0.5) - pillar.center()).length() < 0.1
  expect not Disc { center: Point { x: 0, y: 0 }, radius: 101 }.blocks(
    Point.near(from),
    Point.near(to),
  )
  expect Disc.around(pillar).blocks(Point.near(from), Point.near(to))
}
