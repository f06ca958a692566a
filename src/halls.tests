// Halls that several modules' tests share.
import random
import ./hall {
  Aim, Hall, Pillar, Pixels, Position, Projector, Proportions, OutlinePoint, WallShape,
}

pub const example_source: Str = embed "../examples/hall.json"

// A flat wall, 6 meters ahead, that runs from x = -5 to 5 and is 4 meters high.
pub fn flat(projectors: [Projector], pillars: [Pillar] = []) -> Hall {
  points: List<OutlinePoint> = [OutlinePoint { x: -5.0, y: 6.0 }, OutlinePoint { x: 5.0, y: 6.0 }]
  Hall {
    wall: WallShape { points, top: 4.0 },
    pillars,
    projectors,
    sample_spacing: 0.1,
    seat: none,
  }
}

// It throws an image of 4 by 3 meters straight at the flat wall, from 0.5 to 3.5 meters up.
pub fn straight(name: Str, x: F64, lumens: F64 = 1200.0) -> Projector {
  Projector {
    name,
    position: Position { x, y: 0.0, z: 2.0 },
    aim: Aim {},
    lumens,
    throw_ratio: 1.5,
    pixels: Pixels { width: 160, height: 120 },
  }
}

// They overlap by 0.9 meters, and b has twice the lumens.
pub fn two_projectors() -> Hall {
  Hall {
    ..flat([straight("a", -1.55), straight("b", 1.55, 2400.0)]),
    picture: Proportions { wide: 5, high: 2 },
  }
}

// The flat wall with a square picture. The projectors stand 5 cm higher, so that the edges of their
// images fall between rows of samples.
pub fn square(projectors: [Projector], least_lux: hall.Lux = 0.0) -> Hall {
  var described = flat(projectors)
  for at in 0..projectors.size { described.projectors[at].position.z += 0.05 }
  Hall { ..described, picture: Proportions { wide: 1, high: 1 }, least_lux }
}

// It puts 100 lux on a picture that's 2.9 meters square.
pub fn lone_projector(least_lux: hall.Lux = 0.0) -> Hall {
  square([straight("a", 0.05)], least_lux)
}

// a lights all of the picture, and b just its right edge.
pub fn with_sliver(least_percent: hall.LeastPercent) -> Hall {
  Hall { ..square([straight("a", 0.05), straight("b", 3.15)]), least_percent }
}

// A wall through these points, from 1 to 3.25 meters up, with samples at the usual spacing.
pub fn along(points: [(F64, F64)], projectors: [Projector]) -> Hall {
  corners: List<OutlinePoint> = points.map(((x, y)) => OutlinePoint { x, y })
  Hall { wall: WallShape { points: corners, bottom: 1.0, top: 3.25 }, projectors, seat: none }
}

// A wall of 4 by 2.25 meters, which a picture of 16:9 fills.
pub fn screen(projectors: [Projector]) -> Hall { along([(-2.0, 6.0), (2.0, 6.0)], projectors) }

// From x = 0, it puts 192 lux on all of the screen.
pub fn borrowed(name: Str, x: F64, lumens: F64 = 3000.0) -> Projector {
  pixels = Pixels { width: 1280, height: 800 }
  Projector { ..straight(name, x, lumens), throw_ratio: 1.2, pixels }
}

// Half of a round column, whose sides the light only grazes.
pub fn round_wall(least_lux: hall.Lux = 0.0) -> Hall {
  points: List<OutlinePoint> = [
    OutlinePoint { x: -3.0, y: 8.0 },
    OutlinePoint { x: 3.0, y: 8.0, bulge: -3.0 },
  ]
  Hall {
    ..square([Projector { ..straight("a", 0.0, 3000.0), throw_ratio: 1.0 }], least_lux),
    wall: WallShape { points, bottom: 0.5, top: 3.5 },
    picture: Proportions { wide: 3, high: 1 },
    sample_spacing: 0.06,
  }
}

// The example, with a coarser grid and fewer pixels, so that tests run quickly.
pub fn small_example() -> Hall {
  var small = hall.parse(example_source)
  small.sample_spacing = 0.06
  for at in 0..small.projectors.size {
    pixels = small.projectors[at].pixels
    small.projectors[at].pixels = Pixels { width: pixels.width / 4, height: pixels.height / 4 }
  }

  small
}

fn between(edit rng: random.Rng, low: F64, high: F64) -> F64 { low + (high - low) * rng.float() }

// Three crooked projectors and a pillar, before a wall that curves from (-5, 6) to (5, 6).
pub fn crooked(seed: Int) -> Hall {
  var rng = random.new(u64(seed)), projectors = List<Projector>()
  for at in 0..3 {
    side = F64(at - 1)
    projectors.push(Projector {
      name: "p{at}",
      position: Position {
        x: side * between(edit rng, -1.0, 2.0),
        y: 0.0,
        z: between(edit rng, 1.5, 2.5),
      },
      aim: Aim {
        turn: side * between(edit rng, 10.0, 20.0),
        tilt: between(edit rng, -5.0, 5.0),
        roll: between(edit rng, -8.0, 8.0),
      },
      lumens: between(edit rng, 1500.0, 5000.0),
      throw_ratio: between(edit rng, 1.1, 1.4),
      pixels: Pixels { width: 400, height: 250 },
      lens_shift: between(edit rng, -0.1, 0.1),
      gamma: between(edit rng, 1.8, 2.4),
    })
  }

  bulge = between(edit rng, 0.3, 1.5) * if seed % 3 == 0 { -0.5 } else { 1.0 }
  points: List<OutlinePoint> = [
    OutlinePoint { x: -5.0, y: 6.0 },
    OutlinePoint { x: 5.0, y: 6.0, bulge },
  ]
  Hall {
    wall: WallShape { points, bottom: 0.2, top: 4.0 },
    pillars: [Pillar { x: between(edit rng, -1.5, 1.5), y: 3.0, diameter: 0.2 }],
    projectors,
    picture: Proportions { wide: 5, high: 2 },
    sample_spacing: 0.04,
    seat: none,
  }
}

// Walls of several pieces. From some projectors, the last four hide a part of themselves.
pub type Shape = corner | nose | bay | wave | step | chimney | column | horseshoe

// Each point is an x, a y and a bulge.
fn Shape.points(self) -> List<(F64, F64, F64)> {
  match self {
    :corner => [(-4.0, 3.5, 0.0), (0.3, 7.5, 0.0), (4.0, 3.5, 0.0)]
    :nose => [(-5.0, 7.5, 0.0), (-0.4, 5.0, 0.0), (5.0, 7.5, 0.0)]
    :bay => [(-5.0, 4.0, 0.0), (-2.0, 6.5, 0.0), (2.0, 6.5, 0.7), (5.0, 4.0, 0.0)]
    :wave => [(-5.0, 6.0, 0.0), (0.0, 6.0, 0.8), (5.0, 6.0, -0.8)]
    :step => [(-5.0, 6.5, 0.0), (0.2, 6.5, 0.0), (0.25, 5.9, 0.0), (5.0, 5.9, 0.0)]
    :chimney => [
      (-5.0, 6.5, 0.0),
      (-0.3, 6.5, 0.0),
      (-0.25, 6.0, 0.0),
      (0.25, 6.0, 0.0),
      (0.3, 6.5, 0.0),
      (5.0, 6.5, 0.0),
    ]
    :column => [(-5.0, 6.5, 0.0), (-0.4, 6.5, 0.0), (0.4, 6.5, -0.35), (5.0, 6.5, 0.4)]
    :horseshoe => [(-5.0, 2.5, 0.0), (-3.0, 2.5, 0.0), (3.0, 2.5, 4.5), (5.0, 2.5, 0.0)]
  }
}

// A crooked hall with one of those walls, and a second pillar. Its first projector hangs upside
// down from the ceiling, and with an odd seed, its second lies on its side.
pub fn odd(shape: Shape, seed: Int) -> Hall {
  var described = crooked(seed)
  described.wall.points = shape.points().map(((x, y, bulge)) => OutlinePoint { x, y, bulge })
  described.pillars.push(Pillar { x: 3.5, y: 3.2, diameter: 0.3 })

  edit hung = described.projectors[0]
  hung.position.z = 3.5
  hung.aim.roll += 180.0
  hung.lens_shift = 0.5
  if seed % 2 == 1 { described.projectors[1].aim.roll += 90.0 }
  described
}
