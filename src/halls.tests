// Halls that several modules' tests share.
import ./hall { Aim, Hall, Pillar, Pixels, Position, Projector, WallPoint, WallShape }

pub const example_source: Str = embed "../examples/hall.json"

// A flat wall, 6 meters ahead, that runs from x = -5 to 5 and is 4 meters high.
pub fn flat(projectors: [Projector], pillars: [Pillar] = []) -> Hall {
  points: List<WallPoint> = [WallPoint { x: -5.0, y: 6.0 }, WallPoint { x: 5.0, y: 6.0 }]
  Hall {
    wall: WallShape { points, top: 4.0 },
    pillars,
    projectors,
    sample_spacing: 0.1,
    seat: none,
  }
}

// It throws an image of 4 by 3 meters straight at the flat wall, from 0.5 to 3.5 meters up.
pub fn straight(name: Str, x: F64, lumens: F64 = 1200.0) -> Projector {
  Projector {
    name,
    position: Position { x, y: 0.0, z: 2.0 },
    aim: Aim {},
    lumens,
    throw_ratio: 1.5,
    pixels: Pixels { width: 160, height: 120 },
  }
}

// The example, with a coarser grid and fewer pixels, so that tests run quickly.
pub fn small_example() -> Hall {
  var small = hall.parse(example_source)
  small.sample_spacing = 0.06
  for at in 0..small.projectors.size {
    pixels = small.projectors[at].pixels
    small.projectors[at].pixels = Pixels { width: pixels.width / 4, height: pixels.height / 4 }
  }

  small
}
