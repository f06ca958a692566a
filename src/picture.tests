import random
import ./hall { Hall, Pillar, Proportions }
import ./halls { flat, straight }

// The picture's left, bottom, width and height, in meters.
fn placed_in(hall: Hall, wide: hall.RatioTerm, high: hall.RatioTerm) -> List<F64> {
  room = Room(hall)
  grid = Grid(room.wall, Proportions { wide, high }, hall.sample_spacing)
  picture = choose(room, grid, hall.least_lux)
  (corner, size) = (picture.corner(room), picture.size())
  [corner.x, corner.y, size.x, size.y].map(length => length.round_to(6))
}

test "one projector's picture is as wide as its light, and near the middle of the wall" {
  // The light runs from 3.05 to 7.05 meters along the wall.
  expect placed_in(flat([straight("a", 0.05)]), 2, 1) == [3.1, 1.0, 3.9, 1.95]
}

test "overlapping projectors make one wide picture" {
  expect placed_in(flat([straight("a", -1.55), straight("b", 1.55)]), 4, 1)
    == [1.5, 1.125, 7.0, 1.75]
}

test "a picture doesn't cross a gap between projectors" {
  expect placed_in(flat([straight("a", -2.05), straight("b", 2.15)]), 4, 1)[2] == 3.9
}

test "a picture stays beside a shadow, unless another projector fills it" {
  // The shadow runs from 4.05 to 4.45 meters along the wall.
  pillar = Pillar { x: -0.35, y: 3.0, diameter: 0.2 }
  expect placed_in(flat([straight("a", 0.05)], [pillar]), 2, 1) == [4.5, 1.35, 2.5, 1.25]
  expect placed_in(flat([straight("a", 0.05), straight("b", 1.05)], [pillar]), 2, 1)[2] == 4.9
}

test "there's no picture if the light misses the wall" {
  expect placed_in(flat([straight("a", 20.0)]), 16, 9) fails NothingFits { .. }
}

test "light that falls short of least_lux by less than a billionth is enough, and no other" {
  // The projector puts 100 lux on the wall.
  described = flat([straight("a", 0.05)])
  expect placed_in(Hall { ..described, least_lux: each(5e-324, 100.0, 100.000_000_09) }, 2, 1)
    == [3.1, 1.0, 3.9, 1.95]
  expect placed_in(Hall { ..described, least_lux: 100.000_000_11 }, 2, 1) fails NothingFits { .. }
}

test "light that a pillar blocks doesn't count toward least_lux" {
  // Both projectors light the same place, but a's shadow runs from 4.05 to 4.45 along the wall.
  pillar = Pillar { x: -0.35, y: 3.0, diameter: 0.2 }
  described = flat([straight("a", 0.05), straight("b", 1.05)], [pillar])
  expect placed_in(Hall { ..described, least_lux: 150.0 }, 2, 1) == [4.5, 1.35, 2.5, 1.25]
}

test "of two equal pictures, the one that's fewer meters from the wall's middle wins" {
  // Both images are a meter wide. One is 1.55 meters to the right, and the other 0.9 up.
  right = hall.Projector { ..straight("right", 1.55), throw_ratio: 6.0 }
  var upper = hall.Projector { ..straight("upper", 0.05), throw_ratio: 6.0 }
  upper.position.z = 2.9
  placed = placed_in(flat([right, upper]), 4, 1)
  expect placed[0] == 4.6 and placed[2] == 0.9
}

test "no equally large picture is nearer to the wall's middle" {
  // Each image has the same size, and lies the same way on the samples, so they all tie.
  var rng = random.new(u64(each(0..20))), projectors = List<hall.Projector>()
  for at in 0..4 {
    var projector = hall.Projector {
      ..straight("p{at}", 0.013 + F64(rng.below(31) - 15) / 5.0),
      throw_ratio: 6.0,
    }

    projector.position.z = 2.007 + F64(rng.below(15) - 7) / 5.0
    projectors.push(projector)
  }

  room = Room(flat(projectors))
  proportions = each(
    Proportions { wide: 4, high: 1 },
    Proportions { wide: 1, high: 1 },
    Proportions { wide: 1, high: 2 },
  )
  grid = Grid(room.wall, proportions, 0.2)
  chosen = choose(room, grid, 0.0)
  side = chosen.samples.side
  for column in 0..=grid.columns - side {
    for row in 0..=grid.rows - side {
      if every x in 0..side {
        every y in 0..side {
          room.is_lit(grid.sample(room.wall, column + x, row + y), 0.0)
        }
      } {
        samples = Square { column, row, side }
        other = Picture { grid, samples, rectangle: grid.rectangle(samples) }
        expect from_middle(room, chosen) <= from_middle(room, other) + 1e-9
      }
    }
  }
}

fn from_middle(room: Room, picture: Picture) -> F64 {
  (picture.corner(room) + picture.size() / 2.0 - vec2(5.0, 2.0)).length()
}
