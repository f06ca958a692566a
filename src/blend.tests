import ./grid { Grid }
import ./hall { Hall, Pillar, Proportions }
import ./halls { flat, straight }

fn blend_in(hall: Hall) -> Blend {
  room = Room(hall)
  grid = Grid(room.wall, Proportions { wide: 4, high: 1 }, hall.sample_spacing)
  Blend(room, picture.choose(room, grid, hall.least_lux))
}

test "one projector hands over to the next across their overlap" {
  // The picture has 71 columns, and both projectors light those from 31 to 39.
  blend = blend_in(flat([straight("a", -1.55), straight("b", 1.55)]))
  first = blend.shares.map(column => column[10][0])
  expect first[..31].all(share => share == full) and first[40..].all(share => share == 0)
  expect every x in 30..40 { first[x] > first[x + 1] }
  expect blend.shares[35][10] == [500_000, 500_000]
}

// The strength this many meters inside an image, in a picture that's 1.75 meters high.
fn faded(inside: F64) -> F64 {
  part = min(inside / (1.75 / 3.0), 1.0)
  part * part * (3.0 - 2.0 * part)
}

test "each fades over a third of the picture's height, from the true edge of its image" {
  // The overlap runs from 3.05 to 3.95 meters across the picture.
  blend = blend_in(flat([straight("a", -1.55), straight("b", 1.55)]))
  for x in 31..40 {
    (first, second) = (faded(3.95 - F64(x) / 10.0), faded(F64(x) / 10.0 - 3.05))
    expect (F64(blend.shares[x][35][0]) / 1e6).is_near(first / (first + second), 0.001)
  }
}

test "the dimmest projector sets the brightness" {
  blend = blend_in(flat([straight("a", -1.55), straight("b", 1.55, 600.0)]))
  expect blend.brightness.lux.is_near(50.0, 1e-6) and blend.brightness.limited_by == 1
}

test "stacked projectors share by their lumens, and their light adds up" {
  blend = blend_in(flat([straight("a", 0.05), straight("b", 0.05, 3600.0)]))
  expect blend.shares.all(column => column.all(sample => (sample[0] - 250_000).abs() < 50))
  expect blend.brightness.lux.is_near(400.0, 0.1)
}

test "the other projector takes all of a shadow" {
  // The picture starts 3.1 meters along the wall, and a's shadow runs from 4.05 to 4.45.
  pillar = Pillar { x: -0.35, y: 3.0, diameter: 0.2 }
  blend = blend_in(flat([straight("a", 0.05), straight("b", 1.05)], [pillar]))
  expect blend.shares[9][0] == [full, 0]
  expect blend.shares[10..14].all(column => column.all(sample => sample == [0, full]))
  expect blend.shares[14][0][0] > 0
}

test "a pocket projector that's aimed at an overlap doesn't dim the picture" {
  pair = [straight("a", -1.85), straight("b", 1.85)]
  expect blend_in(flat(pair)).brightness.lux.is_near(100.0, 1e-6)
  expect blend_in(flat([pair[0], pair[1], straight("pocket", 0.05, 40.0)])).brightness.lux
    .is_near(100.0, 1e-6)
}

test "a weak projector at its limit isn't blamed, and the others still fade into each other" {
  // a and b overlap in columns 37 to 39, and there the pocket projector has a thirtieth to give.
  pocket = straight("pocket", 0.05, 40.0)
  blend = blend_in(flat([pocket, straight("a", -1.85), straight("b", 1.85, 2400.0)]))
  expect blend.brightness.limited_by == 1
  expect every x in 37..40 { blend.shares[x][10][0] == 33_334 }
  expect every x in 36..40 { blend.shares[x][10][1] > blend.shares[x + 1][10][1] }
}

test "projectors that are too faint for the proof still share by their lumens" {
  lumens = each(1e-60, 1e-300)
  blend = blend_in(flat([straight("a", 0.05, lumens), straight("b", 0.05, 3.0 * lumens)]))
  expect not limits.is_ordinary(blend.brightness.lux)
  expect blend.shares.all(column => column.all(sample => (sample[0] - 250_000).abs() <= 1))
}
