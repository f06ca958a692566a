// Checks the finished pictures against a plain model of the hall, by throwing each pixel's lumens
// at the wall and adding up what arrives.
import random
import vectors { Vec2, vec2 }
import ./hall { Aim, Pillar, Pixels, Position, Projector, Proportions, WallPoint, WallShape }
import ./mask
import ./model { Model }
import ./pattern
import ./seams

fn between(edit rng: random.Rng, low: F64, high: F64) -> F64 { low + (high - low) * rng.float() }

// Three crooked projectors and a pillar, before a wall that curves from (-5, 6) to (5, 6).
fn crooked_hall(seed: Int) -> Hall {
  var rng = random.new(u64(seed)), projectors = List<Projector>()
  for at in 0..3 {
    side = F64(at - 1)
    projectors.push(Projector {
      name: "p{at}",
      position: Position {
        x: side * between(edit rng, -1.0, 2.0),
        y: 0.0,
        z: between(edit rng, 1.5, 2.5),
      },
      aim: Aim {
        turn: side * between(edit rng, 10.0, 20.0),
        tilt: between(edit rng, -5.0, 5.0),
        roll: between(edit rng, -8.0, 8.0),
      },
      lumens: between(edit rng, 1500.0, 5000.0),
      throw_ratio: between(edit rng, 1.1, 1.4),
      pixels: Pixels { width: 400, height: 250 },
      lens_shift: between(edit rng, -0.1, 0.1),
      gamma: between(edit rng, 1.8, 2.4),
    })
  }

  bulge = between(edit rng, 0.3, 1.5) * if seed % 3 == 0 { -0.5 } else { 1.0 }
  points: List<WallPoint> = [WallPoint { x: -5.0, y: 6.0 }, WallPoint { x: 5.0, y: 6.0, bulge }]
  Hall {
    wall: WallShape { points, bottom: 0.2, top: 4.0 },
    pillars: [Pillar { x: between(edit rng, -1.5, 1.5), y: 3.0, diameter: 0.2 }],
    projectors,
    picture: Proportions { wide: 5, high: 2 },
    sample_spacing: 0.04,
    seat: none,
  }
}

fn each_pixel(projector: Projector, visit: fn(Vec2<F64>)) {
  for y in 0..projector.pixels.height {
    for x in 0..projector.pixels.width { visit(vec2(F64(x) + 0.5, F64(y) + 0.5)) }
  }
}

test "the masks make an even picture, and spill nothing on the pillar or around the picture" {
  seed = each(0..9)
  hall = crooked_hall(seed)
  (plan, model) = (Plan(hall), Model(hall))
  (corner, size) = (plan.picture.corner(plan.room), plan.picture.size())

  // Light meters stand at the corners of 15 by 6 patches. Each pixel's lumens go to the four around
  // it, the nearest getting the most, so that no meter's reading depends on how pixels line up.
  var lumens = [[0.0; 7]; 16]
  for at, projector in hall.projectors {
    image = mask.draw(plan, at)
    each_pixel(projector, pixel => {
      level = image.color_at(pixel).x
      if level == 0.0 { return }

      landed = model.landing(projector, pixel) else panic("a pixel that's on hits the pillar")
      patch = (landed - corner) / size * vec2(15.0, 6.0)
      expect 0.0 < patch.x < 15.0 and 0.0 < patch.y < 6.0
      (column, row) = (patch.x.floor().to_int_clamped(), patch.y.floor().to_int_clamped())
      for (x, y) in [(column, row), (column + 1, row), (column, row + 1), (column + 1, row + 1)] {
        nearness = (1.0 - (patch.x - F64(x)).abs()) * (1.0 - (patch.y - F64(y)).abs())
        lumens[x][y] += nearness * level.pow(projector.gamma) * projector.lumens / (400.0 * 250.0)
      }
    })
  }

  // Only the samples are sure to be lit. The first hall has a real gap between two of them, so its
  // meters may read low there, but only where the user is warned of it.
  warned = seams.find(plan.room, plan.picture)
  for x in 1..15 {
    (from, to) = (corner.x + size.x * F64(x - 1) / 15.0, corner.x + size.x * F64(x + 1) / 15.0)
    is_at_gap = seed == 0 and warned.any(seam => seam.from < to and from < seam.to)
    least = if is_at_gap { 0.9 } else { 0.99 }
    for y in 1..6 {
      lux = lumens[x][y] / (size.x / 15.0 * size.y / 6.0)
      expect least < lux / plan.blend.brightness.lux < 1.01
    }
  }
}

test "every projector's grid lines land on the same lines of the wall" {
  hall = crooked_hall(each(0..4))
  (plan, model) = (Plan(hall), Model(hall))
  size = plan.picture.size()
  middle = plan.picture.corner(plan.room) + size / 2.0
  var on_lines = 0
  for at, projector in hall.projectors {
    image = pattern.draw(plan, at)
    each_pixel(projector, pixel => {
      // This is in the grid's squares, of which the picture has 15 by 6.
      place = ((model.landing(projector, pixel) else return) - middle).abs() / (size.y / 6.0)
      if place.x > 7.4 or place.y > 2.9 { return }

      level = image.color_at(pixel).max_abs_component()
      from_line = min((place.x - place.x.round()).abs(), (place.y - place.y.round()).abs())
      is_near_others = (place.length() - 2.5).abs() < 0.1 or (place.y - 0.4 * place.x).abs() < 0.1
      if from_line > 0.1 and not is_near_others { expect level < 0.35 }

      // A pixel that passes within the pillar's margin is black.
      if from_line < 0.005 and level > 0.0 {
        expect level > 0.7
        on_lines += 1
      }
    })
  }

  expect on_lines > 500
}
