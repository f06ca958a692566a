import math { tau }
import vectors { vec2 }
import ./hall { Hall, Pillar, Proportions }
import ./halls { Shape, borrowed, flat, straight }
import ./model { Model }
import ./throwing { each_pixel }

// On a picture of 12 by 6 meters, whose squares are a meter wide.
fn shade_at(x: F64, y: F64, pixel_size: F64 = 0.005) -> F64 {
  (across, up) = (vec2(pixel_size, 0.0), vec2(0.0, pixel_size))
  Patch.around(vec2(x, y), vec2(12.0, 6.0)).shade([
    [Neighbor { offset: -across }, Neighbor { offset: across }],
    [Neighbor { offset: -up }, Neighbor { offset: up }],
  ])
}

test "the lines, the border, the diagonals and the circle are drawn" {
  (x, y) = each((4.0, 0.5), (-4.5, 1.0), (6.01, 0.5), (0.5, -3.0), (-3.3, 1.65), (0.7, 2.4))
  expect shade_at(x, y) == 1.0
}

test "the rest is dim, and the lines stop at the border" {
  expect shade_at(4.5, 0.5) == inside_glow
  expect shade_at(7.0, 0.0) == outside_glow
}

test "a line doesn't vanish between large pixels" { expect shade_at(4.04, 0.5, 0.1) > 0.5 }

test "each projector has its own color, and leaves pillars dark" {
  pillar = Pillar { x: -0.35, y: 3.0, diameter: 0.2 }
  hall = flat([straight("a", 0.05), straight("b", 1.05)], [pillar])
  plan = Plan(Hall { ..hall, picture: Proportions { wide: 4, high: 1 } })
  (first, second) = (draw(plan, 0), draw(plan, 1))
  expect first.color_at(vec2(48.0, 60.0)) == gray(0.0)
  expect first.color_at(vec2(120.0, 5.0)).dominant_axis() == 0
  expect second.color_at(vec2(120.0, 5.0)).dominant_axis() == 1
}

test "the colors are red, green, blue, yellow, magenta and cyan, and then repeat" {
  plan = Plan(flat(List.filled_by(7, at => straight("p{at}", 0.05))))
  channels = List.filled_by(7, at => {
    color = draw(plan, at).color_at(vec2(80.0, 5.0))
    [color.x, color.y, color.z].map(level => if level > 0.1 { "1" } else { "0" }).join("")
  })

  expect channels == ["100", "010", "001", "110", "101", "011", "100"]
}

test "a projector that misses the wall still glows, so that it can be aimed" {
  plan = Plan(flat([straight("a", 0.05), straight("stray", 20.0)]))
  expect draw(plan, 1).color_at(vec2(80.0, 60.0)).y.is_near(outside_glow, 0.01)
}

test "a projector that's switched off doesn't glow, on the wall or off it" {
  plan = Plan(flat([straight("a", 0.05), straight("b", 4.05)]))
  dark = draw(Plan { ..plan, room: plan.room.switched_off(1) }, 1)
  expect dark == Image.painted(dark.pixels, _ => gray(0.0))
}

fn expect_patterns_line_up(hall: Hall) {
  (plan, model, cautious) = (Plan(hall), Model(hall), Model.cautious(hall))
  size = plan.picture.size()
  middle = plan.picture.corner(plan.room) + size / 2.0
  var on_lines = 0
  for at, projector in hall.projectors {
    image = draw(plan, at)
    each_pixel(projector, pixel => {
      // This is in the pattern's squares, of which the picture has 15 by 6.
      landed = model.landing(projector, pixel) else return
      place = (landed - middle).abs() / (size.y / 6.0)
      if place.x > 7.4 or place.y > 2.9 { return }

      level = image.color_at(pixel).max_abs_component()
      from_line = min((place.x - place.x.round()).abs(), (place.y - place.y.round()).abs())
      from_others = min((place.length() - 2.5).abs(), (place.y - 0.4 * place.x).abs())

      // A line is never thinner than a pixel, and a pixel that only grazes the wall is long.
      if min(from_line, from_others) > 0.1 and level >= 0.35 {
        expect [vec2(1.0, 0.0), vec2(-1.0, 0.0), vec2(0.0, 1.0), vec2(0.0, -1.0)].any(step => {
          model.landing(projector, pixel + step) is some(next)
            and min(from_line, from_others) * (size.y / 6.0) < (next - landed).length()
        })
      }

      // Only a pixel that passes within a pillar's margin may be black.
      if from_line < 0.005 and (level > 0.0 or cautious.landing(projector, pixel) is not none) {
        expect level > 0.7
        on_lines += 1
      }
    })
  }

  expect on_lines > 500
}

test "every projector's pattern lines land on the same lines of the wall" {
  expect_patterns_line_up(halls.crooked(each(0..4)))
}

test "the patterns line up across corners and bumps, however a projector hangs" {
  set_time_limit(120s)
  expect_patterns_line_up(halls.odd(each(Shape.all), each(1, 2)))
}

// Halfway from the background's 77 to 255.
fn is_bright(drawn: Image, pixel: Vec2<F64>) -> Bool {
  drawn.color_at(pixel).max_abs_component() * 255.0 > 165.5
}

test "a side wall that's lit at a slant has all its upright lines" {
  points = [(-1.0, 3.0), (-1.0, 6.0), (2.0, 6.0)]
  hall = Hall {
    ..halls.along(points, [borrowed("a", 0.0)]),
    picture: Proportions { wide: 8, high: 3 },
  }

  plan = Plan(hall)
  expect plan.blend.brightness.lux.is_near(32.0, 1e-6)

  // The side wall has six of them, and those at 2.08 and 2.41 meters are the fourth and fifth.
  (drawn, size) = (draw(plan, 0), plan.picture.size())
  for count in 2..8 {
    along = plan.picture.corner(plan.room).x + size.x / 2.0 - F64(count) * size.y / 6.0
    expect Model(hall).light(hall.projectors[0], vec2(along, 2.2)) is some(light)
      and is_bright(drawn, light.pixel)
  }
}

// The places along each line of the pattern, in squares from the picture's middle. They're close
// enough for squares of up to 150 pixels.
fn lines_of(half: Vec2<F64>) -> List<List<Vec2<F64>>> {
  mirrored = vec2(half.x, -half.y)
  var ends: List<(Vec2<F64>, Vec2<F64>)> = [(-half, half), (-mirrored, mirrored)]
  for x in crossings(half.x) { ends.push((vec2(x, -half.y), vec2(x, half.y))) }
  for y in crossings(half.y) { ends.push((vec2(-half.x, y), vec2(half.x, y))) }

  var lines = ends.map(((from, to)) => {
    steps = ((to - from).length() * 200.0).to_int_clamped()
    List.filled_by(steps + 1, at => from.mix(to, F64(at) / F64(steps)))
  })

  lines.push(List.filled_by(3201, at => {
    angle = tau * F64(at) / 3200.0
    vec2(angle.cos(), angle.sin()) * 2.5
  }))

  lines
}

// The border on either side, and each whole number between.
fn crossings(half: F64) -> List<F64> {
  last = (half - 1e-6).floor().to_int_clamped()
  List.filled_by(2 * last + 1, at => F64(at - last)) + [1e-7 - half, half - 1e-7]
}

// Where the model finds a projector's pattern. Its places are in squares from the picture's middle.
data Throw { model: Model, projector: hall.Projector, middle: Vec2<F64>, square: F64 }

fn Throw.pixel(self, place: Vec2<F64>) -> Vec2<F64>? {
  @model.light(@projector, @middle + place * @square)?.pixel
}

// Whether a square is at least eight pixels each way, at a place.
fn Throw.has_room(self, place: Vec2<F64>) -> Bool {
  here = @pixel(place) else return false
  [vec2(1e-5, 0.0), vec2(-1e-5, 0.0), vec2(0.0, 1e-5)].all(step => {
    not (@pixel(place + step) is some(there) and (there - here).length() < 8e-5)
  })
}

// The middles of the pixels that are within `reach` of a place, across and down.
fn pixels_near(place: Vec2<F64>, reach: F64, pixels: hall.Pixels) -> List<Vec2<F64>> {
  var near = List<Vec2<F64>>()
  (from, to) =
    (place.map(at => (at - reach - 0.5).ceil()), place.map(at => (at + reach - 0.5).floor()))
  for x in from.x.to_int_clamped(0, pixels.width)..=to.x.to_int_clamped(-1, pixels.width - 1) {
    for y in from.y.to_int_clamped(0, pixels.height)..=to.y.to_int_clamped(-1, pixels.height - 1) {
      near.push(image.middle(x, y))
    }
  }

  near
}

// Wherever the squares have room, each line has bright pixels within one of it all the way along,
// which touch each other. No other pixel is brighter than the background.
fn expect_true_lines(described: Hall, at: Int) {
  plan = Plan(described)
  (drawn, size) = (draw(plan, at), plan.picture.size())
  throw = Throw {
    model: Model.cautious(described),
    projector: described.projectors[at],
    middle: plan.picture.corner(plan.room) + size / 2.0,
    square: min(size.x, size.y) / 6.0,
  }

  half = size / throw.square / 2.0
  var is_near = List.filled(drawn.pixels.width * drawn.pixels.height, false)
  for line in lines_of(half) {
    var before = List<Vec2<F64>>()
    for place in line {
      pixel = throw.pixel(place) else {
        before.clear()
        continue
      }

      bright = pixels_near(pixel, 1.0, drawn.pixels).filter(near => is_bright(drawn, near))
      is_joined = before.is_empty()
        or bright.any(near => before.any(other => (near - other).max_abs_component() <= 1.0))
      expect (is_joined and not bright.is_empty()) or not throw.has_room(place)
      before = bright
      for near in pixels_near(pixel, 1.0, drawn.pixels) { is_near[index_of(near, drawn)] = true }
    }
  }

  for pixel in pixels_near(vec2(0.0, 0.0), 1e6, drawn.pixels) {
    if is_near[index_of(pixel, drawn)] or drawn.color_at(pixel).max_abs_component() < 0.303 {
      continue
    }

    landed = throw.model.landing(throw.projector, pixel) else continue
    place = (landed - throw.middle) / throw.square

    // In large squares, a bold line is a twentieth of one wide, which may be several pixels.
    expect from_lines(place.abs(), half) < 0.04 or not throw.has_room(place)
  }
}

fn index_of(pixel: Vec2<F64>, drawn: Image) -> Int {
  pixel.y.floor().to_int_clamped() * drawn.pixels.width + pixel.x.floor().to_int_clamped()
}

fn from_lines(place: Vec2<F64>, half: Vec2<F64>) -> F64 {
  across = min((place.x - place.x.round()).abs(), (place.x - half.x).abs())
  up = min((place.y - place.y.round()).abs(), (place.y - half.y).abs())
  min(min(across, up), min((place.length() - 2.5).abs(), place.cross(half).abs() / half.length()))
}

test "every line is unbroken and in its place, across corners, bumps and shadows" {
  set_time_limit(120s)
  expect_true_lines(halls.odd(each(Shape.all), each(1, 2)), each(0..3))
}

test "every line is unbroken and in its place, far down a side wall" {
  set_time_limit(120s)
  points = [(-1.0, 3.0), (-1.0, 12.0), (3.0, 12.0)]
  expect_true_lines(
    Hall { ..halls.along(points, [borrowed("a", 0.0)]), picture: Proportions { wide: 8, high: 1 } },
    0,
  )
}

type Slant = Int where 0 <= it <= 20
type Roll = Int where -12 <= it <= 12
type Detail = Int where 10 <= it <= 40

test "every line is unbroken and in its place, at any slant, roll and number of pixels" (
  slant: Slant,
  roll: Roll,
  detail: Detail,
) {
  set_time_limit(120s)
  points = [(-1.0 - F64(slant) / 10.0, 3.0), (-1.0, 6.0), (2.0, 6.0)]
  projector = hall.Projector {
    ..straight("a", 0.0),
    aim: hall.Aim { roll: 7.5 * F64(roll) },
    throw_ratio: 0.7,
    pixels: hall.Pixels { width: 10 * detail, height: 9 * detail },
  }

  picture = Proportions { wide: 2, high: 1 }
  expect_true_lines(Hall { ..halls.along(points, [projector]), picture, sample_spacing: 0.1 }, 0)
}
