// A plain model of a hall, which shares no geometry with the program. A place on the wall is in
// meters along it and above the floor.
import math { tau }
import vectors { Vec2, Vec3, vec2, vec3 }
import ./hall { Hall, Projector }
import ./halls

// `spare` is how many meters thicker all around the pillars are taken to be.
pub data Model { hall: Hall, pieces: List<Piece>, spare: F64 }

// It begins `start` meters along the wall.
pub data Piece { from: Vec2<F64>, to: Vec2<F64>, start: F64, length: F64, circle: Circle? }

// The radius is negative if the wall bulges toward the audience.
pub data Circle { center: Vec2<F64>, radius: F64 }

// The place in a projector's image that lights a place on the wall, and the lux of its white there.
pub data Light { pixel: Vec2<F64>, lux: F64 }

pub fn Model.new(described: Hall) -> Model {
  var pieces = List<Piece>(), start = 0.0
  for at in 1..described.wall.points.size {
    (left, right) = (described.wall.points[at - 1], described.wall.points[at])
    (from, to) = (vec2<F64>(left.x, left.y), vec2<F64>(right.x, right.y))
    half = (to - from).length() / 2.0
    var piece = Piece { from, to, start, length: 2.0 * half, circle: none }
    if right.bulge != 0.0 {
      radius = (half * half + right.bulge * right.bulge) / (2.0 * right.bulge)
      backward = rotated(to - from, 90.0) / (2.0 * half)
      piece.circle = Circle {
        center: from.mix(to, 0.5) + backward * (right.bulge - radius),
        radius,
      }

      piece.length = 2.0 * radius.abs() * half.atan2(radius.abs() - right.bulge.abs())
    }

    start += piece.length
    pieces.push(piece)
  }

  Model { hall: described, pieces, spare: 0.0 }
}

// The program may give up a beam that passes within its margin of a pillar. This model's pillars
// are thicker still, so any beam that it lets by is one that the program must have.
pub fn Model.cautious(described: Hall) -> Model { Model { ..Model(described), spare: 0.005 } }

pub fn Model.length(self) -> F64 { @pieces.sum(piece => piece.length) }

// Where a pixel lands. It's none if it meets a pillar or the wall's back first, or misses the wall.
pub fn Model.landing(self, projector: Projector, pixel: Vec2<F64>) -> Vec2<F64>? {
  (width, height) = (F64(projector.pixels.width), F64(projector.pixels.height))
  up = height / 2.0 - pixel.y + projector.lens_shift * height
  rolled = rotated(vec2(pixel.x - width / 2.0, up), -projector.aim.roll)
  tilted = rotated(vec2(projector.throw_ratio * width, rolled.y), projector.aim.tilt)
  turned = rotated(vec2(rolled.x, tilted.x), -projector.aim.turn)
  from = lens_of(projector)
  (distance, along) = try @walk(from.xy(), turned / turned.length())
  vec2(along, from.z + tilted.y / turned.length() * distance)
}

// It's none if the projector's light doesn't get to the place.
pub fn Model.light(self, projector: Projector, place: Vec2<F64>) -> Light? {
  (spot, normal) = @spot(place.x)
  from = lens_of(projector)
  path = vec3(spot.x, spot.y, place.y) - from
  unturned = rotated(path.xy(), projector.aim.turn)
  untilted = rotated(vec2(unturned.y, path.z), -projector.aim.tilt)
  unrolled = rotated(vec2(unturned.x, untilted.y), projector.aim.roll)
  if untilted.x <= 0.0 { return none }

  // This is on a screen that's a meter ahead of the lens, in parts of the image's width and height.
  (width, height) = (F64(projector.pixels.width), F64(projector.pixels.height))
  screen = vec2(1.0, height / width) / projector.throw_ratio
  part = unrolled / untilted.x / screen - vec2(0.0, projector.lens_shift)
  if part.max_abs_component() > 0.5 { return none }

  (_, along) = try @walk(from.xy(), path.xy() / path.xy().length())
  if (along - place.x).abs() > 1e-6 { return none }

  candelas = projector.lumens / (screen.x * screen.y) * (path.length() / untilted.x).powi(3)
  Light {
    pixel: vec2((0.5 + part.x) * width, (0.5 - part.y) * height),
    lux: candelas / path.length_squared() * -path.xy().dot(normal) / path.length(),
  }
}

// All the light that gets to a place.
pub fn Model.lux(self, place: Vec2<F64>) -> F64 {
  @hall.projectors.sum(projector => @light(projector, place)?.lux else 0.0)
}

// The light on the dimmest of `side` by `side` samples, which start at `corner`. The `cell` between
// them is in millimeters, since 46 times 0.1 would round to just past a corner that's at 4.6.
pub fn Model.dimmest(self, corner: Vec2<F64>, cell: Vec2<F64>, side: Int) -> F64 {
  var least = F64.infinity()
  for x in 0..side {
    for y in 0..side {
      least = min(least, @lux(corner + cell * vec2(F64(x), F64(y)) / 1000.0))
    }
  }

  least
}

// Goes straight across the floor until it meets the wall's front. Returns how far that was, and how
// far along the wall it ended.
fn Model.walk(self, from: Vec2<F64>, heading: Vec2<F64>) -> (F64, F64)? {
  var distance = F64.infinity(), along: F64? = none
  for piece in @pieces {
    for (ahead, offset) in piece.meetings(from, heading) {
      if 0.0 < ahead < distance and -1e-9 <= offset <= piece.length + 1e-9 {
        distance = ahead
        along = if piece.spot(offset).1.dot(heading) < 0.0 { piece.start + offset } else { none }
      }
    }
  }

  for pillar in @hall.pillars {
    center = vec2<F64>(pillar.x, pillar.y)
    nearest = from + heading * (center - from).dot(heading).clamp(0.0, distance)
    if (center - nearest).length() <= pillar.diameter / 2.0 + @spare { return none }
  }

  (distance, try along)
}

// The place on the floor that's this far along the wall, and the way that the wall faces there.
fn Model.spot(self, along: F64) -> (Vec2<F64>, Vec2<F64>) {
  // Here a corner belongs to the piece on its left. The program's rounding may put it on either.
  piece = @pieces[@pieces[1..].count(later => later.start < along)]
  piece.spot(along - piece.start)
}

fn Piece.spot(self, offset: F64) -> (Vec2<F64>, Vec2<F64>) {
  circle =
    @circle else return (@from.mix(@to, offset / @length), rotated(@to - @from, -90.0) / @length)

  spoke = rotated(@from - circle.center, -(offset / circle.radius).to_degrees())
  (circle.center + spoke, -spoke / circle.radius)
}

// Where a line meets the piece's own line or circle: how far ahead, and how far along the piece.
fn Piece.meetings(self, from: Vec2<F64>, heading: Vec2<F64>) -> List<(F64, F64)> {
  circle = @circle else {
    run = (@to - @from) / @length
    slant = heading.cross(run)
    return [((@from - from).cross(run) / slant, (@from - from).cross(heading) / slant)]
  }

  (middle, aside) = ((circle.center - from).dot(heading), (circle.center - from).cross(heading))
  if aside.abs() > circle.radius.abs() { return [] }

  half = (circle.radius * circle.radius - aside * aside).sqrt()
  [middle - half, middle + half].map(ahead => {
    (first, spoke) = (@from - circle.center, from + heading * ahead - circle.center)
    angle = spoke.cross(first).atan2(spoke.dot(first)) * circle.radius.sign()
    (ahead, (if angle < -1e-9 { angle + tau } else { angle }) * circle.radius.abs())
  })
}

fn lens_of(projector: Projector) -> Vec3<F64> {
  vec3<F64>(projector.position.x, projector.position.y, projector.position.z)
}

// Counterclockwise.
pub fn rotated(arrow: Vec2<F64>, degrees: F64) -> Vec2<F64> {
  (cos, sin) = (degrees.to_radians().cos(), degrees.to_radians().sin())
  vec2(arrow.x * cos - arrow.y * sin, arrow.x * sin + arrow.y * cos)
}

test "the model throws 1,200 lumens on 4 by 3 meters of a flat wall" {
  projector = halls.straight("a", 0.0)
  model = Model(halls.flat([projector]))
  expect model.landing(projector, vec2(0.0, 0.0)) is some(corner)
    and (corner - vec2(3.0, 3.5)).length() < 1e-9
  expect model.light(projector, vec2(6.0, 1.0)) is some(light)
    and (light.pixel - vec2(120.0, 100.0)).length() < 1e-9
    and light.lux.is_near(100.0, 1e-9)
  expect model.light(projector, vec2(7.1, 1.0)) is none
}
