// A projector's alignment pattern, which is square on the wall and warped to fit its pixels. Users
// know it as NAME-grid.ppm, but in the code a grid is always the sampling grid.
import vectors { Vec2, vec2, vec3 }
import ./image { Color, Image, gray }
import ./plan { Plan }
import ./room { Projector, Room, WallPoint }
import ./wall { Spot }

// The pattern has this many squares along the picture's shorter side.
const squares = 6.0

// A square is this many lines wide. The border and the two lines through the middle are bold.
const lines_per_square = 40.0
const bold_lines_per_square = 20.0

// Lines that are out of step show their projectors' own colors.
const tints: List<Color> = [
  vec3(1.0, 0.25, 0.2),
  vec3(0.2, 1.0, 0.25),
  vec3(0.3, 0.45, 1.0),
  vec3(1.0, 0.85, 0.1),
  vec3(1.0, 0.2, 0.9),
  vec3(0.1, 0.9, 1.0),
]

// The light between the lines, and outside the picture, is left on dimly to show where it falls.
const inside_glow = 0.3
const outside_glow = 0.17

// A line may run midway between two pixels. If it's this many pixels wide, it still gives them both
// the faintest shade, which is over halfway from the glow to the full color.
const least_width = 1.4
const faintest = least_width / 2.0

// The pattern's lines that may be near a place. Of the upright and the level ones, that's the
// nearest.
type Line = border | upright | level | rising | falling | circle

// The pattern around a place. That's in meters from the middle of a picture of this `size`, and so
// is the `crossing` of the nearest upright and level lines.
data Patch { place: Vec2<F64>, size: Vec2<F64>, square: F64, crossing: Vec2<F64> }

// Where the next pixel lands, in meters along the wall and up it from this one. If this one
// `is_last` before a shadow, or the edge of the wall or the image, it's where that is.
data Neighbor { offset: Vec2<F64>, is_last: Bool = false }

// A pixel's two neighbors in its row, and the two in its column.
type Neighbors = [[Neighbor; 2]; 2]

pub fn draw(plan: Plan, at: Int) -> Image {
  claim if not plan.room.projectors[at].is_on { result.is_black() }

  projector = plan.room.projectors[at]
  tint = tints[at % tints.size]
  Image.painted(projector.lens.pixels, pixel => {
    point = match plan.room.follow(projector, pixel) {
      :wall(point) => point
      :pillar | :off => return gray(0.0)
      :lost => return tint * outside_glow
    }

    size = plan.picture.size()
    patch = Patch.around(plan.picture.offset_of(plan.room, point) - size / 2.0, size)

    // Most pixels are far from any line, and are spared the time of following their neighbors.
    beam = Beam { room: plan.room, projector, pixel, point }
    if not patch.has_line_within(beam.reach()) { return tint * patch.glow() }
    tint * patch.shade([
      [beam.neighbor(vec2(-1.0, 0.0)), beam.neighbor(vec2(1.0, 0.0))],
      [beam.neighbor(vec2(0.0, -1.0)), beam.neighbor(vec2(0.0, 1.0))],
    ])
  })
}

// The light of one pixel, which lands at `point`.
data Beam { room: read Room, projector: read Projector, pixel: Vec2<F64>, point: WallPoint }

// The neighbors land within this many meters, even round a corner, where pixels may be far longer.
fn Beam.reach(self) -> F64 {
  (along, reach) = (@point.spot.along, @reach_on(@point.spot))
  if @room.wall.corner_near(along, reach) is none { return reach }
  (left, right) = (@room.wall.spot_at(along - reach), @room.wall.spot_at(along + reach))
  max(reach, max(@reach_on(left), @reach_on(right)))
}

// One and a half of a pixel's diagonals, at a spot that's level with this one. For a square pixel
// that's about two sides. A neighbor is only one side away, and the rest allows for pixels that
// grow along a slanting wall.
fn Beam.reach_on(self, spot: Spot) -> F64 {
  if not spot.faces(@projector.place()) { return 0.0 }
  position = WallPoint { ..@point, spot }.position()
  [first, second] = @projector.lens.pixel_sides(position, spot.normal)
  1.5 * (first.length_squared() + second.length_squared()).sqrt()
}

// If the neighbor doesn't land on the same stretch of wall, it finds that stretch's edge by
// halving.
fn Beam.neighbor(self, toward: Vec2<F64>) -> Neighbor {
  if @offset_to(toward) is some(offset) { return Neighbor { offset } }

  var part = 0.0, stride = 1.0, offset = vec2(0.0, 0.0)
  for _ in 0..10 {
    stride /= 2.0
    if @offset_to(toward * (part + stride)) is some(further) {
      (part, offset) = (part + stride, further)
    }
  }

  Neighbor { offset, is_last: true }
}

// It's none if the image has ended there, or its light misses the wall, or has jumped over a hidden
// part of it.
fn Beam.offset_to(self, shift: Vec2<F64>) -> Vec2<F64>? {
  if @projector.lens.pixels_from_edge(@pixel + shift) < 0.0 { return none }
  :wall(other) = @room.follow(@projector, @pixel + shift) else return none
  offset = vec2(other.spot.along - @point.spot.along, other.height - @point.height)
  if offset.x.abs() <= @reach_on(@point.spot) { return offset }

  midway = @room.wall.spot_at(@point.spot.along + offset.x / 2.0)
  if @room.has_clear_path(@projector, midway) { offset } else { none }
}

fn Patch.around(place: Vec2<F64>, size: Vec2<F64>) -> Patch {
  square = min(size.x, size.y) / squares
  Patch { place, size, square, crossing: place.map(length => (length / square).round() * square) }
}

// How far a place is from a line. It's negative on one side.
fn Patch.distance(self, line: Line, place: Vec2<F64>) -> F64 {
  match line {
    :border => max(place.x.abs() - @size.x / 2.0, place.y.abs() - @size.y / 2.0)
    :upright => place.x - @crossing.x
    :level => place.y - @crossing.y
    // Squares all look alike, so the diagonals give away a projector that's out by a whole one. The
    // circle shows whether the picture is stretched.
    :rising => place.cross(@size) / @size.length()
    :falling => place.cross(vec2(@size.x, -@size.y)) / @size.length()
    :circle => place.length() - 2.5 * @square
  }
}

fn Patch.width(self, line: Line) -> F64 {
  is_bold = line is :border
    or (line is :upright and @crossing.x == 0.0)
    or (line is :level and @crossing.y == 0.0)
  @square / if is_bold { bold_lines_per_square } else { lines_per_square }
}

fn Patch.is_outside(self) -> Bool { @distance(:border, @place) > 0.0 }

fn Patch.glow(self) -> F64 {
  if @is_outside() { outside_glow } else { inside_glow }
}

// The other lines stop at the border.
fn Patch.has(self, line: Line) -> Bool { line is :border or not @is_outside() }

fn Patch.has_line_within(self, reach: F64) -> Bool {
  Line.all.any(line => @has(line) and @distance(line, @place).abs() < @width(line) / 2.0 + reach)
}

// The pattern's brightness, for a pixel that has these neighbors.
fn Patch.shade(self, neighbors: Neighbors) -> F64 {
  var shade = @glow()
  for line in Line.all {
    if @has(line) { shade = max(shade, @stroke(line, neighbors)) }
  }

  shade
}

// How much of a pixel a line covers. On a slanting wall a pixel is long one way, so its size is
// measured toward the line, by how much nearer to that its neighbors land.
fn Patch.stroke(self, line: Line, neighbors: Neighbors) -> F64 {
  (signed, width) = (@distance(line, @place), @width(line))
  (distance, side) = (signed.abs(), 1.0.copysign(signed))
  var squared_size = 0.0, least = 0.0
  for pair in neighbors {
    var most = 0.0
    for neighbor in pair {
      // This is negative if the neighbor lands on the line's other side.
      remaining = side * @distance(line, @place + neighbor.offset)
      most = max(most, distance - remaining)

      // No pixel beyond can draw a line that runs along an edge, so this one has to.
      if neighbor.is_last and is_at_line(remaining, distance) { least = faintest }
    }

    squared_size += most * most
  }

  pixel_size = squared_size.sqrt()
  if pixel_size == 0.0 {
    return if distance <= width / 2.0 { 1.0 } else { 0.0 }
  }

  (0.5 + (max(width, least_width * pixel_size) / 2.0 - distance) / pixel_size).clamp(least, 1.0)
}

// Whether an edge that has this far `remaining` to a line is on it, for a pixel that's `distance`
// away. Halving stops just short of an edge, so it's enough to get nineteen twentieths of the way.
fn is_at_line(remaining: F64, distance: F64) -> Bool { remaining <= distance / 20.0 }
