// The wall as seen from above: a chain of arcs and straight pieces. It's upright, so what's in
// sight from where doesn't depend on height.
import vectors { Vec2 }
import ./hall { OutlinePoint, WallShape }

// Rounding mustn't let a ray slip through the joint between two pieces, so they overlap this much.
const joint_overlap = 1e-7

// Nor must it put a place that's in line with the wall in front of it, so "in front" starts here.
const least_clearance = 1e-6

// A stretch of the wall that ends less than this from a corner ends at that corner. A sample misses
// one by a little even with round measurements, since a cell is shortened to keep its proportions.
pub const corner_reach = 0.0005

pub type Wall {
  pieces: List<Piece>,
  pub readonly length: F64,
  pub readonly bottom: F64,
  pub readonly top: F64,
}

// A place on the wall, `along` meters from its left end. `normal` points toward the audience.
pub data Spot { along: F64, place: Vec2<F64>, normal: Vec2<F64> }

// A place at a corner is on two faces of the wall, which get different light. On a picture's left
// edge it counts as being `after` the corner, and on its right edge `before` it. The `usual` face
// is whichever one rounding puts it on.
pub type Face = usual | after | before

// A ray meets the wall at `origin + direction * reach`, perhaps from behind.
pub data Hit { reach: F64, spot: Spot }

// An arc is described from its middle, and not from its circle's center, so that the same formulas
// hold as it flattens into a straight piece, whose curvature is 0.
type Piece { middle: Spot, tangent: Vec2<F64>, curvature: F64, half_length: F64 }

pub fn Wall.new(shape: WallShape) -> Wall {
  claim result.bottom == shape.bottom and result.top == shape.top

  var pieces = List<Piece>(), length = 0.0
  for at in 1..shape.points.size {
    piece = Piece.between(shape.points[at - 1], shape.points[at], length)
    length += 2.0 * piece.half_length
    pieces.push(piece)
  }

  Wall { pieces, length, bottom: shape.bottom, top: shape.top }
}

pub fn Wall.spot_at(self, along: F64) -> Spot {
  before = @pieces.partition_point(piece => piece.end() < along)

  // The right end may round to just past the last piece.
  piece = @pieces[min(before, @pieces.size - 1)]
  piece.spot_at(along - piece.middle.along)
}

pub inline fn Wall.spot_on(self, face: Face, along: F64) -> Spot {
  match face {
    :usual => @spot_at(along)
    :after => @spot_starting(along)
    :before => @spot_ending(along)
  }
}

// The left end of a stretch of the wall. At a corner, it's on the piece that the stretch is on.
pub fn Wall.spot_starting(self, along: F64) -> Spot {
  piece = @pieces[@corner_near(along, corner_reach) else return @spot_at(along)]
  piece.spot_at(max(along - piece.middle.along, -piece.half_length))
}

// The same for its right end.
pub fn Wall.spot_ending(self, along: F64) -> Spot {
  piece = @pieces[(@corner_near(along, corner_reach) else return @spot_at(along)) - 1]
  piece.spot_at(min(along - piece.middle.along, piece.half_length))
}

// A corner that's less than `reach` meters from a place, as the number of pieces before it.
pub fn Wall.corner_near(self, along: F64, reach: F64) -> Int? {
  before = @pieces.partition_point(piece => piece.end() <= along - reach)
  if before + 1 < @pieces.size and @pieces[before].end() < along + reach {
    before + 1
  } else {
    none
  }
}

pub fn Wall.first_hit(self, origin: Vec2<F64>, direction: Vec2<F64>) -> Hit? {
  var first: Hit? = none
  for piece in @pieces {
    for reach in piece.crossings(origin, direction) {
      if not reach.is_finite() or reach <= 0.0 { continue }
      if first is some(hit) and hit.reach <= reach { continue }
      if piece.spot_on_arc(origin + direction * reach) is some(spot) { first = Hit { reach, spot } }
    }
  }

  first
}

// Whether the spot faces this place, with no other part of the wall between them.
pub fn Wall.is_in_sight(self, spot: Spot, from: Vec2<F64>) -> Bool {
  if not spot.faces(from) { return false }
  not (@first_hit(from, spot.place - from) is some(hit) and hit.reach < 1.0 - 1e-6)
}

pub fn Spot.faces(self, place: Vec2<F64>) -> Bool {
  (place - @place).dot(@normal) > least_clearance
}

fn Piece.between(start: OutlinePoint, end: OutlinePoint, length_before: F64) -> Piece {
  chord = end.place() - start.place()
  half_chord = chord.length() / 2.0
  tangent = chord / chord.length()
  normal = Vec2 { x: tangent.y, y: -tangent.x }

  // Dividing by a curvature that's nearly 0 would lose all precision.
  bulge = if end.bulge.abs() < 1e-9 { 0.0 } else { end.bulge }
  curvature = 2.0 * bulge / (half_chord * half_chord + bulge * bulge)
  half_length = if bulge == 0.0 {
    half_chord
  } else {
    2.0 * (bulge / half_chord).atan() / curvature
  }

  place = start.place() + chord / 2.0 - normal * bulge
  middle = Spot { along: length_before + half_length, place, normal }
  Piece { middle, tangent, curvature, half_length }
}

fn Piece.end(self) -> F64 { @middle.along + @half_length }

// The spot that's `offset` meters to the right of the piece's middle.
inline fn Piece.spot_at(self, offset: F64) -> Spot {
  along = @middle.along + offset
  if @curvature == 0.0 {
    return Spot { ..@middle, along, place: @middle.place + @tangent * offset }
  }

  angle = @curvature * offset
  rise = 2.0 * (angle / 2.0).sin().powi(2)
  from_middle = (@tangent * angle.sin() + @middle.normal * rise) / @curvature
  Spot {
    along,
    place: @middle.place + from_middle,
    normal: @middle.normal - from_middle * @curvature,
  }
}

// The spot at a place on the piece's circle or line, or none if that's past the piece's ends.
fn Piece.spot_on_arc(self, place: Vec2<F64>) -> Spot? {
  from_middle = place - @middle.place
  sideways = from_middle.dot(@tangent)
  offset = if @curvature == 0.0 {
    sideways
  } else {
    (@curvature * sideways).atan2(1.0 - @curvature * from_middle.dot(@middle.normal)) / @curvature
  }

  if offset.abs() > @half_length + joint_overlap { return none }
  Spot { along: @middle.along + offset, place, normal: @middle.normal - from_middle * @curvature }
}

// Where a ray crosses the piece's whole circle or line. A crossing that doesn't exist isn't finite.
fn Piece.crossings(self, origin: Vec2<F64>, direction: Vec2<F64>) -> [F64; 2] {
  // A place p, taken from the middle, is on the circle if curvature * |p|² / 2 = p · normal.
  start = origin - @middle.place
  a = @curvature * direction.length_squared() / 2.0
  b = @curvature * start.dot(direction) - direction.dot(@middle.normal)
  c = @curvature * start.length_squared() / 2.0 - start.dot(@middle.normal)

  // Seen edge on, a straight piece hides nothing, and only rounding would say where a ray meets it.
  if @curvature == 0.0 and c.abs() <= least_clearance { return [F64.infinity(); 2] }

  // This form of the quadratic formula stays exact when a is tiny or 0.
  q = -(b + (b * b - 4.0 * a * c).sqrt().copysign(b)) / 2.0
  [c / q, q / a]
}
