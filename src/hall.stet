// The hall, as the volunteer describes it in a JSON file.
//
// Lengths are in meters, and angles in degrees. Seen from the audience, x runs to the right, y runs
// toward the wall, and z is the height above the floor. The ranges are far wider than any hall
// needs. They're here so that the arithmetic on whole numbers can't overflow.
import json { Json }
import vectors { Vec2, Vec3, vec2, vec3 }

pub type Meters = F64 where -1000.0 <= it <= 1000.0, "must be from -1000 to 1000 meters"
pub type Length = F64 where 0.001 <= it <= 1000.0, "must be from 0.001 to 1000 meters"
pub type Degrees = F64 where -360.0 <= it <= 360.0, "must be from -360 to 360 degrees"
pub type Lumens = F64 where 0.0 < it <= 1e6, "must be above 0, and at most a million"
pub type Lux = F64 where 0.0 <= it <= 1e6, "must be from 0 to 1,000,000 lux"
pub type ThrowRatio = F64 where 0.01 <= it <= 100.0, "must be from 0.01 to 100"
pub type LensShift = F64 where -10.0 <= it <= 10.0, "must be from -10 to 10 image heights"
pub type Gamma = F64 where 0.1 <= it <= 10.0, "must be from 0.1 to 10"
pub type PixelCount = Int where 1 <= it <= 16_384
pub type LeastPercent = Int where 0 <= it <= 20
pub type RatioTerm = Int where 1 <= it <= 1_000_000

// A projector's name becomes part of its files' names.
pub type Name = Text where is_name(it), "must be made of letters, digits, - and _"

pub data Hall is Json {
  wall: WallShape,
  pillars: List<Pillar> = [],
  projectors: Projectors,
  picture: Proportions = Proportions { wide: 16, high: 9 },
  sample_spacing: Length = 0.02,    // The longer side of a cell of the sampling grid.
  least_lux: Lux = 0.0,             // The least light that counts as lighting a sample.
  least_percent: LeastPercent = 0,  // A projector that would give less is switched off.
  seat: Position?,                  // Where the preview is seen from.
}

// An upright wall. Only the band from `bottom` to `top` may be used for the picture.
pub data WallShape is Json { points: Outline, bottom: Meters = 0.0, top: Meters }
  where 0.0 <= bottom < top, "bottom must be at least 0, and below top"

// Points on the floor along the wall, from the audience's left to its right.
pub type Outline = List<OutlinePoint>
  where it.size >= 2, "must have at least two points",
    are_apart(it), "each point must be at least a millimeter from the one before",
    it[0].bulge == 0.0, "a bulge belongs on the point where its curve ends, so not on the first"

// The wall from the point before to this one is an arc of a circle, whose middle is `bulge` further
// from the audience than a straight wall's would be.
pub data OutlinePoint is Json { x: Meters, y: Meters, bulge: Meters = 0.0 }

// A round pillar, from floor to ceiling.
pub data Pillar is Json { x: Meters, y: Meters, diameter: Length }

pub type Projectors = List<Projector>
  where it.size >= 1, "must have at least one projector",
    have_own_names(it), "each must have a name of its own, even ignoring case"

pub data Projector is Json {
  name: Name,
  position: Position,
  aim: Aim,
  lumens: Lumens,
  throw_ratio: ThrowRatio,  // The distance to a flat screen, divided by the image's width there.
  pixels: Pixels,
  lens_shift: LensShift = 0.0,  // How far the image's middle is above the aim, in image heights.
  gamma: Gamma = 2.2,
}

pub data Position is Json { x: Meters, y: Meters, z: Meters }

// Seen from behind the projector, it's turned to the right, then tilted up, then rolled clockwise.
pub data Aim is Json { turn: Degrees = 0.0, tilt: Degrees = 0.0, roll: Degrees = 0.0 }

pub data Pixels is Json { width: PixelCount, height: PixelCount }
pub data Proportions is Json { wide: RatioTerm, high: RatioTerm }

pub data InsidePillar { projector: Text }

InsidePillar is Shown {
  fn text(self) -> Text { "the projector {@projector} is inside a pillar" }
}

pub fn parse(source: [u8]) -> Hall {
  // An unknown field is refused, since a misspelled "pillars" would otherwise go unnoticed.
  hall = json.decode_strict<Hall>(source)
  for projector in hall.projectors {
    if hall.pillars.any(pillar => pillar.contains(projector.position.point().xy())) {
      fail InsidePillar { projector: projector.name }
    }
  }

  hall
}

pub fn Position.point(self) -> Vec3<F64> { vec3<F64>(@x, @y, @z) }
pub fn OutlinePoint.place(self) -> Vec2<F64> { vec2<F64>(@x, @y) }
pub fn Pillar.center(self) -> Vec2<F64> { vec2<F64>(@x, @y) }

pub fn Pillar.contains(self, place: Vec2<F64>) -> Bool {
  (place - @center()).length() <= @diameter / 2.0
}

fn is_name(text: Str) -> Bool {
  not text.is_empty()
    and text.bytes.all(byte => byte.is_letter() or byte.is_digit() or byte is '-' | '_')
}

// Case is ignored because many disks would give "Left" and "left" the same files.
fn have_own_names(projectors: [Projector]) -> Bool {
  Set.of(projectors.map(projector => projector.name.lower_ascii())).size == projectors.size
}

fn are_apart(points: [OutlinePoint]) -> Bool {
  every at in 1..points.size {
    (points[at].place() - points[at - 1].place()).length() >= 0.001
  }
}
