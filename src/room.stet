// Puts the wall, the pillars and the projectors together, and says where light goes.
import vectors { Vec2, Vec3 }
import ./hall { Hall, Lux }
import ./lens { Lens }
import ./shadows { Disc, Point }
import ./wall { Spot, Wall }

pub data Room { wall: Wall, pillars: List<Disc>, projectors: List<Projector> }
pub data Projector { name: Text, lens: Lens, lumens: F64, gamma: F64, is_on: Bool = true }

// A point on the wall's face, `height` meters above the floor.
pub data WallPoint { spot: Spot, height: F64 }

// Where a pixel's light ends up. It's `lost` if it misses the front of the wall's usable band, and
// `off` if the projector is switched off.
pub type Landing = wall(WallPoint) | pillar | lost | off

pub fn Room.new(hall: Hall) -> Room {
  Room {
    wall: Wall(hall.wall),
    pillars: hall.pillars.map(pillar => Disc.around(pillar)),
    projectors: hall.projectors.map(entry => Projector.new(entry)),
  }
}

fn Projector.new(entry: hall.Projector) -> Projector {
  lens = Lens(entry.position.point(), entry.aim, entry.pixels, entry.throw_ratio, entry.lens_shift)
  Projector { name: entry.name, lens, lumens: entry.lumens, gamma: entry.gamma }
}

// The projector keeps its place in the list, but its light gets nowhere.
pub fn Room.switched_off(take self, at: Int) -> Room {
  @projectors[at].is_on = false
  self
}

pub fn WallPoint.position(self) -> Vec3<F64> { Vec3.of(@spot.place, @height) }
pub fn Projector.place(self) -> Vec2<F64> { @lens.position.xy() }

// The lux that the projector's full white puts on a point, supposing that it reaches that point.
pub fn Projector.lux_on(self, point: WallPoint) -> F64 {
  lumens_per_pixel = @lumens / F64(@lens.pixels.width * @lens.pixels.height)
  lumens_per_pixel / @lens.pixel_area(point.position(), point.spot.normal)
}

// About how many meters across one pixel is, where it lands on a point.
pub fn Projector.pixel_size(self, point: WallPoint) -> F64 {
  @lens.pixel_area(point.position(), point.spot.normal).sqrt()
}

// Whether any point of the straight line from the projector to the spot is in a pillar.
pub fn Room.is_shadowed(self, projector: Projector, spot: Spot) -> Bool {
  claim result == any pillar in @pillars {
    any part: Int, whole: Int {
      pillar.covers(Point.near(projector.place()), Point.near(spot.place), part, whole)
    }
  }

  (from, to) = (Point.near(projector.place()), Point.near(spot.place))
  @pillars.any(pillar => pillar.blocks(from, to))
}

// Whether the spot faces the projector, with no pillar and no other part of the wall between them.
pub fn Room.has_clear_path(self, projector: Projector, spot: Spot) -> Bool {
  not @is_shadowed(projector, spot) and @wall.is_in_sight(spot, projector.place())
}

// The place in the projector's image that lights a point, or none if its light doesn't get there.
pub fn Room.pixel_lighting(self, projector: Projector, point: WallPoint) -> Vec2<F64>? {
  claim if @is_shadowed(projector, point.spot) { result is none }
  claim if not projector.is_on { result is none }

  if not projector.is_on { return none }
  pixel = try projector.lens.pixel_toward(point.position())
  if @has_clear_path(projector, point.spot) { pixel } else { none }
}

pub fn Room.reaches(self, projector: Projector, point: WallPoint) -> Bool {
  @pixel_lighting(projector, point) is not none
}

// Whether any light at all gets to a point.
pub fn Room.is_reached(self, point: WallPoint) -> Bool {
  claim result == any projector in @projectors { @reaches(projector, point) }

  @projectors.any(projector => @reaches(projector, point))
}

// The lux that each projector's full white puts on a point.
pub fn Room.lights_on(self, point: WallPoint) -> List<F64> {
  claim result.size == @projectors.size
  claim every at, projector in @projectors {
    if @reaches(projector, point) {
      identical(result[at], projector.lux_on(point))
    } else {
      result[at] == 0.0
    }
  }

  @projectors.map(projector => {
    if @reaches(projector, point) { projector.lux_on(point) } else { 0.0 }
  })
}

pub fn Room.is_lit(self, point: WallPoint, least_lux: Lux) -> Bool {
  // No point that has the light is passed over, and none that lacks it is lit.
  claim result
    == ((any projector in @projectors { @reaches(projector, point) })
      and if least_lux > 0.0 { @lights_on(point).sum() >= least_lux * (1.0 - 1e-9) })

  // A hall with no least_lux is spared the time of adding up the light.
  @is_reached(point) and (least_lux == 0.0 or is_enough(@lights_on(point).sum(), least_lux))
}

// A billionth may be missing, since the optics may work out an exact 100 as 99.999999999999.
fn is_enough(lux: F64, least_lux: Lux) -> Bool { lux >= least_lux * (1.0 - 1e-9) }

// Follows the ray through a place in the projector's image.
pub fn Room.follow(self, projector: Projector, pixel: Vec2<F64>) -> Landing {
  claim if result is :wall(point) { not @is_shadowed(projector, point.spot) }
  claim (result is :off) == not projector.is_on

  if not projector.is_on { return :off }
  ray = projector.lens.ray(pixel)
  hit = @wall.first_hit(projector.place(), ray.xy()) else return :lost
  if @is_shadowed(projector, hit.spot) { return :pillar }

  height = projector.lens.position.z + ray.z * hit.reach
  is_usable = hit.spot.faces(projector.place()) and @wall.bottom <= height <= @wall.top
  if is_usable { :wall(WallPoint { spot: hit.spot, height }) } else { :lost }
}
