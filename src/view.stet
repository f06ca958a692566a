// What someone in the audience sees of the hall.
import vectors { Vec2, Vec3, vec2, vec3 }
import ./hall { Aim, Hall, Pillar, Pixels }
import ./image { Color, gray }
import ./lens { Lens }
import ./plan { Plan }
import ./room { WallPoint }
import ./wall { Spot }

const seated_eye_height = 1.2

// The view is no wider than about 135 degrees, even if that cuts off the picture's ends. It's only
// widened for a seat so near that the picture's middle wouldn't fit from bottom to top.
const steepest_slope = 2.4

// Where it can be, the view is this many times as wide and as high as the picture, so that some of
// the hall shows around it. These are a matter of taste.
const width_margin = 1.2
const height_margin = 1.35

// A part of the picture only counts as fitting if the view is this many times as high, so that its
// top and bottom aren't on the view's very edge.
const least_margin = 1.05

// A view that's widened for the picture's middle is this many times as high as that. It's more than
// the least, so that the parts beside the middle can fit too, even if they're a little nearer.
const middle_margin = 1.1

pub data View { camera: Lens, pillars: List<Pillar> }

// The slopes from the seat to some of the picture: how far aside it reaches, how low and how high.
data Span { widest: F64, lowest: F64, highest: F64 }

// Looks level from the seat toward the picture's middle, and zooms to fit the picture.
pub fn View.new(hall: Hall, plan: Plan, pixels: Pixels) -> View {
  // The seat and the aim go by the middle column of samples. If there are two, it's the left one.
  last = plan.picture.samples.side - 1
  target = plan.picture.sample(plan.room, last / 2, 0).spot
  seat = hall.seat?.point() else usual_seat(plan, hall.pillars, target)
  toward = target.place - seat.xy()
  turn = toward.x.atan2(toward.y)
  forward = vec2(turn.sin(), turn.cos())

  // What must stay in view is the picture's true middle, which can be half a cell from the target.
  halfway = plan.picture.corner(plan.room).x + plan.picture.size().x / 2.0
  middle = Span.of(plan, plan.room.wall.spot_at(halfway), seat, forward)
  outward = List.filled_by(last + 1, x => x).sorted_by(x => (2 * x - last).abs())
  columns =
    outward.map(x => Span.of(plan, plan.picture.sample(plan.room, x, 0).spot, seat, forward))

  shape = F64(pixels.width) / F64(pixels.height)
  width = width_for(middle, columns, shape)
  height = width / shape
  shown = part_that_fits(middle, columns, height)
  shift = (shown.lowest + shown.highest) / 2.0 / height
  camera = Lens(seat, Aim { turn: turn.to_degrees() }, pixels, 1.0 / width, shift)
  View { camera, pillars: hall.pillars }
}

// The view's width at a distance of 1, if it's `shape` times as wide as it's high.
fn width_for(middle: Span, columns: [Span], shape: F64) -> F64 {
  var whole = middle
  for column in columns { whole = whole.joined(column) }

  // A slope only measures one side of the view, so it counts twice.
  wanted = max(2.0 * width_margin * whole.widest, height_margin * whole.height() * shape)
  most = max(2.0 * steepest_slope, middle_margin * middle.height() * shape)

  // The camera's throw ratio is one over the width, so that can't be 0.
  wanted.clamp(0.001, most)
}

// As much of the picture as a view of this height can show from bottom to top. The `columns` that
// are nearest to the middle come first.
fn part_that_fits(middle: Span, columns: [Span], height: F64) -> Span {
  var shown = middle
  for column in columns {
    if least_margin * shown.joined(column).height() <= height { shown = shown.joined(column) }
  }

  shown
}

// Of the picture from its bottom to its top, at one spot. One that's behind the seat is very steep.
fn Span.of(plan: Plan, spot: Spot, seat: Vec3<F64>, forward: Vec2<F64>) -> Span {
  path = spot.place - seat.xy()
  depth = max(path.dot(forward), 1e-6)
  bottom = plan.picture.corner(plan.room).y - seat.z
  Span {
    widest: path.cross(forward).abs() / depth,
    lowest: bottom / depth,
    highest: (bottom + plan.picture.size().y) / depth,
  }
}

fn Span.height(self) -> F64 { @highest - @lowest }

fn Span.joined(self, other: Span) -> Span {
  Span {
    widest: max(@widest, other.widest),
    lowest: min(@lowest, other.lowest),
    highest: max(@highest, other.highest),
  }
}

// Out from the picture's middle by its longer side, the way that the picture faces as a whole. If
// the wall or a pillar is in the way there, it moves aside or forward until it sees nine tenths as
// much as the best seat does.
fn usual_seat(plan: Plan, pillars: [Pillar], target: Spot) -> Vec3<F64> {
  spots = List.filled_by(plan.picture.samples.side, x => plan.picture.sample(plan.room, x, 0).spot)
  var facing = vec2(0.0, 0.0)
  for spot in spots { facing += spot.normal }

  // A picture that goes all the way around faces no way as a whole, so try its middle's way too.
  var seats = List<Vec2<F64>>()
  for heading in [facing.normalize_or_zero(), target.normal] {
    for tenths in reverse 1..11 {
      out = heading * (plan.picture.size().max_abs_component() * F64(tenths) / 10.0)
      for aside in [0.0, -0.1, 0.1, -0.2, 0.2] {
        seats.push(target.place + out + out.perpendicular() * aside)
      }
    }
  }

  seen = seats.map(seat => spots.count(spot => is_seen(plan, pillars, seat, target, spot)))
  most = seen.max() else panic("there are seats to try")
  chosen = seen.find_where(count => 10 * count >= 9 * most) else panic("the best seat will do")
  Vec3.of(seats[chosen], seated_eye_height)
}

// Whether someone who looks from the seat toward `target` sees the spot.
fn is_seen(plan: Plan, pillars: [Pillar], seat: Vec2<F64>, target: Spot, spot: Spot) -> Bool {
  (forward, path) = (target.place - seat, spot.place - seat)
  path.cross(forward).abs() < steepest_slope * path.dot(forward)
    and plan.room.wall.is_in_sight(spot, seat)
    and not pillars.any(pillar => {
      pillar.contains(seat) or (entry(pillar, seat, path) is some(reach) and reach < 1.0)
    })
}

// The light that arrives through a place in the view, where 1 is white. `projected` gives the light
// that the projectors put on a point of the wall.
pub fn View.light_at(
  self,
  plan: Plan,
  pixel: Vec2<F64>,
  projected: fn(WallPoint) -> Color,
) -> Color {
  (eye, ray) = (@camera.position, @camera.ray(pixel))
  var light = vec3(0.002, 0.002, 0.004), nearest = F64.infinity()
  if ray.z < 0.0 and eye.z > 0.0 {
    nearest = -eye.z / ray.z
    light = vec3(0.013, 0.009, 0.006)
  }

  wall = plan.room.wall
  if wall.first_hit(eye.xy(), ray.xy()) is some(hit) and hit.reach < nearest {
    point = WallPoint { spot: hit.spot, height: eye.z + ray.z * hit.reach }
    if point.height <= wall.top {
      nearest = hit.reach
      is_usable = point.height >= wall.bottom and hit.spot.faces(eye.xy())
      light = if is_usable { gray(0.012) + projected(point) } else { vec3(0.007, 0.006, 0.007) }
    }
  }

  for pillar in @pillars {
    reach = entry(pillar, eye.xy(), ray.xy()) else continue
    if reach < nearest {
      nearest = reach

      // The picture lights a pillar from behind, so it's palest at its edges.
      outward = (eye.xy() + ray.xy() * reach - pillar.center()).normalize_or_zero()
      light =
        vec3(1.0, 0.9, 0.85) * (0.006 + 0.04 * outward.cross(ray.xy().normalize_or_zero()).powi(4))
    }
  }

  light
}

// How far along a ray it enters a pillar.
fn entry(pillar: Pillar, origin: Vec2<F64>, direction: Vec2<F64>) -> F64? {
  to_center = pillar.center() - origin
  inside = (pillar.diameter / 2.0).powi(2) * direction.length_squared()
    - to_center.cross(direction).powi(2)
  if inside < 0.0 { return none }

  reach = (to_center.dot(direction) - inside.sqrt()) / direction.length_squared()
  if reach > 0.0 { reach } else { none }
}
