// The travel picture that the preview shows: mountains over a lake at sunset. Its sky is smooth, so
// any seam in the blend would stand out.
import vectors { Vec2, vec2, vec3 }
import ./image { Color }

const shore = 0.3
const sun = vec2(0.42, 0.6)

// From the furthest to the nearest.
data Ridge { height: F64, roughness: F64, color: Color }

const ridges: List<Ridge> = [
  Ridge { height: 0.52, roughness: 0.13, color: vec3(0.72, 0.47, 0.56) },
  Ridge { height: 0.43, roughness: 0.1, color: vec3(0.46, 0.33, 0.52) },
  Ridge { height: 0.33, roughness: 0.07, color: vec3(0.22, 0.21, 0.38) },
]

// `place` is in picture heights, from the middle of the lower edge.
pub fn color_at(place: Vec2<F64>) -> Color {
  if place.y >= shore { return above_water(place) }

  depth = shore - place.y
  ripple = 0.05 * depth * (40.0 / (depth + 0.15) + 2.0 * (place.x * 5.0).sin()).sin()
  reflection = above_water(vec2(place.x + ripple, shore + 1.5 * depth))
  reflection.mix(vec3(0.15, 0.3, 0.48), 0.25 + depth)
}

fn above_water(place: Vec2<F64>) -> Color {
  var color = sky(place)
  for at, ridge in ridges {
    crest = ridge.height + ridge.roughness * jagged(place.x + 7.3 * F64(at + 1))
    if place.y < crest {
      mist = min(1.6 * (crest - place.y), 0.4)
      color = ridge.color.mix(vec3(0.98, 0.72, 0.6), mist)
    }
  }

  color
}

fn sky(place: Vec2<F64>) -> Color {
  from_sun = (place - sun).length()
  if from_sun < 0.065 { return vec3(1.0, 0.98, 0.88) }

  height = ((place.y - 0.45) / 0.55).clamp(0.0, 1.0)
  clear = vec3(1.0, 0.72, 0.5).mix(vec3(0.33, 0.5, 0.82), height)
  clear.mix(vec3(1.0, 0.9, 0.62), (-3.5 * from_sun).exp())
}

// A skyline, from about -1 to 1: zigzags laid over each other, each finer and fainter than the
// last.
fn jagged(x: F64) -> F64 {
  var total = 0.0, frequency = 0.9, strength = 0.6
  for _ in 0..6 {
    total += strength * (4.0 * ((x * frequency).floor_mod(1.0) - 0.5).abs() - 1.0)
    frequency *= 2.13
    strength *= 0.47
  }

  total
}

test "every color is one that a projector can show" (x: i16, y: u8) {
  color = color_at(vec2(F64(x) / 100.0, F64(y) / 255.0))
  expect [color.x, color.y, color.z].all(level => 0.0 <= level <= 1.0)
}
