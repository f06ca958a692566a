import vectors { vec3 }
import ./hall { Hall, Proportions }
import ./halls { Shape, flat, straight }
import ./model { Model }
import ./photos
import ./throwing { each_pixel, throw_on_patches }

test "an all-white photo that covers the picture gives the masks, byte for byte" {
  set_time_limit(120s)
  plan = Plan(halls.odd(each(Shape.all), 5))
  for (width, height, crop) in [(5, 2, 0), (1, 1, 60), (1501, 97, 100)] {
    white = photos.white(width, height)
    for at in 0..3 { expect draw(plan, at, white, crop) == mask.draw(plan, at) }
  }
}

test "a projector that lights none of a photo gets a black frame" {
  described = flat([straight("a", -3.0), straight("b", 0.05), straight("c", 3.0)])
  plan = Plan(Hall { ..described, picture: Proportions { wide: 4, high: 1 } })
  black = Image.painted(described.projectors[0].pixels, _ => gray(0.0))
  is_black = List.filled_by(3, at => draw(plan, at, photos.white(1, 2), 0) == black)
  expect is_black == [true, false, true]
}

test "a photo asks for the same light, whatever the projector's gamma" {
  gamma = each(1.0, 2.2, 2.8)
  plan = Plan(flat([hall.Projector { ..straight("a", 0.05), gamma }]))
  frame = draw(plan, 0, photo.parse("P3 1 1 4 1 2 3"), 100)
  var total = gray(0.0)
  for x in 30..130 {
    total += frame.color_at(image.middle(x, 60)).map(level => level.pow(gamma))
  }

  expect (total / 100.0 - vec3(0.047_366, 0.217_638, 0.531_049)).length() < 0.0005
}

test "a pixel's footprint reaches to where the model lands its edges" {
  described = halls.odd(each(Shape.wave, Shape.nose), each(1, 2))
  (plan, model, at) = (Plan(described), Model(described), each(0..3))
  (projector, pixels) = (described.projectors[at], Pixels { width: 500, height: 200 })
  scale = vec2(500.0, -200.0) / plan.picture.size()
  var compared = 0
  each_pixel(projector, pixel => {
    covered = footprint_of(plan, at, pixels, plan.place(pixels, 0), pixel) else return
    for (side, step) in [
      (covered.first_side, vec2(1e-6, 0.0)),
      (covered.second_side, vec2(0.0, 1e-6)),
    ] {
      from = model.landing(projector, pixel) else panic("the pixel lands")
      to = model.landing(projector, pixel + step) else panic("and so does its neighborhood")
      expect ((to - from) * scale * 1e6 - side).length() < 0.001 * side.length()
      compared += 1
    }
  })

  expect compared > 1000
}

// Where the whole photo lies on the wall: its top left corner and its size, in meters. It's
// centered, and grows from the size that fits whole until it covers the picture or has lost `crop`
// percent of its area. This is worked out in floats, apart from Placement.
data Hung { corner: Vec2<F64>, size: Vec2<F64> }

fn hang(plan: Plan, pixels: Pixels, crop: Crop) -> Hung {
  (picture, shape) = (plan.picture.size(), vec2(F64(pixels.width), F64(pixels.height)))
  (across, down) = (picture.x / shape.x, picture.y / shape.y)
  size = shape * min(max(across, down), min(across, down) / (1.0 - F64(crop) / 100.0))
  Hung { corner: plan.picture.corner(plan.room) + (picture + vec2(-size.x, size.y)) / 2.0, size }
}

// A place on the wall, in parts of the photo's width and height.
fn Hung.part(self, place: Vec2<F64>) -> Vec2<F64> {
  vec2(place.x - @corner.x, @corner.y - place.y) / @size
}

// Red grows to the right, green grows downward, and blue is in 8 by 8 squares.
fn chart(pixels: Pixels) -> Photo {
  photo.parse(photos.file(pixels.width, pixels.height, (x, y) => {
    is_blue = (8 * x / pixels.width + 8 * y / pixels.height) % 2 == 0
    [u8(255 * x / pixels.width), u8(255 * y / pixels.height), if is_blue { 255 } else { 0 }]
  }))
}

// The light that the chart asks for, at a part of its width and height.
fn chart_light(part: Vec2<F64>) -> Color {
  square = (8.0 * part.x).floor() + (8.0 * part.y).floor()
  vec3(part.x.pow(2.2), part.y.pow(2.2), 1.0 - square.floor_mod(2.0))
}

test "every projector puts each part of a photo in its place, within its mask, and nowhere else" {
  set_time_limit(120s)
  described = halls.odd(each(Shape.corner, Shape.bay, Shape.wave), each(2, 5))
  (width, height, crop) = each((800, 1200, 0), (800, 600, 20), (2400, 320, 100))
  (plan, model, pixels) = (Plan(described), Model(described), Pixels { width, height })
  (shown, hung) = (chart(pixels), hang(plan, pixels, crop))
  var compared = 0
  for at, projector in described.projectors {
    (frame, its_mask) = (draw(plan, at, shown, crop), mask.draw(plan, at))
    each_pixel(projector, pixel => {
      (levels, most) = (frame.color_at(pixel), its_mask.color_at(pixel).x)
      expect levels.max_abs_component() <= most
      if most == 0.0 { return }

      part = hung.part(model.landing(projector, pixel) else panic("a pixel that's on lands"))
      if (part - vec2(0.5, 0.5)).max_abs_component() > 0.5 {
        expect levels == gray(0.0)
        return
      }

      // A pixel that's on a square's edge has some of each side.
      reach = vec2(0.05, 0.05) / hung.size
      if ((part - reach) * 8.0).map(n => n.floor()) != ((part + reach) * 8.0).map(n => n.floor()) {
        return
      }

      // The dither of the mask, that of the frame and the chart's own rounding are a level each.
      wanted = chart_light(part).map(light => most * light.pow(1.0 / projector.gamma))
      expect (levels - wanted).max_abs_component() < 3.5 / 255.0
      compared += 1
    })
  }

  expect compared > 5000
}

// The lumens that these images throw on each of 15 by 6 patches of the picture.
fn lumens_on(described: Hall, plan: Plan, images: [Image]) -> List<Color> {
  var lumens = List.filled(15 * 6, gray(0.0))
  throw_on_patches(described, plan, images, (patch, arrived) => {
    lumens[15 * patch.y.floor().to_int_clamped() + patch.x.floor().to_int_clamped()] += arrived
  })

  lumens
}

// Expects the frames to give each patch of the picture this part of what the masks give it.
fn expect_light(described: Hall, shown: Photo, light: Color) {
  plan = Plan(described)
  white = lumens_on(described, plan, List.filled_by(3, at => mask.draw(plan, at)))
  given = lumens_on(described, plan, List.filled_by(3, at => draw(plan, at, shown, 100)))
  for at, lumens in given {
    expect (lumens / white[at] / light - gray(1.0)).max_abs_component() < 0.01
  }
}

test "the frames together give a color as evenly as the masks give white" {
  set_time_limit(120s)
  light = vec3(0.2, 0.5, 0.9).map(value => value.pow(2.2))
  expect_light(halls.odd(each(Shape.all), 5), photo.parse("P3 1 1 10 2 5 9"), light)
}

test "a fine checkerboard has half the light at every pixel, however a projector is rolled" {
  set_time_limit(120s)
  var described = halls.odd(each(Shape.bay, Shape.chimney), 2)
  described.projectors[1].aim.roll += each(0.0, 45.0)
  (plan, board) = (Plan(described), photos.checkerboard(4000, 1600))
  for at, projector in described.projectors {
    frame = draw(plan, at, board, 0)
    each_pixel(projector, pixel => {
      half = (mask.power(plan, at, pixel) / 2.0).pow(1.0 / projector.gamma)
      expect (frame.color_at(pixel).x - half).abs() <= 1.0 / 255.0
    })
  }
}
