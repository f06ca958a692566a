import ./hall { Hall, Proportions }
import ./halls { Shape, flat, straight }
import ./model { Model }
import ./photos { black_and_white }

// Calls `visit` with the middle of each of a projector's pixels.
fn each_pixel(projector: hall.Projector, visit: fn(Vec2<F64>)) {
  for y in 0..projector.pixels.height {
    for x in 0..projector.pixels.width { visit(image.middle(x, y)) }
  }
}

test "an all-white photo that covers the picture gives the masks, byte for byte" {
  set_time_limit(120s)
  plan = Plan(halls.odd(each(Shape.all), 5))
  for (width, height, crop) in [(5, 2, 0), (1, 1, 60), (1501, 97, 100)] {
    white = photos.white(width, height)
    for at in 0..3 { expect draw(plan, at, white, crop) == mask.draw(plan, at) }
  }
}

test "a projector that lights none of a photo gets a black frame" {
  described = flat([straight("a", -3.0), straight("b", 0.05), straight("c", 3.0)])
  plan = Plan(Hall { ..described, picture: Proportions { wide: 4, high: 1 } })
  black = Image.painted(described.projectors[0].pixels, _ => gray(0.0))
  is_black = List.filled_by(3, at => draw(plan, at, photos.white(1, 2), 0) == black)
  expect is_black == [true, false, true]
}

test "a photo asks for the same light, whatever the projector's gamma" {
  gamma = each(1.0, 2.2, 2.8)
  plan = Plan(flat([hall.Projector { ..straight("a", 0.05), gamma }]))
  frame = draw(plan, 0, photo.parse("P3 1 1 4 1 2 3"), 100)
  var total = gray(0.0)
  for x in 30..130 {
    total += frame.color_at(image.middle(x, 60)).map(level => level.pow(gamma))
  }

  expect (total / 100.0 - vectors.vec3(0.047_366, 0.217_638, 0.531_049)).length() < 0.0005
}

test "a pixel's footprint reaches to where the model lands its edges" {
  described = halls.odd(each(Shape.wave, Shape.nose), each(1, 2))
  (plan, model, at) = (Plan(described), Model(described), each(0..3))
  (projector, pixels) = (described.projectors[at], Pixels { width: 500, height: 200 })
  scale = vec2(500.0, -200.0) / plan.picture.size()
  var compared = 0
  each_pixel(projector, pixel => {
    covered = footprint_of(plan, at, pixels, plan.place(pixels, 0), pixel) else return
    for (side, step) in [
      (covered.first_side, vec2(1e-6, 0.0)),
      (covered.second_side, vec2(0.0, 1e-6)),
    ] {
      from = model.landing(projector, pixel) else panic("the pixel lands")
      to = model.landing(projector, pixel + step) else panic("and so does its neighborhood")
      expect ((to - from) * scale * 1e6 - side).length() < 0.001 * side.length()
      compared += 1
    }
  })

  expect compared > 1000
}
