fn placed(width: Int, height: Int, wide: Int, high: Int, crop: Crop) -> Placement {
  Placement(Pixels { width, height }, Proportions { wide, high }, crop)
}

test "with no crop, a photo is as large as fits whole" {
  expect placed(3, 2, 3, 1, 0).span() == vec2(0.5, 1.0)
  expect placed(6, 1, 3, 1, 0).span() == vec2(1.0, 0.5)
  expect placed(6, 2, 3, 1, 0).span() == vec2(1.0, 1.0)
}

test "it grows until it has lost what it may, or covers the picture" {
  expect placed(4, 1, 1, 1, 50).span() == vec2(2.0, 0.5)
  expect placed(4, 1, 1, 1, 50).shown() == vec2(1.0, 0.5)
  expect placed(1, 4, 1, 1, each(75, 76, 100)).span() == vec2(1.0, 4.0)
}

test "half a percent is rounded up" {
  expect placed(8, 7, 1, 1, 100).percent_cut_off() == 13
  expect placed(200, 199, 1, 1, 100).percent_cut_off() == 1
  expect placed(201, 200, 1, 1, 100).percent_cut_off() == 0
}

test "a place is on the photo right up to each of its edges, and no further" {
  // Each photo fills the picture one way, and takes up the middle half of it the other way.
  (wide, tall) = (placed(2, 1, 1, 1, 0), placed(1, 2, 1, 1, 0))
  expect wide.locate(vec2(0.5, 0.75)) == vec2(0.5, 0.0)
  expect wide.locate(vec2(0.5, 0.25)) == vec2(0.5, 1.0)
  expect tall.locate(vec2(0.25, 0.5)) == vec2(0.0, 0.5)
  expect tall.locate(vec2(0.75, 0.5)) == vec2(1.0, 0.5)

  beyond = each(0.25 - 1e-12, 0.75 + 1e-12)
  expect wide.locate(vec2(0.5, beyond)) is none
  expect tall.locate(vec2(beyond, 0.5)) is none
}

test "the most extreme shapes don't overflow" {
  expect placed(16_384, 1, 1, 1_000_000, 99).percent_cut_off() == 99
  expect placed(1, 16_384, 1_000_000, 1, 100).percent_cut_off() == 100
  expect placed(16_384, 16_384, 1_000_000, 500_000, 1).percent_cut_off() == 1
}

test "it agrees with the same rule in floats" (pixels: Pixels, picture: Proportions, crop: Crop) {
  ratios = vec2(F64(picture.wide) / F64(pixels.width), F64(picture.high) / F64(pixels.height))
  scale = min(max(ratios.x, ratios.y), min(ratios.x, ratios.y) / (1.0 - F64(crop) / 100.0))
  miss = Placement(pixels, picture, crop).span() * ratios / scale - vec2(1.0, 1.0)
  expect miss.length() < 1e-12
}
