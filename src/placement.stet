// Decides how large a photo is shown, and how much of it is cut off.
import vectors { Vec2, vec2 }
import ./hall { Pixels, Proportions }

// The most of a photo's area that may be cut off, in percent.
pub type Crop = Int where 0 <= it <= 100, "must be a whole number from 0 to 100"

type Side = Int where 1 <= it <= 1 << 50
pub data Extent { width: Side, height: Side }

// The sizes of the whole photo and of the picture, which have the same middle. They're in whatever
// unit makes them whole numbers, so that nothing is rounded.
pub type Placement { pub readonly photo: Extent, pub readonly picture: Extent }

// So many of the photo's pixels take up so many of the units in the picture's proportions.
data Scale { units: Int, pixels: Int }

pub fn Placement.new(pixels: Pixels, picture: Proportions, crop: Crop) -> Placement {
  // The photo isn't stretched.
  claim result.photo.width * pixels.height == result.photo.height * pixels.width
  claim result.picture.width * picture.high == result.picture.height * picture.wide

  // It loses no more than it may.
  claim 100 * result.lost_area() <= crop * result.whole_area()

  // It's at least as large as fits whole, and no larger than it takes to cover the picture.
  claim result.photo.width >= result.picture.width or result.photo.height >= result.picture.height
  claim result.photo.width <= result.picture.width or result.photo.height <= result.picture.height

  // It only stops short of covering the picture once it has lost all that it may.
  claim if result.photo.width < result.picture.width
      or result.photo.height < result.picture.height {
    100 * result.lost_area() == crop * result.whole_area()
  }

  // At `fit` the photo just fits whole, and at `cover` it just covers the picture.
  across = Scale { units: picture.wide, pixels: pixels.width }
  down = Scale { units: picture.high, pixels: pixels.height }
  (fit, cover) = if across.is_at_most(down) { (across, down) } else { (down, across) }

  // Between them only one side overhangs, so the part of the area that's kept is fit / scale.
  limit = Scale { units: 100 * fit.units, pixels: (100 - crop) * fit.pixels }
  scale = if cover.is_at_most(limit) { cover } else { limit }
  placed = Placement {
    photo: Extent { width: pixels.width * scale.units, height: pixels.height * scale.units },
    picture: Extent { width: picture.wide * scale.pixels, height: picture.high * scale.pixels },
  }

  proof keeps_area(placed, crop)
  placed
}

// If only one side overhangs, the photo keeps as much of its area as it does of that side.
proof fn keeps_area(placed: Placement, crop: Crop) {
  require placed.photo.width <= placed.picture.width or placed.photo.height <= placed.picture.height
  require (100 - crop) * placed.photo.width <= 100 * placed.picture.width
  require (100 - crop) * placed.photo.height <= 100 * placed.picture.height
  claim 100 * placed.lost_area() <= crop * placed.whole_area()
}

fn Scale.is_at_most(self, other: Scale) -> Bool { @units * other.pixels <= other.units * @pixels }

spec fn Placement.whole_area(self) -> Int { @photo.width * @photo.height }

spec fn Placement.lost_area(self) -> Int {
  @whole_area() - min(@photo.width, @picture.width) * min(@photo.height, @picture.height)
}

// To the nearest whole percent of the photo's area, with halves rounded up.
pub fn Placement.percent_cut_off(self) -> Int {
  claim (2 * result - 1) * @whole_area() <= 200 * @lost_area() < (2 * result + 1) * @whole_area()

  whole = i128(@photo.width) * @photo.height
  shown = i128(min(@photo.width, @picture.width)) * min(@photo.height, @picture.height)
  Int((200 * (whole - shown) + whole) / (2 * whole))
}

// The whole photo's size, as parts of the picture's width and height.
pub fn Placement.span(self) -> Vec2<F64> {
  vec2(F64(@photo.width) / F64(@picture.width), F64(@photo.height) / F64(@picture.height))
}

// The same, for the part that shows.
pub fn Placement.shown(self) -> Vec2<F64> { @span().min(vec2(1.0, 1.0)) }

// Turns a place in the picture, from its lower left, into one on the photo, from its top left. Both
// are in parts of the width and height. It's none if that's off the photo.
pub fn Placement.locate(self, place: Vec2<F64>) -> Vec2<F64>? {
  on_photo = vec2(0.5, 0.5) + vec2(place.x - 0.5, 0.5 - place.y) / @span()
  if 0.0 <= on_photo.x <= 1.0 and 0.0 <= on_photo.y <= 1.0 { on_photo } else { none }
}
