// The sampling grid, laid out on the wall as if that were unrolled flat. Its cells have the
// picture's proportions, so any square of samples spans a rectangle that has them exactly.
//
// A sample is a point on the wall. Only this module works out where one is, from its `column` and
// `row` on the whole grid, or from its `x` and `y` in a square of samples.
import vectors { Vec2, vec2 }
import ./hall { Length, Proportions }
import ./room { WallPoint }
import ./square { Square }
import ./wall { Face, Wall, corner_reach }

// This many samples take a few gigabytes. A real hall needs about a hundredth of them.
const max_samples = 25_000_000

const nanometers_per_meter = 1e9

// The first sample is at the wall's left end, at the bottom of its usable band. A cell's sides are
// in nanometers, as whole numbers.
pub type Grid {
  pub readonly proportions: Proportions,
  pub readonly cell_width: Int,
  pub readonly cell_height: Int,
  pub readonly columns: Size,
  pub readonly rows: Size,
}
  claim @cell_width > 0 and @cell_height > 0
  claim @cell_width * @proportions.high == @cell_height * @proportions.wide

// A part of the unrolled wall, in nanometers from the first sample.
pub data Rectangle { left: Int, bottom: Int, width: Int, height: Int }

pub data TooManySamples {}

TooManySamples is Shown {
  fn text(self) -> Text {
    "the wall would have more than {max_samples.with_commas()} samples, so raise sample_spacing"
  }
}

pub fn meters(nanometers: Int) -> F64 { F64(nanometers) / nanometers_per_meter }

fn nanometers(length: F64) -> Int {
  claim F64(result) == (length * 1e9).round()
  claim if length >= 0.0 { result >= 0 }

  (length * nanometers_per_meter).round().to_int() else panic("a wall's size is in range")
}

// Whether the grid has every sample that's on the wall's usable band, and no other.
pub spec fn Grid.covers(self, wall: Wall) -> Bool {
  is_spanned(wall.length, @columns, @cell_width)
    and is_spanned(wall.top - wall.bottom, @rows, @cell_height)
}

// Whether the last of `count` samples is within a length, and one more would be past its end.
spec fn is_spanned(length: F64, count: Int, step: Int) -> Bool {
  if length >= 0.0 { (count - 1) * step <= nanometers(length) < count * step }
}

// Whether a cell's longer side is the spacing, less what it takes to keep the proportions exact.
pub spec fn Grid.is_spaced(self, spacing: Length) -> Bool {
  short_by = nanometers(spacing) - max(@cell_width, @cell_height)
  0 <= short_by < max(@proportions.wide, @proportions.high)
}

pub fn Grid.new(wall: Wall, proportions: Proportions, spacing: Length) -> Grid {
  claim if succeeds { result.proportions == proportions }
  claim if succeeds { result.covers(wall) and result.is_spaced(spacing) }

  // Lowest terms give 1920:1080 the same grid as 16:9.
  common = proportions.wide.gcd(proportions.high)
  (wide, high) = (proportions.wide / common, proportions.high / common)
  unit = nanometers(spacing) / max(wide, high)
  if unit < 1 {
    panic("the least spacing has as many nanometers as the largest term")
  }

  (cell_width, cell_height) = (unit * wide, unit * high)

  // The proof of `is_spaced` is slow without these.
  prove wide <= proportions.wide and high <= proportions.high
  prove max(cell_width, cell_height) == unit * max(wide, high)

  columns = samples_along(wall.length, cell_width)
  rows = samples_along(wall.top - wall.bottom, cell_height)
  if i128(columns) * rows > max_samples { fail TooManySamples {} }
  Grid { proportions, cell_width, cell_height, columns, rows }
}

fn samples_along(length: F64, step: Int) -> Int {
  proved require step > 0
  claim is_spanned(length, result, step)

  nanometers(length) / step + 1
}

// A cell's width and height in meters.
pub fn Grid.cell_size(self) -> Vec2<F64> { vec2(meters(@cell_width), meters(@cell_height)) }

pub inline fn Grid.sample(
  self,
  wall: Wall,
  column: Int,
  row: Int,
  face: Face = :usual,
) -> WallPoint {
  spec exact = F64(column * @cell_width) / 1e9
  claim if face is :usual { identical(result.spot, wall.spot_at(exact)) }
  claim if face is :after { identical(result.spot, wall.spot_starting(exact)) }
  claim if face is :before { identical(result.spot, wall.spot_ending(exact)) }
  claim identical(result.height, wall.bottom + F64(row * @cell_height) / 1e9)

  spot = wall.spot_on(face, meters(column * @cell_width))
  WallPoint { spot, height: wall.bottom + meters(row * @cell_height) }
}

pub fn Grid.is_at_corner(self, wall: Wall, column: Int) -> Bool {
  wall.corner_near(meters(column * @cell_width), corner_reach) is not none
}

// The sample that's x to the right of a square's lower left corner, and y above it.
pub inline fn Grid.sample_in(self, wall: Wall, square: Square, x: Int, y: Int) -> WallPoint {
  @sample(wall, square.column + x, square.row + y, @face(wall, square, x))
}

fn Grid.face(self, wall: Wall, square: Square, x: Int) -> Face {
  if x == 0 and @is_at_corner(wall, square.column + x) { return :after }
  if x == square.side - 1 and @is_at_corner(wall, square.column + x) { return :before }
  :usual
}

// Whether the rectangle's corners are the square's corner samples.
pub spec fn Grid.spans(self, rectangle: Rectangle, square: Square) -> Bool {
  rectangle.left == square.column * @cell_width
    and rectangle.bottom == square.row * @cell_height
    and rectangle.left + rectangle.width == (square.column + square.side - 1) * @cell_width
    and rectangle.bottom + rectangle.height == (square.row + square.side - 1) * @cell_height
}

// The rectangle whose corners are the square's corner samples.
pub fn Grid.rectangle(self, square: Square) -> Rectangle {
  claim @spans(result, square)
  claim result.width * @proportions.high == result.height * @proportions.wide
  claim if square.side >= 2 { result.width > 0 and result.height > 0 }

  // The samples in the rectangle or on its edge are just those of the square.
  claim every column: Int {
    (result.left <= column * @cell_width <= result.left + result.width)
      == (square.column <= column < square.column + square.side)
  }

  claim every row: Int {
    (result.bottom <= row * @cell_height <= result.bottom + result.height)
      == (square.row <= row < square.row + square.side)
  }

  Rectangle {
    left: square.column * @cell_width,
    bottom: square.row * @cell_height,
    width: (square.side - 1) * @cell_width,
    height: (square.side - 1) * @cell_height,
  }
}
