// Averages a photo's light over the patch that one of a projector's pixels covers.
import vectors { Vec2 }
import ./image { Color, gray }
import ./photo { Photo }

// A parallelogram, in the photo's pixels from its top left corner. Its middle is on the photo, and
// its sides may lie any way, since a projector may be rolled or graze the wall.
pub data Footprint { middle: Vec2<F64>, first_side: Vec2<F64>, second_side: Vec2<F64> }

// A strip of a row or a column that's `size` pixels long. Each of its pixels counts as if it were
// `blur` pixels wide.
data Strip { from: F64, to: F64, blur: F64, size: Int }

// It adds up a stack of rows that has the footprint's area, spread and slant.
pub fn Footprint.light_in(self, photo: Photo) -> Color {
  (first, second) = (@first_side, @second_side)
  spread = first * first + second * second
  (width, height) = (spread.x.sqrt(), spread.y.sqrt())

  // Counting the rows' own blur keeps the slant from shifting a photo that's enlarged.
  blurred = spread.y + blur_for(height).powi(2)
  slant = (first.x * first.y + second.x * second.y) / blurred
  row_width = ((first.cross(second).powi(2) + (width * blur_for(height)).powi(2)) / blurred).sqrt()

  var total = gray(0.0), weights = 0.0
  rows = Strip.around(@middle.y, height, blur_for(height), photo.pixels.height)
  for y in rows.start()..rows.end() {
    middle = @middle.x + slant * (F64(y) + 0.5 - @middle.y)
    columns = Strip.around(middle, row_width, blur_for(width), photo.pixels.width)
    row_weight = rows.weight(y)
    for x in columns.start()..columns.end() {
      weight = row_weight * columns.weight(x)
      total += photo.light_at(columns.mirrored(x), rows.mirrored(y)) * weight
      weights += weight
    }
  }

  // Both sums are rounded alike, so white comes out as exactly 1.
  total / weights
}

// An odd number of stripes has more of one color, which would show as bands in a fine pattern. If
// each is spread over two pixels, black and white weigh the same in any strip.
fn blur_for(length: F64) -> F64 { (length / 2.0).clamp(1.0, 2.0) }

// A strip is at least a pixel long, so that it slides smoothly from one pixel to the next.
fn Strip.around(middle: F64, length: F64, blur: F64, size: Int) -> Strip {
  half = max(length, 1.0) / 2.0
  Strip { from: max(middle - half, 0.0), to: min(middle + half, F64(size)), blur, size }
}

// The first pixel that has any weight, and the one after the last. The blur may reach one pixel
// past the photo's edge.
fn Strip.start(self) -> Int {
  (@from + 0.5 - @blur / 2.0).floor().to_int_clamped(-1, @size + 1)
}

fn Strip.end(self) -> Int {
  (@to - 0.5 + @blur / 2.0).ceil().to_int_clamped(-1, @size + 1)
}

// How much of a pixel is in the strip.
fn Strip.weight(self, pixel: Int) -> F64 {
  middle = F64(pixel) + 0.5
  max(min(@to, middle + @blur / 2.0) - max(@from, middle - @blur / 2.0), 0.0)
}

// Past the edge, the photo's mirror image carries a fine pattern on. A lone pixel mirrors itself.
fn Strip.mirrored(self, pixel: Int) -> Int {
  if pixel < 0 { min(1, @size - 1) } else if pixel == @size { max(@size - 2, 0) } else { pixel }
}
