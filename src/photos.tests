// Photos that several modules' tests share.
import ./photo { Photo }

pub const alps =
  "P3\n3 2\n255\n0 0 127  127 0 127  255 0 127\n0 255 127  127 255 127  255 255 127\n"

pub const tower =
  "P3\n2 3\n255\n0 0 127  255 0 127\n0 127 127  255 127 127\n0 255 127  255 255 127\n"

pub const lake = "P6\n# the first pixel is 10, 32, 35\n2 1\n127\n\n #~~~"

// A P6 file, whose pixels have the red, green and blue that `paint` gives for their column and row.
pub fn file(width: Int, height: Int, paint: fn(Int, Int) -> [u8; 3]) -> List<u8> {
  var bytes = concat(["P6\n{width} {height}\n255\n"])
  for y in 0..height {
    for x in 0..width { bytes.extend(paint(x, y)) }
  }

  bytes
}

pub fn black_and_white(width: Int, height: Int, is_white: fn(Int, Int) -> Bool) -> Photo {
  photo.parse(file(width, height, (x, y) => if is_white(x, y) { [255; 3] } else { [0; 3] }))
}

pub fn white(width: Int, height: Int) -> Photo { black_and_white(width, height, (_, _) => true) }

pub fn checkerboard(width: Int, height: Int) -> Photo {
  black_and_white(width, height, (x, y) => (x + y) % 2 == 0)
}
