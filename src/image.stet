// Pictures in memory, and as PPM files.
import vectors { Vec2, Vec3, vec2, vec3 }
import ./hall { Pixels }

// Red, green and blue, each from 0 to 1, as they're sent to a projector or a screen.
pub type Color = Vec3<F64>

pub type Image { pub readonly pixels: Pixels, bytes: List<u8> }

pub fn gray(level: F64) -> Color { vec3(level, level, level) }

// One of the three bytes of the pixel in column x and row y.
pub spec fn Image.byte_at(self, x: Int, y: Int, channel: Int) -> u8? {
  @bytes.get(y * (3 * @pixels.width) + 3 * x + channel)
}

pub spec fn Image.is_black(self) -> Bool {
  every y in 0..@pixels.height {
    every x in 0..@pixels.width {
      every channel in 0..3 { @byte_at(x, y, channel) == 0 }
    }
  }
}

pub fn middle(x: Int, y: Int) -> Vec2<F64> { vec2(F64(x) + 0.5, F64(y) + 0.5) }

pub fn to_byte(level: F64) -> u8 {
  claim if level == 0.0 { result == 0 }

  u8((level * 255.0).round().to_int_clamped(0, 255))
}

// Calls `paint` with the middle of each pixel.
pub fn Image.painted(pixels: Pixels, paint: fn(Vec2<F64>) -> Color) -> Image {
  claim result.pixels == pixels
  claim every y in 0..pixels.height {
    every x in 0..pixels.width {
      every channel in 0..3 {
        result.byte_at(x, y, channel) == to_byte(paint(middle(x, y)).component(channel))
      }
    }
  }

  row_size = 3 * pixels.width
  var bytes = List.filled(row_size * pixels.height, u8(0))
  bytes.parallel_chunks(row_size, (start, edit row) => {
    invariant every y in 0..start / row_size {
      every x in 0..pixels.width {
        every channel in 0..3 {
          bytes.get(y * row_size + 3 * x + channel)
            == to_byte(paint(middle(x, y)).component(channel))
        }
      }
    }

    for x in 0..pixels.width {
      invariant every left in 0..x {
        every channel in 0..3 {
          row.get(3 * left + channel)
            == to_byte(paint(middle(left, start / row_size)).component(channel))
        }
      }

      color = paint(middle(x, start / row_size))
      for channel in 0..3 { row[3 * x + channel] = to_byte(color.component(channel)) }
    }
  })

  Image { pixels, bytes }
}

// The color of the pixel that covers a place. The image's right and lower edges count as inside.
pub fn Image.color_at(self, place: Vec2<F64>) -> Color {
  x = place.x.floor().to_int_clamped(0, @pixels.width - 1)
  y = place.y.floor().to_int_clamped(0, @pixels.height - 1)
  at = 3 * (y * @pixels.width + x)
  vec3(F64(@bytes[at]), F64(@bytes[at + 1]), F64(@bytes[at + 2])) / 255.0
}

pub fn Image.ppm(self) -> List<u8> {
  concat(["P6\n{@pixels.width} {@pixels.height}\n255\n", @bytes])
}

test "a PPM file has its rows from the top, and colors are rounded and kept in range" {
  image = Image.painted(Pixels { width: 2, height: 2 }, place => vec3(place.x, place.y - 1.0, 0.2))
  expect image.ppm()
    == concat(["P6\n2 2\n255\n", [128, 0, 51, 255, 0, 51, 128, 128, 51, 255, 128, 51]])
  expect image.color_at(vec2(2.0, 0.9)) == vec3(1.0, 0.0, 0.2)
}
