// A travel photo, as it's read from a PPM file.
import vectors { vec3 }
import ./hall { PixelCount, Pixels }
import ./image { Color }

// A photo's values are taken to be meant for a screen with this gamma.
const gamma = 2.2

const blanks = ascii_set(" \t\n\r\u{b}\u{c}")
const line_ends = ascii_set("\n\r")

type Largest = Int where 1 <= it <= 65_535

// `values` has the red, green and blue of each pixel, in rows from the top. `lights` has the part
// of the picture's brightness that each value asks for.
pub type Photo { pub readonly pixels: Pixels, values: List<u16>, lights: List<F64> }

pub table Flaw | message: Str {
  not_ppm      | "isn't a PPM file of type P6 or P3"
  not_a_number | "has something else where a whole number belongs"
  bad_side     | "must have sides from 1 to 16,384 pixels"
  bad_largest  | "must have a largest value from 1 to 65,535"
  too_bright   | "has a value above its largest"
  cut_short    | "is cut short"
  too_long     | "has more data than its sides call for"
}

// `rest` is the part of a file that's still to be read.
type Reader { rest: [u8] }

pub fn parse(file: [u8]) -> Photo {
  if not is_ppm(file) { fail Flaw.not_ppm }

  var reader = Reader { rest: file[2..] }
  width = PixelCount.of(reader.next_number()) else fail Flaw.bad_side
  height = PixelCount.of(reader.next_number()) else fail Flaw.bad_side
  largest = Largest.of(reader.next_number()) else fail Flaw.bad_largest
  count = 3 * width * height
  values = if file.starts_with("P3") {
    reader.text_values(count, largest)
  } else {
    reader.binary_values(count, largest)
  }

  // The format lets more images follow. Anything else suggests that the header is wrong.
  reader.skip_blanks()
  if not (reader.rest.is_empty() or is_ppm(reader.rest)) { fail Flaw.too_long }

  lights = List.filled_by(largest + 1, value => (F64(value) / F64(largest)).pow(gamma))
  Photo { pixels: Pixels { width, height }, values, lights }
}

// The part of the picture's brightness that a pixel asks for, in each color.
pub fn Photo.light_at(self, x: Int, y: Int) -> Color {
  at = 3 * (y * @pixels.width + x)
  vec3(@lights[@values[at]], @lights[@values[at + 1]], @lights[@values[at + 2]])
}

fn is_ppm(file: [u8]) -> Bool {
  (file.starts_with("P6") or file.starts_with("P3")) and is_at_break(file[2..])
}

fn is_at_break(rest: [u8]) -> Bool { rest.is_empty() or blanks.has(rest[0]) or rest[0] == '#' }

// A comment runs to the end of its line, and takes that with it.
fn after_comment(rest: [u8]) -> [u8] {
  end = rest.find_in(line_ends) else return rest[rest.size..]
  rest[end + 1..]
}

// Skips comments too.
fn Reader.skip_blanks(edit self) {
  loop {
    @rest = @rest[@rest.skip(0, blanks)..]
    if not @rest.starts_with("#") { return }
    @rest = after_comment(@rest)
  }
}

// A number that's too large for any field comes back as 65,536, which they all refuse.
fn Reader.next_number(edit self) -> Int {
  @skip_blanks()
  if @rest.is_empty() { fail Flaw.cut_short }

  var number = 0
  while not is_at_break(@rest) {
    digit = @rest[0].to_digit(10) else fail Flaw.not_a_number
    number = min(10 * number + digit, 65_536)
    @rest = @rest[1..]
  }

  number
}

fn Reader.text_values(edit self, count: Size, largest: Largest) -> List<u16> {
  // Each value takes a blank and a digit. A header alone mustn't use up the memory.
  if @rest.size < 2 * count { fail Flaw.cut_short }

  var values = List.filled(count, u16(0))
  for edit value in values { value = checked(@next_number(), largest) }
  values
}

fn Reader.binary_values(edit self, count: Size, largest: Largest) -> List<u16> {
  size = if largest < 256 { count } else { 2 * count }
  @rest = after_header(@rest, size)
  bytes = @rest.slice(0, size) else fail Flaw.cut_short
  @rest = @rest[size..]
  if largest < 256 { return bytes.map(byte => checked(Int(byte), largest)) }
  List.filled_by(count, at => checked(256 * Int(bytes[2 * at]) + bytes[2 * at + 1], largest))
}

// Just one blank ends a P6 header, since the first pixel's bytes may look like blanks or a comment.
// After a comment, the format asks for a blank of its own, but most programs make do with the end
// of the comment's line. Only the pixels' `size` can tell the two apart.
fn after_header(rest: [u8], size: Size) -> [u8] {
  var blank = rest
  while blank.starts_with("#") { blank = after_comment(blank) }
  if blank.size > size and blanks.has(blank[0]) { return blank[1..] }
  if rest.starts_with("#") { return after_comment(rest) }
  fail Flaw.cut_short
}

fn checked(value: Size, largest: Largest) -> u16 {
  if value > largest { fail Flaw.too_bright }
  u16(value)
}
