import ./image { gray }

fn values_of(file: [u8]) -> List<u16> { parse(file).values }

test "a value asks for its part of the largest, to the power of 2.2" {
  photo = parse("P3 2 2 4  0 0 0  4 4 4  1 2 3  0 0 4")
  expect photo.pixels == Pixels { width: 2, height: 2 }
  expect photo.light_at(0, 0) == gray(0.0) and photo.light_at(1, 0) == gray(1.0)
  expect (photo.light_at(0, 1) - vec3(0.047_366, 0.217_638, 0.531_049)).length() < 1e-6
}

test "a comment may go anywhere in a header, and between a P3 file's values" {
  expect values_of("P3#a\n1#b 7\r#c\n\t1 # d\r\n9#e\n1 #f\n 2 003#g") == [1, 2, 3]
  expect values_of("P6#a\n1#b 7\r#c\n\t1 # d\r\n255\nabc") == [97, 98, 99]
}

test "a P6 file's first pixel may look like blanks or a comment" {
  header = each("P6 1 1 127\n", "P6 1 1 127#a\n", "P6 1 1 127#a\n\n", "P6 1 1 127#a\n#b\n ")
  pixel = each("\n #", "#\n ", "   ")
  expect values_of(header + pixel) == pixel.bytes.map(byte => u16(byte))
}

test "from a largest value of 256 on, a P6 value has two bytes, and the high one is first" {
  expect values_of(concat(["P6 1 1 256\n", [1, 0, 0, 1, 0, 255]])) == [256, 1, 255]
}

test "blanks, comments and more images may follow the last pixel" {
  more = each("\n", " # the end", "P6 1 1 255\nxyz")
  expect values_of("P6 1 1 255\nabc{more}") == [97, 98, 99]
}

test "a side may have 16,384 pixels" {
  pixels = "abc".repeat(16_384)
  expect parse("P6 16384 1 255\n{pixels}").pixels == Pixels { width: 16_384, height: 1 }
  expect parse("P6 1 16384 255\n{pixels}").pixels == Pixels { width: 1, height: 16_384 }
}

fn flaw_of(file: [u8]) -> Flaw? {
  _ = parse(file) catch flaw { return flaw }
  none
}

test "an invalid file is refused, with the reason" {
  cases: List<(Flaw, List<Str>)> = [
    (:not_ppm, ["", "P", "P5 1 1 255\na", "p3 1 1 1 1 1 1", " P3 1 1 1 1 1 1", "P31 1 1 1 1 1"]),
    (:not_a_number, ["P3 -1 1 1 1 1 1", "P3 1 1 9 1 +1 1", "P3 1 1 9 1 1 1.5", "P6 1 1 255abcd"]),
    (:bad_side, ["P3 0 1 1", "P3 1 0 1", "P6 16385 1 255\n", "P6 1 18446744073709551617 255\nabc"]),
    (:bad_largest, ["P3 1 1 0 0 0 0", "P3 1 1 65536 0 0 0"]),
    (:too_bright, ["P3 1 1 255 0 256 0", "P3 1 1 65535 0 0 65536", "P6 1 1 98\nabc"]),
    (:too_bright, ["P6 1 1 24929\naaaaab"]),
    (:cut_short, ["P6", "P3 1 1 # 1", "P3 1 1 255 255 255 ", "P6 1 1 255", "P6 1 1 255#abc"]),
    (:cut_short, ["P6 1 1 255\nab", "P6 1 1 65535\nabcde", "P6 16384 16384 65535\nabc"]),
    (:cut_short, ["P3 16384 16384 1 1 1 1"]),
    (:too_long, ["P3 1 1 1 1 1 1 1", "P6 1 1 255\r\nabc"]),
  ]

  for (flaw, files) in cases {
    for file in files { expect flaw_of(file) == flaw }
  }
}

type Side = Int where 1 <= it <= 5

test "both types give back what was written, and a P6 file that's cut anywhere is refused" (
  width: Side,
  height: Side,
  largest: Largest,
  numbers: [u16; 75],
) {
  values = numbers[..3 * width * height].map(number => u16(Int(number) % (largest + 1)))
  header = "{width} {height}\n{largest}\n"
  var binary = concat(["P6\n", header])
  for value in values {
    if largest > 255 { binary.put_be16(value) } else { binary.push(u8(value)) }
  }

  text = "P3\n{header}" + values.map(value => "{value}").join(" ")
  expect values_of(binary) == values and values_of(text) == values
  expect every size in 2..binary.size { flaw_of(binary[..size]) is not none }
}

test "whatever follows a header, it's refused or has every pixel" (is_text: Bool, rest: List<u8>) {
  photo = parse(concat([if is_text { "P3 2 1 9" } else { "P6 2 1 200" }, rest])) catch _ { return }
  expect photo.light_at(1, 0).max_abs_component() <= 1.0
}
