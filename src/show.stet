// A show: the photos in their order, and the numbers that their files go by.
import ./placement { Placement }

// `has_leftovers` says whether a projector's folder has a frame that's past the last slide. If
// there are no slides, `may_need` names the projectors that are switched off but still have frames.
pub data Show { slides: List<Slide> = [], has_leftovers: Bool = false, may_need: List<Text> = [] }

// `name` is the photo's file, as it was given.
pub data Slide { name: Text, placement: Placement }

// The first photo is number 1. Slide viewers sort by name, so every label has three digits.
pub fn label(number: Int) -> Text { number.zero_pad(3) }

// Whether a file is named like the frame of a photo that comes after number `last`.
pub fn is_frame_after(name: Str, last: Int) -> Bool {
  digits = name.strip_suffix(".ppm") else return false
  digits.size == 3 and digits.parse_digits(10) is some(number) and number > last
}

test "only three digits and .ppm name a frame" {
  expect is_frame_after(each("003.ppm", "999.ppm"), 2)
  expect not is_frame_after(
    each("002.ppm", "000.ppm", "3.ppm", "2027.ppm", "+03.ppm", "003.png"),
    2,
  )
}
