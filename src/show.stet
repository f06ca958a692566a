// A show: the photos in their order, and the numbers that their files go by.
import ./old_frames { OldFrames }
import ./placement { Placement }

// A run with no photos has a show with no slides.
pub data Show { slides: List<Slide>, old_frames: OldFrames }

// `name` is the photo's file, as it was given.
pub data Slide { name: Text, placement: Placement }

// The first photo is number 1. Slide viewers sort by name, so every label has three digits.
pub fn label(number: Int) -> Text { number.zero_pad(3) }
