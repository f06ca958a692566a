// What the command line asks for: the files to read, and where to save.
import cli
import ./placement { Crop }

// Fits one even picture to a wall that several projectors light.
pub data Options {
  hall: cli.File,    // a JSON file that describes the wall, the pillars and the projectors
  folder: cli.File,  // where to save the pictures
  photos: Photos,    // PPM files to make frames of, in the order of the show
  crop: Crop = 0,    // how much of a photo's area may be cut off, so that it's shown larger
}

pub type Photos = List<cli.File> where it.size <= 999, "there may be at most 999 photos"

pub Options is cli.Cli {
  hall as "HALL", folder as "FOLDER", photos as "PHOTO", crop as "--crop PERCENT"
}

pub fn Options.frames_folder(self, projector: Str) -> Path { "{@folder.path()}/{projector}" }
