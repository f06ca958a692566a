// projectors [--crop PERCENT] HALL FOLDER [PHOTO...]
import cli
import io
import system
import ./frame
import ./grid
import ./hall
import ./image { Image }
import ./mask
import ./pattern
import ./photo { Photo }
import ./picture
import ./placement { Crop }
import ./plan { Plan }
import ./preview
import ./report
import ./show { Show, Slide }

// Fits one even picture to a wall that several projectors light.
data Options {
  hall: cli.File,    // a JSON file that describes the wall, the pillars and the projectors
  folder: cli.File,  // where to save the pictures
  photos: Photos,    // PPM files to make frames of, in the order of the show
  crop: Crop = 0,    // how much of a photo's area may be cut off, so that it's shown larger
}

type Photos = List<cli.File> where it.size <= 999, "there may be at most 999 photos"

Options is cli.Cli {
  hall as "HALL", folder as "FOLDER", photos as "PHOTO", crop as "--crop PERCENT"
}

// Each case holds the message for the user.
type Failure = no_picture(Text) | bad_input(Text) | write_failed(Text)

fn run(options: Options) {
  described = hall.parse(io.read(options.hall.path())) catch e { fail Failure.bad_input("{e}") }

  // A whole show wouldn't fit in memory, so each photo is read again when its turn comes.
  for file in options.photos {
    _ = read_photo(file) catch e { fail Failure.bad_input("{e}") }
  }

  plan = Plan(described) catch e {
    match e {
      picture.NothingFits(reason) => fail Failure.no_picture("{reason}")
      grid.TooManySamples(reason) => fail Failure.bad_input("{reason}")
    }
  }

  save_pictures(options, described, plan) catch e { fail Failure.write_failed("{e}") }
  saved = save_show(options, described, plan) catch e { fail Failure.write_failed("{e}") }

  // A photo's name is printed as it was given, even if that isn't UTF-8.
  text = report.describe(described, plan, saved)
  io.write_stdout(system.raw_name_bytes(text)) catch e { fail Failure.write_failed("{e}") }
}

data BadPhoto { name: Text, flaw: photo.Flaw }

BadPhoto is Shown {
  fn text(self) -> Text { "the photo {@name} {@flaw.message}" }
}

fn read_photo(file: cli.File) -> Photo {
  // A pipe would pass the check, and then be empty when it's read again.
  if io.stat(file.path()) is some(found) and found.kind is not :file {
    fail io.error(file.path(), :not_file)
  }

  bytes = io.read(file.path())
  photo.parse(bytes) catch flaw { fail BadPhoto { name: file.text(), flaw } }
}

fn save_pictures(options: Options, described: hall.Hall, plan: Plan) {
  // A file holds what its name says, and the preview is made from the same grids and masks.
  claim before save(_, _, name, image) {
    name == "preview.ppm" or any at, projector in plan.room.projectors {
      (name == "{projector.name}-grid.ppm" and image == pattern.draw(plan, at))
        or (name == "{projector.name}-mask.ppm" and image == mask.draw(plan, at))
    }
  }

  claim before preview.draw(_, _, grids, masks) {
    every at in 0..plan.room.projectors.size {
      grids[at] == pattern.draw(plan, at) and masks[at] == mask.draw(plan, at)
    }
  }

  folder = options.folder.path()
  io.make_folders(folder)
  grids = List.filled_by(plan.room.projectors.size, at => pattern.draw(plan, at))
  masks = List.filled_by(plan.room.projectors.size, at => mask.draw(plan, at))
  for at, projector in plan.room.projectors {
    save(options, folder, "{projector.name}-grid.ppm", grids[at])
    save(options, folder, "{projector.name}-mask.ppm", masks[at])
  }

  save(options, folder, "preview.ppm", preview.draw(described, plan, grids, masks))
}

fn save_show(options: Options, described: hall.Hall, plan: Plan) -> Show {
  if options.photos.is_empty() {
    off = plan.room.projectors.filter(projector => not projector.is_on).map(each => each.name)
    return Show { may_need: off.filter(name => may_have_frames(options, name)) }
  }

  for projector in plan.room.projectors { io.make_folders(frames_folder(options, projector.name)) }

  var slides = List<Slide>()
  for at, file in options.photos {
    shown = read_photo(file)
    save_slide(options, described, plan, at + 1, shown)
    slides.push(Slide { name: file.text(), placement: plan.place(shown.pixels, options.crop) })
  }

  has_leftovers =
    plan.room.projectors.any(projector => has_frame_after(options, projector.name, slides.size))
  Show { slides, has_leftovers }
}

fn has_frame_after(options: Options, projector: Str, last: Int) -> Bool {
  io.list(frames_folder(options, projector)).any(entry => {
    entry.stat.kind is not :folder and show.is_frame_after(entry.name, last)
  })
}

// A folder that can't be read, such as a link to another disk, may hold a show too.
fn may_have_frames(options: Options, projector: Str) -> Bool {
  has_frame_after(options, projector, 0) catch e { e.reason is not :missing | :not_folder }
}

fn save_slide(options: Options, described: hall.Hall, plan: Plan, number: Int, shown: Photo) {
  // A projector's folder gets that projector's frame, and the preview is made from the same frames.
  claim before save(_, folder, name, image) {
    name == "preview-{show.label(number)}.ppm" or any at, projector in plan.room.projectors {
      identical(folder, frames_folder(options, projector.name))
        and name == "{show.label(number)}.ppm"
        and image == frame.draw(plan, at, shown, options.crop)
    }
  }

  claim before preview.of_frames(_, _, images) {
    every at in 0..plan.room.projectors.size {
      images[at] == frame.draw(plan, at, shown, options.crop)
    }
  }

  frames =
    List.filled_by(plan.room.projectors.size, at => frame.draw(plan, at, shown, options.crop))
  for at, projector in plan.room.projectors {
    save(options, frames_folder(options, projector.name), "{show.label(number)}.ppm", frames[at])
  }

  seen = preview.of_frames(described, plan, frames)
  save(options, options.folder.path(), "preview-{show.label(number)}.ppm", seen)
}

fn frames_folder(options: Options, projector: Str) -> Path { "{options.folder.path()}/{projector}" }

fn save(options: Options, folder: Path, name: Str, image: Image) {
  claim before io.save(path, bytes, _) {
    bytes == image.ppm() and io.is_same_file(path, options.hall.path()) returned false
  }

  // A file is only saved once it's known not to be any of the photos.
  claim before io.save(path, _, _) {
    every file in options.photos { io.is_same_file(path, file.path()) returned false }
  }

  claim if succeeds { io.save returned _ }

  path: Path = "{folder}/{name}"

  // The hall's description and the photos are the only things here that can't be made again.
  if io.is_same_file(path, options.hall.path()) { fail io.error(path, :exists) }
  for file in options.photos {
    if io.is_same_file(path, file.path()) { fail io.error(path, :exists) }
  }

  io.save(path, image.ppm())
}

fn report_error(exit_code: u8, message: Str) -> u8 {
  io.report(exit_code, "projectors: {system.unquoted_line(message)}")
}

fn main() -> u8 {
  options = cli.read<Options>("projectors") catch e { return cli.report(e) }
  run(options) catch failure {
    return match failure {
      :no_picture(message) => report_error(1, message)
      :bad_input(message) => report_error(2, message)
      :write_failed(message) => report_error(3, message)
    }
  }

  0
}
