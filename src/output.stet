// Draws the pictures and the frames, and saves them in the folder.
import io
import ./frame
import ./hall { Hall }
import ./image { Image }
import ./mask
import ./options { Options }
import ./pattern
import ./photo { Photo }
import ./photo_file
import ./plan { Plan }
import ./preview
import ./show { Slide }

pub fn save_pictures(options: Options, described: Hall, plan: Plan) {
  // A file holds what its name says, and the preview is made from the same patterns and masks.
  claim before save(_, _, name, image) {
    name == "preview.ppm" or any at, projector in plan.room.projectors {
      (name == "{projector.name}-grid.ppm" and image == pattern.draw(plan, at))
        or (name == "{projector.name}-mask.ppm" and image == mask.draw(plan, at))
    }
  }

  claim before preview.draw(_, _, patterns, masks) {
    every at in 0..plan.room.projectors.size {
      patterns[at] == pattern.draw(plan, at) and masks[at] == mask.draw(plan, at)
    }
  }

  folder = options.folder.path()
  io.make_folders(folder)
  patterns = List.filled_by(plan.room.projectors.size, at => pattern.draw(plan, at))
  masks = List.filled_by(plan.room.projectors.size, at => mask.draw(plan, at))
  for at, projector in plan.room.projectors {
    save(options, folder, "{projector.name}-grid.ppm", patterns[at])
    save(options, folder, "{projector.name}-mask.ppm", masks[at])
  }

  save(options, folder, "preview.ppm", preview.draw(described, plan, patterns, masks))
}

// Returns a slide for each photo.
pub fn save_slides(options: Options, described: Hall, plan: Plan) -> List<Slide> {
  var slides = List<Slide>()
  for at, file in options.photos {
    // These wait for the first photo, so that a run with none leaves no empty folders.
    if at == 0 { make_frames_folders(options, plan) }

    shown = photo_file.load(file)
    save_slide(options, described, plan, at + 1, shown)
    slides.push(Slide { name: file.text(), placement: plan.place(shown.pixels, options.crop) })
  }

  slides
}

fn make_frames_folders(options: Options, plan: Plan) {
  for projector in plan.room.projectors { io.make_folders(options.frames_folder(projector.name)) }
}

fn save_slide(options: Options, described: Hall, plan: Plan, number: Int, shown: Photo) {
  // A projector's folder gets that projector's frame, and the preview is made from the same frames.
  claim before save(_, folder, name, image) {
    name == "preview-{show.label(number)}.ppm" or any at, projector in plan.room.projectors {
      identical(folder, options.frames_folder(projector.name))
        and name == "{show.label(number)}.ppm"
        and image == frame.draw(plan, at, shown, options.crop)
    }
  }

  claim before preview.of_frames(_, _, images) {
    every at in 0..plan.room.projectors.size {
      images[at] == frame.draw(plan, at, shown, options.crop)
    }
  }

  frames =
    List.filled_by(plan.room.projectors.size, at => frame.draw(plan, at, shown, options.crop))
  for at, projector in plan.room.projectors {
    save(options, options.frames_folder(projector.name), "{show.label(number)}.ppm", frames[at])
  }

  seen = preview.of_frames(described, plan, frames)
  save(options, options.folder.path(), "preview-{show.label(number)}.ppm", seen)
}

fn save(options: Options, folder: Path, name: Str, image: Image) {
  claim before io.save(path, bytes, _) {
    bytes == image.ppm() and io.is_same_file(path, options.hall.path()) returned false
  }

  // A file is only saved once it's known not to be any of the photos.
  claim before io.save(path, _, _) {
    every file in options.photos { io.is_same_file(path, file.path()) returned false }
  }

  claim if succeeds { io.save returned _ }

  path: Path = "{folder}/{name}"

  // The hall's description and the photos are the only things here that can't be made again.
  if io.is_same_file(path, options.hall.path()) { fail io.error(path, :exists) }
  for file in options.photos {
    if io.is_same_file(path, file.path()) { fail io.error(path, :exists) }
  }

  io.save(path, image.ppm())
}
