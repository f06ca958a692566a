// projectors HALL FOLDER
import cli
import io
import system
import ./grid
import ./hall
import ./image { Image }
import ./mask
import ./pattern
import ./picture
import ./plan { Plan }
import ./preview
import ./report

// Fits one even picture to a wall that several projectors light.
data Options {
  hall: cli.File,    // a JSON file that describes the wall, the pillars and the projectors
  folder: cli.File,  // where to save the pictures
}

Options is cli.Cli { hall as "HALL", folder as "FOLDER" }

// Each case holds the message for the user.
type Failure = no_picture(Text) | bad_input(Text) | write_failed(Text)

fn run(options: Options) {
  described = hall.parse(io.read(options.hall.path())) catch e { fail Failure.bad_input("{e}") }
  plan = Plan(described) catch e {
    match e {
      picture.NothingFits(reason) => fail Failure.no_picture("{reason}")
      grid.TooManySamples(reason) => fail Failure.bad_input("{reason}")
    }
  }

  save_pictures(options, described, plan) catch e { fail Failure.write_failed("{e}") }
  text = report.describe(plan, described.least_lux)
  io.write_stdout(text) catch e { fail Failure.write_failed("{e}") }
}

fn save_pictures(options: Options, described: hall.Hall, plan: Plan) {
  // A file holds what its name says, and the preview is made from the same grids and masks.
  claim before save(_, name, image) {
    name == "preview.ppm" or any at, projector in plan.room.projectors {
      (name == "{projector.name}-grid.ppm" and image == pattern.draw(plan, at))
        or (name == "{projector.name}-mask.ppm" and image == mask.draw(plan, at))
    }
  }

  claim before preview.draw(_, _, grids, masks) {
    every at in 0..plan.room.projectors.size {
      grids[at] == pattern.draw(plan, at) and masks[at] == mask.draw(plan, at)
    }
  }

  io.make_folders(options.folder.path())
  grids = List.filled_by(plan.room.projectors.size, at => pattern.draw(plan, at))
  masks = List.filled_by(plan.room.projectors.size, at => mask.draw(plan, at))
  for at, projector in plan.room.projectors {
    save(options, "{projector.name}-grid.ppm", grids[at])
    save(options, "{projector.name}-mask.ppm", masks[at])
  }

  save(options, "preview.ppm", preview.draw(described, plan, grids, masks))
}

fn save(options: Options, name: Str, image: Image) {
  claim before io.save(path, bytes, _) {
    bytes == image.ppm() and io.is_same_file(path, _) returned false
  }

  claim if succeeds { io.save returned _ }

  path: Path = "{options.folder.path()}/{name}"

  // The hall's description is the one thing here that can't be made again.
  if io.is_same_file(path, options.hall.path()) { fail io.error(path, :exists) }
  io.save(path, image.ppm())
}

fn report_error(exit_code: u8, message: Str) -> u8 {
  io.report(exit_code, "projectors: {system.unquoted_line(message)}")
}

fn main() -> u8 {
  options = cli.read<Options>("projectors") catch e { return cli.report(e) }
  run(options) catch failure {
    return match failure {
      :no_picture(message) => report_error(1, message)
      :bad_input(message) => report_error(2, message)
      :write_failed(message) => report_error(3, message)
    }
  }

  0
}
