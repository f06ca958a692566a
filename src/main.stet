// projectors [--crop PERCENT] HALL FOLDER [PHOTO...]
import cli
import io
import system
import ./grid
import ./hall
import ./old_frames
import ./options { Options }
import ./output
import ./photo_file
import ./picture
import ./plan { Plan }
import ./report
import ./show { Show }

// Each case holds the message for the user.
type Failure = no_picture(Text) | bad_input(Text) | write_failed(Text)

fn run(options: Options) {
  described = hall.parse(io.read(options.hall.path())) catch e { fail Failure.bad_input("{e}") }

  // A whole show wouldn't fit in memory, so each photo is read again when its turn comes.
  for file in options.photos {
    _ = photo_file.load(file) catch e { fail Failure.bad_input("{e}") }
  }

  plan = Plan(described) catch e {
    match e {
      picture.NothingFits(reason) => fail Failure.no_picture("{reason}")
      grid.TooManySamples(reason) => fail Failure.bad_input("{reason}")
    }
  }

  publish(options, described, plan) catch e { fail Failure.write_failed("{e}") }
}

// Saves everything, and then prints the report.
fn publish(options: Options, described: hall.Hall, plan: Plan) {
  output.save_pictures(options, described, plan)
  slides = output.save_slides(options, described, plan)
  saved = Show { slides, old_frames: old_frames.find(options, plan.room) }

  // A photo's name is printed as it was given, even if that isn't UTF-8.
  io.write_stdout(system.raw_name_bytes(report.describe(described, plan, saved)))
}

fn report_error(exit_code: u8, message: Str) -> u8 {
  io.report(exit_code, "projectors: {system.unquoted_line(message)}")
}

fn main() -> u8 {
  options = cli.read<Options>("projectors") catch e { return cli.report(e) }
  run(options) catch failure {
    return match failure {
      :no_picture(message) => report_error(1, message)
      :bad_input(message) => report_error(2, message)
      :write_failed(message) => report_error(3, message)
    }
  }

  0
}
