// Looks for frames that an earlier show has left in the projectors' folders. They're never touched,
// so the user has to be warned of those that could spoil a show.
import io
import ./options { Options }
import ./room { Room }

pub type OldFrames =
  | harmless
  | past_last_slide       // They'd be shown after this run's frames.
  | may_need(List<Text>)  // Their show may count on these projectors, which are now switched off.

// A run with photos has replaced the earlier show, as far as its own goes. One with none has left
// that show whole.
pub fn find(options: Options, room: Room) -> OldFrames {
  last = options.photos.size
  if last > 0 {
    is_any_left = room.projectors.any(projector => has_frame_after(options, projector.name, last))
    return if is_any_left { :past_last_slide } else { :harmless }
  }

  off = room.projectors.filter(projector => not projector.is_on).map(projector => projector.name)
  needed = off.filter(name => may_have_frames(options, name))
  if needed.is_empty() { :harmless } else { :may_need(needed) }
}

// A folder that can't be read, such as a link to another disk, may hold a show too.
fn may_have_frames(options: Options, projector: Str) -> Bool {
  has_frame_after(options, projector, 0) catch e { e.reason is not :missing | :not_folder }
}

fn has_frame_after(options: Options, projector: Str, last: Int) -> Bool {
  io.list(options.frames_folder(projector)).any(entry => {
    entry.stat.kind is not :folder and is_frame_after(entry.name, last)
  })
}

// Whether a file is named like the frame of a photo that comes after number `last`.
fn is_frame_after(name: Str, last: Int) -> Bool {
  digits = name.strip_suffix(".ppm") else return false
  digits.size == 3 and digits.parse_digits(10) is some(number) and number > last
}
