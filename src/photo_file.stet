// Reads a photo that the command line names.
import cli
import io
import ./photo { Photo }

pub data BadPhoto { name: Text, flaw: photo.Flaw }

BadPhoto is Shown {
  fn text(self) -> Text { "the photo {@name} {@flaw.message}" }
}

pub fn load(file: cli.File) -> Photo {
  // A pipe would pass the check, and then be empty when it's read again.
  if io.stat(file.path()) is some(found) and found.kind is not :file {
    fail io.error(file.path(), :not_file)
  }

  bytes = io.read(file.path())
  photo.parse(bytes) catch flaw { fail BadPhoto { name: file.text(), flaw } }
}
