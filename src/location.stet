// A name can be given to another file or folder while the one that had it is still open.
import file_details { Opened }

pub data Moved {}

pub Moved is Shown {
  fn text(self) -> LogLine {
    "the store's folder or its pages were moved or replaced while in use"
  }
}

// Fails unless the path still leads to this file or folder.
pub fn check(opened: any Opened, path: Path) {
  claim never uses files except [file_details.metadata, file_details.metadata_of]

  found = file_details.metadata(path, follow: true) else fail Moved {}
  if not found.is_same_file(file_details.metadata_of(opened)) { fail Moved {} }
}
