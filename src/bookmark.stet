// The file that says where the log ends. Without it, a log that has lost its last segment would
// look like a shorter one, and one that has been released would look as if it had never been.
import bytes { Bytes }
import io
import ./checksum
import ./damage { Damaged }

// It's saved after a segment is created and before the last one is removed, so a crash can leave a
// later segment than it names, but never fewer.
pub type Bookmark = last_segment(start: Size) | all_released(end: Size)

Bookmark is Bytes { is_saved = true }

pub fn path_in(folder: Path) -> Path { "{folder}/bookmark" }

// Replaces the old bookmark all at once, and durably.
pub fn save(folder: Path, salt: u32, bookmark: Bookmark) {
  claim never uses files except [io.save]
  claim before io.save(path) { path == path_in(folder) }
  claim if succeeds { io.save(durable: true) returned _ }

  io.save(path_in(folder), checksum.append(bytes.encode(bookmark), salt))
}

// Another store's bookmark fails the checksum, since it has another salt.
pub fn load(folder: Path, salt: u32) -> Bookmark {
  stored = io.read(path_in(folder))
  body = checksum.verified_body(stored, salt) else fail Damaged.bookmark
  bytes.try_decode<Bookmark>(body) else fail Damaged.bookmark
}
