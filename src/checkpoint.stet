// The file that says which copy of each page is safe, and where a restart begins its scan.
import bytes { Bytes }
import io
import ./checksum
import ./damage { Damaged }
import ./page_file { PageCopy }
import ./wal { Extent }

pub data Checkpoint { salt: u32, log: Extent, copies: List<PageCopy> }
  where 1 <= copies.size <= 1 << 32

Checkpoint is Bytes { is_saved = true }

// It can't be the salt, since a restart learns that from this file.
const checksum_seed: u32 = 0

pub fn path_in(folder: Path) -> Path { "{folder}/checkpoint" }

// Replaces the old checkpoint all at once, and durably.
pub fn save(folder: Path, checkpoint: Checkpoint) {
  claim never uses files except [io.save]
  claim before io.save(path) { path == path_in(folder) }
  claim if succeeds { io.save(durable: true) returned _ }

  io.save(path_in(folder), checksum.append(bytes.encode(checkpoint), checksum_seed))
}

pub fn load(folder: Path) -> Checkpoint {
  stored = io.read(path_in(folder))
  body = checksum.verified_body(stored, checksum_seed) else fail Damaged.checkpoint
  bytes.try_decode<Checkpoint>(body) else fail Damaged.checkpoint
}
