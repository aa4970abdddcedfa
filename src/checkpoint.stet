// The file that says which copy of each page is safe, and where a restart begins its scan.
import bytes { Bytes }
import crc
import io
import ./damage { Damaged }
import ./page_file { PageCopy }
import ./wal { Extent }

pub data Checkpoint { salt: u32, log: Extent, copies: List<PageCopy> }
  where 1 <= copies.size <= 1 << 32

Checkpoint is Bytes { is_saved = true }

pub fn path_in(folder: Path) -> Path { "{folder}/checkpoint" }

// Replaces the old checkpoint all at once, and durably.
pub fn save(folder: Path, checkpoint: Checkpoint) {
  claim never uses files except [io.save]
  claim before io.save(path) { path == path_in(folder) }
  claim if succeeds { io.save(durable: true) returned _ }

  var stored = bytes.encode(checkpoint)
  stored.put_le32(crc.crc32c(0, stored))
  io.save(path_in(folder), stored)
}

pub fn load(folder: Path) -> Checkpoint {
  stored = io.read(path_in(folder))
  body = stored.slice(0, stored.size - 4) else fail Damaged.checkpoint
  if stored.load_le32(body.size) != crc.crc32c(0, body) { fail Damaged.checkpoint }
  bytes.try_decode<Checkpoint>(body) else fail Damaged.checkpoint
}
