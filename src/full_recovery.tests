// An ordinary recovery, for tests to compare with: load every page, and redo the whole log in
// order. It reads the bytes of the page file and the log itself, and changes nothing.
import crc
import io
import ./checkpoint
import ./wal { Extent }

data Redo { page: Int, version: Int, offset: Int, bytes: List<u8> }

// Lays the segments over each other at their positions, with zeros for what has been released.
fn whole_log(folder: Path) -> List<u8> {
  var log = List<u8>()
  for name in io.list_names(folder) {
    if name.strip_prefix("log-")?.to_int() is some(start) {
      log.truncate(start)
      log.grow_to(start, 0)
      log.extend(io.read("{folder}/{name}"))
    }
  }

  log
}

// Past what the checkpoint saw, a commit only counts if it's there from its first record.
fn committed(log: [u8], seen: Extent, salt: u32) -> List<Redo> {
  var done = List<Redo>(), pending = List<Redo>(), at = seen.start
  while log.le16(at + 26) is some(size) and log.slice(at, at + 29 + size) is some(record) {
    if record.load_le32(0) != crc.crc32c(salt ^ u32(at), record[4..]) { break }
    if at >= seen.end and Int(record.load_le64(4)) < seen.end { break }
    pending.push(Redo {
      page: record.load_le32(12),
      version: Int(record.load_le64(16)),
      offset: record.load_le16(24),
      bytes: record[29..],
    })

    if record[28] == 1 { done.append(replace(edit pending, [])) }
    at += record.size
  }

  done
}

// Returns the body of every page.
pub fn contents(folder: Path) -> List<List<u8>> {
  saved = checkpoint.load(folder)
  file = io.read("{folder}/pages")
  var bodies = List<List<u8>>()
  for number, safe in saved.copies {
    at = (1 + 2 * number + Int(safe.slot)) * 4096
    bodies.push(if safe.version == 0 { List.filled(4080, u8(0)) } else { file[at + 16..at + 4096] })
  }

  for redo in committed(whole_log(folder), saved.log, saved.salt) {
    if redo.version <= saved.copies[redo.page].version { continue }
    for i, byte in redo.bytes { bodies[redo.page][redo.offset + i] = byte }
  }

  bodies
}
