// What the tests of several modules share.
import system { FakeDisk, FakeStdout }
import ./page { Change, PageNumber }
import ./page_file { PageCount }
import ./store

with Fs, Disk, FileInfo, FileControl = FakeDisk.new(), Stdout, Console = FakeStdout.new()

// Leaves each of `rooms` with the first of two letters in a saved copy, and the second only in the
// log. The blank rooms come after those.
pub fn killed_store(
  rooms: PageCount,
  blank_rooms: Size = 0,
  folder: Path = "db",
  letters: Str = "AB",
) {
  store.create(folder, rooms + blank_rooms)
  var db = store.open(folder)
  db.commit(List.filled_by(rooms, room => Change { page: room, offset: 0, bytes: [letters[0]] }))
  db.checkpoint()
  db.commit(List.filled_by(rooms, room => Change { page: room, offset: 1, bytes: [letters[1]] }))
}

// The position in `pages` of a byte in the slot that this page is first written to.
pub fn byte_in_page(number: PageNumber) -> Size {
  page_file.label_size + (2 * number + 1) * page.stored_size + 100
}

// Damages that copy of the page in "db", or mends it again.
pub fn flip_bit_in_page(number: PageNumber) { Fs.files["db/pages"][byte_in_page(number)] ^= 1 }

pub fn syncs() -> Size {
  Disk.sync.calls.size + Disk.sync_yielding.calls.size + Disk.sync_parent.calls.size
}

pub fn printed() -> Text { Stdout.out.utf8_lossy() }

// The reply to a `get` of a seat whose answers begin and end like this.
pub fn row(start: Str, end: Str = "") -> Text { "ok {start.pad_end(120 - end.size, '.')}{end}" }

// The reply to a `progress` of a room where just these seats have these counts.
pub fn counts(by_seat: [(Int, Int)]) -> Text {
  var all = List.filled(34, 0)
  for (seat, count) in by_seat { all[seat] = count }
  "ok{all.map(count => " {count}").join("")}"
}
