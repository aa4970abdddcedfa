// The commands that do one job on a store, and then end.
import crc
import io
import ./answer_sheet
import ./page { PageNumber }
import ./page_file { PageCount }
import ./store { Refusal, Store }

// A line goes out at once, so that after a real kill a replay's output says what was acknowledged.
// Unlike `Console.print`, this fails if it can't be written.
pub fn print(line: Str) { io.write_stdout("{line}\n") }

pub fn create(folder: Path, rooms: PageCount) {
  store.create(folder, rooms)
  print("Created a store of {rooms.with_noun("room", "rooms")}.")
}

pub fn status(folder: Path) { print(status_line(store.open(folder))) }

pub fn status_line(db: Store) -> Text {
  behind = "{db.backlog().with_commas()} of {db.page_count().with_noun("page", "pages")} behind"
  "{behind}, and {db.log_bytes().with_commas()} bytes of log kept"
}

pub fn show(folder: Path, room: PageNumber) {
  var db = store.open(folder)
  was_behind = db.missing_changes(room) > 0
  io.write_stdout(answer_sheet.draw(db.read(room).body))
  if was_behind { db.close() }
}

pub data Unrepaired { pages: Size }

pub Unrepaired is Shown {
  fn text(self) -> LogLine { "the recovery is incomplete, with a backlog of {@pages}" }
}

// Works in idle turns, so a kill loses little of its work, and it goes on past a page that's
// damaged or can't be read.
pub fn recover(folder: Path) {
  var db = store.open(folder)
  backlog = db.backlog()
  loop {
    turn = db.idle_turn() catch e {
      if e is Refusal(refusal) { fail refusal }
      io.print_error("pagestore: {e}")
      continue
    }

    if turn is :nothing_to_do { break }
  }

  left = db.backlog()
  db.close()
  report = "Repaired {(backlog - left).with_noun("page", "pages")}."
  if left > 0 {
    print(report)
    fail Unrepaired { pages: left }
  }

  // This comes first, since the folder could be replaced while a line waits for its reader.
  var reopened = store.open(folder)
  print(report)
  print("Fingerprint: {fingerprint(edit reopened)}")
}

// A checksum of every page's contents, for telling whether two stores hold the same answers.
pub fn fingerprint(edit db: Store) -> Text {
  var sum: u32 = 0
  for number in 0..db.page_count() { sum = crc.crc32c(sum, db.read(number).body) }
  sum.hex(8)
}
