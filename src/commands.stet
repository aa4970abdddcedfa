// The commands that do one job on a store, and then end.
import io
import ./answer_sheet
import ./output { print }
import ./page { PageNumber }
import ./page_file { PageCount }
import ./store { Refusal }

pub fn create(folder: Path, rooms: PageCount) {
  store.create(folder, rooms)
  print("Created a store of {rooms.with_noun("room", "rooms")}.")
}

pub fn status(folder: Path) { print(output.status_line(store.open(folder))) }

pub fn show(folder: Path, room: PageNumber) {
  var db = store.open(folder)
  was_behind = db.missing_changes(room) > 0
  io.write_stdout(answer_sheet.draw(db.read(room).body))
  if was_behind { db.close() }
}

pub data Unrepaired { pages: Size }

pub Unrepaired is Shown {
  fn text(self) -> LogLine { "the recovery is incomplete, with a backlog of {@pages}" }
}

// Works in idle turns, so a kill loses little of its work, and it goes on past a page that's
// damaged or can't be read.
pub fn recover(folder: Path) {
  var db = store.open(folder)
  backlog = db.backlog()
  loop {
    turn = db.idle_turn() catch e {
      if e is Refusal(refusal) { fail refusal }
      io.print_error("pagestore: {e}")
      continue
    }

    if turn is :nothing_to_do { break }
  }

  left = db.backlog()
  db.close()
  report = "Repaired {(backlog - left).with_noun("page", "pages")}."
  if left > 0 {
    print(report)
    fail Unrepaired { pages: left }
  }

  // This comes first, since the folder could be replaced while a line waits for its reader.
  var reopened = store.open(folder)
  print(report)
  print("Fingerprint: {output.fingerprint(edit reopened)}")
}
