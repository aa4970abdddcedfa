// Answers the requests on standard input, with a line for each on standard output.
import io
import ./commands
import ./inbox { Inbox }
import ./page { PageNumber }
import ./protocol { Request }
import ./replies { Reply, Sheets }
import ./store { Store, Unavailable }
import ./traffic

pub fn run(folder: Path) {
  var db = store.open(folder)
  var inbox = Inbox(db.page_count())
  while not inbox.has_ended {
    inbox.wait()
    while inbox.next() is some(request) { answer(edit db, [request]) }
  }

  db.close()
}

// The saves go in one commit, so they share a sync, and a crash keeps all of them or none.
fn answer(edit db: Store, requests: [Request]) {
  var sheets = read_sheets(edit db, requests)
  loop {
    outcome = replies.work_out(requests, sheets)

    // A commit reads its pages again, and one of them may fail this time.
    db.commit(outcome.changes) catch Unavailable { page, .. } {
      _ = sheets.swap_remove(page)
      continue
    }

    return send(db, outcome.replies)
  }
}

fn read_sheets(edit db: Store, requests: [Request]) -> Sheets {
  var sheets = Sheets(), tried = Set<PageNumber>()
  for request in requests {
    for room in request.rooms() {
      if tried.add(room) {
        sheets[room] = db.fetch(room) catch Unavailable { .. } { continue }
      }
    }
  }

  sheets
}

fn send(db: Store, sending: [Reply]) {
  io.write_stdout(sending.map(reply => "{line_for(db, reply)}\n").join(""))
}

fn line_for(db: Store, reply: Reply) -> Text {
  match reply {
    :saved => "ok"
    :row(answers) => "ok {traffic.draw_row(answers)}"
    :status => "ok {commands.status_line(db)}"
    :mistaken(mistake) => "error {mistake.message}"
    :unavailable(room) => "error room {room} unavailable"
  }
}
