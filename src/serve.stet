// Answers the requests on standard input, with a line for each on standard output.
import io
import ./answer_sheet
import ./inbox { Inbox }
import ./output
import ./page { PageNumber }
import ./protocol { Request }
import ./replies { Reply, Sheets }
import ./store { Store, Turn, Unavailable }

// This only matters while the input doesn't pause.
const requests_per_turn = 100

pub fn run(folder: Path) {
  // The claims on `answer` cover every commit and every reply.
  claim never uses Store.commit except [answer]
  claim never uses send except [answer]
  claim never uses Stdout except [send]

  var db = store.open(folder)
  var inbox = Inbox(db.page_count()), requests_since_turn = 0
  loop {
    batch = inbox.take_batch()
    answer_batch(edit db, batch)
    if inbox.is_finished() { break }

    requests_since_turn += batch.size
    if batch.is_empty() {
      requests_since_turn = 0
      if take_turn(edit db) == :nothing_to_do { inbox.wait() }
    } else if requests_since_turn >= requests_per_turn {
      requests_since_turn -= requests_per_turn

      // Heavy saves can make a checkpoint due every time, and then no page would be repaired.
      if take_turn(edit db) == :checkpointed { _ = take_turn(edit db) }
    }
  }

  db.close()
}

// Returns none if it couldn't repair a page.
fn take_turn(edit db: Store) -> Turn? {
  db.idle_turn() catch e {
    if db.is_stopped { fail e }
    io.print_error("pagestore: {e}")
    none
  }
}

// The requests from the first save to the last are answered together. The others have no sync to
// share, so they go one at a time, and hold up nobody who's ahead of them.
fn answer_batch(edit db: Store, batch: [Request]) {
  // Requests that have been taken wait for no more input, and for no background work.
  claim never uses Stdin
  claim Store.idle_turn never called and Store.finish_recovery never called

  if batch.is_empty() { return }

  // Reading a page that isn't behind wouldn't notice, and a check for each would double its cost.
  db.stop_if_moved()

  last_save = batch.find_last_where(request => request is :save(_))
  var done = 0
  while done < batch.size {
    last = if batch[done] is :save(_) and last_save is some(at) { at } else { done }
    answer(edit db, batch[done..last + 1])
    done = last + 1
  }
}

spec fn only_look(requests: [Request]) -> Bool {
  every request in requests { request is :progress(_) | :status }
}

// The saves go in one commit, so they share a sync, and a crash keeps all of them or none.
fn answer(edit db: Store, requests: [Request]) {
  // Replies are sent only once the changes that go with them are committed, and then just once.
  claim before send(_, sending) {
    last replies.work_out(asked, _) returned outcome
      and asked == requests
      and sending == outcome.replies
      and last Store.commit(_, changes) returned _
      and changes == outcome.changes
  }

  claim before Store.commit(_, _) { not Store.commit returned _ }
  claim if succeeds { send.calls.size == 1 and send returned _ }

  // Requests that only look change no file, and leave the backlog as it was.
  claim if only_look(requests) { store.changed_no_file() }
  claim if only_look(requests) { db.backlog() == (old db).backlog() }

  var sheets = read_sheets(edit db, requests)
  loop {
    invariant if only_look(requests) { db.backlog() == (old db).backlog() }

    outcome = replies.work_out(requests, sheets)

    // A commit reads its pages again, and one of them may fail this time.
    db.commit(outcome.changes) catch Unavailable { page, .. } {
      _ = sheets.swap_remove(page)
      continue
    }

    return send(db, outcome.replies)
  }
}

fn read_sheets(edit db: Store, requests: [Request]) -> Sheets {
  claim if succeeds {
    every room, sheet in result { sheet.number == room }
  }

  claim before Store.fetch(_, room) {
    any request in requests { request.rooms().has(room) }
  }

  // No room is repaired for a `progress`, whatever is around it.
  claim before Store.read(_, room) {
    any request in requests { request is not :progress(_) and request.rooms().has(room) }
  }

  claim if only_look(requests) { db.backlog() == (old db).backlog() }

  var sheets = Sheets(), tried = Set<PageNumber>()
  for request in requests {
    if request is :progress(_) { continue }
    for room in request.rooms() {
      if tried.add(room) {
        sheets[room] = db.fetch(room) catch Unavailable { .. } { continue }
      }
    }
  }

  // These go last, so that a look can't keep another request from repairing its room.
  for request in requests {
    if request is :progress(room) and tried.add(room) {
      sheets[room] = db.fetch(room, may_repair: false) catch Unavailable { .. } { continue }
    }
  }

  sheets
}

fn send(db: Store, sending: [Reply]) {
  io.write_stdout(sending.map(reply => "{line_for(db, reply)}\n").join(""))
}

fn line_for(db: Store, reply: Reply) -> Text {
  match reply {
    :saved => "ok"
    :row(answers) => "ok {answer_sheet.draw_row(answers)}"
    :counts(counts) => "ok {counts.map(count => "{count}").join(" ")}"
    :status => "ok {output.status_line(db)}"
    :mistaken(mistake) => "error {mistake.message}"
    :unavailable(room) => "error room {room} unavailable"
  }
}
