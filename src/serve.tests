import sim
import system { FakeDisk, FakeStdin, FakeStdout }
import ./answer_sheet
import ./damage { Damaged }
import ./fixtures { counts, flip_bit_in_page, killed_store, printed, row, syncs }

with Fs, Disk, FileInfo, FileControl = FakeDisk.new(), Stdout, Console = FakeStdout.new()
with Stdin = FakeStdin.new("")

// Returns the lines of a run on this input.
fn serve(input: Str) -> List<Text> {
  sim.set_max_delay(0ms)  // A read that was late would look like a pause in the input.
  Stdin.input = copy input.bytes
  Stdout.out = []
  run("db")
  printed().lines().map(line => copy line)
}

fn syncs_to_serve(input: Str) -> Int {
  before = syncs()
  expect serve(input).all(line => line.starts_with("ok"))
  syncs() - before
}

test "saves that are waiting together share a sync, whatever is between them" {
  between = each("", "get 0 0\n", "progress 1\n", "status\n", "{" ".repeat(5000)}\n")
  store.create("db", 3)
  expect syncs_to_serve("save 0 0 0 A\n{between}".repeat(50)) == syncs_to_serve("save 0 0 0 A\n")
}

test "a status counts the saves before it" {
  store.create("db", 3)
  expect serve("status\nsave 0 0 0 A\nstatus\n") == [
    "ok 0 of 3 pages behind, and 0 bytes of log kept",
    "ok",
    "ok 0 of 3 pages behind, and 30 bytes of log kept",
  ]
}

test "input that can't be read isn't taken for its end" {
  store.create("db", 3)
  Stdin.read.answer_next(:failed(:other))
  expect serve("status\n") fails io.Error { reason: :other, .. }
}

test "a request doesn't wait for the backlog, which is left for the next run" {
  killed_store(9)
  expect serve("get 8 0\nstatus\n")
    == [row("AB"), "ok 8 of 9 pages behind, and 540 bytes of log kept"]
  expect store.open("db").backlog() == 8
}

// Returns the replies to one batch, with no opening, idle turn or closing around it.
fn ask(edit db: Store, lines: [Str]) -> List<Text> {
  Stdout.out = []
  batch = lines.filter_map(line => protocol.parse(line, db.page_count()))
  answer_batch(edit db, batch)
  printed().lines().map(line => copy line)
}

test "a sweep counts the answers that are only in the log, and writes nothing" {
  killed_store(3)
  var db = store.open("db")
  changes_before = Disk.changes_tried
  expect ask(edit db, ["progress 0", "progress 1", "progress 2", "progress 0"])
    == List.filled(4, counts([(0, 2)]))
  expect Disk.changes_tried == changes_before and db.backlog() == 3
}

test "a progress between two saves repairs no page, and keeps none from being repaired" {
  killed_store(3)
  var db = store.open("db")
  lines = ["save 0 0 2 C", "progress 0", "progress 1", "progress 2", "get 2 0", "save 0 0 3 D"]
  expect ask(edit db, lines)
    == ["ok", counts([(0, 3)]), counts([(0, 2)]), counts([(0, 2)]), row("AB"), "ok"]
  expect List.filled_by(3, room => db.missing_changes(room)) == [0, 1, 0]
}

test "a progress is refused if a change that its page lacks can't be read" {
  killed_store(2)
  var db = store.open("db")
  Fs.denied = ["db/log-00000000000000060"]
  expect ask(edit db, ["progress 1"]) == ["error room 1 unavailable"]
  Fs.denied = []
  expect ask(edit db, ["progress 1", "get 1 0"]) == [counts([(0, 2)]), row("AB")]
}

test "a progress that finds an unsaved copy damaged stops the store, so no answer is lost" {
  store.create("db", 1)
  var db = store.open("db")
  expect ask(edit db, ["save 0 0 0 A"]) == ["ok"]
  flip_bit_in_page(0)
  expect ask(edit db, ["progress 0"]) fails Damaged.page(0)
  expect db.close() fails store.Refusal.stopped
  expect serve("progress 0\n") == [counts([(0, 1)])]
}

test "input that never pauses still gets an idle turn for every 100 requests" {
  killed_store(9)
  request = each("status\n", "get 0 0\n", "progress 8\n", "save 0 0 0 C\n", "nonsense\n")
  _ = serve("get 0 0\n" + request.repeat(549))
  expect store.open("db").backlog() == 8 - 5
}

test "saves that make a checkpoint due at every turn don't keep the backlog from draining" {
  set_time_limit(120s)
  killed_store(4)
  _ = serve("save{" 0 0 0 {"C".repeat(120)}".repeat(300)}\n".repeat(250))
  expect store.open("db").backlog() == 3 - 2
}

test "a pause in the input is used to repair every page, and then serve rests" {
  killed_store(9)
  Stdin.after(1m, "status\n")
  expect serve("") == ["ok 0 of 9 pages behind, and 270 bytes of log kept"]
  expect Stdin.read.calls.size < 20
}

test "a failed write in an idle turn ends the run at once" {
  killed_store(2)
  store.open("db").close()  // The next restart writes nothing.
  Disk.write_at.answer_next(:failed(:full))
  Stdin.after(1m, "status\n")
  expect serve("") fails io.Error { reason: :full, .. }
  expect Stdout.out.is_empty() and Stdin.read.calls.size == 1
}

test "a page that fails only when the commit reads it again refuses just its own lines" {
  killed_store(3)
  var db = store.open("db")
  db.finish_recovery()
  lines = ["save 0 0 2 C", "save 2 0 2 C 1 0 2 C", "get 2 0", "save 2 0 0 D"]

  // Each of the three pages is read once, and then two of them again, each time with the label.
  Disk.failing_calls = [2 * 5]
  answer(edit db, lines.filter_map(line => protocol.parse(line, 3)))
  expect printed() == "ok\nerror room 1 unavailable\n{row("AB")}\nok\n"
  expect List.filled_by(3, room => answer_sheet.draw_row(db.read(room).body[..3]))
    == ["ABC", "AB.", "DB."]
}

test "10,000 saves take 500 syncs at most, even while a backlog is being repaired" {
  set_time_limit(120s)
  killed_store(600)
  saves = List.filled_by(10_000, n => "save {n * 7 % 600} {n % 34} {n % 120} C\n")
  expect syncs_to_serve(saves.join("")) <= 500
}
