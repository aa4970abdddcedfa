import system { FakeDisk }
import ./fixtures { flip_bit_in_page, syncs }

with Fs, Disk, FileInfo, FileControl = FakeDisk.new()

// These are small, so that a few commits fill a segment.
const tiny = Tuning { segment_bytes: 60, checkpoint_bytes: 200, checkpoint_repairs: 2 }

fn put(number: PageNumber, offset: page.Offset, text: Str) -> Change {
  Change { page: number, offset, bytes: text.bytes }
}

fn Store.text(edit self, number: PageNumber) -> Text {
  body = @read(number).body
  body[..body.find_or_end(0)].utf8_lossy()
}

// Leaves pages 0, 1 and 2 behind, holding "aB", "c" and "d". Page 3 is blank.
fn killed_with_three_behind() {
  create("db", 4)
  var store = open("db", tiny)
  store.commit([put(0, 0, "ab")])
  store.commit([put(1, 0, "c"), put(0, 1, "B")])
  store.commit([put(2, 0, "d")])
}

fn bytes_read_in_place() -> Int {
  Disk.read_at.calls.sum(call => if call.result is some(:ok(size)) { size } else { 0 })
    + Disk.read_at_yielding.calls.sum(call => if call.result is some(:ok(size)) { size } else { 0 })
}

// A restart reads the start of each log file, to see whose it is.
fn sampled_log_bytes() -> Int {
  logs = io.list_names("db").filter(name => name.starts_with("log-"))
  logs.sum(name => min(Fs.files["db/{name}"].size, 256))
}

test "a restart reads no page, and a request repairs only its own" {
  killed_with_three_behind()
  Disk.restart(each(0..4))
  before = bytes_read_in_place()
  var store = open("db", tiny)
  expect bytes_read_in_place() - before == page_file.label_size + sampled_log_bytes()
  expect store.backlog() == 3 and store.missing_changes(0) == 2

  expect store.text(3) == "" and store.backlog() == 3
  expect store.text(0) == "aB" and store.backlog() == 2
  expect store.text(0) == "aB" and store.missing_changes(0) == 0
  expect store.missing_changes(1) == 1 and store.missing_changes(2) == 1
}

test "a peek sees the changes that a page lacks, and leaves it behind" {
  killed_with_three_behind()
  var store = open("db", tiny)
  changes_before = Disk.changes_tried
  seen = List.filled_by(4, number => store.peek(number))
  expect seen[0].body.starts_with("aB\0")
  expect store.peek(4) fails Refusal.no_such_page(4)
  expect Disk.changes_tried == changes_before and store.backlog() == 3

  expect store.turns(4) == [:repaired(0), :repaired(1), :checkpointed, :repaired(2)]
  expect seen == List.filled_by(4, number => store.read(number))
}

fn bytes_read() -> Int {
  Fs.read.calls.sum(call => if call.result is some(:ok(bytes)) { bytes.size } else { 0 })
    + bytes_read_in_place()
}

test "a restart reads just the checkpoint, the log, the label and a sample of each log file" {
  killed_with_three_behind()
  others = io.list_names("db").filter(name => name != "pages")
  allowed = page_file.label_size + others.sum(name => Fs.files["db/{name}"].size)
  before = bytes_read()
  _ = open("db", tiny)
  expect bytes_read() - before == allowed + sampled_log_bytes()
}

test "a commit that doesn't start a log file takes one sync" {
  killed_with_three_behind()
  var store = open("db")
  before = syncs()
  for number in 0..4 { store.commit([put(number, 0, "x"), put(0, 1, "y")]) }
  expect syncs() - before == 4
}

test "a commit to a page that's behind builds on the missing changes" {
  killed_with_three_behind()
  var store = open("db", tiny)
  store.commit([put(0, 2, "x"), put(0, 2, "C")])
  expect store.text(0) == "aBC"

  _ = take store
  var again = open("db", tiny)
  expect again.text(0) == "aBC" and again.text(1) == "c"
}

test "a commit repairs only the pages that it names" {
  killed_with_three_behind()
  var store = open("db", tiny)
  store.commit([put(1, 1, "x"), put(3, 0, "y")])
  expect List.filled_by(4, number => store.missing_changes(number)) == [2, 0, 1, 0]
}

test "a commit that names an unknown page changes nothing" {
  killed_with_three_behind()
  var store = open("db", tiny)
  expect store.commit([put(0, 0, "x"), put(4, 0, "x")]) fails Refusal.no_such_page(4)
  store.commit([])
  expect store.text(0) == "aB"
}

test "a commit that can't read one of its pages names it, and changes nothing" {
  killed_with_three_behind()
  var store = open("db", tiny)
  Fs.files["db/log-00000000000000000"][30] ^= 1
  store.commit([put(1, 0, "x"), put(0, 0, "x")]) catch e {
    expect e is Unavailable { page: 0, cause: :damage(_) }
    expect "{e}" == "the log is damaged or missing at position 0"
  }

  expect store.text(1) == "c"
}

test "after a failed sync, nothing is served until a restart" {
  killed_with_three_behind()
  var store = open("db", tiny)
  Fs.failing_syncs = 1
  expect store.commit([put(0, 0, "x")]) fails io.Error { .. }
  expect store.read(0) fails Refusal.stopped
  expect store.commit([put(1, 0, "x")]) fails Refusal.stopped
}

test "a record that's damaged after the scan fails only its own page" {
  killed_with_three_behind()
  var store = open("db", tiny)
  Fs.files["db/log-00000000000000000"][30] ^= 1
  expect store.read(0) fails Damaged.log(0)
  expect store.text(1) == "c" and store.backlog() == 2
}

test "an intact record is refused if it isn't the change that the page lacks" {
  killed_with_three_behind()
  var store = open("db", tiny)
  (number, version) = each((1, 1), (0, 2))
  wrong = Record { version, change: put(number, 0, "xy") }
  Fs.files["db/log-00000000000000000"] = record.encode_commit([wrong], store.wal.salt, 0)
  expect store.read(0) fails Damaged.log(0)
  expect store.missing_changes(0) == 2
}

test "a log that's cut short after the scan fails the pages that need the rest" {
  killed_with_three_behind()
  var store = open("db", tiny)
  Fs.files["db/log-00000000000000000"].truncate(70)
  expect store.read(0) fails Damaged.log(61)
  expect store.text(1) == "c" and store.missing_changes(0) == 2
}

test "a store can't be opened twice, or created over another" {
  killed_with_three_behind()
  expect create("db", 1) fails Refusal.folder_not_empty
  _first = open("db")
  expect open("db") fails Refusal.in_use
}

test "a store can't be created while another process is creating one" {
  io.make_folders("db")
  _held = lock("db")
  expect create("db", 1) fails Refusal.in_use
  expect io.list_names("db").is_empty()
}

test "another store's log is refused" {
  killed_with_three_behind()
  create("other", 4)
  io.copy_file("db/log-00000000000000000", "other/log-00000000000000000")
  expect open("other") fails Damaged.unrecognized_log("log-00000000000000000")
}

test "the loss of the log's end is noticed, once a checkpoint has seen it" {
  killed_with_three_behind()
  open("db", tiny).close()
  io.remove("db/log-00000000000000091")
  expect open("db", tiny) fails Damaged.log(91)
}

fn Store.turns(edit self, count: Size) -> List<Turn> { List.filled_by(count, _ => @idle_turn()) }

test "idle turns repair the oldest page first, and save their work" {
  killed_with_three_behind()
  var store = open("db", tiny)
  expect store.turns(6)
    == [:repaired(0), :repaired(1), :checkpointed, :repaired(2), :checkpointed, :nothing_to_do]

  _ = take store
  Disk.restart(0)
  var again = open("db", tiny)
  expect again.backlog() == 0 and again.text(0) == "aB"
}

test "enough new log makes a checkpoint due" {
  create("db", 1)
  var store = open("db", tiny)
  for _ in 0..6 { store.commit([put(0, 0, "a")]) }
  expect store.idle_turn() == :nothing_to_do
  store.commit([put(0, 0, "a")])
  expect store.turns(2) == [:checkpointed, :nothing_to_do] and store.log_bytes() == 30
}

test "one page that's behind keeps its records, through checkpoints and a second kill" {
  killed_with_three_behind()
  var store = open("db", tiny)
  for _ in 0..10 {
    store.commit([put(0, 2, "x"), put(2, 1, "y")])
    store.checkpoint()
  }

  expect store.log_bytes() == 721
  _ = take store
  Disk.restart(each(0..4))
  var again = open("db", tiny)
  expect again.backlog() == 1 and again.text(1) == "c"
  expect again.log_bytes() == 721  // The repair isn't safe yet.
  again.close()
  expect io.list_names("db") == ["bookmark", "checkpoint", "pages"]
}

test "a damaged page is refused and keeps its records, while the rest are repaired" {
  create("db", 2)
  var store = open("db", tiny)
  store.commit([put(0, 0, "a")])
  store.checkpoint()
  store.commit([put(0, 1, "b"), put(1, 0, "c")])
  _ = take store

  flip_bit_in_page(0)
  var again = open("db", tiny)
  expect again.idle_turn() fails Damaged.page(0)
  expect again.turns(3) == [:repaired(1), :checkpointed, :nothing_to_do]
  expect again.read(0) fails Damaged.page(0)
  expect again.finish_recovery() fails Damaged.page(0)
  again.close()

  flip_bit_in_page(0)
  var mended = open("db", tiny)
  expect mended.text(0) == "ab"
}

test "an unsaved copy that's found damaged stops the store, so a restart can rebuild it" {
  create("db", 1)
  var store = open("db", tiny)
  store.commit([put(0, 0, "a")])
  flip_bit_in_page(0)
  if each(true, false) {
    expect store.read(0) fails Damaged.page(0)
  } else {
    expect store.peek(0) fails Damaged.page(0)
  }

  expect store.close() fails Refusal.stopped

  var again = open("db", tiny)
  expect again.text(0) == "a"
}

type Job = read | commit | idle_turn | checkpoint | finish_recovery

fn Store.work(edit self, job: Job) {
  match job {
    :read => _ = @read(0)
    :commit => @commit([put(0, 2, "C"), put(3, 0, "e")])
    :idle_turn => _ = @idle_turn()
    :checkpoint => @checkpoint()
    :finish_recovery => @finish_recovery()
  }
}

fn expect_stopped(take store: Store) {
  changes_before = Disk.changes_tried
  for job in Job.all { expect store.work(job) fails Refusal.stopped }
  expect store.peek(0) fails Refusal.stopped
  expect store.close() fails Refusal.stopped
  expect Disk.changes_tried == changes_before
}

fn failed_writes_and_syncs() -> Size {
  Disk.write_at.calls.count(call => call.result is some(:failed(_)))
    + Disk.sync.calls.count(call => call.result is some(:failed(_)))
    + Disk.sync_yielding.calls.count(call => call.result is some(:failed(_)))
}

fn Store.has_finished(edit self, job: Job) -> Bool {
  @work(job) catch io.Error(_) { return false }
  true
}

test "whichever write or sync of a job fails, the store stops, though the disk works again" {
  job = each(Job.all)
  for delay in 0..100 {
    io.remove_tree("db")
    killed_with_three_behind()
    var store = open("db", tiny)
    _ = store.read(1)  // This gives a checkpoint something to sync.

    failures_before = failed_writes_and_syncs()
    Disk.failing_changes = [delay]
    has_finished = store.has_finished(job)
    if not Disk.failing_changes.is_empty() {
      expect has_finished and delay > 0
      return
    }

    // `io.save` goes on if all that it can't do is to copy the old file's permissions.
    if has_finished {
      expect failed_writes_and_syncs() == failures_before
      continue
    }

    expect_stopped(store)
    Disk.restart(delay)
    var again = open("db", tiny)
    expect again.text(1) == "c" and again.text(2) == "d"
    pair = (again.text(0), again.text(3))
    expect pair == ("aB", "") or (job is :commit and pair == ("aBC", "e"))
  }

  panic("the job never finished")
}

test "a commit stops the store if the sync that limits unsynced writes fails" {
  create("db", 1)
  var store = open("db")
  for _ in 0..1024 { store.commit([put(0, 0, "a")]) }
  Disk.syncs_before_failure = 1  // The log's sync works.
  expect store.commit([put(0, 0, "b")]) fails io.Error { .. }
  Disk.syncs_before_failure = none
  expect_stopped(store)

  Disk.restart(0)
  var again = open("db")
  expect again.text(0) == "b"
}

test "a checkpoint that can't read the label stops the store, and releases no log" {
  killed_with_three_behind()
  var store = open("db", tiny)
  for number in 0..3 { _ = store.read(number) }
  Disk.read_at_yielding.answer_next(:failed(:other))
  expect store.checkpoint() fails io.Error { reason: :other, .. }
  expect_stopped(store)
  expect open("db").backlog() == 3
}

test "idle turns come back to a page that they once failed to read" {
  killed_with_three_behind()
  var store = open("db", tiny)
  Disk.read_at.answer_next(:failed(:busy))
  expect store.idle_turn() fails io.Error { reason: :busy, .. }
  expect store.turns(9).has(:repaired(0)) and store.backlog() == 0
}

test "a page that stays unreadable is tried once in each round, after the others are saved" {
  killed_with_three_behind()
  var store = open("db", tiny)
  Fs.denied = ["db/log-00000000000000000"]
  expect store.idle_turn() fails io.Error { reason: :denied, .. }
  expect store.idle_turn() fails io.Error { reason: :denied, .. }
  expect store.turns(3) == [:repaired(2), :checkpointed, :nothing_to_do]

  for _ in 0..2 {
    expect store.idle_turn() fails io.Error { reason: :denied, .. }
  }

  expect store.idle_turn() == :nothing_to_do

  Fs.denied = []
  expect store.turns(4) == [:repaired(0), :repaired(1), :checkpointed, :nothing_to_do]
}

fn killed_with_all_behind(page_count: PageCount) {
  io.remove_tree("db")
  create("db", page_count)
  open("db").commit(List.filled_by(page_count, number => put(number, 0, "a")))
}

fn checkpoint_bytes_to_recover(page_count: PageCount, tuning: Tuning) -> Int {
  killed_with_all_behind(page_count)
  var store = open("db", tuning), written = 0
  loop {
    match store.idle_turn() {
      :repaired(_) => {}
      :checkpointed => written += Fs.files["db/checkpoint"].size
      :nothing_to_do => break
    }
  }

  expect store.backlog() == 0
  written
}

test "twice the pages take about twice the checkpoint bytes to recover" {
  set_time_limit(120s)
  expect checkpoint_bytes_to_recover(1024, tiny) < 3 * checkpoint_bytes_to_recover(512, tiny)
}

test "a recovery's checkpoints write less than its repairs do, whatever the size and the tuning" {
  set_time_limit(120s)
  page_count = each(1, 255, 256, 257, 3000)
  tuning = Tuning { checkpoint_repairs: each(1, 7, 256) }
  expect checkpoint_bytes_to_recover(page_count, tuning) < page_count * page.stored_size
}

test "a kill undoes less than a hundredth of a large store's repairs" {
  killed_with_all_behind(1000)
  var store = open("db", tiny)
  _ = store.turns(each(500..510))
  backlog = store.backlog()
  _ = take store
  expect open("db").backlog() - backlog < 10
}
