// Whatever a store has been through, a file that's removed or replaced never gives a wrong page.
import file_details
import io
import system { FakeDisk }
import ./crashes { Contents, Model, Run, Runs, Step }
import ./damage { Damaged }
import ./faults { Fault }
import ./full_recovery
import ./page { Change, PageNumber }
import ./store { Store }

with Fs, Disk, FileInfo, FileControl = FakeDisk.new()

pub type Files = Map<Text, List<u8>>

pub fn files() -> Files {
  Map.of(io.list_names("db"), name => (copy name, io.read("db/{name}")))
}

fn put(files: Files) {
  io.remove_tree("db")
  io.make_folders("db")
  for name, bytes in files { io.save("db/{name}", bytes) }
}

// A store that's refused as it opens has to be left as it was. Otherwise each page has to be right,
// or else be reported as damaged.
type Outcome = refused | some_damaged | right

fn Model.outcome_with(self, wrong: Files) -> Outcome {
  put(wrong)
  before = files()
  var db = store.open("db") catch _ {
    expect files() == before
    return :refused
  }

  seen = List.filled_by(3, number => body_unless_damaged(edit db, number))
  expect agrees(seen, @pages) or (@in_doubt is some(pages) and agrees(seen, pages))
  if seen.has(none) { :some_damaged } else { :right }
}

fn body_unless_damaged(edit db: Store, number: PageNumber) -> List<u8>? {
  contents = db.read(number) catch Damaged(_) { return none }
  copy contents.body[..]
}

fn agrees(seen: [List<u8>?], pages: [List<u8>]) -> Bool {
  every number, body in seen { body is none or body == pages[number] }
}

fn Model.try_removals(self) {
  sound = files()
  for removed, _ in sound {
    expect @outcome_with(sound.filter((name, _) => name != removed)) is :refused | :right
  }

  without_log = sound.filter((name, _) => not name.starts_with("log-"))
  expect @outcome_with(without_log) is :refused | :right
  expect @outcome_with(sound) == :right
}

test "after any work and any faults, no removal of a file loses a commit" (runs: Runs) {
  var model = crashes.new_store()
  for run in runs { model.play(run) }
  model.try_removals()
}

test "no removal loses a commit that follows a restart, wherever the run before was cut short" {
  fault = each(Fault.all)
  for delay in 0..1000 {
    io.remove_tree("db")
    var model = crashes.new_store()
    was_fault_met = model.run_until(crashes.morning, fault, delay, delay)
    model.run([:commit([(2, :first)])])
    model.try_removals()
    if not was_fault_met { break }
    expect delay < 999
  }
}

fn replaced(sound: Files, name: Str, bytes: [u8]) -> Files {
  var wrong = sound
  wrong[name] = bytes
  wrong
}

fn last_log(files: Files) -> Text? { files.keys().last_where(name => name.starts_with("log-")) }

// A copy of the store's files, with what they recover to.
data Backup { files: Files, contents: Contents }

fn back_up() -> Backup {
  Backup { files: files(), contents: full_recovery.contents("db") }
}

// README.md's limit on a dropped commit: a backup from before the drop can bring it back unnoticed.
// That takes a backup that holds the whole commit, and just the file that it's in.
fn Model.brings_back_dropped_commit(self, backup: Backup, name: Str) -> Bool {
  @dropped.has(backup.contents) and name == last_log(backup.files)
}

fn Model.try_older_copies(self, backups: [Backup]) {
  sound = files()
  for backup in backups {
    for name, bytes in backup.files {
      // README.md's limit on the last log file: an older copy of it is a cut between two commits.
      if name == last_log(sound) { continue }
      if @brings_back_dropped_commit(backup, name) { continue }
      _ = @outcome_with(replaced(sound, name, bytes))
    }
  }

  expect @outcome_with(sound) == :right
}

test "after any work and any faults, no older copy of a file gives a wrong page" (runs: Runs) {
  var model = crashes.new_store(), backups = List<Backup>()
  for run in runs {
    backups.push(back_up())
    model.play(run)
  }

  model.try_older_copies(backups)
}

test "of the backups around a dropped commit, only the log file that holds it is left untried" {
  var model = crashes.new_store()
  model.run([:commit([(0, :first)])])
  before = back_up()

  // Each sync fails in turn, up to the commit's. That commit then reads back until the power fails.
  step = Step.commit([(1, :first)])
  for delay in 0..100 {
    expect model.run_until([step], :failed_sync, delay, seed: 0)
    if model.in_doubt is not none { break }
  }

  holding = back_up()
  Disk.restart(0)
  model.run([:commit([(2, :first)])], closes: true)

  for backup in [before, holding, back_up()] {
    untried = backup.files.keys().filter(name => model.brings_back_dropped_commit(backup, name))
    expect untried.join(" ") == if backup == holding { "log-00000000000000000" } else { "" }
  }
}

test "no older copy of a file gives a wrong page, however much of the log has been released" {
  var model = crashes.new_store(), backups = List<Backup>()
  for step in crashes.morning {
    backups.push(back_up())
    model.run([step])
  }

  reads = List.filled_by(each(0..=3), number => Step.read(number))
  model.run(reads, closes: true)
  model.try_older_copies(backups)
}

// Leaves a store in "db". The same runs give two stores the same versions, but other contents.
fn store_after(runs: [Run], salt: Int) -> Model {
  io.remove_tree("db")
  Random.below.answer_next(salt)
  var model = Model { ..crashes.new_store(), edits: 100 * salt }
  for run in runs { model.play(run) }
  model
}

// The store has to be refused with this word in the message, and be left as it was.
fn expect_refused_for(word: Str, wrong: Files) {
  put(wrong)
  before = files()
  var message = "it opened"
  _ = store.open("db") catch e { message = "{e}" }
  expect message.contains(word)
  expect files() == before
}

fn try_foreign_files(runs: [Run], other_runs: [Run]) {
  _ = store_after(other_runs, salt: 2)
  foreign = files()
  model = store_after(runs, salt: 1)
  sound = files()
  for name, bytes in foreign {
    // A hidden file is what a kill left of a save, and is never read.
    if name.starts_with(".") {
      expect model.outcome_with(replaced(sound, name, bytes)) == :right
    } else {
      expect_refused_for(name, replaced(sound, name, bytes))
    }
  }

  expect model.outcome_with(sound) == :right
}

test "after any work and any faults, each file of another store's is refused by name" (
  runs: Runs,
  other_runs: Runs?,
) {
  try_foreign_files(runs, other_runs else runs)
}

test "no log file of another store's hides a commit, wherever the checkpoint is" {
  var steps = List.filled_by(4, index => Step.commit([(index % 3, :first)]))
  steps.insert(each(0..=4), :checkpoint)
  runs = [Run { steps, fault: :kill, delay: 40, seed: 0, closes: false }]
  try_foreign_files(runs, runs)
}

type LogNumber = Int where 0 <= it <= 99_999_999_999_999_999

test "a log file that isn't the store's is refused by name, whatever its number and its bytes" (
  runs: Runs,
  drawn: LogNumber,
  junk: List<u8>?,
) {
  _ = store_after([], salt: 2)
  store.open("db").commit([Change { page: 0, offset: 0, bytes: [1] }])
  stray = junk else io.read("db/log-00000000000000000")

  _ = store_after(runs, salt: 1)
  sound = files()

  // These are at the edges of the store's own files, and of the positions that a log can have.
  var numbers: List<Int> = [drawn, 0, (1 << 56) - 1, 1 << 56, 99_999_999_999_999_999]
  for name, bytes in sound {
    if name.strip_prefix("log-")?.to_int() is some(start) {
      numbers.extend([start, start + 1, start + 30, start + bytes.size])
    }
  }

  for number in numbers {
    name = "log-{number.zero_pad(17)}"
    expect_refused_for(name, replaced(sound, name, stray))
  }
}

// Returns false if the store is refused.
fn use_snapshot() -> Bool {
  var snapshot = store.open("snap") catch e {
    expect "{e}".contains("link")
    return false
  }

  snapshot.commit(List.filled_by(3, number => Change { page: number, offset: 0, bytes: [255] }))
  snapshot.close()
  true
}

test "whichever files a snapshot shares with a store, using it changes none of the store's" (
  runs: Runs,
) {
  linked = each("", "pages", "checkpoint", "bookmark", "log-")
  var model = store_after(runs, salt: 1)
  sound = files()
  io.make_folders("snap")
  for name, bytes in sound {
    if name.starts_with(linked) {
      file_details.make_hard_link("db/{name}", "snap/{name}")
    } else {
      io.save("snap/{name}", bytes)
    }
  }

  has_opened = use_snapshot()
  expect files() == sound
  expect has_opened != "pages".starts_with(linked)

  io.remove_tree("snap")
  model.run([:read(0), :read(1), :read(2)])
}
