// Runs the store beside a plain list of pages, through kills, power cuts and disk failures.
import io
import system { FakeDisk }
import ./faults { Fault }
import ./full_recovery
import ./page { Change }
import ./store { Refusal, Store, Tuning, Unavailable }

with Fs, Disk, FileInfo, FileControl = FakeDisk.new()

const tuning = Tuning { segment_bytes: 1500, checkpoint_bytes: 2000, checkpoint_repairs: 2 }

pub type Number = Int where 0 <= it < 3

// These overlap, and the larger ones cross the disk's sectors and blocks, so that they can be torn.
pub table Span | offset: Int | size: Int {
  first        | 0           | 1
  last         | 4079        | 1
  middle       | 400         | 700
  whole        | 0           | 4080
  empty        | 4080        | 0
}

pub type Edits = List<(Number, Span)> where it.size <= 3
pub type Step = commit(Edits) | read(Number) | idle | checkpoint

// The body of each page.
pub type Contents = List<List<u8>>

pub data Model {
  pages: Contents,
  in_doubt: Contents? = none,    // what they hold if the commit that was under way took effect
  dropped: List<Contents> = [],  // each `in_doubt` whose commit a restart then dropped
  edits: Int = 0,                // gives each edit a byte of its own
}

pub fn new_store() -> Model {
  store.create("db", 3)
  Disk.garbles_torn_writes = true
  Model { pages: List.filled(3, List.filled(4080, u8(0))) }
}

fn Model.take_step(edit self, edit db: Store, step: Step) {
  match step {
    :commit(edits) => {
      var after = copy @pages, changes = List<Change>()
      for (number, span) in edits {
        @edits += 1
        bytes = List.filled(span.size, u8(1 + @edits % 255))
        after[number][span.offset..span.offset + span.size].copy_from(bytes)
        changes.push(Change { page: number, offset: span.offset, bytes })
      }

      @in_doubt = after
      db.commit(changes) catch Unavailable { cause: :disk(e), .. } { fail e }
      (@pages, @in_doubt) = (after, none)
    }
    :read(number) => {
      seen = db.read(number)
      expect seen.body[..] == @pages[number]
    }
    :idle => _ = db.idle_turn()
    :checkpoint => db.checkpoint()
  }
}

// Whatever a restart finds has to stay, so this settles a commit that was in doubt.
fn Model.restart(edit self) -> Store {
  recovered = full_recovery.contents("db")
  expect recovered == @pages or recovered == @in_doubt
  db = store.open("db", tuning)
  if @in_doubt is some(pages) and pages != recovered { @dropped.push(pages) }
  (@pages, @in_doubt) = (recovered, none)
  db
}

// Opens the store, and takes the steps. It's then killed, unless it `closes`.
pub fn Model.run(edit self, steps: [Step], closes: Bool = false) {
  var db = @restart()
  for step in steps { @take_step(edit db, step) }
  if closes { db.close() }
}

// Runs until the fault comes. Returns false if the steps ran out first, and it came after them.
// `seed` chooses what a power cut loses.
pub fn Model.run_until(
  edit self,
  steps: [Step],
  fault: Fault,
  delay: Int,
  seed: Int,
  closes: Bool = false,
) -> Bool {
  faults.schedule(fault, delay)
  var was_cut_short = false
  @run(steps, closes) catch io.Error(_) { was_cut_short = true }
  faults.clear()
  if fault is :power_cut { Disk.restart(seed) }
  was_cut_short
}

// Repairs on demand and in idle turns have to give what a full recovery does, and free all the log.
fn Model.finish(edit self) {
  var db = @restart()
  @take_step(edit db, :read(1))
  while db.idle_turn() is not :nothing_to_do {}
  expect db.backlog() == 0
  for number in 0..3 { @take_step(edit db, :read(number)) }
  db.close()
  expect not io.list_names("db").any(name => name.starts_with("log-"))

  Disk.restart(0)
  expect full_recovery.contents("db") == @pages
}

pub type Steps = List<Step> where it.size <= 10
pub type Delay = Int where 0 <= it <= 40
pub data Run { steps: Steps, fault: Fault, delay: Delay, seed: u8, closes: Bool }
pub type Runs = List<Run> where it.size <= 6

pub fn Model.play(edit self, run: Run) {
  _ = @run_until(run.steps, run.fault, run.delay, run.seed, run.closes)
}

test "any work and any faults leave what a plain list and a full recovery hold" (runs: Runs) {
  var model = new_store()
  for run in runs { model.play(run) }
  model.finish()
}

pub const morning: List<Step> = [
  :commit([(0, :middle), (1, :first)]),
  :checkpoint,
  :commit([(2, :middle), (0, :first)]),
  :commit([(1, :last)]),
  :commit([(0, :middle)]),
  :commit([(1, :whole), (2, :last)]),
]

const recovery: List<Step> = [:read(0), :idle, :idle, :commit([(1, :middle), (0, :last)]), :idle]

test "a fault at each write, and then a second at each write of the recovery" {
  set_time_limit(120s)
  first = each(Fault.all)
  second = each(Fault.all)
  for first_delay in 0..100 {
    var was_first_met = false
    for second_delay in 0..100 {
      io.remove_tree("db")
      var model = new_store()
      was_first_met = model.run_until(morning, first, first_delay, second_delay)
      was_second_met = model.run_until(recovery, second, second_delay, first_delay)

      // Whatever the two faults left unsynced is put at risk too.
      Disk.restart(first_delay + second_delay)
      model.finish()
      if not was_second_met { break }
      expect second_delay < 99
    }

    if not was_first_met { break }
    expect first_delay < 99
  }
}

// Goes on with the steps after a failure, as a server would, unless the store has stopped. If it
// hasn't, a commit that failed must have changed nothing.
fn Model.press_on(edit self, edit db: Store, steps: [Step]) {
  for step in steps {
    @take_step(edit db, step) catch io.Error(_) {
      if is_stopped(edit db) { break }
      @in_doubt = none
    }
  }
}

fn is_stopped(edit db: Store) -> Bool {
  db.commit([]) catch Refusal.stopped { return true }
  false
}

test "work goes on after any one call fails, even a read, and nothing is lost" {
  set_time_limit(120s)
  for delay in 0..1000 {
    io.remove_tree("db")
    var model = new_store()
    model.run(morning)

    Disk.failing_calls = [delay]
    {
      var db = store.open("db", tuning)
      model.press_on(edit db, recovery + morning)
      db.close() catch Refusal.stopped {}
    } catch io.Error(_) {}

    was_fault_met = Disk.failing_calls.is_empty()
    Disk.failing_calls = []
    Disk.restart(delay)
    model.finish()
    if not was_fault_met { break }
    expect delay < 999
  }
}

fn one_byte_each(number: Number, count: Size) -> List<Change> {
  List.filled_by(count, offset => Change { page: number, offset, bytes: [1] })
}

test "the end of a torn commit stays dropped, though a power cut brings its log file back" {
  last_page = each(2, 1)
  for first_seed in 0..16 {
    for second_seed in 0..32 {
      io.remove_tree("db")
      store.create("db", 3)
      var db = store.open("db")
      db.commit(one_byte_each(0, 1))
      db.checkpoint()

      // The power fails before this is synced. It takes three sectors, and any of them may be lost.
      Disk.power_loss_after = 1
      expect db.commit(one_byte_each(1, 40) + one_byte_each(last_page, 1)) fails io.Error { .. }
      _ = take db
      Disk.restart(first_seed)

      // This brings the log's end to just where the torn commit's last record was.
      db = store.open("db")
      db.commit(one_byte_each(0, 40))
      before = List.filled_by(3, number => db.read(number).version)
      db.close()
      Disk.restart(second_seed)

      db = store.open("db")
      expect List.filled_by(3, number => db.read(number).version) == before
    }
  }
}

// Takes idle turns until there's nothing to do, whatever fails.
fn work_while_idle(edit db: Store) {
  for _ in 0..100 {
    turn = db.idle_turn() catch io.Error(_) { continue }
    if turn is :nothing_to_do { return }
  }

  panic("the idle turns never came to rest")
}

test "once the disk works again, idle turns repair every page and release the log" {
  failures_in_a_row = each(1, 2, 9)
  for delay in 0..1000 {
    io.remove_tree("db")
    var model = new_store()
    model.run(morning)
    var db = store.open("db", tuning)

    Disk.failing_calls = [delay] + List.filled(failures_in_a_row - 1, 0)
    work_while_idle(edit db) catch Refusal.stopped {}
    was_fault_met = Disk.failing_calls.size < failures_in_a_row
    Disk.failing_calls = []
    if not is_stopped(edit db) {
      work_while_idle(edit db)
      expect db.backlog() == 0
      expect io.list_names("db").count(name => name.starts_with("log-")) == 1
    }

    if not was_fault_met { break }
    expect delay < 999
  }
}
