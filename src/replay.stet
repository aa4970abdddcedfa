// Replays traffic against a new store, kills it along the way, and prints what each request met.
import cli
import ./output { print }
import ./page { Change, Page, PageNumber }
import ./page_file { PageCount }
import ./store { Store }
import ./traffic { Acknowledged, Request, Traffic }

type Gap = Duration where it >= 0s

pub data Plan {
  rooms: PageCount = 2000,  // classrooms, each with one page
  earlier: Size = 100_000,  // answers saved before the first kill
  requests: Size = 40,      // requests to replay
  kills: Size = 2,          // one comes before the first request, and the rest at even intervals
  gap: Gap = 5ms,           // the time between arrivals
  idle_turns: Size = 32,    // the most idle turns to take between two requests
  seed: Int = 1,            // chooses the traffic
  full: Bool,               // finish each recovery before opening, to compare
  leave_killed: Bool,       // end with one more kill, and leave the backlog for other commands
}

pub Plan is cli.Cli

// The store returned something other than the answers that it had acknowledged.
pub data WrongSheet { room: PageNumber }

pub WrongSheet is Shown {
  fn text(self) -> LogLine {
    "room {@room} doesn't hold the answers that were acknowledged"
  }
}

const answers_per_batch = 1000

// `now` is the replay's own clock. It moves on by the real time that the store takes, and skips the
// time when there's nothing to do, so a replay never sleeps.
type Replay {
  plan: Plan,
  traffic: Traffic,
  acknowledged: Acknowledged,
  now: Duration = 0s,
  waits: List<Duration> = [],
}

pub fn run(folder: Path, plan: Plan) {
  store.create(folder, plan.rooms)
  traffic = Traffic(plan.seed, plan.rooms)
  var replay = Replay { plan, traffic, acknowledged: Acknowledged() }, db = store.open(folder)
  replay.save_earlier_answers(edit db)

  print_row("request", "what", "replayed", "wait ms", "backlog", "log bytes")
  for kill in 0..plan.kills {
    replay.serve_until(edit db, Int(i128(kill) * plan.requests / plan.kills))
    db.abandon()
    db = replay.restart(folder, kill + 1)
  }

  replay.serve_until(edit db, plan.requests)
  replay.print_waits()
  if plan.leave_killed { return }

  left = db.backlog()
  while db.idle_turn() is not :nothing_to_do {}
  db.close()

  // Opening it once more shows what's in the files. That comes first, since the folder could be
  // replaced while a line waits for its reader.
  db = store.open(folder)
  print("Idle turns repaired the last {left.with_noun("page", "pages")}.")
  replay.check_every_sheet(edit db)
}

fn Replay.save_earlier_answers(edit self, edit db: Store) {
  for done in 0..@plan.earlier by answers_per_batch {
    count = min(answers_per_batch, @plan.earlier - done)
    answers = List.filled_by(count, _ => @traffic.next_answer())
    db.commit(answers.map(answer => answer.change()))
    for answer in answers { @acknowledged.add(answer) }
  }

  saved = @plan.earlier.with_noun("earlier answer", "earlier answers")
  print("Saved {saved} from {@plan.rooms.with_noun("room", "rooms")}.")
}

fn Replay.next_arrival(self) -> Duration { @plan.gap * @waits.size }

// The kill comes just as the next request arrives, so that request waits for all of the restart.
fn Replay.restart(edit self, folder: Path, kill: Int) -> Store {
  start = Clock.monotonic()
  var db = store.open(folder)
  if @plan.full { db.finish_recovery() }
  took = Clock.monotonic() - start
  @now = max(@now, @next_arrival()) + took

  behind = db.backlog().with_noun("page", "pages")
  print("-- Kill {kill}. Open again after {in_ms(took)} ms, with {behind} behind.")
  db
}

fn Replay.serve_until(edit self, edit db: Store, count: Int) {
  while @waits.size < count {
    @serve(edit db, @traffic.next_request())
    @take_idle_turns(edit db)
  }
}

fn Replay.serve(edit self, edit db: Store, request: Request) {
  replayed = db.missing_changes(request.room())
  start = Clock.monotonic()
  seen: Page? = match request {
    :save(answer) => {
      db.commit([answer.change()])
      none
    }
    :review(room) => db.read(room)
  }

  @now = max(@now, @next_arrival()) + (Clock.monotonic() - start)
  wait = @now - @next_arrival()
  @waits.push(wait)

  if request is :save(answer) { @acknowledged.add(answer) }
  if seen is some(sheet) { @check(sheet) }
  print_row(
    "{@waits.size}",
    request.describe(),
    replayed.with_commas(),
    in_ms(wait),
    db.backlog().with_commas(),
    db.log_bytes().with_commas(),
  )
}

// A turn isn't interrupted, so one that runs past the next arrival adds to that request's wait.
fn Replay.take_idle_turns(edit self, edit db: Store) {
  for _ in 0..@plan.idle_turns {
    if @now >= @next_arrival() { return }
    start = Clock.monotonic()
    turn = db.idle_turn()
    took = Clock.monotonic() - start
    @now += took
    match turn {
      :repaired(_) => {}
      :checkpointed => print("-- A checkpoint took {in_ms(took)} ms.")
      :nothing_to_do => return
    }
  }
}

fn Replay.check(self, sheet: Page) {
  claim succeeds == (sheet.body == @acknowledged.sheet(sheet.number))

  if sheet.body != @acknowledged.sheet(sheet.number) { fail WrongSheet { room: sheet.number } }
}

fn Replay.check_every_sheet(self, edit db: Store) {
  // It prints nothing until each room's sheet has passed.
  claim before print(_) {
    every room in 0..@plan.rooms {
      any Replay.check(_, sheet) returned _ { sheet.number == room }
    }
  }

  for room in 0..@plan.rooms { @check(db.read(room)) }
  print("Every room holds just the answers that were acknowledged.")
  print("Fingerprint: {output.fingerprint(edit db)}")
}

fn Replay.print_waits(self) {
  waits = @waits.sorted()
  longest = waits.last() else return
  median = waits[(waits.size - 1) / 2]
  print("The median wait was {in_ms(median)} ms, and the longest {in_ms(longest)} ms.")
}

fn in_ms(time: Duration) -> Text { (time.float_seconds() * 1000.0).to_fixed(3) }

fn print_row(number: Str, what: Str, replayed: Str, wait: Str, backlog: Str, log: Str) {
  costs = "{replayed.pad_start(8)} {wait.pad_start(10)} {backlog.pad_start(8)} {log.pad_start(12)}"
  print("{number.pad_start(7)}  {what.pad_end(36)} {costs}")
}
