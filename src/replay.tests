import system { FakeDisk, FakeStdout }
import ./fixtures { printed }
import ./traffic { Answer }

with Fs, Disk, FileInfo, FileControl = FakeDisk.new(), Stdout, Console = FakeStdout.new()

fn new_replay(plan: Plan) -> Replay {
  store.create("db", plan.rooms)
  Replay { plan, traffic: Traffic(plan.seed, plan.rooms), acknowledged: Acknowledged() }
}

const three_rooms = Plan { rooms: 3, full: false, leave_killed: false }

type Mistake = lost | unacknowledged | changed

// Makes the store and the acknowledged answers differ in one place.
fn Replay.make(edit self, edit db: Store, mistake: Mistake, room: PageNumber) {
  answer = Answer { room, seat: 33, question: 119, letter: 'A' }
  match mistake {
    :lost => @acknowledged.add(answer)
    :unacknowledged => db.commit([answer.change()])
    :changed => {
      @acknowledged.add(answer)
      db.commit([Answer { ..answer, letter: 'B' }.change()])
    }
  }
}

test "a review of a wrong sheet ends the replay" {
  var replay = new_replay(three_rooms), db = store.open("db")
  replay.make(edit db, each(Mistake.all), 1)
  expect replay.serve(edit db, :review(1)) fails WrongSheet { room: 1 }
  expect printed() == ""
  expect replay.serve(edit db, :review(2)) succeeds
}

test "the last check finds a wrong sheet in any room, and doesn't say that all is well" {
  room = each(0..3)
  var replay = new_replay(three_rooms), db = store.open("db")
  replay.make(edit db, each(Mistake.all), room)
  db.close()
  var reopened = store.open("db")
  expect replay.check_every_sheet(edit reopened) fails WrongSheet { room }
  expect printed() == ""
}

expect "{WrongSheet { room: 7 }}" == "room 7 doesn't hold the answers that were acknowledged"

// Only a reading moves this clock on, so every request and idle turn takes just 4 ms.
shared type Ticking { time: MonotonicTime }

Ticking is Clock {
  forward now, monotonic_micros

  fn monotonic(edit self) -> MonotonicTime {
    @time += 4ms
    @time
  }
}

// The waits in ms of three requests, after a kill that leaves three pages behind.
fn waits_with(gap: Gap, idle_turns: Size) -> List<Int> {
  var replay = new_replay(Plan { ..three_rooms, earlier: 12, gap, idle_turns })
  var db = store.open("db")
  replay.save_earlier_answers(edit db)
  _ = take db

  with Clock = Ticking { time: Clock.monotonic() } {
    db = replay.restart("db", 1)
    replay.serve_until(edit db, 3)
  }

  replay.waits.map(wait => wait.ms())
}

test waits_with {
  // The first waits for the restart, and the others for those ahead of them.
  0ms, 9  => [8, 12, 16]
  7ms, 9  => [8, 5, 6]

  // A turn from 8 ms to 12 ms holds up a request that comes at 9 ms, but not one at 12 ms.
  9ms, 0  => [8, 4, 4]
  9ms, 1  => [8, 7, 6]
  12ms, 1 => [8, 4, 4]

  // No turn starts once a request is waiting.
  8ms, 9  => [8, 4, 4]
}

test "a wait includes a checkpoint that was in the way" {
  var replay = new_replay(Plan { ..three_rooms, gap: 5ms }), db = store.open("db")
  db.commit([Answer { room: 0, seat: 0, question: 0, letter: 'A' }.change()])
  _ = take db
  db = store.open("db")
  _ = db.read(0)

  with Clock = Ticking { time: Clock.monotonic() } {
    replay.serve(edit db, :review(1))
    replay.take_idle_turns(edit db)
    replay.serve(edit db, :review(1))
  }

  expect printed().lines()[1] == "-- A checkpoint took 4.000 ms."
  expect replay.waits == [4ms, 7ms]
  expect printed().lines()[2].words().list().join(" ") == "2 room 1 review 0 7.000 0 30"
}

fn summary(waits: List<Duration>) -> Text {
  Replay { ..new_replay(three_rooms), waits }.print_waits()
  printed()
}

test summary {
  []                   => ""
  [1500us]             => "The median wait was 1.500 ms, and the longest 1.500 ms.\n"
  [3ms, 2s, 1ms]       => "The median wait was 3.000 ms, and the longest 2000.000 ms.\n"
  [9ms, 1ms, 4ms, 2ms] => "The median wait was 2.000 ms, and the longest 9.000 ms.\n"
}
