import system { FakeDisk, FakeStdout }
import ./traffic { Answer }

with Fs, Disk, FileInfo, FileControl = FakeDisk.new(), Stdout, Console = FakeStdout.new()

fn new_replay(plan: Plan) -> Replay {
  store.create("db", plan.rooms)
  Replay { plan, traffic: Traffic(plan.seed, plan.rooms), acknowledged: Acknowledged() }
}

fn printed() -> Text { Stdout.out.utf8_lossy() }

const three_rooms = Plan { rooms: 3, full: false, leave_killed: false }

type Mistake = lost | unacknowledged | changed

// Makes the store and the acknowledged answers differ in one place.
fn Replay.make(edit self, edit db: Store, mistake: Mistake, room: PageNumber) {
  answer = Answer { room, seat: 33, question: 119, letter: 'A' }
  match mistake {
    :lost => @acknowledged.add(answer)
    :unacknowledged => db.commit([answer.change()])
    :changed => {
      @acknowledged.add(answer)
      db.commit([Answer { ..answer, letter: 'B' }.change()])
    }
  }
}

test "a review of a wrong sheet ends the replay" {
  var replay = new_replay(three_rooms), db = store.open("db")
  replay.make(edit db, each(Mistake.all), 1)
  expect replay.serve(edit db, :review(1)) fails WrongSheet { room: 1 }
  expect printed() == ""
  expect replay.serve(edit db, :review(2)) succeeds
}

test "the last check finds a wrong sheet in any room, and doesn't say that all is well" {
  room = each(0..3)
  var replay = new_replay(three_rooms), db = store.open("db")
  replay.make(edit db, each(Mistake.all), room)
  db.close()
  expect replay.check_every_sheet("db") fails WrongSheet { room }
  expect printed() == ""
}

expect "{WrongSheet { room: 7 }}" == "room 7 doesn't hold the answers that were acknowledged"
