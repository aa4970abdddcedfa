// Runs `serve` beside a plain list of sheets that takes one line at a time, however the input is
// split or timed, and whatever fails.
import io
import sim
import system { FakeDisk, FakeStdin, FakeStdout }
import ./full_recovery
import ./page { Change }
import ./serve
import ./store

with Fs, Disk, FileInfo, FileControl = FakeDisk.new(), Stdout, Console = FakeStdout.new()
with Stdin = FakeStdin.new("")

// There are few of each, so that requests overlap. The last of each is out of range.
type Room = Int where 0 <= it <= 3

table Seat | number: Int {
  first    | 0
  last     | 33
  beyond   | 34
}

table Question | number: Int {
  first        | 0
  second       | 1
  last         | 119
  beyond       | 120
}

table Letters | text: Str {
  one         | "C"
  dot         | "."
  several     | "D.Z"
}

data Group { room: Room, seat: Seat, question: Question, letters: Letters }
type Groups = List<Group> where 1 <= it.size <= 3
type Line = save(Groups) | get(Room, Seat) | nonsense | blank

fn Line.text(self) -> Text {
  match self {
    :save(groups) => "save" + groups.map(group => group.text()).join("") + "\n"
    :get(room, seat) => " get {room}  {seat.number}\r\n"
    :nonsense => "save 0 0 0 X 0\n"
    :blank => "\n"
  }
}

fn Group.text(self) -> Text { " {@room} {@seat.number} {@question.number} {@letters.text}" }

// Each sheet has the characters that `show` prints.
data Model { sheets: List<List<u8>>, damaged: Room? = none }

fn Model.reply(edit self, line: Line) -> Text {
  match line {
    :save(groups) => {
      for Group { room, seat, question, letters } in groups {
        if room > 2 or seat.number > 33 or question.number + letters.text.size > 120 {
          return "error out of range\n"
        }
      }

      for group in groups {
        if group.room == @damaged { return "error room {group.room} unavailable\n" }
      }

      for Group { room, seat, question, letters } in groups {
        for i, letter in letters.text.bytes {
          @sheets[room][seat.number * 120 + question.number + i] = letter
        }
      }

      "ok\n"
    }
    :get(room, seat) => {
      if room > 2 or seat.number > 33 { return "error out of range\n" }
      if room == @damaged { return "error room {room} unavailable\n" }
      "ok {@sheets[room][seat.number * 120..][..120].utf8_lossy()}\n"
    }
    :nonsense => "error bad request\n"
    :blank => ""
  }
}

// Leaves each of three rooms with a saved copy, and one change behind it.
fn killed_store() -> Model {
  sim.set_max_delay(0ms)  // The tests choose the pauses.
  io.remove_tree("db")
  store.create("db", 3)
  var db = store.open("db")
  db.commit(List.filled_by(3, room => Change { page: room, offset: 0, bytes: ['A'] }))
  db.checkpoint()
  db.commit(List.filled_by(3, room => Change { page: room, offset: 1, bytes: ['B'] }))
  Model { sheets: List.filled(3, copy "AB".pad_end(4080, '.').bytes) }
}

fn stored_sheets() -> List<List<u8>> {
  full_recovery.contents("db").map(body => body.map(byte => if byte == 0 { '.' } else { byte }))
}

fn printed() -> Text { Stdout.out.utf8_lossy() }

// Damages a room's saved copy, or mends it again.
fn flip_bit(room: Room) { Fs.files["db/pages"][(2 + 2 * room) * 4096 + 100] ^= 1 }

// A pause lasts for one look at the input, so `serve` takes one idle turn in it.
type PieceSize = Int where 1 <= it <= 60
type Arrival = piece(PieceSize) | pause

test "however the input is split or timed, the replies and sheets are those of a plain list" (
  lines: List<Line>,
  arrivals: List<Arrival>,
  damaged: Room?,
) {
  var model = Model { ..killed_store(), damaged }
  if damaged is some(room) and room < 3 { flip_bit(room) }

  var rest = copy lines.map(line => line.text()).join("").bytes
  for arrival in arrivals {
    match arrival {
      :piece(size) => if size < rest.size {
        Stdin.read.answer_next(:ok(copy rest[..size]))
        rest.remove_range(0, size)
      }
      :pause => Stdin.read.answer_next(:canceled)
    }
  }

  Stdin.input = rest
  serve.run("db")
  expect printed() == lines.map(line => model.reply(line)).join("")

  if damaged is some(room) and room < 3 { flip_bit(room) }
  expect stored_sheets() == model.sheets
}
