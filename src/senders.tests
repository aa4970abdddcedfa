// Runs `serve` beside a plain list of sheets that takes one line at a time, however the input is
// split or timed, and whatever fails.
import io
import sim
import system { FakeDisk, FakeStdin, FakeStdout }
import ./faults { Fault }
import ./fixtures { flip_bit_in_page, killed_store, printed }
import ./full_recovery
import ./serve
import ./store

with Fs, Disk, FileInfo, FileControl = FakeDisk.new(), Stdout, Console = FakeStdout.new()
with Stdin = FakeStdin.new("")

// There are few of each, so that requests overlap. The last of each is out of range.
type Room = Int where 0 <= it <= 3

table Seat | number: Int {
  first    | 0
  last     | 33
  beyond   | 34
}

table Question | number: Int {
  first        | 0
  second       | 1
  last         | 119
  beyond       | 120
}

table Letters | text: Str {
  one         | "C"
  dot         | "."
  several     | "D.Z"
}

data Group { room: Room, seat: Seat, question: Question, letters: Letters }
type Groups = List<Group> where 1 <= it.size <= 3
type Line = save(Groups) | get(Room, Seat) | progress(Room) | nonsense | blank

fn Line.text(self) -> Text {
  match self {
    :save(groups) => "save" + groups.map(group => group.text()).join("") + "\n"
    :get(room, seat) => " get {room}  {seat.number}\r\n"
    :progress(room) => "progress {room}\n"
    :nonsense => "save 0 0 0 X 0\n"
    :blank => "\n"
  }
}

fn Group.text(self) -> Text { " {@room} {@seat.number} {@question.number} {@letters.text}" }

// Each sheet has the characters that `show` prints.
data Model { sheets: List<List<u8>>, damaged: Room? = none }

fn Model.reply(edit self, line: Line) -> Text {
  match line {
    :save(groups) => {
      for Group { room, seat, question, letters } in groups {
        if room > 2 or seat.number > 33 or question.number + letters.text.size > 120 {
          return "error out of range\n"
        }
      }

      for group in groups {
        if group.room == @damaged { return "error room {group.room} unavailable\n" }
      }

      for Group { room, seat, question, letters } in groups {
        for i, letter in letters.text.bytes {
          @sheets[room][seat.number * 120 + question.number + i] = letter
        }
      }

      "ok\n"
    }
    :get(room, seat) => {
      if room > 2 or seat.number > 33 { return "error out of range\n" }
      if room == @damaged { return "error room {room} unavailable\n" }
      "ok {@sheets[room][seat.number * 120..][..120].utf8_lossy()}\n"
    }
    :progress(room) => {
      if room > 2 { return "error out of range\n" }
      if room == @damaged { return "error room {room} unavailable\n" }
      counts = @sheets[room].chunks(120).map(row => " {row.count(shown => shown != '.')}")
      "ok{counts.join("")}\n"
    }
    :nonsense => "error bad request\n"
    :blank => ""
  }
}

// Starts again with a killed store of three rooms, and returns what they hold.
fn start_over() -> Model {
  sim.set_max_delay(0ms)  // The tests choose the pauses.
  io.remove_tree("db")
  killed_store(3)
  Model { sheets: List.filled(3, copy "AB".pad_end(4080, '.').bytes) }
}

fn stored_sheets() -> List<List<u8>> {
  full_recovery.contents("db").map(body => body.map(byte => if byte == 0 { '.' } else { byte }))
}

// A pause lasts for one look at the input, so `serve` takes one idle turn in it.
type PieceSize = Int where 1 <= it <= 60
type Arrival = piece(PieceSize) | pause

test "however the input is split or timed, the replies and sheets are those of a plain list" (
  lines: List<Line>,
  arrivals: List<Arrival>,
  damaged: Room?,
) {
  var model = Model { ..start_over(), damaged }
  if damaged is some(room) and room < 3 { flip_bit_in_page(room) }

  var rest = copy lines.map(line => line.text()).join("").bytes
  for arrival in arrivals {
    match arrival {
      :piece(size) => if size < rest.size {
        Stdin.read.answer_next(:ok(copy rest[..size]))
        rest.remove_range(0, size)
      }
      :pause => Stdin.read.answer_next(:canceled)
    }
  }

  Stdin.input = rest
  serve.run("db")
  expect printed() == lines.map(line => model.reply(line)).join("")

  if damaged is some(room) and room < 3 { flip_bit_in_page(room) }
  expect stored_sheets() == model.sheets
}

// Serves the lines with no pause. Returns the replies to those that aren't a `progress`, and how
// many changes each page still lacks.
fn apart_from_progress(lines: [Line], damaged: Room) -> (List<Text>, List<Size>) {
  _ = start_over()
  if damaged < 3 { flip_bit_in_page(damaged) }
  Stdin.input = copy lines.map(line => line.text()).join("").bytes
  Stdout.out = []
  serve.run("db")

  requests = lines.filter(line => line is not :blank)
  var others = List<Text>()
  for at, reply in printed().lines() {
    if requests[at] is not :progress(_) { others.push(reply) }
  }

  db = store.open("db")
  (others, List.filled_by(3, room => db.missing_changes(room)))
}

// These are too few to earn an idle turn.
type FewLines = List<Line> where it.size < 100

test "progress lines change no other reply, and leave the same pages behind" (
  lines: FewLines,
  damaged: Room,
) {
  expect apart_from_progress(lines, damaged)
    == apart_from_progress(lines.filter(line => line is not :progress(_)), damaged)
}

fn save(rooms: [Room], seat: Seat, question: Question, letters: Letters) -> Line {
  :save(rooms.map(room => Group { room, seat, question, letters }))
}

// The lines of each burst come together. Each save that isn't refused changes some answer.
fn bursts() -> List<List<Line>> {
  [
    [
      save([0], :first, :first, :several),
      :get(0, :first),
      :progress(2),
      save([0, 1], :last, :last, :one),
    ],
    [
      :get(1, :last),
      save([1, 3], :first, :first, :dot),
      save([2, 1], :first, :second, :one),
      :progress(1),
    ],
    [
      save([0, 1, 2], :first, :first, :dot),
      :nonsense,
      :progress(2),
      save([2], :last, :first, :several),
    ],
  ]
}

// Hands over a burst at each of serve's reads, with two pauses after it.
type Sender { bursts: List<List<Line>>, reads: Int = 0 }

Sender is Stdin {
  fn read(edit self, _max_bytes: Int) -> Stdin.read {
    @reads += 1
    if @reads % 3 != 1 { return :canceled }
    if @bursts.is_empty() { return :closed }
    :ok(copy @bursts.remove(0).map(line => line.text()).join("").bytes)
  }

  forward read_into, open_file, stat_file
}

// Returns false if it failed.
fn send(take sending: List<List<Line>>) -> Bool {
  Stdout.out = []
  with Stdin = Sender { bursts: sending } { serve.run("db") } catch _ { return false }
  true
}

fn Line.is_refused_by(self, reply: Str) -> Bool {
  rooms: List<Room> = match self {
    :save(groups) => groups.map(group => group.room)
    :get(room, _) | :progress(room) => [room]
    :nonsense | :blank => []
  }

  rooms.any(room => reply == "error room {room} unavailable")
}

// Checks the replies that were sent, and returns the lines that got none. A failed read may have
// made a room unavailable, and then its line has to have changed nothing.
fn Model.check_replies(edit self, lines: [Line], may_fail_reads: Bool) -> List<Line> {
  replies = printed()
  for at, reply in replies.lines() {
    if may_fail_reads and lines[at].is_refused_by(reply) { continue }
    expect "{reply}\n" == @reply(lines[at])
  }

  copy lines[replies.count("\n")..]
}

// The store has to hold the saves up to some line, and sending the rest again has to finish the
// job.
fn Model.check_and_resend(edit self, unanswered: [Line]) {
  stored = stored_sheets()
  var is_found = stored == @sheets
  for line in unanswered {
    _ = @reply(line)
    if stored == @sheets { is_found = true }
  }

  expect is_found
  expect send([copy unanswered])
  expect stored_sheets() == @sheets
}

test "after a fault at any write, the store has the saves up to some line, and all that got ok" {
  set_time_limit(120s)
  fault = each(Fault.all)
  seed = each(0..3)
  Disk.garbles_torn_writes = true
  for delay in 0..1000 {
    var model = start_over()
    faults.schedule(fault, delay)
    has_finished = send(bursts())
    was_fault_met = not has_finished or (fault is :failed_change and Disk.failing_changes == [])
    faults.clear()
    if fault is :power_cut or seed > 0 { Disk.restart(seed * 1000 + delay) }

    unanswered = model.check_replies(bursts().join([]), may_fail_reads: fault is :power_cut)
    expect unanswered.is_empty() or not has_finished
    model.check_and_resend(unanswered)
    if not was_fault_met { break }
    expect delay < 999
  }
}

test "whichever call fails, even a read, each reply is true and no save is kept in part" {
  set_time_limit(120s)
  for delay in 0..1000 {
    var model = start_over()
    Disk.failing_calls = [delay]
    has_finished = send(bursts())
    was_fault_met = Disk.failing_calls.is_empty()
    Disk.failing_calls = []
    Disk.restart(delay)

    unanswered = model.check_replies(bursts().join([]), may_fail_reads: was_fault_met)
    expect unanswered.is_empty() or not has_finished
    model.check_and_resend(unanswered)
    if not was_fault_met { break }
    expect delay < 999
  }
}
