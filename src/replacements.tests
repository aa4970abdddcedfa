// Whenever a running command's files are replaced, it harms neither store, and shows only its own.
import file_details
import io
import sim
import system { FakeDisk, FakeStdin, FakeStdout }
import ./commands
import ./fixtures { killed_store }
import ./replay { Plan }
import ./serve
import ./store
import ./wrong_files { Files, files }

with Fs, Disk, FileInfo, FileControl = FakeDisk.new(), Stdout, Console = FakeStdout.new()
with Stdin = FakeStdin.new("")

fn for_each_file(from: Path, to: Path, transfer: fn(Path, Path) fails io.Error) {
  io.make_folders(to)
  for name in io.list_names(from) { transfer("{from}/{name}", "{to}/{name}") }
}

fn copy_files(from: Path, to: Path) { for_each_file(from, to, (a, b) => io.copy_file(a, b)) }

// Like `cp`, this writes into the file that's there.
fn overwrite(from: Path, to: Path) {
  file = io.open_to_write(to)
  file.resize(0)
  file.write_at(0, io.read(from))
}

// Each leaves the store, or a copy of it, in "moved", and something else in "db".
type Replacement =
  | other_folder
  | empty_folder
  | backup_folder
  | linked_folder
  | backup_files
  | other_pages
  | other_files

fn Replacement.make(self) {
  match self {
    :backup_files => for_each_file("db", "moved", (a, b) => io.rename(a, b))
    :other_pages | :other_files => copy_files("db", "moved")
    else => io.rename("db", "moved")
  }

  match self {
    :other_folder => io.rename("other", "db")
    :other_pages => overwrite("other/pages", "db/pages")
    :other_files => for_each_file("other", "db", (a, b) => overwrite(a, b))
    :empty_folder => io.make_folders("db")
    :backup_folder | :backup_files => copy_files("moved", "db")
    :linked_folder => for_each_file("moved", "db", (a, b) => file_details.make_hard_link(a, b))
  }
}

// Stands at a command's input and output, and makes the replacement after `delay` uses of them.
// `placed` is what it left in "db".
type Operator {
  replacement: Replacement,
  delay: Int,
  input: List<Text>,
  turns: Int = 0,
  output: Text = "",
  placed: Files? = none,
}

fn Operator.take_turn(edit self) {
  if @turns == @delay {
    {
      @replacement.make()
      @placed = files()
    } catch e {
      panic("{e}")
    }
  }

  @turns += 1
}

Operator is Stdin {
  fn read(edit self, _max_bytes: Int) -> Stdin.read {
    @take_turn()
    if @input.is_empty() { return :closed }
    piece = @input.remove(0)
    if piece.is_empty() { :canceled } else { :ok(piece.into_bytes()) }
  }

  forward read_into, open_file, stat_file
}

Operator is Stdout {
  fn write_unbuffered(edit self, data: [u8], _more_ms: Int) -> Stdout.write_unbuffered {
    @output.add(data.utf8_lossy())
    @take_turn()
    :done
  }

  forward write, flush
}

type Command = serve | show | recover | replay

// An empty piece is a pause. The first save makes one change, and the second two.
const requests: List<Text> = [
  "progress 0\nget 1 0\nget 1 0\nprogress 2\n",
  "",
  "save 3 0 0 A\nget 3 0\n",
  "",
  "",
  "",
  "",
  "get 0 0\nsave 3 0 1 A 0 0 2 A\n",
  "",
]

const plan = Plan {
  rooms: 4,
  earlier: 10,
  requests: 4,
  gap: 1m,
  idle_turns: 1,
  full: false,
  leave_killed: false,
}

// Returns false if it failed.
fn Command.run(self, edit operator: Operator) -> Bool {
  sim.set_max_delay(0ms)  // The input chooses the pauses.
  for name in ["db", "other", "moved"] { io.remove_tree("./{name}") }

  // The two stores have the same versions in the same slots.
  killed_store(3, blank_rooms: 1, folder: "other", letters: "ZZ")
  if self is not :replay { killed_store(3, blank_rooms: 1) }

  with Stdin, Stdout = edit operator {
    match self {
      :serve => serve.run("db")
      :show => commands.show("db", 0)
      :recover => commands.recover("db")
      :replay => replay.run("db", plan)
    }
  } catch _ {
    return false
  }

  true
}

// How many changes the store had acknowledged, going by what the command printed.
fn Command.acknowledged(self, output: Str) -> Int {
  if self is :replay { return plan.earlier + output.count(" question ") }
  6 + [0, 1, 3][output.lines().count(line => line == "ok")]
}

test "whenever its files are replaced, a command shows and changes only its own store" {
  command = each(Command.all)
  replacement = each(Replacement.all)
  var undisturbed = Operator { replacement, delay: -1, input: requests }
  expect command.run(edit undisturbed)

  for delay in 0..undisturbed.turns {
    var operator = Operator { replacement, delay, input: requests }
    _ = command.run(edit operator)
    expect files() == operator.placed

    // A replay prints its times, and checks the answers itself.
    if command is not :replay { expect undisturbed.output.starts_with(operator.output) }

    io.remove_tree("db")
    var moved = store.open("moved")
    changes = List.filled_by(4, room => moved.read(room).version).sum()
    expect changes == command.acknowledged(operator.output)
  }
}
