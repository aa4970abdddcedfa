import sim
import system { FakeDisk, FakeStdin, FakeStdout }

with Fs, Disk, FileInfo, FileControl = FakeDisk.new(), Stdout, Console = FakeStdout.new()
with Stdin = FakeStdin.new("")

// Returns the lines of a run on this input.
fn serve(input: Str) -> List<Text> {
  sim.set_max_delay(0ms)  // A read that was late would look like a pause in the input.
  Stdin.input = copy input.bytes
  Stdout.out = []
  run("db")
  Stdout.out.utf8_lossy().lines().map(line => copy line)
}

fn syncs() -> Size {
  Disk.sync.calls.size + Disk.sync_yielding.calls.size + Disk.sync_parent.calls.size
}

fn syncs_to_serve(input: Str) -> Int {
  before = syncs()
  expect serve(input).all(line => line.starts_with("ok"))
  syncs() - before
}

test "saves that are waiting together share a sync, whatever is between them" {
  between = each("", "get 0 0\n", "status\n", "{" ".repeat(5000)}\n")
  store.create("db", 3)
  expect syncs_to_serve("save 0 0 0 A\n{between}".repeat(50)) == syncs_to_serve("save 0 0 0 A\n")
}

test "a status counts the saves before it" {
  store.create("db", 3)
  expect serve("status\nsave 0 0 0 A\nstatus\n") == [
    "ok 0 of 3 pages behind, and 0 bytes of log kept",
    "ok",
    "ok 0 of 3 pages behind, and 30 bytes of log kept",
  ]
}

test "input that can't be read isn't taken for its end" {
  store.create("db", 3)
  Stdin.read.answer_next(:failed(:other))
  expect serve("status\n") fails io.Error { reason: :other, .. }
}
