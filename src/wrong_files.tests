// Whatever a store has been through, a file that's removed or replaced never gives a wrong page.
import io
import system { FakeDisk }
import ./crashes { Fault, Model, Runs }
import ./store

with Fs, Disk, FileInfo, FileControl = FakeDisk.new()

type Files = Map<Text, List<u8>>

fn files() -> Files {
  Map.of(io.list_names("db"), name => (copy name, io.read("db/{name}")))
}

fn put(files: Files) {
  io.remove_tree("db")
  io.make_folders("db")
  for name, bytes in files { io.save("db/{name}", bytes) }
}

// Returns false if the store is refused as it opens, which has to change no file.
fn Model.opens_with(self, wrong: Files) -> Bool {
  put(wrong)
  before = files()
  var db = store.open("db") catch _ {
    expect files() == before
    return false
  }

  seen = List.filled_by(3, number => copy db.read(number).body[..])
  expect seen == @pages or seen == @in_doubt
  true
}

fn Model.try_removals(self) {
  sound = files()
  for removed, _ in sound { _ = @opens_with(sound.filter((name, _) => name != removed)) }
  _ = @opens_with(sound.filter((name, _) => not name.starts_with("log-")))
  expect @opens_with(sound)
}

test "after any work and any faults, no removal of a file loses a commit" (runs: Runs) {
  var model = crashes.new_store()
  for run in runs {
    _ = model.run(run.steps, run.fault, run.delay, run.seed, run.closes)
  }

  model.try_removals()
}

test "no removal loses a commit that follows a restart, wherever the run before was cut short" {
  fault = each(Fault.all)
  for delay in 0..1000 {
    io.remove_tree("db")
    var model = crashes.new_store()
    was_fault_met = model.run(crashes.morning, fault, delay, delay)
    _ = model.run([:commit([(2, :first)])], :kill, 1000, 0)
    model.try_removals()
    if not was_fault_met { break }
    expect delay < 999
  }
}
