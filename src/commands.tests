import system { FakeDisk, FakeStdout }
import ./fixtures { killed_store }

with Fs, Disk, FileInfo, FileControl = FakeDisk.new(), Stdout, Console = FakeStdout.new()

test "recovery repairs the other pages, if the disk can't read the first" {
  killed_store(4)
  Disk.read_at.answer_next(:failed(:other))
  expect recover("db") fails Unrepaired { pages: 1 }
  expect store.open("db").backlog() == 1
}

fn failed_reads() -> Size {
  Disk.read_at.calls.count(call => call.result is some(:failed(_)))
}

test "whichever reads of pages or records fail, recovery saves every other page's repair" {
  faults = each(1..=4)
  calls_between = each(0..4)
  var runs_checked = 0
  for delay in 0..1000 {
    io.remove_tree("db")
    killed_store(4)
    failed_before = failed_reads()
    Disk.failing_calls = [delay] + List.filled(faults - 1, calls_between)
    recover("db") catch _ {}
    faults_met = faults - Disk.failing_calls.size
    Disk.failing_calls = []
    if faults_met == 0 { break }

    if failed_reads() - failed_before == faults_met {
      expect store.open("db").backlog() <= faults_met
      runs_checked += 1
    }
  }

  expect runs_checked > 0 or faults > 1
}

test "recovery ends at a failed write" {
  killed_store(4)
  store.open("db").close()  // The next restart writes nothing.
  Disk.write_at.answer_next(:failed(:full))
  expect recover("db") fails Refusal.stopped
}
