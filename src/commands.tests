import system { FakeDisk, FakeStdout }
import ./page { Change }

with Fs, Disk, FileInfo, FileControl = FakeDisk.new(), Stdout, Console = FakeStdout.new()

// The scripts compare stores by their fingerprints, so they'd miss whatever that leaves out.
test "a fingerprint covers both ends of every page" {
  store.create("db", 40)
  var db = store.open("db")
  var seen = Set.of([fingerprint(edit db)])
  for number in 0..40 {
    for offset in [0, page.body_size - 1] {
      db.commit([Change { page: number, offset, bytes: [1] }])
      _ = seen.add(fingerprint(edit db))
    }
  }

  expect seen.size == 81
}

// Leaves each of four pages with a saved copy, and one change behind it.
fn killed_store() {
  store.create("db", 4)
  var db = store.open("db")
  changes = List.filled_by(4, number => Change { page: number, offset: 0, bytes: [1] })
  db.commit(changes)
  db.checkpoint()
  db.commit(changes)
}

test "recovery repairs the other pages, if the disk can't read the first" {
  killed_store()
  Disk.read_at.answer_next(:failed(:other))
  expect recover("db") fails Unrepaired { pages: 1 }
  expect store.open("db").backlog() == 1
}
