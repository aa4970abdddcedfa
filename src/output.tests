import system { FakeDisk }
import ./page { Change }

with Fs, Disk, FileInfo, FileControl = FakeDisk.new()

// The scripts compare stores by their fingerprints, so they'd miss whatever that leaves out.
test "a fingerprint covers both ends of every page" {
  store.create("db", 40)
  var db = store.open("db")
  var seen = Set.of([fingerprint(edit db)])
  for number in 0..40 {
    for offset in [0, page.body_size - 1] {
      db.commit([Change { page: number, offset, bytes: [1] }])
      _ = seen.add(fingerprint(edit db))
    }
  }

  expect seen.size == 81
}
