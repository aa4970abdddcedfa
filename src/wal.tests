import system { FakeDisk }
import unix { FakeStderr }
import ./page { Change }

with Fs, Disk, FileInfo, FileControl = FakeDisk.new(), Stderr = FakeStderr.new()

// Each commit here takes 30 bytes, so a segment holds two.
const commit_size = 30
const small_segment = 60

fn numbered(version: Size) -> Record {
  Record { version, change: Change { page: 0, offset: 0, bytes: [u8(version)] } }
}

fn reopen(known: Extent = Extent {}) -> Wal {
  open(".", 1, known, small_segment, _ => {})
}

fn with_commits(count: Size) -> Wal {
  create(".", 1)
  var wal = reopen()
  for version in 1..=count { wal.append([numbered(version)]) }
  wal
}

// Opens the log, and reads back each record that the scan finds.
fn versions(known: Extent = Extent {}) -> List<Size> {
  var places = List<Place>(), found = List<Size>()
  var wal = open(".", 1, known, small_segment, summary => places.push(summary.place))
  for place in places { found.push(wal.read(place).version) }
  found
}

fn segment(start: Size) -> Text { "log-{start.zero_pad(17)}" }

test "commits survive a power cut, and any number of restarts" {
  _ = with_commits(each(3, 4))
  Disk.restart(0)
  before = versions()
  expect before.size >= 3 and versions() == before

  var wal = reopen()
  wal.append([numbered(9)])
  expect versions() == before + [9]
}

test "there can be more segments than open files" {
  _ = with_commits(200)
  expect versions() == List.filled_by(200, i => i + 1)
}

test "few segments are kept open, and none that has been released" {
  var wal = with_commits(200)
  wal.close_segment()
  for index in 0..200 {
    _ = wal.read(Place { position: index * commit_size, size: commit_size })
    expect Disk.open_count() <= max_open_segments
  }

  wal.release_before(wal.end)
  expect Disk.open_count() == 0
}

test "a dropped commit that turns up whole gives way to the one that took its place" {
  _ = with_commits(2)
  whole = copy Fs.files[segment(0)]
  Fs.files[segment(0)].truncate(45)

  // A checkpoint has seen the first commit, so the restart leaves this segment as it is.
  var wal = reopen(Extent { start: 0, end: commit_size })
  wal.append([numbered(9)])
  Fs.files[segment(0)] = whole
  expect versions() == [1, 9]
}

test "a file that isn't named as a segment is left alone" {
  _ = with_commits(3)
  name = each("log-5", "log-", "{segment(0)}.bak", "log-0000000000000000x")
  Fs.files[name] = [1, 2, 3]
  expect versions() == [1, 2, 3]
  var wal = reopen()
  wal.close_segment()
  wal.release_before(wal.end)
  expect io.list_names(".") == ["bookmark", name]
}

test "a torn last commit is dropped, and the log goes on" {
  _ = with_commits(4)
  size = each(30..60)
  Fs.files[segment(60)].truncate(size)
  var wal = reopen()
  wal.append([numbered(9)])
  expect versions() == [1, 2, 3, 9]
}

// What a restart says on standard error.
fn said_by_restart(known: Extent) -> Text {
  Stderr.bytes = []
  _ = reopen(known)
  Stderr.bytes.utf8_lossy()
}

fn report_of(dropped: Size) -> Text {
  if dropped == 0 { return "" }
  "pagestore: dropped {dropped} {if dropped == 1 { "byte" } else { "bytes" }} at the log's end\n"
}

type PartOfCommit = Int where 0 <= it <= commit_size

test "a restart reports all that follows the last whole commit, and nothing else" (
  kept: PartOfCommit,
  is_garbled: Bool,
  junk: List<u8>,
) {
  count = each(2, 4)
  _ = with_commits(count)
  last = segment((count - 2) * commit_size)
  if is_garbled { Fs.files[last][commit_size] ^= 1 }
  Fs.files[last].truncate(commit_size + kept)

  is_whole = kept == commit_size and not is_garbled
  if is_whole or is_garbled { Fs.files[last].extend(junk) }
  left_out = Fs.files[last].size - if is_whole { 2 * commit_size } else { commit_size }
  seen = each(0..count) * commit_size
  expect said_by_restart(Extent { start: each(0, seen), end: seen }) == report_of(left_out)
}

test "a drop is reported before the log is rewritten, and the report isn't needed to open" {
  _ = with_commits(2)
  Fs.files[segment(0)].truncate(45)
  Disk.failing_changes = [0]
  expect reopen() fails io.Error { .. }
  expect Stderr.bytes.utf8_lossy().starts_with(report_of(15))

  Stderr.fails = true
  expect versions() == [1]
}

test "a drop isn't reported once the log has gone on, or has been released" {
  _ = with_commits(2)
  Fs.files[segment(0)].truncate(45)
  torn = copy Fs.files[segment(0)]
  known = Extent { start: 0, end: commit_size }
  var wal = reopen(known)
  if each(false, true) {
    wal.append([numbered(9)])
    expect said_by_restart(known) == ""
  }

  wal.close_segment()
  wal.release_before(wal.end)
  Fs.files[segment(0)] = torn  // A power cut brings it back.
  expect said_by_restart(Extent { start: wal.end, end: wal.end }) == ""
}

test "a commit whose sync failed stays, once a restart has shown it" {
  var wal = with_commits(1)
  Fs.failing_syncs = 1
  expect wal.append([numbered(2)]) fails io.Error { .. }
  expect versions() == [1, 2]
  Disk.restart(0)
  expect versions() == [1, 2]
}

test "damage before the last commit is refused" {
  _ = with_commits(4)
  at = each(0..90)
  Fs.files[segment(at / 60 * 60)][at % 60] ^= 1
  expect versions() fails Damaged.log(at / commit_size * commit_size)
}

test "a segment whose start is damaged is still the store's own, and the rest of it is scanned" {
  var wal = with_commits(0)
  _ = wal.append_versions(1, 20)
  _ = wal.append_versions(21, 1)
  for index in 0..19 { Fs.files[segment(0)][index * commit_size] ^= 1 }
  expect versions(Extent { start: 19 * commit_size, end: wal.end }) == [20, 21]
}

test "another store's segment is refused, even under a number that makes its checksum pass" {
  create(".", 1)
  Fs.files[segment(3)] = record.encode_commit([numbered(1)], 2, 0)
  expect record.decode(Fs.files[segment(3)], 1, 3) is not none
  expect reopen() fails Damaged.unrecognized_log(_)
}

test "a missing segment is refused" {
  _ = with_commits(6)
  start = each(0, 60, 120)
  io.remove("./{segment(start)}")
  expect versions(Extent { start: 0, end: 180 }) fails Damaged.log(start)
}

test "a last segment that's cut is refused, unless it keeps a commit and what a checkpoint saw" {
  create(".", 1)
  var wal = open(".", 1, Extent {}, 1000, _ => {})
  for version in 1..=4 { wal.append([numbered(version)]) }
  whole = copy Fs.files[segment(0)]

  seen = each(0..=4)
  repaired = each(0..=seen)
  known = Extent { start: repaired * commit_size, end: seen * commit_size }
  for size in 0..whole.size {
    io.remove_tree("copy")
    io.make_folders("copy")
    io.copy_file("bookmark", "copy/bookmark")
    io.save("copy/{segment(0)}", whole[..size])
    if size < commit_size {
      expect open("copy", 1, known, 1000, _ => {}) fails Damaged.unrecognized_log(_)
    } else if size < known.end {
      expect open("copy", 1, known, 1000, _ => {}) fails Damaged.log(_)
    } else {
      expect open("copy", 1, known, 1000, _ => {}).end == size - size % commit_size
    }
  }
}

test "only segments that end before the position are released" {
  var wal = with_commits(6)
  position = each(0..=6) * commit_size
  wal.release_before(position)
  expect wal.kept_bytes() == 180 - min(position / 60 * 60, 120)
  expect versions(Extent { start: position, end: 180 }).size == 6 - position / commit_size
}

test "a log that was released whole goes on from where it ended" {
  var wal = with_commits(3)
  wal.close_segment()
  wal.release_before(90)
  Disk.restart(each(0..6))  // This may bring some segments back.

  known = Extent { start: 90, end: 90 }
  wal = reopen(known)
  wal.append([numbered(4)])
  expect versions(known) == [4]
}

fn Wal.append_versions(edit self, first: Size, count: Size) -> List<Size> {
  added: List<Size> = List.filled_by(count, index => first + index)
  @append(added.map(version => numbered(version)))
  added
}

fn has_bit(bits: Int, index: Int) -> Bool { (bits >> index) & 1 == 1 }

test "a scan finds just the whole commits, whatever was torn and whichever files come back" {
  var wal = with_commits(1), whole: List<Size> = [1]
  known = Extent { start: 0, end: each(0, commit_size) }

  // A power cut garbles any of the next commit's records.
  garbled = each(0..16)
  in_doubt = wal.append_versions(10, 4)
  if garbled == 0 { whole += in_doubt }
  for index in 0..4 {
    if has_bit(garbled, index) { Fs.files[segment(0)][(1 + index) * commit_size] ^= 1 }
  }

  wal = reopen(known)
  whole += wal.append_versions(20, each(1..=4))
  expect versions(known) == whole

  // All of the log is released, and a second cut undoes any of the removals.
  wal = reopen(known)
  files = wal.starts.map(start => segment(start)).map(name => (copy name, copy Fs.files[name]))
  wal.close_segment()
  wal.release_before(wal.end)
  back = each(0..1 << files.size)
  for index, (name, bytes) in files {
    if has_bit(back, index) { Fs.files[name] = bytes }
  }

  released = Extent { start: wal.end, end: wal.end }
  expect versions(released) == []
  wal = reopen(released)
  last = wal.append_versions(30, 1)
  expect versions(released) == last
}
