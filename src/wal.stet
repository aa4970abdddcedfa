// The write-ahead log, kept as segment files that are named by the position of their first byte.
// A segment is created whole, with its first commit in it, and gives way where the next one starts.
import io
import ./bookmark
import ./damage { Damaged }
import ./log_scan { Scan }
import ./record { Place, Record, Summary }

const max_open_segments = 64

// This much of a segment's start nearly always shows whose it is.
const sample_size = 256

// A stretch of the log, from `start` up to but not including `end`.
pub data Extent { start: Size = 0, end: Size = 0 }

// `tail` is the last segment, if this run created it. An earlier run's may end in a torn write, so
// nothing is ever added to one.
pub type Wal {
  folder: Path,
  pub readonly salt: u32,
  segment_bytes: Size,
  starts: List<Size>,
  pub readonly end: Size,
  tail: io.File? = none,
  readers: Map<Size, io.File> = Map(),
}

fn segment_path(folder: Path, start: Size) -> Path { "{folder}/log-{start.zero_pad(17)}" }

pub spec fn is_log_file(folder: Path, path: Path) -> Bool {
  path == bookmark.path_in(folder) or any start: Size { path == segment_path(folder, start) }
}

fn number_in_name(name: Str) -> Int? {
  digits = try name.strip_prefix("log-")
  if digits.size != 17 { return none }
  digits.parse_digits(10)
}

// No crash can leave a segment without its first record. If that's damaged, any other will do.
fn is_own_segment(folder: Path, salt: u32, start: Size) -> Bool {
  path = segment_path(folder, start)
  var sample = [u8(0); sample_size]
  size = io.open(path).read_at(0, edit sample)
  record.has_own_record(sample[..size], salt, start)
    or record.has_own_record(io.read(path), salt, start)
}

// Returns where each segment starts. A file's name alone ends the segment before it, so each has to
// be this store's, even if the scan has no need to read it.
fn find_segments(folder: Path, salt: u32) -> List<Size> {
  claim if succeeds {
    every start in result { is_own_segment(folder, salt, start) returned true }
  }

  var starts = List<Size>()
  for name in io.list_names(folder) {
    number = number_in_name(name) else continue
    start = Size.of(number) else fail Damaged.unrecognized_log(name)
    if not is_own_segment(folder, salt, start) { fail Damaged.unrecognized_log(name) }
    starts.push(start)
  }

  starts
}

// Starts an empty log.
pub fn create(folder: Path, salt: u32) { bookmark.save(folder, salt, :all_released(0)) }

// Scans the log from `known.start`, and passes each record of each whole commit to `found`, in
// order. `known` is the part that a checkpoint saw, so it has to be there. Whatever follows the
// last whole commit is dropped.
pub fn open(
  folder: Path,
  salt: u32,
  known: Extent,
  segment_bytes: Size,
  found: fn(Summary) fails Damaged,
) -> Wal {
  marked = bookmark.load(folder, salt)
  starts = find_segments(folder, salt)
  var scan = Scan(salt, known, marked, starts)
  for index, start in starts {
    next = starts.get(index + 1)
    if next is some(limit) and limit <= scan.position { continue }
    if start > scan.position { fail Damaged.log(scan.position) }
    scan.take_segment(io.read(segment_path(folder, start)), start, next, found)
  }

  end = scan.position
  if end < known.end { fail Damaged.log(end) }

  // This comes before the log is rewritten, since no later restart would see these bytes.
  if scan.dropped > 0 { warn_of_dropped(scan.dropped) }

  // The last commit may never have been synced. If its sync failed, it reads back but no later sync
  // will save it, so it's written again before anybody can see it.
  var wal = Wal { folder, salt, segment_bytes, starts, end }
  if end > known.end {
    wal.start_segment(end - scan.last_commit.size, scan.last_commit)
  }

  wal
}

// The bytes may be damage, and not a write that was cut off.
fn warn_of_dropped(count: Int) {
  unit = if count == 1 { "byte" } else { "bytes" }
  io.print_error("pagestore: dropped {count} {unit} at the log's end")
}

fn Wal.start_segment(edit self, start: Size, commit: [u8]) {
  path = segment_path(@folder, start)
  io.save(path, commit)
  bookmark.save(@folder, @salt, :last_segment(start))
  if @starts.last() != start { @starts.push(start) }
  @tail = io.open_to_write(path, create: false)
}

// Adds one commit, which is durable when this returns. After a failure, open the log again.
pub fn Wal.append(edit self, records: [Record]) {
  require not records.is_empty()
  claim if succeeds {
    io.File.write_at returned _
      or io.save(segment_path(old @folder, old @end), durable: true) returned _
  }

  claim if succeeds {
    after io.File.write_at returned _ { io.File.sync returned _ }
  }

  claim if succeeds {
    io.File.write_at never failed and io.File.sync never failed and io.save never failed
  }

  // A new segment is bookmarked once it's safe, and before its commit is acknowledged.
  claim before bookmark.save(_, _, marked) {
    marked == :last_segment(old @end)
      and io.save(segment_path(old @folder, old @end), durable: true) returned _
  }

  claim if succeeds { io.save never called or bookmark.save returned _ }

  // Any other commit takes one sync.
  claim io.File.sync.calls.size <= 1
  claim io.save never called or io.File.write_at never called

  // It writes just these records, at the log's end.
  claim never uses files except [io.File.write_at, io.File.sync, io.save, io.open_to_write]
  claim before io.File.write_at(_, at, commit) {
    old @starts.last() == old @end - at
      and record.starts_with_commit(commit, records, old @salt, old @end)
  }

  claim before io.save(path, commit) {
    path == bookmark.path_in(old @folder)
      or (path == segment_path(old @folder, old @end)
        and record.starts_with_commit(commit, records, old @salt, old @end))
  }

  commit = record.encode_commit(records, @salt, @end)
  if @tail is some(file) and @starts.last() is some(start) and @end - start < @segment_bytes {
    file.write_at(@end - start, commit)
    file.sync()
  } else {
    @start_segment(@end, commit)
  }

  @end += commit.size
}

pub fn Wal.read(edit self, place: Place) -> Record {
  claim never uses files except [io.open, io.File.read_exact]

  index = @starts.partition_point(start => start <= place.position) - 1
  start = @starts.get(index) else panic("a record was released while its page was behind")
  if not @readers.has(start) {
    if @readers.size >= max_open_segments { @readers.clear() }
    @readers[start] = io.open(segment_path(@folder, start))
  }

  stored = @readers[start].read_exact(place.position - start, place.size)
    else fail Damaged.log(place.position)
  record.decode(stored, @salt, place.position) else fail Damaged.log(place.position)
}

spec fn Wal.keeps(self, position: Int) -> Bool { @starts.size > 0 and @starts[0] <= position }

// Removes the segments that hold nothing from `position` on, except one that's being added to.
pub fn Wal.release_before(edit self, position: Size) {
  claim @end == old @end
  claim every at in position..@end {
    if (old self).keeps(at) { @keeps(at) }
  }

  claim never uses files except [io.remove, bookmark.save]

  // If it removes the last one, the bookmark says how far the log had come.
  claim before bookmark.save(_, _, marked) {
    marked == :all_released(old @end) and old @end <= position
  }

  claim if succeeds and @starts.size == 0 and old @starts.size > 0 { bookmark.save returned _ }

  // A file is only removed if its segment ends at or before the position.
  claim before io.remove(path) {
    any index, start in old @starts {
      path == segment_path(old @folder, start)
        and ((old @starts).get(index + 1) else old @end) <= position
    }
  }

  while @starts.first() is some(start) {
    if (@starts.get(1) else @end) > position or (@starts.size == 1 and @tail is not none) { break }
    if @starts.size == 1 { bookmark.save(@folder, @salt, :all_released(@end)) }
    _ = @readers.swap_remove(start)

    // If a power cut brings it back, the next scan takes nothing from it.
    io.remove(segment_path(@folder, start), durable: false)
    _ = @starts.remove(0)
  }
}

// The next commit will start a new segment, so the last one can be released too.
pub fn Wal.close_segment(edit self) { @tail = none }

pub fn Wal.kept_bytes(self) -> Int { @end - (@starts.first() else @end) }
