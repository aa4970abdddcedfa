// A restart's pass over the log's segments. It finds the whole commits, and tells damage from a
// write that was cut off.
import ./bookmark { Bookmark }
import ./damage { Damaged }
import ./record { Summary }
import ./wal { Extent }

pub type Scan {
  salt: u32,
  known_end: Size,                          // a checkpoint saw the log up to here
  bookmarked_start: Size? = none,           // the segment that the bookmark names
  released_end: Size = 0,                   // the bookmark says that all before here was released
  pub readonly position: Size,              // where the next commit would begin
  pub readonly last_commit: List<u8> = [],  // the bytes of the one that ends there
  pub readonly dropped: Int = 0,            // how many bytes follow it in its segment
}

// Begins at `known.start`, unless the bookmark shows that a segment is gone or that the checkpoint
// is an older one.
pub fn Scan.new(salt: u32, known: Extent, marked: Bookmark, starts: [Size]) -> Scan {
  scan = Scan { salt, known_end: known.end, position: known.start }
  match marked {
    :last_segment(start) => {
      if not starts.has(start) { fail Damaged.log(start) }
      Scan { ..scan, bookmarked_start: start }
    }
    :all_released(end) => {
      if known.start < end { fail Damaged.older_checkpoint }
      Scan { ..scan, released_end: end }
    }
  }
}

// Goes on through a segment's file, as far as `next`, where the one after it starts.
pub fn Scan.take_segment(
  edit self,
  take file: List<u8>,
  start: Size,
  next: Size?,
  found: fn(Summary) fails Damaged,
) {
  if start == @bookmarked_start { @check_bookmarked(file, start) }
  if next is some(limit) { file.truncate(limit - start) }

  var summaries = List<Summary>()
  while file.slice(@position - start, file.size) is some(rest) {
    size = @next_commit(rest, start, edit summaries) else break
    for summary in summaries { found(summary) }
    @last_commit.clear()
    @last_commit.extend(rest[..size])
    @position += size
  }

  // A power cut can bring back a released segment, and nothing is lost with that one's end.
  @dropped = if start < @released_end { 0 } else { start + file.size - @position }
}

// The scan may start partway through this segment, and would find no fault with a stand-in for it.
fn Scan.check_bookmarked(self, file: [u8], start: Size) {
  if record.decode(file, @salt, start) is none { fail Damaged.log(start) }
  if start + file.size < @position { fail Damaged.log(start + file.size) }
}

// Returns the size of the commit that `rest` begins with, and fills `summaries` with its records.
// Returns none if the segment has no more that count.
fn Scan.next_commit(self, rest: [u8], segment_start: Size, edit summaries: List<Summary>) -> Size? {
  size = record.scan_commit(rest, @salt, @position, edit summaries) else {
    if @could_be_torn(rest, segment_start) { return none }
    fail Damaged.log(@position)
  }

  // A released segment that has come back may have the end of a torn commit just here.
  if @position >= @known_end and not record.is_first_in_commit(rest, @position) { return none }
  size
}

// A crash can only tear the last commit, and not one that a segment was created with.
fn Scan.could_be_torn(self, rest: [u8], segment_start: Size) -> Bool {
  @position != segment_start and not record.has_later_commit(rest, @salt, @position)
}
