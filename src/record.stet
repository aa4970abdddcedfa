// The log's format. A record holds one change, and a commit is a run of records whose last one is
// marked. A position counts bytes from the start of the first log that the store ever had.
import crc
import ./page { Change, Offset, PageNumber }

// A record is its checksum (4 bytes), the position of its commit (8), the page (4), the page's new
// version (8), the change's offset (2) and size (2), the mark (1), and then the change's bytes.
const header_size = 29

// A change, with the version that it gives its page.
pub data Record { version: Size, change: Change }

// Where a record is in the log.
pub data Place { position: Size, size: u16 }

// All that a restart keeps of a record.
pub data Summary { page: PageNumber, version: Size, place: Place }

// Each store has a random salt, so that nothing inside a change can pass for a record.
fn checksum(salt: u32, position: Size, record: [u8]) -> u32 {
  crc.crc32c(salt ^ u32.wrap(position), record[4..])
}

// `stored` is all of this record's form on disk, for this position in the log.
pub spec fn Record.is_stored_as(self, stored: [u8], salt: u32, position: Int) -> Bool {
  stored.size == 29 + @change.bytes.size
    and stored.load_le32(0) == crc.crc32c_of(salt ^ u32.wrap(position), stored[4..])
    and stored.load_le64(4) <= position
    and stored.load_le32(12) == @change.page
    and stored.load_le64(16) == @version
    and stored.load_le16(24) == @change.offset
    and stored.load_le16(26) == @change.bytes.size
    and stored[29..] == @change.bytes
}

spec fn size_of(records: [Record]) -> Int { records.sum(record => 29 + record.change.bytes.size) }

// The record with this index is in its place in the commit, and is marked if it's the last.
spec fn has_record(bytes: [u8], records: [Record], index: Int, salt: u32, position: Int) -> Bool {
  at = size_of(records[..index])
  end = at + 29 + records[index].change.bytes.size
  end <= bytes.size
    and records[index].is_stored_as(bytes[at..end], salt, position + at)
    and (bytes[at + 28] == 1) == (index == records.size - 1)
}

pub spec fn starts_with_commit(bytes: [u8], records: [Record], salt: u32, position: Int) -> Bool {
  every index in 0..records.size { has_record(bytes, records, index, salt, position) }
}

pub fn encode_commit(records: [Record], salt: u32, position: Size) -> List<u8> {
  claim result.size == size_of(records) and starts_with_commit(result, records, salt, position)

  var out = List<u8>()
  for index, record in records {
    invariant out.size == size_of(records[..index])
    invariant every done in 0..index { has_record(out, records, done, salt, position) }

    at = out.size
    out.put_le32(0)
    out.put_le64(u64(position))
    out.put_le32(u32(record.change.page))
    out.put_le64(u64(record.version))
    out.put_le16(u16(record.change.offset))
    out.put_le16(u16(record.change.bytes.size))
    out.push(if index == records.size - 1 { 1 } else { 0 })
    out.extend(record.change.bytes)
    out.store_le32(at, checksum(salt, position + at, out[at..]))
  }

  out
}

data Header { commit: Size, summary: Summary, offset: Offset, is_last: Bool }

// Returns none unless `bytes` begins with an intact record that was written at this position.
fn read_header(bytes: [u8], salt: u32, position: Size) -> Header? {
  if bytes.size < header_size { return none }
  commit = try Size.of(bytes.load_le64(4))
  version = try Size.of(bytes.load_le64(16))
  offset = try Offset.of(bytes.load_le16(24))
  change_size = Int(bytes.load_le16(26))
  if commit > position or version == 0 or change_size > page.body_size - offset { return none }

  size = header_size + change_size
  if bytes.load_le32(0) != checksum(salt, position, try bytes.slice(0, size)) { return none }
  place = Place { position, size: u16(size) }
  summary = Summary { page: bytes.load_le32(12), version, place }
  Header { commit, summary, offset, is_last: bytes[28] == 1 }
}

pub fn decode(bytes: [u8], salt: u32, position: Size) -> Record? {
  // It returns what was encoded, and nothing else.
  claim if result is some(record) {
    size = 29 + record.change.bytes.size
    size <= bytes.size and record.is_stored_as(bytes[..size], salt, position)
  }

  claim every record: Record {
    if record.version > 0 and record.is_stored_as(bytes, salt, position) { result == record }
  }

  Header { summary, offset, .. } = try read_header(bytes, salt, position)
  change = Change { page: summary.page, offset, bytes: bytes[header_size..summary.place.size] }
  Record { version: summary.version, change }
}

spec fn is_valid(commit: [Record]) -> Bool {
  commit.size > 0 and every record in commit { record.version > 0 }
}

spec fn is_cut_off(bytes: [u8], records: [Record], salt: u32, position: Int) -> Bool {
  is_valid(records) and bytes.size < size_of(records) and any whole: List<u8> {
    bytes.is_prefix_of(whole) and starts_with_commit(whole, records, salt, position)
  }
}

// Each summary has its record's page, version and place.
spec fn are_found(found: [Summary], records: [Record], position: Int) -> Bool {
  found.size <= records.size and every index, summary in found {
    summary.page == records[index].change.page
      and summary.version == records[index].version
      and summary.place.position == position + size_of(records[..index])
      and summary.place.size == 29 + records[index].change.bytes.size
  }
}

// Returns the size of the commit that `bytes` begins with, and fills `found` with its records. It
// returns none unless all of the commit is there. `position` may be partway through a commit.
pub fn scan_commit(bytes: [u8], salt: u32, position: Size, edit found: List<Summary>) -> Size? {
  // It finds each record of a whole commit, whatever follows it.
  claim every records: List<Record> {
    if is_valid(records) and starts_with_commit(bytes, records, salt, position) {
      result == size_of(records)
        and found.size == records.size
        and are_found(found, records, position)
    }
  }

  // It refuses a commit that's cut off, wherever that is.
  claim every records: List<Record> {
    if is_cut_off(bytes, records, salt, position) { result is none }
  }

  found.clear()
  var at = 0
  loop {
    invariant every records: List<Record> {
      if is_cut_off(bytes, records, salt, position) {
        found.size < records.size and at == size_of(records[..found.size])
      }
    }

    invariant every records: List<Record> {
      if is_valid(records) and starts_with_commit(bytes, records, salt, position) {
        found.size < records.size
          and at == size_of(records[..found.size])
          and are_found(found, records, position)
      }
    }

    header = try read_header(bytes[at..], salt, position + at)
    found.push(header.summary)
    at += header.summary.place.size
    if header.is_last { return at }
  }
}

// `bytes` begins with an intact record, which was written at this position.
pub fn is_first_in_commit(bytes: [u8], position: Size) -> Bool { bytes.le64(4) == u64(position) }

// `bytes` begins with a commit that isn't whole. A commit is only written once the one before it is
// safe, so a record of a later one shows that this is damage, and not a write that was cut off.
pub fn has_later_commit(bytes: [u8], salt: u32, position: Size) -> Bool {
  has_record_since(bytes, salt, position, earliest: position + 1)
}

// Somewhere in a log file that's named for `start`, there's a record that this store wrote. The
// checksum alone can't show that, since another store's file passes it under a name that cancels
// the difference between the salts. But no commit spans two files, so one that began before `start`
// gives such a file away.
pub fn has_own_record(file: [u8], salt: u32, start: Size) -> Bool {
  has_record_since(file, salt, start, earliest: start)
}

// `bytes` was found at this position. Somewhere it has a record whose checksum is right for its
// place, from a commit that began at or after `earliest`.
fn has_record_since(bytes: [u8], salt: u32, position: Size, earliest: Int) -> Bool {
  for at in 0..bytes.size {
    here = Size.of(position + at) else return false
    if read_header(bytes[at..], salt, here) is some(header) and header.commit >= earliest {
      return true
    }
  }

  false
}
