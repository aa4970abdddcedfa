// A page, the changes that can be made to it, and its form on disk.
import crc

// On disk, a page is its checksum (4 bytes), its number (4), its version (8) and its body.
pub const stored_size = 4096
const header_size = 16
pub const body_size = stored_size - header_size

pub type PageNumber = Int where 0 <= it < 1 << 32
pub type Offset = Int where 0 <= it <= body_size

// Replaces part of a page's body.
pub data Change { page: PageNumber, offset: Offset, bytes: List<u8> }
  where bytes.size <= body_size - offset

// `version` counts the changes that the page has had.
pub data Page { number: PageNumber, version: Size, body: [u8; body_size] }

pub fn Page.blank(number: PageNumber) -> Page {
  Page { number, version: 0, body: [u8(0); body_size] }
}

pub fn Page.apply(edit self, change: Change) {
  require change.page == @number
  claim @number == old @number and @version == old @version + 1
  claim every at in 0..body_size {
    is_covered = change.offset <= at < change.offset + change.bytes.size
    @body[at] == if is_covered { change.bytes[at - change.offset] } else { (old @body)[at] }
  }

  @body[change.offset..change.offset + change.bytes.size].copy_from(change.bytes)
  @version += 1
}

// `stored` is this page's form on disk, with the right checksum.
pub spec fn Page.is_stored_as(self, stored: [u8]) -> Bool {
  stored.size == 4096
    and stored.load_le32(0) == crc.crc32c_of(0, stored[4..])
    and stored.load_le32(4) == @number
    and stored.load_le64(8) == @version
    and stored[16..] == @body
}

pub fn Page.encode(self) -> [u8; stored_size] {
  claim @is_stored_as(result)

  var stored = [u8(0); stored_size]
  stored.store_le32(4, u32(@number))
  stored.store_le64(8, u64(@version))
  stored[header_size..].copy_from(@body)
  stored.store_le32(0, crc.crc32c(0, stored[4..]))
  stored
}

// Returns none unless `stored` is an intact copy of just this version of this page.
pub fn decode(stored: [u8], number: PageNumber, version: Size) -> Page? {
  claim if result is some(page) { page.number == number and page.version == version }
  claim if result is some(page) { page.is_stored_as(stored) }

  // What was encoded reads back.
  claim every page: Page {
    if page.is_stored_as(stored) and page.number == number and page.version == version {
      result == page
    }
  }

  if stored.size != stored_size { return none }
  if stored.load_le32(0) != crc.crc32c(0, stored[4..]) { return none }
  if stored.load_le32(4) != u32(number) or stored.load_le64(8) != u64(version) { return none }

  var page = Page { ..Page.blank(number), version }
  page.body.copy_from(stored[header_size..])
  page
}
