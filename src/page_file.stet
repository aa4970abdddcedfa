// The file of pages. Its first block is a label that says whose it is. Then each page has two
// slots, side by side, so that a new copy can be written without putting the last safe one at risk.
import file_details
import io
import ./damage { Damaged }
import ./page { Page, PageNumber, stored_size }

pub type PageCount = Int where 1 <= it <= 1 << 32
pub type Slot = first | second

pub fn Slot.other(self) -> Slot {
  if self is :first { :second } else { :first }
}

// Which version of a page the file holds, and where. Version 0 is blank, and is never written.
pub data PageCopy { version: Size = 0, slot: Slot = :first }

// A sync waits for all that's unsynced, even what a killed run left. Without this limit, the first
// checkpoint after a restart could hold up requests while most of the file was written out.
const max_unsynced_writes = 1024

pub type PageFile { pub readonly file: io.File, salt: u32, unsynced_writes: Size = 0 }

pub const label_size = stored_size

// The label begins with the store's mark, and the rest is zeros.
const mark_size = 12

fn mark(salt: u32) -> [u8; mark_size] {
  var stored = [u8(0); mark_size]
  stored[..8].copy_from("pages of".bytes)
  stored.store_le32(8, salt)
  stored
}

fn label(salt: u32) -> [u8; label_size] {
  var stored = [u8(0); label_size]
  stored[..mark_size].copy_from(mark(salt))
  stored
}

pub fn path_in(folder: Path) -> Path { "{folder}/pages" }

// Writes every slot now, since on some file systems a failed sync ruins a new block for good.
pub fn create(folder: Path, salt: u32, page_count: PageCount) {
  slots = [u8(0); 2 * stored_size]
  io.save_with(path_in(folder), add => {
    add(label(salt))
    for _ in 0..page_count { add(slots) }
  })
}

// Refuses the file unless it was created with this salt, and has no other name. Two folders that
// shared it would write over each other's safe copies.
pub fn open(folder: Path, salt: u32) -> PageFile {
  file = io.open_to_write(path_in(folder), create: false)
  if file_details.metadata_of(file).links > 1 { fail Damaged.linked_pages }

  var stored = [u8(0); label_size]
  size = file.read_at(0, edit stored)
  if stored[..size] != label(salt) { fail Damaged.foreign_pages }
  PageFile { file, salt }
}

// Another store's file may have been copied into this one, and its pages would pass for ours.
pub fn PageFile.check_label(self) {
  claim never uses files except [io.File.read_at]
  claim every file: List<u8> {
    if succeeds and io.holds(@file.name, file) { file.le32(8) == @salt }
  }

  var stored = [u8(0); mark_size]
  size = @file.read_at(0, edit stored)
  if stored[..size] != mark(@salt) { fail Damaged.overwritten_pages }
}

fn position_of(number: PageNumber, slot: Slot) -> Size {
  claim result >= label_size

  label_size + (2 * number + Int(slot)) * stored_size
}

// No two slots share a byte, so a write can't harm another copy.
pub proof fn slots_are_apart(a: PageNumber, a_slot: Slot, b: PageNumber, b_slot: Slot) {
  require a != b or a_slot != b_slot
  claim (position_of(a, a_slot) - position_of(b, b_slot)).abs() >= stored_size
}

pub fn PageFile.read(self, number: PageNumber, wanted: PageCopy) -> Page {
  claim if succeeds { result.number == number and result.version == wanted.version }
  claim if succeeds { PageFile.check_label returned _ }
  claim if wanted.version == 0 and PageFile.check_label never failed {
    succeeds and result.body.all(byte => byte == 0)
  }

  // It reads just that slot and the label, and returns what the slot holds.
  claim never uses files except [io.File.read_at]
  claim before io.File.read_at(_, at, into) {
    (at == position_of(number, wanted.slot) and into.size == stored_size)
      or at + into.size <= label_size
  }

  claim every file: List<u8> {
    at = position_of(number, wanted.slot)
    if succeeds and wanted.version > 0 and io.holds(@file.name, file) {
      at + stored_size <= file.size and result.is_stored_as(file[at..at + stored_size])
    }
  }

  if wanted.version == 0 {
    @check_label()
    return Page.blank(number)
  }

  var stored = [u8(0); stored_size]
  size = @file.read_at(position_of(number, wanted.slot), edit stored)
  @check_label()  // This comes second, so that a copy can't slip in between the two reads.
  page.decode(stored[..size], number, wanted.version) else fail Damaged.page(number)
}

// The copy may not be durable until `sync`.
pub fn PageFile.write(edit self, contents: Page, slot: Slot) {
  claim never uses files except [io.File.write_at, io.File.sync]
  claim before io.File.write_at(_, at, stored) {
    at == position_of(contents.number, slot) and contents.is_stored_as(stored)
  }

  claim if succeeds { io.File.write_at returned _ }

  if @unsynced_writes >= max_unsynced_writes { @sync() }
  @file.write_at(position_of(contents.number, slot), contents.encode())
  @unsynced_writes += 1
}

pub fn PageFile.sync(edit self) {
  claim never uses files except [io.File.sync]
  claim if succeeds { io.File.sync returned _ }

  @file.sync()
  @unsynced_writes = 0
}
