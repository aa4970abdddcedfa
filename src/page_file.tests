import system { FakeDisk }

with Fs, Disk, FileInfo, FileControl = FakeDisk.new()

fn filled(number: PageNumber, version: Size) -> Page {
  Page { number, version, body: [u8(number * 10 + version); page.body_size] }
}

test "every slot keeps its own copy" {
  create(".", 7, 2)
  var pages = open(".", 7)
  for number in 0..2 {
    for slot in Slot.all { pages.write(filled(number, 1 + Int(slot)), slot) }
  }

  for number in 0..2 {
    expect pages.read(number, PageCopy { version: 1, slot: :first }) == filled(number, 1)
    expect pages.read(number, PageCopy { version: 2, slot: :second }) == filled(number, 2)
    expect pages.read(number, PageCopy {}) == Page.blank(number)
  }
}

test "the file is refused unless it has this store's whole label" (salt: u32, other: u32) {
  create(".", salt, 1)
  _ = open(".", salt)
  if other != salt { expect open(".", other) fails Damaged.foreign_pages }

  io.open_to_write("pages").resize(each(0, 12, label_size - 1))
  expect open(".", salt) fails Damaged.foreign_pages
}

test "a file of blank pages with no label is refused, whatever the salt" {
  io.save("pages", [u8(0); 2 * stored_size])
  expect open(".", each(0, 7)) fails Damaged.foreign_pages
}

test "a stale, unwritten or cut off copy is damage" {
  create(".", 7, 2)
  var pages = open(".", 7)
  pages.write(filled(1, 1), :second)
  expect pages.read(1, PageCopy { version: 2, slot: :second }) fails Damaged.page(1)
  expect pages.read(1, PageCopy { version: 1, slot: :first }) fails Damaged.page(1)

  io.open_to_write("pages").resize(label_size + 4 * stored_size - 1)
  expect pages.read(1, PageCopy { version: 1, slot: :second }) fails Damaged.page(1)
}

test "unsynced writes don't pile up" {
  create(".", 7, 2)
  var pages = open(".", 7)
  pages.write(filled(0, 1), :second)
  for _ in 0..max_unsynced_writes { pages.write(filled(1, 1), :second) }
  Disk.restart(0)

  after = open(".", 7)
  expect after.read(0, PageCopy { version: 1, slot: :second }) == filled(0, 1)
}

test "one sync makes room for as many writes again" {
  create(".", 7, 1)
  var pages = open(".", 7)
  syncs_before = Disk.sync_yielding.calls.size
  for _ in 0..2 * max_unsynced_writes { pages.write(filled(0, 1), :second) }
  expect Disk.sync_yielding.calls.size == syncs_before + 1
}

test "a write fails if the sync that it has to make first does" {
  create(".", 7, 1)
  var pages = open(".", 7)
  for _ in 0..max_unsynced_writes { pages.write(filled(0, 1), :second) }
  Fs.failing_syncs = 1
  writes_before = Disk.write_at.calls.size
  expect pages.write(filled(0, 2), :second) fails io.Error { reason: :other, .. }
  expect Disk.write_at.calls.size == writes_before
}
