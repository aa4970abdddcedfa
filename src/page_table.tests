fn found(page: PageNumber, version: Size, position: Size) -> Summary {
  Summary { page, version, place: Place { position, size: 30 } }
}

// Page 0 is up to date, and pages 2 and 1 fell behind in that order.
fn scanned() -> PageTable {
  var pages = PageTable([PageCopy { version: 1, slot: :second }, PageCopy {}, PageCopy {}])
  for summary in [found(0, 1, 0), found(2, 1, 30), found(1, 1, 60), found(2, 2, 90)] {
    pages.note(summary)
  }

  pages
}

test "a scan finds which pages are behind, and where their changes are" {
  pages = scanned()
  expect pages.backlog == 2
  expect pages.entries.map(entry => entry.missing.map(place => place.position))
    == [[], [60], [30, 90]]
}

test "a gap or a repeat in the versions, or an unknown page, is damage" {
  var pages = scanned()
  expect pages.note(found(2, 4, 120)) fails Damaged.log(120)
  expect pages.note(found(2, 2, 120)) fails Damaged.log(120)
  expect pages.note(found(3, 1, 120)) fails Damaged.log(120)
}

test "pages are offered oldest first, unless a request has repaired them" {
  var pages = scanned()
  if each(false, true) { pages.note_written(2, 2) } else { expect pages.next_to_repair() == 2 }
  expect pages.next_to_repair() == 1
  expect pages.next_to_repair() is none
}

test "the oldest missing change moves on as pages are repaired" {
  var pages = scanned()
  expect pages.oldest_missing(120) == 30
  pages.note_written(2, 2)
  expect pages.oldest_missing(120) == 60
  pages.note_written(1, 1)
  expect pages.oldest_missing(120) == 120 and pages.backlog == 0
}

test "the spare slot only changes at a checkpoint" {
  var pages = scanned()
  pages.note_written(0, 2)
  pages.note_written(0, 3)
  expect pages.newest_copies()[0] == PageCopy { version: 3, slot: :first }
  expect pages.entries[0].spare_slot() == :first
  pages.note_saved()
  expect pages.entries[0].spare_slot() == :second
}
