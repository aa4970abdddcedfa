// The terms that the store's claims use. None of this is ever run.
part of store

// ---- What a call did with the files ----

pub spec fn changed_no_file() -> Bool {
  io.File.write_at never called
    and io.File.sync never called
    and io.save never called
    and io.remove never called
}

spec fn no_change_failed() -> Bool {
  io.File.write_at never failed
    and io.File.sync never failed
    and io.save never failed
    and io.remove never failed
}

spec fn no_check_failed() -> Bool {
  location.check never failed and PageFile.check_label never failed Damaged.overwritten_pages
}

spec fn has_checked_location(folder: Path) -> Bool {
  location.check(path: folder) returned _
    and location.check(path: page_file.path_in(folder)) returned _
}

spec fn has_matched_files() -> Bool {
  any checkpoint.load returned loaded {
    any page_file.open(_, salt) returned _ { salt == loaded.salt }
      and any wal.find_segments(_, salt) returned _ { salt == loaded.salt }
  }
}

// ---- What it did to the versions and copies of the pages ----

// No page gains or loses a committed change.
spec fn keeps_commits(before: PageTable, after: PageTable) -> Bool {
  after.entries.size == before.entries.size and every number in 0..before.entries.size {
    after.entries[number].committed() == before.entries[number].committed()
  }
}

spec fn keeps_saved(before: PageTable, after: PageTable) -> Bool {
  after.entries.size == before.entries.size and every number in 0..before.entries.size {
    after.entries[number].saved == before.entries[number].saved
  }
}

spec fn names_page(changes: [Change], number: Int) -> Bool {
  any change in changes { change.page == number }
}

// Each page that the changes don't name is just as it was, and so is still behind if it was.
spec fn keeps_other_pages(before: PageTable, after: PageTable, changes: [Change]) -> Bool {
  after.entries.size == before.entries.size and every number in 0..before.entries.size {
    names_page(changes, number) or after.entries[number] == before.entries[number]
  }
}

// `touched` has just the pages that the changes name, each with a new version for each change.
spec fn are_changed(touched: Map<PageNumber, Page>, before: PageTable, changes: [Change]) -> Bool {
  every number: PageNumber {
    count = changes.count(change => change.page == number)
    if touched.get(number) is some(contents) {
      names_page(changes, number)
        and number < before.entries.size
        and contents.number == number
        and contents.version == before.entries[number].committed() + count
    } else {
      count == 0
    }
  }
}

// ---- Whether the bytes agree with a page's history ----

// Each copy and each record that has come from the files agrees with the history. The claims on
// `read` and `commit` show that only such ones are written, so this holds if they read back.
spec fn has_read_only(history: History) -> Bool {
  every PageFile.read returned contents { history.agrees_with_page(contents) }
    and every Wal.read returned record { history.agrees_with_record(record) }
}

// The history has this commit's changes just after the ones that were committed before it.
spec fn comes_next(history: History, before: PageTable, changes: [Change]) -> Bool {
  history.page < before.entries.size
    and history.goes_on_with(before.entries[history.page].committed(), changes)
}

spec fn are_right_records(records: [Record], before: PageTable, changes: [Change]) -> Bool {
  every history: History {
    if comes_next(history, before, changes) {
      every record in records { history.agrees_with_record(record) }
    }
  }
}

spec fn are_right_pages(
  touched: Map<PageNumber, Page>,
  before: PageTable,
  changes: [Change],
) -> Bool {
  every history: History {
    if comes_next(history, before, changes) and has_read_only(history) {
      touched.get(history.page) is not some(contents) or history.agrees_with_page(contents)
    }
  }
}
