// What a page ought to hold, for claims to compare the store with. None of this is ever run.
import ./page { Change, Page, PageNumber }
import ./record { Record }

// Every change that's ever committed to one page, oldest first. Version n of the page has the
// first n of them.
pub data History { page: PageNumber, changes: List<Change> }

// A byte is what the latest change that covers it says, or else zero.
pub spec fn History.byte_at(self, version: Int, at: Int) -> u8 {
  if version <= 0 or version > @changes.size { return 0 }

  latest = @changes[version - 1]
  latest.bytes.get(at - latest.offset) else @byte_at(version - 1, at)
}

// If this is a copy of the history's page, each of its bytes is right for its version.
pub spec fn History.agrees_with_page(self, contents: Page) -> Bool {
  contents.number != @page
    or (contents.version <= @changes.size
      and every at in 0..page.body_size { contents.body[at] == @byte_at(contents.version, at) })
}

// If this record is for the history's page, it has the change that made its version.
pub spec fn History.agrees_with_record(self, record: Record) -> Bool {
  record.change.page != @page or @changes.get(record.version - 1) == record.change
}

// Those of `changes` that are for the history's page come next in it, after `version`.
pub spec fn History.goes_on_with(self, version: Int, changes: [Change]) -> Bool {
  every index, change in changes {
    earlier = changes[..index].count(other => other.page == @page)
    change.page != @page or @changes.get(version + earlier) == change
  }
}
