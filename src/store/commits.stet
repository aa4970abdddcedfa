// Committing changes: repair their pages, log the changes, and then write the pages.
part of store

// Makes all of the changes, in order, or none. They're durable when this returns. If it fails and
// the store has stopped, the next restart shows which it was. If one of its pages is `Unavailable`,
// it was none.
pub fn Store.commit(edit self, changes: [Change]) {
  claim if succeeds and changes.size > 0 {
    any Wal.append(_, logged) returned _ { logged.map(each => each.change) == changes }
  }

  claim @table.entries.size == old @table.entries.size
  claim if succeeds {
    every number in 0..@table.entries.size {
      @table.entries[number].committed()
        == (old @table.entries)[number].committed() + changes.count(change => change.page == number)
    }
  }

  // A commit that's refused for one of its pages changes nothing, and the store goes on.
  claim if fails Unavailable { .. } {
    Wal.append never called and keeps_commits(old @table, @table) and not @is_stopped
  }

  // What it logs and writes is each page's history, with these changes added in order.
  claim before Wal.append(_, logged) { are_right_records(logged, old @table, changes) }
  claim before PageFile.write(_, written) {
    every history: History {
      if comes_next(history, old @table, changes) and has_read_only(history) {
        history.agrees_with_page(written)
      }
    }
  }

  // It logs nothing until the folder and the pages have passed as this store's.
  claim before Wal.append(_, _) {
    has_checked_location(old @folder) and PageFile.check_label returned _
  }

  // No change reaches the page file before the log has it.
  claim before PageFile.write(_, written) {
    Wal.append returned _ or written.version == (old @table.entries)[written.number].committed()
  }

  // It reads, writes and repairs only the pages that it names.
  claim never uses files except [
    PageFile.read,
    PageFile.write,
    Wal.read,
    Wal.append,
    location.check,
  ]

  claim before PageFile.read(_, asked) { names_page(changes, asked) }
  claim before PageFile.write(_, written) { names_page(changes, written.number) }
  claim keeps_other_pages(old @table, @table, changes)
  claim if changes.is_empty() { changed_no_file() and @table.backlog == old @table.backlog }

  @refuse_if_stopped()
  if changes.is_empty() { return }

  (touched, records) = @prepare(changes)
  @stop_if_moved()
  @stop_on_failure((edit store) => {
    start = store.wal.end
    store.wal.append(records)
    store.since_checkpoint.log_bytes += store.wal.end - start
    store.write_all(touched)
  })
}

// Repairs the pages that a commit needs, and returns them as it will leave them, with its records.
fn Store.prepare(edit self, changes: [Change]) -> (Map<PageNumber, Page>, List<Record>) {
  claim keeps_commits(old @table, @table)
  claim keeps_other_pages(old @table, @table, changes)
  claim before PageFile.write(_, written) {
    written.version == (old @table.entries)[written.number].committed()
  }

  claim @is_stopped or no_change_failed()
  claim if succeeds { @is_stopped == old @is_stopped }
  claim if succeeds and changes.size > 0 { PageFile.check_label returned _ }
  claim if succeeds { are_changed(result.0, old @table, changes) }
  claim if succeeds { result.1.map(each => each.change) == changes }
  claim if succeeds {
    are_right_records(result.1, old @table, changes)
      and are_right_pages(result.0, old @table, changes)
  }

  var touched = Map<PageNumber, Page>(), records = List<Record>()
  for done, change in changes {
    invariant keeps_commits(old @table, @table)
      and are_changed(touched, old @table, changes[..done])
    invariant keeps_other_pages(old @table, @table, changes)
    invariant are_right_records(records, old @table, changes)
    invariant are_right_pages(touched, old @table, changes)
    invariant records.map(each => each.change) == changes[..done]

    if not touched.has(change.page) { touched[change.page] = @fetch(change.page) }
    edit contents = touched[change.page]
    contents.apply(change)
    records.push(Record { version: contents.version, change })
  }

  (touched, records)
}

fn Store.write_all(edit self, touched: Map<PageNumber, Page>) {
  proved require every number, contents in touched {
    contents.number == number and number < @table.entries.size
  }

  claim @table.entries.size == old @table.entries.size
  claim every other in 0..@table.entries.size {
    touched.has(other) or @table.entries[other] == (old @table.entries)[other]
  }

  claim if succeeds {
    every number, contents in touched { @table.entries[number].committed() == contents.version }
  }

  claim if succeeds { no_change_failed() }

  for _, contents in touched { @write(contents) }
}
