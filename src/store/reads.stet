// Reading a page, and repairing it if it's behind.
part of store

// Returns the page with every committed change in it. If it's behind, the changes that it lacks are
// replayed only in memory, so it stays behind.
pub fn Store.peek(edit self, number: PageNumber) -> Page {
  claim if succeeds {
    number < @table.entries.size
      and result.number == number
      and result.version == @table.entries[number].committed()
  }

  claim every history: History {
    if succeeds and has_read_only(history) { history.agrees_with_page(result) }
  }

  // It takes nothing from a file that hasn't just passed as this store's.
  claim if succeeds { PageFile.check_label returned _ }
  claim before Wal.read(_, _) { has_checked_location(old @folder) }

  // It only reads, one page at most, and brings no checkpoint nearer.
  claim never uses files except [PageFile.read, Wal.read, location.check]
  claim PageFile.read.calls.size <= 1
  claim identical(@table, old @table) and @since_checkpoint == old @since_checkpoint

  // It stops the store just when it finds that its files were moved or overwritten, or can't read a
  // copy that no checkpoint has saved.
  claim @is_stopped
    == (old @is_stopped
      or Store.stop_if_moved failed _
      or PageFile.read failed Damaged.overwritten_pages
      or any PageFile.read(_, asked, wanted) failed _ { wanted != @table.entries[asked].saved })

  @refuse_if_stopped()
  if number >= @page_count() { fail Refusal.no_such_page(number) }
  if @table.entries[number].is_behind() { @stop_if_moved() }

  Entry { saved, newest, .. } = @table.entries[number]
  var contents = @pages.read(number, newest) catch e {
    // A restart can rebuild an unsaved copy, unless a checkpoint releases its records first.
    if newest != saved or e is Damaged.overwritten_pages { @stop() }
    fail e
  }

  for done, place in @table.entries[number].missing {
    invariant contents.version == newest.version + done
    invariant every history: History {
      if has_read_only(history) { history.agrees_with_page(contents) }
    }

    Record { version, change } = @wal.read(place)
    if change.page != number or version != contents.version + 1 { fail Damaged.log(place.position) }

    contents.apply(change)
  }

  contents
}

// Returns the page with every committed change in it, and repairs it first if it's behind.
pub fn Store.read(edit self, number: PageNumber) -> Page {
  claim if succeeds {
    number < @table.entries.size
      and result.number == number
      and result.version == (old @table.entries)[number].committed()
      and not @table.entries[number].is_behind()
  }

  // Each byte that it returns or writes is what the changes up to that version make it.
  claim every history: History {
    if succeeds and has_read_only(history) { history.agrees_with_page(result) }
  }

  claim before PageFile.write(_, written) {
    every history: History {
      if has_read_only(history) { history.agrees_with_page(written) }
    }
  }

  claim keeps_commits(old @table, @table)
  claim if succeeds { PageFile.check_label returned _ }

  // It reads, writes and repairs no other page.
  claim never uses files except [PageFile.read, PageFile.write, Wal.read, location.check]
  claim before PageFile.read(_, asked) { asked == number }
  claim before PageFile.write(_, written) {
    written.number == number and written.version == (old @table.entries)[number].committed()
  }

  claim every other in 0..@table.entries.size {
    other == number or @table.entries[other] == (old @table.entries)[other]
  }

  // It stops if it can't read a copy that no checkpoint has saved.
  claim every PageFile.read(_, asked, wanted) failed _ {
    @is_stopped or wanted == (old @table.entries)[asked].saved
  }

  contents = @peek(number)
  if @table.entries[number].is_behind() {
    @stop_on_failure((edit store) => store.write(contents))
    @since_checkpoint.repairs += 1
  }

  contents
}

// Like `read` or `peek`, but if the trouble is only with this page, the failure says which that is.
pub fn Store.fetch(edit self, number: PageNumber, may_repair: Bool = true) -> Page {
  (if may_repair { @read(number) } else { @peek(number) }) catch e {
    if @is_stopped { fail e }
    match e {
      Damaged(damage) => fail Unavailable { page: number, cause: :damage(damage) }
      io.Error(error) => fail Unavailable { page: number, cause: :disk(error) }
      Refusal(refusal) => fail refusal
      Moved(moved) => fail moved
    }
  }
}
