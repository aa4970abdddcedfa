// A page store that accepts work as soon as it has scanned its log. A page that's behind is
// repaired when a request first needs it, or else in an idle turn. Dropping a Store is the same as
// killing its process.
part store/specs

import file_details
import io
import ./checkpoint { Checkpoint }
import ./damage { Damaged }
import ./history { History }
import ./location { Moved }
import ./page { Change, Page, PageNumber }
import ./page_file { PageCopy, PageCount, PageFile }
import ./page_table { Entry, PageTable }
import ./record { Record }
import ./wal { Extent, Wal }

type Positive = Size where it > 0

pub data Tuning {
  segment_bytes: Size = 4 << 20,         // a log file takes no more commits once it's this large
  checkpoint_bytes: Positive = 4 << 20,  // a checkpoint is due after this much new log
  checkpoint_repairs: Positive = 256,    // or this many repairs, so that a kill undoes few
}

// A checkpoint lists every page, so a large store makes more repairs between them than its tuning
// says. Otherwise the work of a recovery would grow with the square of the store's size.
const max_checkpoints_per_recovery = 256

pub type Refusal = folder_not_empty | in_use | no_such_page(Int) | stopped

pub Refusal is Shown {
  fn text(self) -> LogLine {
    match self {
      :folder_not_empty => "a new store needs an empty folder"
      :in_use => "the store is open in another process"
      :no_such_page(number) => "there's no page {number}"
      :stopped =>
        "the store stopped after a disk failure or a wrong file, and has to be opened again"
    }
  }
}

// A page couldn't be read or repaired, and the store goes on.
pub data Unavailable { page: PageNumber, cause: Cause }
pub type Cause = damage(Damaged) | disk(io.Error)

pub Unavailable is Shown {
  fn text(self) -> LogLine {
    match @cause {
      :damage(damage) => "{damage}"
      :disk(error) => "{error}"
    }
  }
}

data Work { log_bytes: Int = 0, repairs: Int = 0 }

// A store stops once it no longer knows what its files hold. Only a restart can find out.
pub type Store {
  folder: Path,
  tuning: Tuning,
  pages: PageFile,
  wal: Wal,
  table: PageTable,
  since_checkpoint: Work = Work {},
  pub readonly is_stopped: Bool = false,
  lock: io.Lock,
}
  // A failed write, sync or removal stops the store, and is reported.
  claim every pub method { @is_stopped or no_change_failed() }
  claim every pub method {
    if succeeds { not @is_stopped }
  }

  // So does a check that finds its files moved or overwritten.
  claim every pub method { @is_stopped or no_check_failed() }

  // A store that has stopped refuses all work, and leaves its files as they are.
  claim every pub method {
    if old @is_stopped { fails Refusal.stopped and @is_stopped and changed_no_file() }
  }

  // Only a checkpoint changes which copies are safe, and then to the ones that it has saved.
  claim every pub method {
    @is_stopped
      or if checkpoint.save called {
        last checkpoint.save(_, saving) returned _ and @table.has_saved(saving.copies)
      } else {
        keeps_saved(old @table, @table)
      }
  }

fn lock(folder: Path) -> io.Lock {
  io.lock("{folder}/", wait: 0s) catch io.Error { reason: :busy, .. } { fail Refusal.in_use }
}

// Makes a store of blank pages. It only counts as one once the checkpoint is there.
pub fn create(folder: Path, page_count: PageCount) {
  io.make_folders(folder)
  held = lock(folder)
  if not io.list_names(folder).is_empty() { fail Refusal.folder_not_empty }

  salt = u32(Random.below(1 << 32))
  page_file.create(folder, salt, page_count)
  location.check(held.file, folder)  // The pages may have taken a long time.
  wal.create(folder, salt)
  copies = List.filled(page_count, PageCopy {})
  checkpoint.save(folder, Checkpoint { salt, log: Extent {}, copies })
}

// Reads the checkpoint and scans the log, but reads no page.
pub fn open(folder: Path, tuning: Tuning = Tuning {}) -> Store {
  claim PageFile.read never called and PageFile.write never called

  // It only reads the checkpoint, the log and the page file's label, and only writes the log.
  claim never uses files except [
    io.lock,
    io.sync,
    io.list_names,
    io.open,
    io.open_to_write,
    io.read,
    io.File.read_at,
    io.save,
    file_details.metadata_of,
  ]
  claim before io.read(path) {
    path == checkpoint.path_in(folder) or wal.is_log_file(folder, path)
  }

  claim before io.open(path) { wal.is_log_file(folder, path) }
  claim before io.File.read_at(_, at, into) { at + into.size <= page_file.label_size }
  claim before io.save(path) { wal.is_log_file(folder, path) }

  // It neither succeeds nor writes until the pages and the log have passed as this checkpoint's.
  claim if succeeds { has_matched_files() }
  claim before io.save(_) { has_matched_files() }

  // The safe copies are the ones that the checkpoint names.
  claim if succeeds {
    any checkpoint.load returned loaded { result.table.has_saved(loaded.copies) }
  }

  // A power cut can't bring back an older checkpoint than the one that it goes by.
  claim if succeeds { io.sync(folder) returned _ }

  held = lock(folder)
  Checkpoint { salt, log, copies } = checkpoint.load(folder)

  // The last run may have been killed just after it renamed the checkpoint. If a power cut brought
  // the old one back, that would name slots that this run has written over.
  io.sync(folder)

  pages = page_file.open(folder, salt)
  var table = PageTable(copies)
  scanned = wal.open(folder, salt, log, tuning.segment_bytes, found => table.note(found))
  Store { folder, tuning, pages, wal: scanned, table, lock: held }
}

pub fn Store.page_count(self) -> Size { @table.entries.size }

// The number of pages that are still behind.
pub fn Store.backlog(self) -> Size { @table.backlog }

// The number of changes that a request for this page would have to replay first.
pub fn Store.missing_changes(self, number: PageNumber) -> Size {
  entry = @table.entries.get(number) else fail Refusal.no_such_page(number)
  entry.missing.size
}

pub fn Store.log_bytes(self) -> Int { @wal.kept_bytes() }

fn Store.refuse_if_stopped(self) {
  if @is_stopped { fail Refusal.stopped }
}

// Nothing undoes this.
fn Store.stop(edit self) { @is_stopped = true }

// This is for work whose failure leaves it unknown what the files hold.
fn Store.stop_on_failure<E>(edit self, work: fn(edit Store) fails E) {
  work(edit self) catch e {
    @stop()
    fail e
  }
}

// The log and the checkpoint are reached by the folder's name. So this stops the store unless that
// still leads to the folder that it has locked, with the page file that it has open.
pub fn Store.stop_if_moved(edit self) {
  claim fails == @is_stopped
  claim identical(@table, old @table) and @since_checkpoint == old @since_checkpoint

  @refuse_if_stopped()
  @stop_on_failure((edit store) => {
    location.check(store.lock.file, store.folder)
    location.check(store.pages.file, page_file.path_in(store.folder))
  })
}

// Returns the page with every committed change in it. If it's behind, the changes that it lacks are
// replayed only in memory, so it stays behind.
pub fn Store.peek(edit self, number: PageNumber) -> Page {
  claim if succeeds {
    number < @table.entries.size
      and result.number == number
      and result.version == @table.entries[number].committed()
  }

  claim every history: History {
    if succeeds and has_read_only(history) { history.agrees_with_page(result) }
  }

  // It takes nothing from a file that hasn't just passed as this store's.
  claim if succeeds { PageFile.check_label returned _ }
  claim before Wal.read(_, _) { has_checked_location(old @folder) }

  // It only reads, one page at most, and brings no checkpoint nearer.
  claim never uses files except [PageFile.read, Wal.read, location.check]
  claim PageFile.read.calls.size <= 1
  claim identical(@table, old @table) and @since_checkpoint == old @since_checkpoint

  // It stops the store just when it finds that its files were moved or overwritten, or can't read a
  // copy that no checkpoint has saved.
  claim @is_stopped
    == (old @is_stopped
      or Store.stop_if_moved failed _
      or PageFile.read failed Damaged.overwritten_pages
      or any PageFile.read(_, asked, wanted) failed _ { wanted != @table.entries[asked].saved })

  @refuse_if_stopped()
  if number >= @page_count() { fail Refusal.no_such_page(number) }
  if @table.entries[number].is_behind() { @stop_if_moved() }

  Entry { saved, newest, .. } = @table.entries[number]
  var contents = @pages.read(number, newest) catch e {
    // A restart can rebuild an unsaved copy, unless a checkpoint releases its records first.
    if newest != saved or e is Damaged.overwritten_pages { @stop() }
    fail e
  }

  for done, place in @table.entries[number].missing {
    invariant contents.version == newest.version + done
    invariant every history: History {
      if has_read_only(history) { history.agrees_with_page(contents) }
    }

    Record { version, change } = @wal.read(place)
    if change.page != number or version != contents.version + 1 { fail Damaged.log(place.position) }

    contents.apply(change)
  }

  contents
}

// Returns the page with every committed change in it, and repairs it first if it's behind.
pub fn Store.read(edit self, number: PageNumber) -> Page {
  claim if succeeds {
    number < @table.entries.size
      and result.number == number
      and result.version == (old @table.entries)[number].committed()
      and not @table.entries[number].is_behind()
  }

  // Each byte that it returns or writes is what the changes up to that version make it.
  claim every history: History {
    if succeeds and has_read_only(history) { history.agrees_with_page(result) }
  }

  claim before PageFile.write(_, written) {
    every history: History {
      if has_read_only(history) { history.agrees_with_page(written) }
    }
  }

  claim keeps_commits(old @table, @table)
  claim if succeeds { PageFile.check_label returned _ }

  // It reads, writes and repairs no other page.
  claim never uses files except [PageFile.read, PageFile.write, Wal.read, location.check]
  claim before PageFile.read(_, asked) { asked == number }
  claim before PageFile.write(_, written) {
    written.number == number and written.version == (old @table.entries)[number].committed()
  }

  claim every other in 0..@table.entries.size {
    other == number or @table.entries[other] == (old @table.entries)[other]
  }

  // It stops if it can't read a copy that no checkpoint has saved.
  claim every PageFile.read(_, asked, wanted) failed _ {
    @is_stopped or wanted == (old @table.entries)[asked].saved
  }

  contents = @peek(number)
  if @table.entries[number].is_behind() {
    @stop_on_failure((edit store) => store.write(contents))
    @since_checkpoint.repairs += 1
  }

  contents
}

// Like `read` or `peek`, but if the trouble is only with this page, the failure says which that is.
pub fn Store.fetch(edit self, number: PageNumber, may_repair: Bool = true) -> Page {
  (if may_repair { @read(number) } else { @peek(number) }) catch e {
    if @is_stopped { fail e }
    match e {
      Damaged(damage) => fail Unavailable { page: number, cause: :damage(damage) }
      io.Error(error) => fail Unavailable { page: number, cause: :disk(error) }
      Refusal(refusal) => fail refusal
      Moved(moved) => fail moved
    }
  }
}

// The copy needs no sync, because the log keeps its changes until a checkpoint has synced it.
fn Store.write(edit self, contents: Page) {
  claim if succeeds { no_change_failed() }

  // The table says where the copy went.
  claim if succeeds {
    any PageFile.write(_, written, slot) returned _ {
      newest = @table.entries[contents.number].newest
      written == contents and newest.version == contents.version and newest.slot == slot
    }
  }

  // The copy that a restart would trust is never written over.
  claim before PageFile.write(_, written, slot) {
    slot != (old @table.entries)[written.number].saved.slot
  }

  @pages.write(contents, @table.entries[contents.number].spare_slot())
  @table.note_written(contents.number, contents.version)
}

// Makes all of the changes, in order, or none. They're durable when this returns. If it fails and
// the store has stopped, the next restart shows which it was. If one of its pages is `Unavailable`,
// it was none.
pub fn Store.commit(edit self, changes: [Change]) {
  claim if succeeds and changes.size > 0 {
    any Wal.append(_, logged) returned _ { logged.map(each => each.change) == changes }
  }

  claim @table.entries.size == old @table.entries.size
  claim if succeeds {
    every number in 0..@table.entries.size {
      @table.entries[number].committed()
        == (old @table.entries)[number].committed() + changes.count(change => change.page == number)
    }
  }

  // A commit that's refused for one of its pages changes nothing, and the store goes on.
  claim if fails Unavailable { .. } {
    Wal.append never called and keeps_commits(old @table, @table) and not @is_stopped
  }

  // What it logs and writes is each page's history, with these changes added in order.
  claim before Wal.append(_, logged) { are_right_records(logged, old @table, changes) }
  claim before PageFile.write(_, written) {
    every history: History {
      if comes_next(history, old @table, changes) and has_read_only(history) {
        history.agrees_with_page(written)
      }
    }
  }

  // It logs nothing until the folder and the pages have passed as this store's.
  claim before Wal.append(_, _) {
    has_checked_location(old @folder) and PageFile.check_label returned _
  }

  // No change reaches the page file before the log has it.
  claim before PageFile.write(_, written) {
    Wal.append returned _ or written.version == (old @table.entries)[written.number].committed()
  }

  // It reads, writes and repairs only the pages that it names.
  claim never uses files except [
    PageFile.read,
    PageFile.write,
    Wal.read,
    Wal.append,
    location.check,
  ]

  claim before PageFile.read(_, asked) { names_page(changes, asked) }
  claim before PageFile.write(_, written) { names_page(changes, written.number) }
  claim keeps_other_pages(old @table, @table, changes)
  claim if changes.is_empty() { changed_no_file() and @table.backlog == old @table.backlog }

  @refuse_if_stopped()
  if changes.is_empty() { return }

  (touched, records) = @prepare(changes)
  @stop_if_moved()
  @stop_on_failure((edit store) => {
    store.log(records)
    store.write_all(touched)
  })
}

fn Store.log(edit self, records: [Record]) {
  start = @wal.end
  @wal.append(records)
  @since_checkpoint.log_bytes += @wal.end - start
}

fn Store.write_all(edit self, touched: Map<PageNumber, Page>) {
  proved require every number, contents in touched {
    contents.number == number and number < @table.entries.size
  }

  claim @table.entries.size == old @table.entries.size
  claim every other in 0..@table.entries.size {
    touched.has(other) or @table.entries[other] == (old @table.entries)[other]
  }

  claim if succeeds {
    every number, contents in touched { @table.entries[number].committed() == contents.version }
  }

  claim if succeeds { no_change_failed() }

  for _, contents in touched { @write(contents) }
}

// Repairs the pages that a commit needs, and returns them as it will leave them, with its records.
fn Store.prepare(edit self, changes: [Change]) -> (Map<PageNumber, Page>, List<Record>) {
  claim keeps_commits(old @table, @table)
  claim keeps_other_pages(old @table, @table, changes)
  claim before PageFile.write(_, written) {
    written.version == (old @table.entries)[written.number].committed()
  }

  claim @is_stopped or no_change_failed()
  claim if succeeds { @is_stopped == old @is_stopped }
  claim if succeeds { are_changed(result.0, old @table, changes) }
  claim if succeeds { result.1.map(each => each.change) == changes }
  claim if succeeds {
    are_right_records(result.1, old @table, changes)
      and are_right_pages(result.0, old @table, changes)
  }

  var touched = Map<PageNumber, Page>(), records = List<Record>()
  for done, change in changes {
    invariant keeps_commits(old @table, @table)
      and are_changed(touched, old @table, changes[..done])
    invariant keeps_other_pages(old @table, @table, changes)
    invariant are_right_records(records, old @table, changes)
    invariant are_right_pages(touched, old @table, changes)
    invariant records.map(each => each.change) == changes[..done]

    if not touched.has(change.page) { touched[change.page] = @fetch(change.page) }
    edit contents = touched[change.page]
    contents.apply(change)
    records.push(Record { version: contents.version, change })
  }

  (touched, records)
}

fn Store.repairs_per_checkpoint(self) -> Int {
  max(@tuning.checkpoint_repairs, @page_count().ceil_div(max_checkpoints_per_recovery))
}

pub type Turn = repaired(PageNumber) | checkpointed | nothing_to_do

// Does one piece of background work. Call it whenever no request is waiting. If it can't repair a
// page, it fails, that page stays behind and keeps its records, and the next turn goes on. A read
// error may pass, so that page is tried again, but only after a turn has found nothing else to do.
pub fn Store.idle_turn(edit self) -> Turn {
  claim keeps_commits(old @table, @table)

  // A turn repairs one page at most, and says so if it did.
  claim if succeeds {
    @table.backlog == old @table.backlog - if result is :repaired(_) { 1 } else { 0 }
  }

  claim PageFile.read.calls.size <= 1

  @refuse_if_stopped()

  Work { log_bytes, repairs } = @since_checkpoint
  if log_bytes < @tuning.checkpoint_bytes and repairs < @repairs_per_checkpoint() {
    if @table.next_to_repair() is some(number) {
      _ = @read(number) catch io.Error(e) {
        @table.try_later(number)
        fail e
      }

      return :repaired(number)
    }

    if repairs == 0 {
      @table.start_next_round()
      return :nothing_to_do
    }
  }

  @checkpoint()
  :checkpointed
}

// Makes the copies that have been written safe, and then releases the log that no page needs.
pub fn Store.checkpoint(edit self) {
  claim keeps_commits(old @table, @table)

  // A checkpoint names only copies that have been synced, and skips no change that they lack.
  claim before checkpoint.save(_, saving) {
    PageFile.sync returned _
      and saving.copies == (old @table.entries).map(entry => entry.newest)
      and (old @table).needs_nothing_before(saving.log.start)
  }

  // It's saved only if the folder and the pages have passed as this store's since that sync.
  claim before checkpoint.save(_, _) {
    after PageFile.sync returned _ {
      has_checked_location(old @folder) and PageFile.check_label returned _
    }
  }

  // It records the log's end and salt, so that a restart can tell if any of the log is gone.
  claim before checkpoint.save(_, saving) {
    saving.log.end == old @wal.end and saving.salt == old @wal.salt
  }

  claim never uses files except [
    PageFile.sync,
    checkpoint.save,
    Wal.release_before,
    location.check,
    PageFile.check_label,
  ]

  claim before Wal.release_before(_, position) {
    any checkpoint.save(_, saved) returned _ { saved.log.start == position }
  }

  @refuse_if_stopped()
  @stop_if_moved()

  log = Extent { start: @table.oldest_missing(@wal.end), end: @wal.end }
  @stop_on_failure((edit store) => {
    store.pages.sync()

    // The sync may have taken a long time. If these aren't its pages, it needs all of its log.
    store.stop_if_moved()
    store.pages.check_label()

    copies = store.table.newest_copies()
    checkpoint.save(store.folder, Checkpoint { salt: store.wal.salt, log, copies })
    store.table.note_saved()
    store.wal.release_before(log.start)
  })

  @since_checkpoint = Work {}
}

// Repairs every page that's still behind, as an ordinary store does before it opens.
pub fn Store.finish_recovery(edit self) {
  claim keeps_commits(old @table, @table)
  claim if succeeds { @table.backlog == 0 }

  for number in 0..@page_count() {
    invariant every done in 0..number { not @table.entries[done].is_behind() }

    if @table.entries[number].is_behind() { _ = @read(number) }
  }

  @checkpoint()
}

// Saves the work that has been done. Pages that are behind stay so, for the next run to repair.
pub fn Store.close(take self) {
  @wal.close_segment()
  @checkpoint()
}

// Drops the store as a kill would, but fails if opening its folder again would find another.
pub fn Store.abandon(take self) {
  @stop_if_moved()
  @pages.check_label()
}
