// A page store that accepts work as soon as it has scanned its log. A page that's behind is
// repaired when a request first needs it, or else in an idle turn. Dropping a Store is the same as
// killing its process.
part store/reads, store/commits, store/upkeep, store/specs

import file_details
import io
import ./checkpoint { Checkpoint }
import ./damage { Damaged }
import ./history { History }
import ./location { Moved }
import ./page { Change, Page, PageNumber }
import ./page_file { PageCopy, PageCount, PageFile }
import ./page_table { Entry, PageTable }
import ./record { Record }
import ./wal { Extent, Wal }

type Positive = Size where it > 0

pub data Tuning {
  segment_bytes: Size = 4 << 20,         // a log file takes no more commits once it's this large
  checkpoint_bytes: Positive = 4 << 20,  // a checkpoint is due after this much new log
  checkpoint_repairs: Positive = 256,    // or this many repairs, so that a kill undoes few
}

pub type Refusal = folder_not_empty | in_use | no_such_page(Int) | stopped

pub Refusal is Shown {
  fn text(self) -> LogLine {
    match self {
      :folder_not_empty => "a new store needs an empty folder"
      :in_use => "the store is open in another process"
      :no_such_page(number) => "there's no page {number}"
      :stopped =>
        "the store stopped after a disk failure or a wrong file, and has to be opened again"
    }
  }
}

// A page couldn't be read or repaired, and the store goes on.
pub data Unavailable { page: PageNumber, cause: Cause }
pub type Cause = damage(Damaged) | disk(io.Error)

pub Unavailable is Shown {
  fn text(self) -> LogLine {
    match @cause {
      :damage(damage) => "{damage}"
      :disk(error) => "{error}"
    }
  }
}

data Work { log_bytes: Int = 0, repairs: Int = 0 }

// A store stops once it no longer knows what its files hold. Only a restart can find out.
pub type Store {
  folder: Path,
  tuning: Tuning,
  pages: PageFile,
  wal: Wal,
  table: PageTable,
  since_checkpoint: Work = Work {},
  pub readonly is_stopped: Bool = false,
  lock: io.Lock,
}
  // A failed write, sync or removal stops the store, and is reported.
  claim every pub method { @is_stopped or no_change_failed() }
  claim every pub method {
    if succeeds { not @is_stopped }
  }

  // So does a check that finds its files moved or overwritten.
  claim every pub method { @is_stopped or no_check_failed() }

  // A store that has stopped refuses all work, and leaves its files as they are.
  claim every pub method {
    if old @is_stopped { fails Refusal.stopped and @is_stopped and changed_no_file() }
  }

  // Only a checkpoint changes which copies are safe, and then to the ones that it has saved.
  claim every pub method {
    @is_stopped
      or if checkpoint.save called {
        last checkpoint.save(_, saving) returned _ and @table.has_saved(saving.copies)
      } else {
        keeps_saved(old @table, @table)
      }
  }

// ---- Creating, opening and closing ----

fn lock(folder: Path) -> io.Lock {
  io.lock("{folder}/", wait: 0s) catch io.Error { reason: :busy, .. } { fail Refusal.in_use }
}

// Makes a store of blank pages. It only counts as one once the checkpoint is there.
pub fn create(folder: Path, page_count: PageCount) {
  io.make_folders(folder)
  held = lock(folder)
  if not io.list_names(folder).is_empty() { fail Refusal.folder_not_empty }

  salt = u32(Random.below(1 << 32))
  page_file.create(folder, salt, page_count)
  location.check(held.file, folder)  // The pages may have taken a long time.
  wal.create(folder, salt)
  copies = List.filled(page_count, PageCopy {})
  checkpoint.save(folder, Checkpoint { salt, log: Extent {}, copies })
}

// Reads the checkpoint and scans the log, but reads no page.
pub fn open(folder: Path, tuning: Tuning = Tuning {}) -> Store {
  claim PageFile.read never called and PageFile.write never called

  // It only reads the checkpoint, the log and the page file's label, and only writes the log.
  claim never uses files except [
    io.lock,
    io.sync,
    io.list_names,
    io.open,
    io.open_to_write,
    io.read,
    io.File.read_at,
    io.save,
    file_details.metadata_of,
  ]
  claim before io.read(path) {
    path == checkpoint.path_in(folder) or wal.is_log_file(folder, path)
  }

  claim before io.open(path) { wal.is_log_file(folder, path) }
  claim before io.File.read_at(_, at, into) { at + into.size <= page_file.label_size }
  claim before io.save(path) { wal.is_log_file(folder, path) }

  // It neither succeeds nor writes until the pages and the log have passed as this checkpoint's.
  claim if succeeds { has_matched_files() }
  claim before io.save(_) { has_matched_files() }

  // The safe copies are the ones that the checkpoint names.
  claim if succeeds {
    any checkpoint.load returned loaded { result.table.has_saved(loaded.copies) }
  }

  // A power cut can't bring back an older checkpoint than the one that it goes by.
  claim if succeeds { io.sync(folder) returned _ }

  held = lock(folder)
  Checkpoint { salt, log, copies } = checkpoint.load(folder)

  // The last run may have been killed just after it renamed the checkpoint. If a power cut brought
  // the old one back, that would name slots that this run has written over.
  io.sync(folder)

  pages = page_file.open(folder, salt)
  var table = PageTable(copies)
  scanned = wal.open(folder, salt, log, tuning.segment_bytes, found => table.note(found))
  Store { folder, tuning, pages, wal: scanned, table, lock: held }
}

// Saves the work that has been done. Pages that are behind stay so, for the next run to repair.
pub fn Store.close(take self) {
  @wal.close_segment()
  @checkpoint()
}

// Drops the store as a kill would, but fails if opening its folder again would find another.
pub fn Store.abandon(take self) {
  @stop_if_moved()
  @pages.check_label()
}

// ---- Counts ----

pub fn Store.page_count(self) -> Size { @table.entries.size }

// The number of pages that are still behind.
pub fn Store.backlog(self) -> Size { @table.backlog }

// The number of changes that a request for this page would have to replay first.
pub fn Store.missing_changes(self, number: PageNumber) -> Size {
  entry = @table.entries.get(number) else fail Refusal.no_such_page(number)
  entry.missing.size
}

pub fn Store.log_bytes(self) -> Int { @wal.kept_bytes() }

// ---- Steps that reads, commits and upkeep share ----

fn Store.refuse_if_stopped(self) {
  if @is_stopped { fail Refusal.stopped }
}

// Nothing undoes this.
fn Store.stop(edit self) { @is_stopped = true }

// This is for work whose failure leaves it unknown what the files hold.
fn Store.stop_on_failure<E>(edit self, work: fn(edit Store) fails E) {
  work(edit self) catch e {
    @stop()
    fail e
  }
}

// The log and the checkpoint are reached by the folder's name. So this stops the store unless that
// still leads to the folder that it has locked, with the page file that it has open.
pub fn Store.stop_if_moved(edit self) {
  claim fails == @is_stopped
  claim if succeeds { has_checked_location(old @folder) }
  claim identical(@table, old @table) and @since_checkpoint == old @since_checkpoint

  @refuse_if_stopped()
  @stop_on_failure((edit store) => {
    location.check(store.lock.file, store.folder)
    location.check(store.pages.file, page_file.path_in(store.folder))
  })
}

// The copy needs no sync, because the log keeps its changes until a checkpoint has synced it.
fn Store.write(edit self, contents: Page) {
  claim if succeeds { no_change_failed() }

  // The table says where the copy went.
  claim if succeeds {
    any PageFile.write(_, written, slot) returned _ {
      newest = @table.entries[contents.number].newest
      written == contents and newest.version == contents.version and newest.slot == slot
    }
  }

  // The copy that a restart would trust is never written over.
  claim before PageFile.write(_, written, slot) {
    slot != (old @table.entries)[written.number].saved.slot
  }

  @pages.write(contents, @table.entries[contents.number].spare_slot())
  @table.note_written(contents.number, contents.version)
}
