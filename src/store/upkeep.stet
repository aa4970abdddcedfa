// The work that no request asks for: repairing the rest of the pages, and making checkpoints.
part of store

// A checkpoint lists every page, so a large store makes more repairs between them than its tuning
// says. Otherwise the work of a recovery would grow with the square of the store's size.
const max_checkpoints_per_recovery = 256

fn Store.repairs_per_checkpoint(self) -> Int {
  max(@tuning.checkpoint_repairs, @page_count().ceil_div(max_checkpoints_per_recovery))
}

pub type Turn = repaired(PageNumber) | checkpointed | nothing_to_do

// Does one piece of background work. Call it whenever no request is waiting. If it can't repair a
// page, it fails, that page stays behind and keeps its records, and the next turn goes on. A read
// error may pass, so that page is tried again, but only after a turn has found nothing else to do.
pub fn Store.idle_turn(edit self) -> Turn {
  claim keeps_commits(old @table, @table)

  // A turn repairs one page at most, and says so if it did.
  claim if succeeds {
    @table.backlog == old @table.backlog - if result is :repaired(_) { 1 } else { 0 }
  }

  claim PageFile.read.calls.size <= 1

  @refuse_if_stopped()

  Work { log_bytes, repairs } = @since_checkpoint
  if log_bytes < @tuning.checkpoint_bytes and repairs < @repairs_per_checkpoint() {
    if @table.next_to_repair() is some(number) {
      _ = @read(number) catch io.Error(e) {
        @table.try_later(number)
        fail e
      }

      return :repaired(number)
    }

    if repairs == 0 {
      @table.start_next_round()
      return :nothing_to_do
    }
  }

  @checkpoint()
  :checkpointed
}

// Makes the copies that have been written safe, and then releases the log that no page needs.
pub fn Store.checkpoint(edit self) {
  claim keeps_commits(old @table, @table)

  // A checkpoint names only copies that have been synced, and skips no change that they lack.
  claim before checkpoint.save(_, saving) {
    PageFile.sync returned _
      and saving.copies == (old @table.entries).map(entry => entry.newest)
      and (old @table).needs_nothing_before(saving.log.start)
  }

  // It's saved only if the folder and the pages have passed as this store's since that sync.
  claim before checkpoint.save(_, _) {
    after PageFile.sync returned _ {
      has_checked_location(old @folder) and PageFile.check_label returned _
    }
  }

  // It records the log's end and salt, so that a restart can tell if any of the log is gone.
  claim before checkpoint.save(_, saving) {
    saving.log.end == old @wal.end and saving.salt == old @wal.salt
  }

  claim never uses files except [
    PageFile.sync,
    checkpoint.save,
    Wal.release_before,
    location.check,
    PageFile.check_label,
  ]

  claim before Wal.release_before(_, position) {
    any checkpoint.save(_, saved) returned _ { saved.log.start == position }
  }

  @refuse_if_stopped()
  @stop_if_moved()

  log = Extent { start: @table.oldest_missing(@wal.end), end: @wal.end }
  @stop_on_failure((edit store) => {
    store.pages.sync()

    // The sync may have taken a long time. If these aren't its pages, it needs all of its log.
    store.stop_if_moved()
    store.pages.check_label()

    copies = store.table.newest_copies()
    checkpoint.save(store.folder, Checkpoint { salt: store.wal.salt, log, copies })
    store.table.note_saved()
    store.wal.release_before(log.start)
  })

  @since_checkpoint = Work {}
}

// Repairs every page that's still behind, as an ordinary store does before it opens.
pub fn Store.finish_recovery(edit self) {
  claim keeps_commits(old @table, @table)
  claim if succeeds { @table.backlog == 0 }

  for number in 0..@page_count() {
    invariant every done in 0..number { not @table.entries[done].is_behind() }

    if @table.entries[number].is_behind() { _ = @read(number) }
  }

  @checkpoint()
}
