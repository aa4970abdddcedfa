// What the store knows of each page without reading it: which copies of it are in the page file,
// and where in the log to find the changes that they lack.
import ./damage { Damaged }
import ./page { PageNumber }
import ./page_file { PageCopy, Slot }
import ./record { Place, Summary }

// `saved` is the copy that the checkpoint names, and the only one that a restart trusts. `newest`
// is that one, or a later one in the other slot. `missing` has the changes after it, oldest first.
pub data Entry { saved: PageCopy, newest: PageCopy, missing: List<Place> = [] }

// The version that the page has with every committed change in it.
pub spec fn Entry.committed(self) -> Int { @newest.version + @missing.size }

pub fn Entry.is_behind(self) -> Bool {
  claim result == (@newest.version < @committed())

  not @missing.is_empty()
}

pub fn Entry.spare_slot(self) -> Slot { @saved.slot.other() }

// `backlog` counts the pages that are behind. `queue` has them in the order that they fell behind,
// along with some that have been repaired since. `put_off` has those that wait for the next round.
pub type PageTable {
  pub readonly entries: List<Entry>,
  pub readonly backlog: Size = 0,
  queue: Deque<PageNumber> = Deque(),
  put_off: Deque<PageNumber> = Deque(),
}
  claim @backlog == @entries.count(entry => entry.missing.size > 0)
  claim every entry in @entries {
    every place in entry.missing { entry.missing[0].position <= place.position }
  }

pub fn PageTable.new(copies: [PageCopy]) -> PageTable {
  PageTable { entries: copies.map(saved => Entry { saved, newest: saved }) }
}

// Takes the next record of a restart's scan. A gap in a page's versions means that one was lost.
pub fn PageTable.note(edit self, found: Summary) {
  claim @entries.size == old @entries.size
  claim if succeeds {
    found.page < @entries.size and @entries[found.page].committed() >= found.version
  }

  claim every number in 0..@entries.size {
    (old @entries)[number].missing.is_prefix_of(@entries[number].missing)
      and @entries[number].newest == (old @entries)[number].newest
  }

  if found.page >= @entries.size { fail Damaged.log(found.place.position) }
  edit entry = @entries[found.page]
  if found.version <= entry.newest.version { return }
  if found.version != entry.newest.version + entry.missing.size + 1 {
    fail Damaged.log(found.place.position)
  }

  if entry.missing.first() is some(oldest) {
    if found.place.position < oldest.position { panic("the log was scanned out of order") }
  } else {
    @backlog += 1
    @queue.push_back(found.page)
  }

  entry.missing.push(found.place)
}

// Records that this version of the page, which lacks nothing, is now in its spare slot.
pub fn PageTable.note_written(edit self, number: PageNumber, version: Size) {
  require number < @entries.size
  claim @entries.size == old @entries.size
  claim @entries[number].newest.version == version and @entries[number].missing.size == 0
  claim @entries[number].saved == (old @entries)[number].saved
  claim every other in 0..@entries.size {
    other == number or @entries[other] == (old @entries)[other]
  }

  edit entry = @entries[number]
  if entry.is_behind() { @backlog -= 1 }
  entry.newest = PageCopy { version, slot: entry.spare_slot() }
  entry.missing = []
}

// Returns the page that has been behind the longest, since that one holds on to the most log. Each
// page is offered once in a round, so one that can't be repaired doesn't hold up the others.
pub fn PageTable.next_to_repair(edit self) -> PageNumber? {
  while @queue.pop_front() is some(number) {
    if @entries[number].is_behind() { return number }
  }

  none
}

// Has the page offered again in the next round.
pub fn PageTable.try_later(edit self, number: PageNumber) { @put_off.push_back(number) }

pub fn PageTable.start_next_round(edit self) {
  while @put_off.pop_front() is some(number) { @queue.push_back(number) }
}

pub spec fn PageTable.needs_nothing_before(self, position: Int) -> Bool {
  every entry in @entries {
    every place in entry.missing { position <= place.position }
  }
}

// Returns the position of the oldest change that a page lacks, or `log_end` if there's none.
pub fn PageTable.oldest_missing(self, log_end: Size) -> Size {
  claim result <= log_end and @needs_nothing_before(result)

  var oldest = log_end
  for entry in @entries {
    if entry.missing.first() is some(place) { oldest = min(oldest, place.position) }
  }

  oldest
}

pub spec fn PageTable.has_saved(self, copies: [PageCopy]) -> Bool {
  copies.size == @entries.size
    and every number in 0..copies.size { @entries[number].saved == copies[number] }
}

pub fn PageTable.newest_copies(self) -> List<PageCopy> { @entries.map(entry => entry.newest) }

// Call this once a checkpoint names the newest copies.
pub fn PageTable.note_saved(edit self) {
  for edit entry in @entries { entry.saved = entry.newest }
}
