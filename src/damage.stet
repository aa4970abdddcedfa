// What the store fails with when a file doesn't hold what was saved in it, or isn't its alone. No
// crash can cause this.
pub type Damaged =
  | page(Int)
  | log(position: Int)
  | checkpoint
  | older_checkpoint
  | bookmark
  | foreign_pages
  | overwritten_pages
  | linked_pages
  | unrecognized_log(name: Text)  // another store's, or this one's with no intact record left

pub Damaged is Shown {
  fn text(self) -> LogLine {
    match self {
      :page(number) => "page {number} is damaged"
      :log(position) => "the log is damaged or missing at position {position}"
      :checkpoint => "the checkpoint is damaged"
      :older_checkpoint => "the checkpoint is an older one, whose log has been released"
      :foreign_pages => "the pages and the checkpoint aren't marked as the same store's"
      :overwritten_pages => "the pages were overwritten while in use, and lack this store's label"
      :linked_pages => "the pages file has another hard link, so another store may be using it"
      :unrecognized_log(name) => "{name} is another store's log file, or is damaged"
      :bookmark => "the log's bookmark is damaged, or is another store's"
    }
  }
}
