// What more than one command prints.
import crc
import io
import ./store { Store }

// A line goes out at once, so that after a real kill a replay's output says what was acknowledged.
// Unlike `Console.print`, this fails if it can't be written.
pub fn print(line: Str) { io.write_stdout("{line}\n") }

pub fn status_line(db: Store) -> Text {
  behind = "{db.backlog().with_commas()} of {db.page_count().with_noun("page", "pages")} behind"
  "{behind}, and {db.log_bytes().with_commas()} bytes of log kept"
}

// A checksum of every page's contents, for telling whether two stores hold the same answers.
pub fn fingerprint(edit db: Store) -> Text {
  var sum: u32 = 0
  for number in 0..db.page_count() { sum = crc.crc32c(sum, db.read(number).body) }
  sum.hex(8)
}
