// The requests that have come and haven't been taken yet, whatever pieces they came in.
import io
import tasks
import ./protocol { Request, max_line_bytes }

// This is enough of a line to show that it's too long, even once a CR is taken off.
const max_kept_bytes = max_line_bytes + 2

const piece_bytes = 65_536

// A batch ends at any of these. Its pages are held in memory, so its changes are limited. So are
// its reads, or input that never pauses and has no requests in it could hold back the replies.
const max_batch_requests = 100
const max_batch_changes = 4096
const max_batch_reads = 100

// `line` is the start of the one whose newline hasn't come.
pub type Inbox {
  rooms: Size,
  waiting: Deque<Request> = Deque(),
  line: List<u8> = [],
  has_ended: Bool = false,
}

pub fn Inbox.new(rooms: Size) -> Inbox { Inbox { rooms } }

fn Inbox.add(edit self, piece: [u8]) {
  for byte in piece {
    if byte == '\n' {
      line = @line.strip_suffix("\r") else @line[..]
      if protocol.parse(line, @rooms) is some(request) { @waiting.push_back(request) }
      @line.clear()
    } else if @line.size < max_kept_bytes {
      @line.push(byte)
    }
  }
}

// A last request with no newline is refused, since its sender may have died partway through it.
fn Inbox.end(edit self) {
  if protocol.parse(@line, @rooms) is not none { @waiting.push_back(:mistaken(:bad_request)) }
  @has_ended = true
}

// Returns false if the read was given up with nothing to show.
fn Inbox.receive(edit self, got: Stdin.read) -> Bool {
  match got {
    :ok(piece) => @add(piece)
    :closed => @end()
    :canceled | :timed_out => return false
    :failed(reason) => fail io.error("standard input", reason)
    :malformed => fail io.error("standard input", :other)
  }

  true
}

// Waits for more of standard input, or for its end.
pub fn Inbox.wait(edit self) { _ = @receive(Stdin.read(piece_bytes)) }

// Reads only what has come already. A time limit of zero wouldn't try the read at all.
fn Inbox.poll(edit self) -> Bool {
  (got, _) = tasks.race(() => Stdin.read(piece_bytes), () => tasks.sleep(0s))
  @receive(got)
}

// Takes a batch of the requests that are waiting, in order, and never waits for more.
pub fn Inbox.take_batch(edit self) -> List<Request> {
  var batch = List<Request>(), changes = 0, reads = 0
  while batch.size < max_batch_requests and changes < max_batch_changes {
    if @waiting.pop_front() is some(request) {
      if request is :save(more) { changes += more.size }
      batch.push(request)
    } else {
      if @has_ended or reads == max_batch_reads or not @poll() { break }
      reads += 1
    }
  }

  batch
}

// The input has ended, and all of its requests have been taken.
pub fn Inbox.is_finished(self) -> Bool { @has_ended and @waiting.is_empty() }
