// The requests that have come and haven't been taken yet, whatever pieces they came in.
import io
import ./protocol { Request, max_line_bytes }

// This is enough of a line to show that it's too long, even once a CR is taken off.
const max_kept_bytes = max_line_bytes + 2

// `line` is the start of the one whose newline hasn't come.
pub type Inbox {
  rooms: Size,
  waiting: Deque<Request> = Deque(),
  line: List<u8> = [],
  pub readonly has_ended: Bool = false,
}

pub fn Inbox.new(rooms: Size) -> Inbox { Inbox { rooms } }

fn Inbox.add(edit self, piece: [u8]) {
  for byte in piece {
    if byte == '\n' {
      line = @line.strip_suffix("\r") else @line[..]
      if protocol.parse(line, @rooms) is some(request) { @waiting.push_back(request) }
      @line.clear()
    } else if @line.size < max_kept_bytes {
      @line.push(byte)
    }
  }
}

// A last request with no newline is refused, since its sender may have died partway through it.
fn Inbox.end(edit self) {
  if protocol.parse(@line, @rooms) is not none { @waiting.push_back(:mistaken(:bad_request)) }
  @has_ended = true
}

// Waits for more of standard input, or for its end.
pub fn Inbox.wait(edit self) {
  if io.read_stdin_chunk() is some(piece) { @add(piece) } else { @end() }
}

pub fn Inbox.next(edit self) -> Request? { @waiting.pop_front() }
