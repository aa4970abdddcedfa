import sim
import system { FakeStdin }

with Stdin = FakeStdin.new("")

fn requests_in(input: [u8], piece_size: Size) -> List<Request> {
  var inbox = Inbox(3)
  for piece in input.chunks(piece_size) { inbox.add(piece) }
  inbox.end()
  inbox.waiting.into_list()
}

const bad = Request.mistaken(:bad_request)

test "lines end in LF or CR LF, wherever the input is split" {
  input = "status\nget 1 2\r\n\n  \r\nstatus\r\r\nget 1\r2\nget 2 1 \r\n"
  expect requests_in(input, each(1..=50)) == [:status, :get(1, 2), bad, bad, :get(2, 1)]
}

test "a last request with no newline is refused, but spaces aren't a request" {
  last = each("get 1 2", "get 1 2\r", "get 9 9", "save 0 0 0 A", "x".repeat(70_000))
  expect requests_in("status\n{last}", 4096) == [:status, bad]
  expect requests_in("status\n  ", 4096) == [:status]
}

test "a line's ending doesn't count toward its limit, and one that's too long is refused once" {
  ending = each("\n", "\r\n")
  piece_size = each(1, 65_536, 65_537)
  longest = "status".pad_end(65_536)
  expect requests_in("{longest}{ending}", piece_size) == [:status]
  for more in [" ", "\r ", "\r\r", " ".repeat(100_000)] {
    expect requests_in("{longest}{more}{ending}get 1 2\n", piece_size) == [bad, :get(1, 2)]
  }
}

fn batch_sizes(input: Str) -> List<Size> {
  sim.set_max_delay(0ms)  // A read that was late would look like a pause in the input.
  Stdin.input = copy input.bytes
  var inbox = Inbox(3), sizes = List<Size>()
  while not inbox.is_finished() { sizes.push(inbox.take_batch().size) }
  sizes
}

test "a batch has 100 requests, or fewer if they're very large" {
  expect batch_sizes("status\n".repeat(250)) == [100, 100, 50]
  expect batch_sizes("save{" 0 0 0 A".repeat(3000)}\n".repeat(5)) == [2, 2, 1]
}

test "a request is handed over, though the line after it goes on and on" {
  var inbox = Inbox(3)
  Stdin.read.answer_next(:ok(copy "status\n".bytes))
  for _ in 0..99 { Stdin.read.answer_next(:ok(['x'])) }
  expect inbox.take_batch() == [:status] and Stdin.read.calls.size == 100
}
