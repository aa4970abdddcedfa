fn outcome(lines: [Text], readable: [PageNumber]) -> Outcome {
  requests = lines.filter_map(line => protocol.parse(line, 4))
  work_out(requests, Map.of(readable, room => (room, Page.blank(room))))
}

fn row(start: Str) -> Reply { :row(concat([start, List.filled(120 - start.size, u8(0))])) }

test "a get sees the saves before it, and none after it or for another seat" {
  lines: List<Text> = [
    "get 1 1",
    "save 1 1 0 ABC 1 0 119 X 1 2 0 X 0 1 0 X",
    "get 1 1",
    "save 1 1 1 Y 1 1 1 Z.",
    "get 1 1",
  ]

  Outcome { replies, changes } = outcome(lines, [0, 1])
  expect replies == [row(""), :saved, row("ABC"), :saved, row("AZ")] and changes.size == 6
}

test "a request is refused whole for its first unavailable room, and the others go on" {
  lines: List<Text> = ["save 0 0 0 A 3 0 0 A 2 0 0 A", "get 2 0", "save 0 0 1 B", "get 0 0"]
  expect outcome(lines, [0]) == Outcome {
    replies: [:unavailable(3), :unavailable(2), :saved, row("\0B")],
    changes: [Change { page: 0, offset: 1, bytes: ['B'] }],
  }
}

fn counts(first_seats: [Size]) -> Reply {
  :counts(List.filled_by(34, seat => first_seats.get(seat) else 0))
}

test "a progress counts the letters that the saves before it leave in its room" {
  lines: List<Text> = [
    "progress 1",
    "save 1 1 0 ABC 1 0 119 X 0 1 5 X",
    "progress 1",
    "save 1 1 1 Z.. 1 2 0 A",
    "save 1 3 0 A 2 0 0 A",
    "progress 1",
    "progress 2",
  ]

  expect outcome(lines, [0, 1]).replies == [
    counts([]),
    :saved,
    counts([1, 3]),
    :saved,
    :unavailable(2),
    counts([1, 2, 1]),
    :unavailable(2),
  ]
}
