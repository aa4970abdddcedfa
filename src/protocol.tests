fn in_3_rooms(line: Str) -> Request? { parse(line, 3) }

test "a request's words may have any spaces around them, and its numbers leading zeros" {
  expect in_3_rooms("status") == :status and in_3_rooms(" status  ") == :status
  expect in_3_rooms("  get  2  033 ") == :get(2, 33)
  expect in_3_rooms("get {"0".repeat(100)}1 0") == :get(1, 0)
  expect in_3_rooms("  progress   02 ") == :progress(2)
  expect in_3_rooms("") is none and in_3_rooms("   ") is none
}

test "a save has a change for each group, in order, and a dot clears an answer" {
  expect in_3_rooms("save 2 33 118 AZ 0 1 5 B.") == :save([
    Change { page: 2, offset: 4078, bytes: ['A', 'Z'] },
    Change { page: 0, offset: 125, bytes: ['B', 0] },
  ])

  expect in_3_rooms("save 0 0 0 {"A".repeat(120)}") is some(:save(_))
}

test "any other form is a bad request, even if a number is out of range too" {
  for line in [
    "save",
    "save 0 0 0",
    "save 0 0 0 A 0",
    "save 0 0 0 A 0 0 0",
    "save 0 0 A 0",
    "save 0 0 0 a",
    "save 0 0 0 @",
    "save 0 0 0 [",
    "save 0 0 0 É",
    "save 0 0 0 A\r",
    "save 9 0 0 A 1 7 0 a",
    "save 0 0 120 A 1",
    "get",
    "get 0",
    "get 0 0 0",
    "get -1 0",
    "get +1 0",
    "get 1_0 0",
    "get 9 x",
    "get\t0 0",
    "GET 0 0",
    "progress",
    "progress 0 0",
    "progress 9 9",
    "progress -1",
    "progress +1",
    "progress\t0",
    "PROGRESS 0",
    "status now",
    "statu",
    "\t",
    "\r",
  ] {
    expect in_3_rooms(line) == :mistaken(:bad_request)
  }
}

test "a room, a seat or a question is out of range, however large it is" {
  huge = each("4294967296", "9223372036854775807", "18446744073709551616", "9".repeat(999))
  for line in [
    "get 3 0",
    "get 0 34",
    "get {huge} 0",
    "get 0 {huge}",
    "progress 3",
    "progress {huge}",
    "save 3 0 0 A",
    "save 0 34 0 A",
    "save 0 0 120 A",
    "save 0 0 119 A.",
    "save 0 0 0 {"A".repeat(121)}",
    "save 0 0 0 A 3 0 0 A",
    "save {huge} 0 0 A",
    "save 0 {huge} 0 A",
    "save 0 0 {huge} A",
  ] {
    expect in_3_rooms(line) == :mistaken(:out_of_range)
  }
}

test "a line may have 65,536 bytes, and no more" {
  expect in_3_rooms("status".pad_end(65_536)) == :status
  expect in_3_rooms("status".pad_end(65_537)) == :mistaken(:bad_request)
  expect in_3_rooms(" ".repeat(65_537)) == :mistaken(:bad_request)
}
