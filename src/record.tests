const salt: u32 = 0x5a17

fn sample(position: Size) -> List<u8> {
  records = [
    Record { version: 1, change: Change { page: 3, offset: 0, bytes: "abc".bytes } },
    Record { version: 9, change: Change { page: 4, offset: 77, bytes: "d".bytes } },
  ]
  encode_commit(records, salt, position)
}

fn is_whole(bytes: [u8], position: Size) -> Bool {
  var found = List<Summary>()
  scan_commit(bytes, salt, position, edit found) is not none
}

test "a commit reads back, from the places that a scan finds" (
  first: Change,
  others: List<Change>,
  position: u32,
) {
  changes = [first] + others
  records = List.filled_by(changes.size, i => Record { version: i + 1, change: changes[i] })
  bytes = encode_commit(records, salt, position)

  var found = List<Summary>()
  expect scan_commit(bytes + [1, 2, 3], salt, position, edit found) == bytes.size
  expect found.size == records.size
  for index, summary in found {
    expect summary.page == changes[index].page and summary.version == index + 1
    stored = bytes[summary.place.position - position..][..summary.place.size]
    expect decode(stored, salt, summary.place.position) == records[index]
  }
}

test "a commit that's cut off, changed or moved isn't whole" {
  var bytes = sample(100)
  expect is_whole(bytes, 100) and not is_whole(bytes, 101)
  for at in 0..bytes.size {
    expect not is_whole(bytes[..at], 100)
    bytes[at] ^= 1
    expect not is_whole(bytes, 100)
    bytes[at] ^= 1
  }
}

test "only a later commit tells damage from a torn write" {
  var torn = sample(100)
  torn[0] ^= 1
  expect not has_later_commit(torn, salt, 100)
  expect has_later_commit(torn + sample(100 + torn.size), salt, 100)
  expect not has_later_commit(torn + sample(100 + torn.size), salt + 1, 100)
}
