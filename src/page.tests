fn sample() -> Page {
  var page = Page.blank(7)
  page.apply(Change { page: 7, offset: 0, bytes: "abcd".bytes })
  page.apply(Change { page: 7, offset: 1, bytes: "XY".bytes })
  page.apply(Change { page: 7, offset: body_size - 1, bytes: "z".bytes })
  page
}

test "a later change covers an earlier one" {
  page = sample()
  expect page.version == 3
  expect page.body[..5] == [u8('a'), 'X', 'Y', 'd', 0] and page.body[body_size - 1] == 'z'
}

test "a page reads back only under its own number and version" {
  stored = sample().encode()
  expect decode(stored, 7, 3) == sample()
  expect decode(stored, 8, 3) is none
  expect decode(stored, 7, 2) is none
  expect decode(stored[..stored_size - 1], 7, 3) is none
}

test "a page with any byte changed is refused" {
  var stored = sample().encode()
  for at in 0..stored_size {
    stored[at] ^= 1
    expect decode(stored, 7, 3) is none
    stored[at] ^= 1
  }
}
