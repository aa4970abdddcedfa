import codec
import system { FakeDisk }

with Fs, Disk, FileInfo, FileControl = FakeDisk.new()

test "a bookmark reads back, unless it's another store's, changed or cut" (bookmark: Bookmark) {
  save(".", 5, bookmark)
  expect load(".", 5) == bookmark
  expect load(".", 6) fails Damaged.bookmark

  stored = io.read("bookmark")
  for at in 0..stored.size {
    Fs.files["bookmark"] = stored
    Fs.files["bookmark"][at] ^= 1
    expect load(".", 5) fails Damaged.bookmark
    Fs.files["bookmark"] = stored[..at]
    expect load(".", 5) fails Damaged.bookmark
  }
}

fn stored_form(bookmark: Bookmark) -> Text {
  save(".", 5, bookmark)
  codec.hex(io.read("bookmark"))
}

// Stores that are already on disk have these bytes.
test stored_form {
  :last_segment(300) => "c16112192c017d96f406"
  :all_released(300) => "c162c3192c01d4abe083"
}
