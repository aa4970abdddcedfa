import system { FakeDisk }

with Fs, Disk, FileInfo, FileControl = FakeDisk.new()

test "a bookmark reads back, unless it's another store's, changed or cut" (bookmark: Bookmark) {
  save(".", 5, bookmark)
  expect load(".", 5) == bookmark
  expect load(".", 6) fails Damaged.bookmark

  stored = io.read("bookmark")
  for at in 0..stored.size {
    Fs.files["bookmark"] = stored
    Fs.files["bookmark"][at] ^= 1
    expect load(".", 5) fails Damaged.bookmark
    Fs.files["bookmark"] = stored[..at]
    expect load(".", 5) fails Damaged.bookmark
  }
}
