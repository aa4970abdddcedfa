import system { FakeDisk }

with Fs, Disk, FileInfo, FileControl = FakeDisk.new()

test "a checkpoint reads back, unless it's changed or cut" {
  copies = [PageCopy {}, PageCopy { version: 300, slot: :second }]
  checkpoint = Checkpoint { salt: 5, log: Extent { start: 10, end: 20 }, copies }
  save(".", checkpoint)
  expect load(".") == checkpoint

  stored = io.read("checkpoint")
  for at in 0..stored.size {
    Fs.files["checkpoint"] = stored
    Fs.files["checkpoint"][at] ^= 1
    expect load(".") fails Damaged.checkpoint
    Fs.files["checkpoint"] = stored[..at]
    expect load(".") fails Damaged.checkpoint
  }
}
