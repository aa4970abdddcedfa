import codec
import system { FakeDisk }

with Fs, Disk, FileInfo, FileControl = FakeDisk.new()

fn sample() -> Checkpoint {
  copies = [PageCopy {}, PageCopy { version: 300, slot: :second }]
  Checkpoint { salt: 5, log: Extent { start: 10, end: 20 }, copies }
}

test "a checkpoint has the same bytes as in the stores that are already on disk" {
  save(".", sample())
  expect codec.hex(io.read("checkpoint"))
    == "83006e24708fb582241ff461140aa202e437e6e8c0c09000c0257f192c0105a659074b"
}

test "a checkpoint reads back, unless it's changed or cut" {
  save(".", sample())
  expect load(".") == sample()

  stored = io.read("checkpoint")
  for at in 0..stored.size {
    Fs.files["checkpoint"] = stored
    Fs.files["checkpoint"][at] ^= 1
    expect load(".") fails Damaged.checkpoint
    Fs.files["checkpoint"] = stored[..at]
    expect load(".") fails Damaged.checkpoint
  }
}
