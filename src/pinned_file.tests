import sim
import system { FakeDisk }

with Fs, Disk, FileInfo, FileControl = FakeDisk.new()

const read_size = blocks_per_read * block_size

fn pin(contents: [u8]) -> PinnedFile {
  Fs.write_file("cards.csv", contents)
  PinnedFile(io.open("cards.csv"))
}

fn varied_bytes(size: Size) -> List<u8> { List.filled_by(size, at => u8(at % 251)) }

test "a file is read to its end, wherever that falls in a block or a read" {
  contents = varied_bytes(each(1, block_size, read_size) + each(-1, 0, 1))
  file = pin(contents)
  expect file.size == contents.size and file.read(0, file.size) == contents
  expect file.read(file.size, file.size).is_empty()
}

test "any part reads as it was, whatever is added, and fails if any byte of it has changed" {
  var contents = varied_bytes(1 + Sim.below(3 * block_size))
  file = pin(contents)
  start = Sim.below(contents.size)
  end = start + 1 + Sim.below(contents.size - start)

  Fs.write_file("cards.csv", concat([contents, "more"]))
  expect file.read(start, end) == contents[start..end]

  at = sim.one_of([start, start + Sim.below(end - start), end - 1])
  contents[at] ^= 1
  Fs.write_file("cards.csv", sim.one_of([contents, copy contents[..at]]))
  expect file.read(start, end) fails io.Error { reason: :changed, .. }
}

test "a change at either end of any block is noticed" {
  var contents = varied_bytes(2 * block_size + 2)
  file = pin(contents)
  contents[each(0, block_size - 1, block_size, 2 * block_size, 2 * block_size + 1)] ^= 1
  Fs.write_file("cards.csv", contents)
  expect file.read(0, file.size) fails io.Error { reason: :changed, .. }
}
