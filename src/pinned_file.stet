// An open file that only ever gives the bytes that it had at first. Another program may save over
// it at any time, so each read is checked, and fails with `changed` in place of mixing two
// versions.
import crc
import io

// Each block has a checksum, and a read is widened to whole blocks.
const block_size = 4096
const blocks_per_read = 64

// Whatever is added after its first `size` bytes is left out.
pub type PinnedFile { file: io.File, pub readonly size: Size, checksums: List<u64> }

pub spec fn PinnedFile.name(self) -> Str { @file.name }

// Every read of it so far has agreed with these bytes.
pub spec fn PinnedFile.holds(self, contents: [u8]) -> Bool {
  @size == contents.size and io.holds(@file.name, contents)
}

// Reads the file once, to its end. A size that was asked for beforehand might be another version's.
pub fn PinnedFile.new(take file: io.File) -> PinnedFile {
  claim every contents: List<u8> {
    if succeeds and io.holds(result.name(), contents) { result.size == contents.size }
  }

  var buffer = List.filled(blocks_per_read * block_size, u8(0))
  var size = 0, checksums = List<u64>()
  loop {
    invariant buffer.size > 0 and every contents: List<u8> {
      if io.holds(file.name, contents) { size <= contents.size }
    }

    count = file.read_at(size, edit buffer)
    checksums.append(checksums_of(buffer[..count]))
    size += count
    if count < buffer.size { return PinnedFile { file, size, checksums } }
  }
}

pub fn PinnedFile.read(self, start: Size, end: Size) -> List<u8> {
  require start <= end <= @size
  claim if succeeds { result.size == end - start }
  claim every contents: List<u8> {
    if succeeds and @holds(contents) { result == contents[start..end] }
  }

  (first_block, end_block) = (start / block_size, end.ceil_div(block_size))
  (from, to) = (first_block * block_size, min(end_block * block_size, @size))
  var bytes = @file.read_exact(from, to - from) else fail @file.error(:changed)
  if checksums_of(bytes) != @checksums[first_block..end_block] { fail @file.error(:changed) }

  bytes.truncate(end - from)
  bytes.remove_range(0, start - from)
  bytes
}

fn checksums_of(bytes: [u8]) -> List<u64> {
  bytes.chunks(block_size).map(block => crc.crc64(0, block))
}
