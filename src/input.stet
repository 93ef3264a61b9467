// The bytes of the cards, which several cores can read at once, and read again. A file stays on
// disk, and only a stream has to be kept in memory.
import io

pub type Input = file(io.File, size: Size) | memory(List<u8>)

// Some special files claim to have a page of bytes or none, so small files are read to their end.
const max_small_file = 1 << 16

// This much is read past a piece, in the hope that its last line ends there.
const overrun = 1024

// Opens standard input if there's no path.
pub fn Input.open(path: Path?) -> Input {
  file: io.File? = match path {
    none => io.open_stdin()
    some(named) => if io.stat(named)?.kind == :file { io.open(named) } else { none }
  }

  opened = take file else return :memory(io.reader_or_stdin(path).read_all())
  size = opened.size()
  if size > max_small_file { :file(opened, size) } else { :memory(opened.into_reader().read_all()) }
}

// Whatever is added to a file after it was opened is left out.
pub fn Input.size(self) -> Size {
  match self {
    :file(_, size) => size
    :memory(bytes) => bytes.size
  }
}

// Returns the bytes in `start..end`, or as many of them as there are.
pub fn Input.read(self, start: Size, end: Size) -> List<u8> {
  require start <= end, start <= @size()

  stop = min(end, @size())
  match self {
    :file(file, _) => file.read_exact(start, stop - start) else fail file.error(:busy)
    :memory(bytes) => copy bytes[start..stop]
  }
}

pub fn Input.into_bytes(take self) -> List<u8> {
  match take self {
    :file(file, size) => file.read_exact(0, size) else fail file.error(:busy)
    :memory(bytes) => bytes
  }
}

// Returns the bytes from `start`, through each line that follows an LF in the next `size` bytes.
// So pieces that start `size` apart have each line once, if each skips past its first LF.
pub fn Input.read_piece(self, start: Size, size: Size) -> List<u8> {
  var bytes = @read(start, start + size + overrun)
  if not bytes.first_items(size).has('\n') { return [] }

  var searched = min(size, bytes.size)
  loop {
    if bytes[searched..].find('\n') is some(at) {
      bytes.truncate(searched + at + 1)
      return bytes
    }

    if start + bytes.size == @size() { return bytes }
    searched = bytes.size
    bytes.append(@read(start + searched, start + 2 * searched))
  }
}
