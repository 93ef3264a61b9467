// The bytes of the cards, which several cores can read at once, and read again. A file stays on
// disk, and only a stream has to be kept in memory.
import io
import ./piece { after_first_lf, next_line }
import ./pinned_file { PinnedFile }

pub type Input = file(PinnedFile) | memory(List<u8>)

// These are its bytes.
pub spec fn Input.holds(self, contents: [u8]) -> Bool {
  match self {
    :file(file) => file.holds(contents)
    :memory(bytes) => bytes == contents
  }
}

// Some special files claim to have a page of bytes or none, so small files are read to their end.
const max_small_file = 1 << 16

// This much is read past a piece, in the hope that its last line ends there.
const overrun = 1024

// Opens standard input if there's no path.
pub fn Input.open(path: Path?) -> Input {
  claim every contents: List<u8> {
    if succeeds and result is :file(pinned) and io.holds(pinned.name(), contents) {
      pinned.size == contents.size
    }
  }

  file: io.File? = match path {
    none => io.open_stdin()
    some(named) => if io.stat(named)?.kind == :file { io.open(named) } else { none }
  }

  opened = take file else return :memory(io.reader_or_stdin(path).read_all())
  if opened.size() > max_small_file {
    :file(PinnedFile(opened))
  } else {
    :memory(opened.read_all())
  }
}

pub fn Input.size(self) -> Size {
  match self {
    :file(file) => file.size
    :memory(bytes) => bytes.size
  }
}

// Returns the bytes in `start..end`, or as many of them as there are.
pub fn Input.read(self, start: Size, end: Size) -> List<u8> {
  require start <= end, start <= @size()
  claim if succeeds { result.size == min(end, @size()) - start }
  claim every contents: List<u8> {
    if succeeds and @holds(contents) { result == contents[start..start + result.size] }
  }

  stop = min(end, @size())
  match self {
    :file(file) => file.read(start, stop)
    :memory(bytes) => copy bytes[start..stop]
  }
}

pub fn Input.into_bytes(take self) -> List<u8> {
  claim every contents: List<u8> {
    if succeeds and (old self).holds(contents) { result == contents }
  }

  match take self {
    :file(file) => file.read(0, file.size)
    :memory(bytes) => bytes
  }
}

// A piece has each line that follows an LF in `start..start + size`.
pub spec fn piece_rows(contents: [u8], start: Int, size: Int) -> [u8] {
  (first, end) = (next_line(contents, start), next_line(contents, start + size))
  if first <= end { contents[first..end] } else { [] }
}

// Returns the bytes from `start`, through each line that follows an LF in the next `size` bytes.
// So pieces that start `size` apart have each line once, if each skips past its first LF.
pub fn Input.read_piece(self, start: Size, size: Size) -> List<u8> {
  claim every contents: List<u8> {
    if succeeds and @holds(contents) { after_first_lf(result) == piece_rows(contents, start, size) }
  }

  var bytes = @read(start, start + size + overrun)
  if not bytes.first_items(size).has('\n') { return [] }

  var searched = min(size, bytes.size)
  loop {
    invariant searched >= size or start + searched == @size()
    invariant bytes.first_items(size).has('\n') and every at in size..searched { bytes[at] != '\n' }
    invariant every contents: List<u8> {
      if @holds(contents) { bytes == contents[start..start + bytes.size] }
    }

    if bytes[searched..].find('\n') is some(at) {
      bytes.truncate(searched + at + 1)
      break
    }

    if start + bytes.size == @size() { break }
    searched = bytes.size
    bytes.append(@read(start + searched, start + 2 * searched))
  }

  prove every contents: List<u8> {
    if @holds(contents) { after_first_lf(bytes) == piece_rows(contents, start, size) }
  } by {
    piece_has_its_lines(contents, start, size, bytes)
  }

  bytes
}

proof fn piece_has_its_lines(contents: [u8], start: Size, size: Size, bytes: [u8]) {
  require start + bytes.size <= contents.size, bytes == contents[start..start + bytes.size]
  require any at in 0..min(size, bytes.size) { bytes[at] == '\n' }
  require every at in size..bytes.size - 1 { bytes[at] != '\n' }
  require start + bytes.size == contents.size
    or (bytes.size > size and bytes[bytes.size - 1] == '\n')
  claim after_first_lf(bytes) == piece_rows(contents, start, size)

  first_lf = bytes.find_where(byte => byte == '\n') else 0
  piece.next_line_is_found(bytes, 0, first_lf)
}
