type PieceSize = Int where 1 <= it <= 2000

test "pieces have each line after the first exactly once" (sizes: List<u16>, size: PieceSize) {
  text = sizes.first_items(8).map(line_size => "x".repeat(line_size % 3000)).join("\n")
  input = Input.memory(copy text.bytes)
  var lines = List<u8>()
  for start in 0..text.size by size {
    lines.extend(input.read_piece(start, size).cut('\n').1 else [])
  }

  expect lines == (text.bytes.cut('\n').1 else [])
}
