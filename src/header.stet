// Finds where a file's header ends, without reading the whole file.
import ./cards { Cards }
import ./file_spec { is_header, is_whole_file }
import ./in_order
import ./input { Input }
import ./piece { Unreadable }
import ./ranks { DishCount }

// Returns the menu with no cards, and the number of bytes up to the end of the header's line.
pub fn read_header(input: Input, dish_limit: DishCount) -> (Cards, Size) {
  claim if succeeds { result.0.dishes.size <= dish_limit }
  claim if succeeds { result.0.customers.size == 0 and result.0.incomplete == 0 }
  claim every file: List<u8> {
    if succeeds and input.holds(file) { is_header(file, result.1, result.0.dishes) }
  }

  var size = 4096
  loop {
    head = input.read(0, size)
    end = piece.row_end(head, head.skip(0, line_endings))
    if end < head.size or head.size == input.size() {
      header = head[..end].utf8() else fail Unreadable {}
      menu = in_order.parse(header, dish_limit) catch _ { fail Unreadable {} }

      // Each piece starts from a copy of the menu, so a card in it would count many times.
      if menu.customers.size + menu.incomplete > 0 { fail Unreadable {} }
      prove is_whole_file(head[..end], menu.dishes, [])

      return (menu, end)
    }

    size *= 2
  }
}

const line_endings = ascii_set("\r\n")
