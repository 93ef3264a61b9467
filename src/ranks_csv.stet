// Writes the CSV that `--ranks` prints. Customers may have typed their own names, so none can run
// as a spreadsheet's formula or control a terminal.
import csv
import masks
import printf
import ./network { SmallRow, small_lanes }
import ./piece { Piece }
import ./ranks { DoubledRank, halved_text }

pub fn header(dishes: [Text]) -> Text {
  var writer = new_writer()
  writer.write_cell("customer")
  for dish in dishes { writer.write_cell(printf.replace_control_chars(dish)) }
  writer.take_text()
}

fn new_writer() -> csv.Writer { csv.Writer.for_people(',', line_ending: :lf) }

// The text so far is the first `size` bytes. The rest is room, so that a short part can be written
// by one store of a fixed size.
type Output { bytes: List<u8> = [], size: Size = 0, writer: csv.Writer }

// Returns a row of ranks for each of the piece's complete cards, in the file's order.
pub fn rows(cards: Piece) -> List<u8> {
  dish_count = cards.others.dish_count()
  quick_ranks = cards.quick.ranks()
  other_ranks = ranks.rank_cards(cards.others.scores, dish_count)
  var output = Output { writer: new_writer() }, written = 0
  output.bytes.reserve(2 * cards.text.size)
  for at, place in cards.places {
    output.add_quick_cards(cards, quick_ranks, written, place)
    output.add_card(cards.others.customers[at], other_ranks.chunk(at, dish_count))
    written = place
  }

  output.add_quick_cards(cards, quick_ranks, written, cards.quick.names.size)
  output.bytes.truncate(output.size)
  take output.bytes
}

fn Output.add_card(edit self, customer: Str, card: [DoubledRank]) {
  @writer.write_cell(printf.replace_control_chars(customer))
  for rank in card { @writer.write_cell(halved_text(rank)) }
  row = @writer.take_text()
  @make_room(row.size)
  @bytes[@size..@size + row.size].copy_from(row)
  @size += row.size
}

inline fn Output.make_room(edit self, needed: Size) {
  if @bytes.size - @size < needed { @bytes.grow_by(needed + 4096, 0) }
}

const name_window = 64

// For each doubled rank that fits in a byte, a comma and the rank, with their size in the top byte.
const rank_cells: List<u64> = List.filled_by(256, rank => {
  cell = ",{halved_text(rank)}"
  cell.bytes.load_le64_padded() | (u64(cell.size) << 56)
})

// Adds the quick cards `first..end`. Only those with unusual names need the CSV writer.
simd fn Output.add_quick_cards(
  edit self,
  cards: Piece,
  all_ranks: [SmallRow],
  first: Size,
  end: Size,
) {
  dish_count = cards.others.dish_count()
  for card in first..end {
    name = cards.quick.names[card]
    (batch, lane) = (all_ranks.chunk(card / small_lanes, dish_count), card % small_lanes)
    window = cards.text[name.start..name.start + name_window]
    if not is_plain(window, name.size) {
      customer = cards.name(name).utf8() else panic("the text is UTF-8")
      @add_card(customer, batch.map(row => row[lane]))
      continue
    }

    @make_room(name_window + 8 * dish_count)
    edit room = @bytes[@size..]
    room[..name_window].copy_from(window)
    var at = name.size
    for row in batch {
      cell = rank_cells[row[lane]]
      room.store_le64(at, cell)
      at += Int(cell >> 56)
    }

    room[at] = '\n'
    @size += at + 1
  }
}

// Returns true if the window starts with a name that the CSV writer is known to leave as it is.
// That starts with a letter or a digit, and goes on with those, spaces, `'._` and hyphens that
// follow one.
inline fn is_plain(window: [u8], size: Size) -> Bool {
  require window.size == name_window

  if size >= name_window { return false }
  words = masks.bitmask_x64(i => ((window[i] | 32) -% 'a' < 26) | (window[i] -% '0' < 10))
  hyphens = masks.bitmask_x64(i => window[i] == '-')
  marks = masks.bitmask_x64(i => {
    (window[i] == ' ') | (window[i] == '\'') | (window[i] == '.') | (window[i] == '_')
  })

  allowed = words | (marks & ~1) | (hyphens & (words <<% 1))
  (~allowed).trailing_zeros() >= size
}
