// What cards some rows of a file have, whichever reader takes them. Only claims use this.
//
// The text is cut at line endings into stretches. Each is either a simple row, which is defined
// here byte by byte, or well-formed CSV, which the csv library defines.
import csv
import ./cards { Card, cards_on, fit_the_menu, trimmed }

// The rule. Each byte of the text is in exactly one stretch, and these are the stretches' cards.
pub spec fn reads_as(text: [u8], cards: [Card], dish_count: Int) -> Bool {
  opaque
  any cut: Cut { is_cut_of(text, cards, dish_count, cut.stretches) }
}

spec data Stretch { text: List<u8>, cards: List<Card> }
spec data Cut { stretches: List<Stretch> }

spec fn is_cut_of(text: [u8], cards: [Card], dish_count: Int, stretches: [Stretch]) -> Bool {
  are_read(stretches, dish_count) and text_of(stretches) == text and cards_of(stretches) == cards
}

spec fn text_of(stretches: [Stretch]) -> [u8] { stretches.flat_map(stretch => stretch.text) }

spec fn cards_of(stretches: [Stretch]) -> [Card] { stretches.flat_map(stretch => stretch.cards) }

spec fn are_read(stretches: [Stretch], dish_count: Int) -> Bool {
  last = stretches.last() else return true
  earlier = stretches[..stretches.size - 1]
  are_read(earlier, dish_count)
    and ends_a_line(text_of(earlier))
    and is_stretch(last.text, last.cards, dish_count)
}

pub spec fn ends_a_line(text: [u8]) -> Bool { text.size == 0 or text[text.size - 1] == '\n' }

pub spec fn is_stretch(text: [u8], cards: [Card], dish_count: Int) -> Bool {
  (cards.size == 1 and is_simple_row(text, cards[0], dish_count))
    or is_csv_stretch(text, cards, dish_count)
}

pub spec fn is_csv_stretch(text: [u8], cards: [Card], dish_count: Int) -> Bool {
  rows = csv.table_of(text, ',')
  csv.is_table(text, ',', 1 << 56) and fit_the_menu(rows, dish_count) and cards == cards_on(rows)
}

// A name, its cells and a line ending.
pub spec fn is_simple_row(row: [u8], card: Card, dish_count: Int) -> Bool {
  opaque
  any comma in 0..row.size {
    any end in comma..row.size { has_parts(row, comma, end, card, dish_count) }
  }
}

pub spec fn has_parts(row: [u8], comma: Int, end: Int, card: Card, dish_count: Int) -> Bool {
  0 <= comma < end < row.size
    and is_name_cell(row[..comma], card.name)
    and trimmed(card.name) == card.name
    and are_simple_cells(row[comma..end], dish_count)
    and card.scores == numbers_in(row[comma..end])
    and card.scores.size > 0
    and (row[end..] == "\n" or row[end..] == "\r\n")
}

pub spec fn is_name_cell(cell: [u8], name: [u8]) -> Bool {
  (cell == name and every byte in name { byte is not ',' | '"' | '\r' | '\n' })
    or (cell == ['"'] + name + ['"'] and not name.has('"'))
}

// Up to one cell for each dish, each of which is a comma and at most two digits.
pub spec fn are_simple_cells(cells: [u8], dish_count: Int) -> Bool {
  cells.size > 0
    and cells[0] == ','
    and cells.count(byte => byte == ',') <= dish_count
    and (every byte in cells { byte is ',' | '0'..='9' })
    and every at in 2..cells.size {
      cells[at - 2] == ',' or cells[at - 1] == ',' or cells[at] == ','
    }
}

// The number in each of those cells that isn't blank.
pub spec fn numbers_in(cells: [u8]) -> [Int] { numbers_before(cells, cells.size) }

pub spec fn numbers_before(cells: [u8], end: Int) -> [Int] {
  require end <= cells.size
  decreases end

  if end <= 1 { return [] }
  earlier = numbers_before(cells, end - 1)
  (tens, ones) = (Int(cells[end - 2]), Int(cells[end - 1]))
  if ones == ',' or (end < cells.size and cells[end] != ',') { return earlier }
  earlier + [(if tens == ',' { 0 } else { 10 * (tens - '0') }) + ones - '0']
}

proof fn cut_shows_cards(text: [u8], cards: [Card], dish_count: Int, cut: Cut) {
  require is_cut_of(text, cards, dish_count, cut.stretches)
  claim reads_as(text, cards, dish_count)
}

pub proof fn no_text_has_no_cards(dish_count: Int) { claim reads_as([], [], dish_count) }

pub proof fn one_stretch(text: [u8], cards: [Card], dish_count: Int) {
  require is_stretch(text, cards, dish_count)
  claim reads_as(text, cards, dish_count)

  cut_shows_cards(text, cards, dish_count, Cut { stretches: [Stretch { text, cards }] })
}

proof fn stretches_join(first: [Stretch], second: [Stretch], dish_count: Int) {
  require are_read(first, dish_count), ends_a_line(text_of(first)), are_read(second, dish_count)
  decreases second.size
  claim are_read(first + second, dish_count)

  if second.size > 0 {
    earlier = second[..second.size - 1]
    stretches_join(first, earlier, dish_count)
  }
}

pub proof fn texts_join(
  text: [u8],
  cards: [Card],
  next: [u8],
  next_cards: [Card],
  dish_count: Int,
) {
  require reads_as(text, cards, dish_count),
    ends_a_line(text) or next.size == 0,
    reads_as(next, next_cards, dish_count)
  claim reads_as(text + next, cards + next_cards, dish_count)

  prove every first: Cut {
    every second: Cut {
      if is_cut_of(text, cards, dish_count, first.stretches)
          and is_cut_of(next, next_cards, dish_count, second.stretches) {
        reads_as(text + next, cards + next_cards, dish_count)
      }
    }
  } by {
    if next.size == 0 {
      empty_stretches_have_no_cards(second.stretches, dish_count)
    } else {
      stretches_join(first.stretches, second.stretches, dish_count)
      cut_shows_cards(text + next, cards + next_cards, dish_count, Cut {
        stretches: first.stretches + second.stretches,
      })
    }
  }
}

proof fn empty_stretches_have_no_cards(stretches: [Stretch], dish_count: Int) {
  require are_read(stretches, dish_count), text_of(stretches).size == 0
  decreases stretches.size
  claim cards_of(stretches).size == 0

  if stretches.size > 0 {
    empty_stretches_have_no_cards(stretches[..stretches.size - 1], dish_count)
  }
}
