// What menu and cards a whole file has, however it's read. Only claims use this.
import ./cards { Card, Cells, cards_on, csv_rows, fit_the_menu, is_csv, is_menu }
import ./columns { Choices, Columns, cleaned_header }
import ./groups { Group, are_groups_of }
import ./latest { are_sound, cleaned_remaining, counts_replaced, remaining_cards }
import ./row_spec { ends_a_line, reads_as }

// The file has this menu and these cards, whether it's read as one text or in stretches.
pub spec fn has_cards(file: [u8], dishes: [Text], cards: [Card]) -> Bool {
  is_whole_file(file, dishes, cards)
    or any header_end in 0..file.size + 1 { is_cut_file(file, header_end, dishes, cards) }
}

pub spec fn is_whole_file(file: [u8], dishes: [Text], cards: [Card]) -> Bool {
  table = csv_rows(file)
  is_csv(file)
    and table.size > 0
    and is_menu(dishes, table[0])
    and fit_the_menu(table[1..], dishes.size)
    and cards == cards_on(table[1..])
}

pub spec fn is_cut_file(file: [u8], header_end: Int, dishes: [Text], cards: [Card]) -> Bool {
  is_header(file, header_end, dishes) and reads_as(file[header_end..], cards, dishes.size)
}

pub spec fn is_header(file: [u8], end: Int, dishes: [Text]) -> Bool {
  0 <= end <= file.size
    and (end == file.size or ends_a_line(file[..end]))
    and is_whole_file(file[..end], dishes, [])
}

// This menu, these cards and these groups are what's left by cleaning the file's rows, and
// `replaced` counts the cards that were deleted.
pub spec fn has_chosen_cards(
  file: [u8],
  choices: Choices,
  dishes: [Text],
  cards: [Card],
  replaced: Int?,
  groups: [Group],
) -> Bool {
  table = csv_rows(file)
  is_csv(file) and table.size > 0 and any columns: Columns {
    columns.are_chosen(table[0], choices)
      and is_menu(dishes, cleaned_header(table[0], columns))
      and are_cleaned_to(table[1..], columns, cards, dishes.size)
      and counts_replaced(replaced, table[1..], table[1..], columns)
      and if columns.by is some(by) { are_groups_of(groups, table[1..], columns, by) } else { true }
  }
}

spec fn are_cleaned_to(rows: [Cells], columns: Columns, cards: [Card], dish_count: Int) -> Bool {
  fit_the_menu(cleaned_remaining(rows, rows, columns), dish_count)
    and cards == remaining_cards(rows, rows, columns)
    and are_sound(rows, columns)
}
