// Why the CSV reader's rows, taken one by one, are all of the text's cards.
part of cards

// The reader has given these rows, and the text's other rows are still to come.
pub spec fn is_reading(reader: csv.Reader, text: [u8], done: [Cells]) -> Bool {
  reader.separator_byte() == ','
    and not reader.is_exact()
    and reader.max_cells == 1 << 56
    and reader.names.size == 0
    and done + csv.table_of(reader.remaining(), ',') == csv_rows(text)
    and (is_csv(text) or not csv.is_table(reader.remaining(), ',', 1 << 56))
}

pub proof fn cards_on_one_more(rows: [Cells], row: Cells) {
  claim cards_on(rows + [row]) == cards_on(rows) + cards_on([row])
}

proof fn one_row(row: Cells) {
  claim cards_on([row]) == if is_card(row) { [card_on(row)] } else { [] }
}
