// Why the stamps show which cards are replaced, and what replacing them can never do.
part of latest

spec fn is_stamp_of(found: Stamp?, row: Cells, columns: Columns, latest: Int) -> Bool {
  has_one = is_complete(row, columns) and name_on(row, columns).size > 0
  stamp = found else return not has_one
  has_one and stamp.name == name_on(row, columns) and stamp.time == time_on(row, latest)
}

spec fn are_stamps_of(stamps: [Stamp?], rows: [Cells], columns: Columns, latest: Int) -> Bool {
  stamps.size == rows.size and every at, row in rows {
    is_sound(row, columns, latest) and is_stamp_of(stamps[at], row, columns, latest)
  }
}

spec fn has_later(stamps: [Stamp?], stamp: Stamp) -> Bool {
  any found in stamps {
    found is some(other) and other.name == stamp.name and other.time > stamp.time
  }
}

pub proof fn one_more_remaining(rows: [Cells], row: Cells, all: [Cells], columns: Columns?) {
  spec (is_gone, added) = (is_replaced(row, all, columns), cards_on([cleaned(row, columns)]))

  claim if is_gone { added.size > 0 }
  claim remaining_cards(rows + [row], all, columns)
    == remaining_cards(rows, all, columns) + if is_gone { [] } else { added }
}

pub proof fn marks_are_counted(replaced: Replaced, sheet: Sheet) {
  require replaced.are_of(sheet)
  claim replaced.count() == sheet.rows().count(row => is_replaced(row, sheet.rows(), sheet.columns))
}

// Whoever sent a complete card still has one.
pub proof fn no_customer_is_lost(all: [Cells], columns: Columns, row: Cells) {
  require all.has(row), is_complete(row, columns)
  claim any kept in remaining(all, all, columns) {
    is_complete(kept, columns) and name_on(kept, columns) == name_on(row, columns)
  }

  if columns.latest is some(latest) {
    own = all.filter(
      other => is_complete(other, columns) and name_on(other, columns) == name_on(row, columns)
    )
    last = own[newest_at(own, latest)]
    prove not is_replaced(last, all, columns)
  }
}

spec fn newest_at(rows: [Cells], latest: Int) -> Int {
  claim if rows.size > 0 {
    0 <= result < rows.size
      and every row in rows { time_on(row, latest) <= time_on(rows[result], latest) }
  }

  if rows.size <= 1 { return 0 }
  (last, earlier) = (rows.size - 1, newest_at(rows[..rows.size - 1], latest))
  if time_on(rows[last], latest) > time_on(rows[earlier], latest) { last } else { earlier }
}

// Neither the rows' order nor any incomplete card has a say in which cards are replaced.
pub proof fn only_complete_cards_matter(
  some_rows: [Cells],
  others: [Cells],
  columns: Columns,
  row: Cells,
) {
  require every other: Cells {
    if is_complete(other, columns) { some_rows.has(other) == others.has(other) }
  }

  claim is_replaced(row, some_rows, columns) == is_replaced(row, others, columns)
}

// Each card either remains or is counted as replaced.
pub proof fn every_card_is_counted(rows: [Cells], all: [Cells], columns: Columns) {
  claim remaining_cards(rows, all, columns).size + rows.count(row => is_replaced(row, all, columns))
    == cards_on(rows.map(row => cleaned(row, columns))).size
}
