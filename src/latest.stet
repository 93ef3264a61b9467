// Finds the cards that are replaced by a later one from the same customer, so that the other
// readers can pass over their rows as if they'd been deleted by hand.
part proofs/latest

import unicode
import ./cards {
  Card, Cells, InvalidLine, card_on, cards_on, fit_the_menu, is_card, is_unused_row, parse_scores,
  trimmed,
}
import ./columns { Columns, cell_at, cell_in, cleaned }
import ./sheet { Row, Sheet }
import ./times { Time, read_time }

// The rule. A complete card with a name is replaced if a complete card among `all` the rows has the
// same name and a later time.
pub spec fn is_replaced(row: Cells, all: [Cells], columns: Columns?) -> Bool {
  chosen = columns else return false
  latest = chosen.latest else return false
  is_complete(row, chosen) and name_on(row, chosen).size > 0 and any other in all {
    is_complete(other, chosen)
      and name_on(other, chosen) == name_on(row, chosen)
      and time_on(other, latest) > time_on(row, latest)
  }
}

spec fn is_complete(row: Cells, columns: Columns) -> Bool {
  card_on(cleaned(row, columns)).scores.size == columns.dishes.size
}

spec fn name_on(row: Cells, columns: Columns) -> [u8] { card_on(cleaned(row, columns)).name }

// A card whose time can't be read refuses the file, so its 0 here is never used.
spec fn time_on(row: Cells, latest: Int) -> Int { written_time(row, latest) else 0 }

spec fn written_time(row: Cells, latest: Int) -> Int? {
  written = trimmed(cell_in(row, latest))
  if written.size <= Size.max_items() { read_time(written) } else { none }
}

// What's left of some of `all` the rows, once the replaced cards are deleted.
pub spec fn remaining(rows: [Cells], all: [Cells], columns: Columns?) -> [Cells] {
  rows.filter(row => not is_replaced(row, all, columns))
}

pub spec fn cleaned_remaining(rows: [Cells], all: [Cells], columns: Columns?) -> [Cells] {
  remaining(rows, all, columns).map(row => cleaned(row, columns))
}

pub spec fn remaining_cards(rows: [Cells], all: [Cells], columns: Columns?) -> [Card] {
  cards_on(cleaned_remaining(rows, all, columns))
}

// The count is of the replaced cards among `rows`, and it's there just when a column has the times.
pub spec fn counts_replaced(count: Int?, rows: [Cells], all: [Cells], columns: Columns?) -> Bool {
  number = count else return columns?.latest is none
  columns?.latest is not none and number == rows.count(row => is_replaced(row, all, columns))
}

// If a column has the times, every card has sound scores and a sound time, even if it's replaced.
pub spec fn are_sound(rows: [Cells], columns: Columns?) -> Bool {
  chosen = columns else return true
  latest = chosen.latest else return true
  every row in rows { is_sound(row, chosen, latest) }
}

spec fn is_sound(row: Cells, columns: Columns, latest: Int) -> Bool {
  cells = cleaned(row, columns)
  fit_the_menu([cells], columns.dishes.size)
    and (not is_card(cells) or written_time(row, latest) is not none)
}

// Who sent a complete card that has a name, and when. No other card replaces or is replaced.
data Stamp { name: Text, time: Time }

// Which of a sheet's rows have a replaced card. A row that's past the last mark doesn't.
pub type Replaced { marks: List<Bool> }

pub spec fn Replaced.are_of(self, sheet: Sheet) -> Bool {
  if sheet.has_times() {
    @marks == sheet.rows().map(row => is_replaced(row, sheet.rows(), sheet.columns))
  } else {
    @marks.size == 0
  }
}

pub fn Replaced.has(self, at: Size) -> Bool { at < @marks.size and @marks[at] }

pub fn Replaced.count(self) -> Size { @marks.count(mark => mark) }

// A report only gives a count of replaced cards if a column has the times, and then even if it's 0.
pub fn reported_count(sheet: Sheet, count: Size) -> Size? {
  if sheet.has_times() { count } else { none }
}

// If a column has the times, this checks every card, since no later pass reads the replaced ones.
pub fn find_replaced(sheet: Sheet) -> Replaced {
  claim if succeeds {
    result.are_of(sheet) and are_sound(sheet.rows(), sheet.columns)
  }

  latest = sheet.columns?.latest else return Replaced { marks: [] }
  Replaced { marks: are_outdated(read_stamps(sheet, latest)) }
}

fn read_stamps(sheet: Sheet, latest: Size) -> List<Stamp?> {
  claim if succeeds and sheet.columns is some(chosen) {
    are_stamps_of(result, sheet.rows(), chosen, latest)
  }

  var stamps = List<Stamp?>(), card = List<Int>()
  sheet.each_row(row => {
    invariant if sheet.columns is some(chosen) {
      are_stamps_of(stamps, sheet.rows()[..stamps.size], chosen, latest)
    }

    stamps.push(read_stamp(row, latest, sheet.menu.dishes, edit card))
  })

  stamps
}

// `card` is scratch space.
fn read_stamp(row: Row, latest: Size, dishes: [Text], edit card: List<Int>) -> Stamp? {
  claim every chosen: Columns {
    if succeeds
        and row.cells == cleaned(row.as_sent, chosen)
        and dishes.size == chosen.dishes.size {
      is_sound(row.as_sent, chosen, latest) and is_stamp_of(result, row.as_sent, chosen, latest)
    }
  }

  if is_unused_row(row.cells) { return none }

  parse_scores(row.cells[1..], dishes, row.line, edit card)
  written = unicode.trim(cell_at(row.as_sent, latest))
  time = read_time(written) else fail InvalidLine { line: row.line, problem: :bad_time(written) }
  name = unicode.trim(row.cells[0])
  if card.size == dishes.size and not name.is_empty() { Stamp { name, time } } else { none }
}

// Cards that tie for a customer's latest time all remain, and so `in_order.read_cards` refuses the
// file.
fn are_outdated(stamps: [Stamp?]) -> List<Bool> {
  claim result.size == stamps.size
  claim every at, found in stamps {
    result[at] == (found is some(stamp) and has_later(stamps, stamp))
  }

  var newest = Map<Text, Time>()
  for done, found in stamps {
    invariant every at in 0..done {
      if stamps[at] is some(stamp) { newest.get(stamp.name) is some(time) and stamp.time <= time }
    }

    invariant every name, time in newest {
      any at in 0..done {
        stamps[at] is some(stamp) and stamp.name == name and stamp.time == time
      }
    }

    stamp = found else continue
    edit time = newest.get_or_insert(stamp.name, stamp.time)
    time = max(time, stamp.time)
  }

  stamps.map(found => found is some(stamp) and stamp.time < newest[stamp.name])
}
