// Finds the cards that are replaced by a later one from the same customer, so that the other
// readers can pass over their rows as if they'd been deleted by hand.
part proofs/latest

import csv
import unicode
import ./cards {
  Card, Cells, InvalidLine, card_on, cards_on, csv_rows, fit_the_menu, is_card, is_reading,
  is_unused_row, parse_menu, parse_scores, trimmed,
}
import ./columns { Columns, cell_at, cell_in, cleaned }
import ./ranks { DishCount }
import ./times { Time, read_time }

// The rule. A complete card with a name is replaced if a complete card among `all` the rows has the
// same name and a later time.
pub spec fn is_replaced(row: Cells, all: [Cells], columns: Columns?) -> Bool {
  chosen = columns else return false
  latest = chosen.latest else return false
  is_complete(row, chosen) and name_on(row, chosen).size > 0 and any other in all {
    is_complete(other, chosen)
      and name_on(other, chosen) == name_on(row, chosen)
      and time_on(other, latest) > time_on(row, latest)
  }
}

spec fn is_complete(row: Cells, columns: Columns) -> Bool {
  card_on(cleaned(row, columns)).scores.size == columns.dishes.size
}

spec fn name_on(row: Cells, columns: Columns) -> [u8] { card_on(cleaned(row, columns)).name }

// A card whose time can't be read refuses the file, so its 0 here is never used.
spec fn time_on(row: Cells, latest: Int) -> Int { written_time(row, latest) else 0 }

spec fn written_time(row: Cells, latest: Int) -> Int? {
  written = trimmed(cell_in(row, latest))
  if written.size <= Size.max_items() { read_time(written) } else { none }
}

// What's left of some of `all` the rows, once the replaced cards are deleted.
pub spec fn standing(rows: [Cells], all: [Cells], columns: Columns?) -> [Cells] {
  rows.filter(row => not is_replaced(row, all, columns))
}

pub spec fn standing_cards(rows: [Cells], all: [Cells], columns: Columns?) -> [Card] {
  cards_on(standing(rows, all, columns).map(row => cleaned(row, columns)))
}

// The count is of the replaced cards among `rows`, and it's there just when a column has the times.
pub spec fn counts_replaced(count: Int?, rows: [Cells], all: [Cells], columns: Columns?) -> Bool {
  number = count else return columns?.latest is none
  columns?.latest is not none and number == rows.count(row => is_replaced(row, all, columns))
}

pub spec fn marks_replaced(marks: [Bool]?, all: [Cells], columns: Columns?) -> Bool {
  found = marks else return columns?.latest is none
  columns?.latest is not none and found == all.map(row => is_replaced(row, all, columns))
}

// If a column has the times, every card has sound scores and a sound time, even if it's replaced.
pub spec fn are_sound(rows: [Cells], columns: Columns?) -> Bool {
  chosen = columns else return true
  latest = chosen.latest else return true
  every row in rows { is_sound(row, chosen, latest) }
}

spec fn is_sound(row: Cells, columns: Columns, latest: Int) -> Bool {
  cells = cleaned(row, columns)
  fit_the_menu([cells], columns.dishes.size)
    and (not is_card(cells) or written_time(row, latest) is not none)
}

// Who sent a complete card that has a name, and when. No other card replaces or is replaced.
data Stamp { name: Text, time: Time }

// Says of each row after the header whether its card is replaced, or returns none if no column has
// the times. It checks every card, since the other readers won't see the replaced ones.
pub fn find_replaced(text: Str, columns: Columns?, dish_limit: DishCount) -> List<Bool>? {
  spec rows = csv_rows(text)
  proved require columns is none or rows.size > 0
  claim if succeeds and rows.size > 0 {
    marks_replaced(result, rows[1..], columns) and are_sound(rows[1..], columns)
  }

  claim if succeeds and columns is none { result is none }

  chosen = try columns
  are_outdated(read_stamps(text, chosen, try chosen.latest, dish_limit))
}

fn read_stamps(text: Str, columns: Columns, latest: Size, dish_limit: DishCount) -> List<Stamp?> {
  proved require csv_rows(text).size > 0
  claim if succeeds { are_stamps_of(result, csv_rows(text)[1..], columns, latest) }

  var reader = csv.reader(text, ','), stamps = List<Stamp?>(), card = List<Int>()
  _ = reader.next()
  dishes = parse_menu(reader.row, columns, reader.line, dish_limit)
  spec header = reader.row
  spec var done: List<Cells> = []
  while reader.next() {
    invariant is_reading(reader, text, [header] + done)
    invariant are_stamps_of(stamps, done, columns, latest)

    spec done += [reader.row]
    stamps.push(read_stamp(reader.row, reader.line, columns, latest, dishes, edit card))
  }

  stamps
}

// `card` is scratch space.
fn read_stamp(
  row: [Text],
  line: Int,
  columns: Columns,
  latest: Size,
  dishes: [Text],
  edit card: List<Int>,
) -> Stamp? {
  proved require dishes.size == columns.dishes.size
  claim if succeeds {
    is_sound(row, columns, latest) and is_stamp_of(result, row, columns, latest)
  }

  cells = columns.clean(row)
  if is_unused_row(cells) { return none }

  parse_scores(cells[1..], dishes, line, edit card)
  written = unicode.trim(cell_at(row, latest))
  time = read_time(written) else fail InvalidLine { line, problem: :bad_time(written) }
  name = unicode.trim(cells[0])
  if card.size == dishes.size and not name.is_empty() { Stamp { name, time } } else { none }
}

// Cards that tie for a customer's latest time all stand, and so `Cards.parse` refuses the file.
fn are_outdated(stamps: [Stamp?]) -> List<Bool> {
  claim result.size == stamps.size
  claim every at, found in stamps {
    result[at] == (found is some(stamp) and has_later(stamps, stamp))
  }

  var newest = Map<Text, Time>()
  for done, found in stamps {
    invariant every at in 0..done {
      if stamps[at] is some(stamp) { newest.get(stamp.name) is some(time) and stamp.time <= time }
    }

    invariant every name, time in newest {
      any at in 0..done {
        stamps[at] is some(stamp) and stamp.name == name and stamp.time == time
      }
    }

    stamp = found else continue
    edit time = newest.get_or_insert(stamp.name, stamp.time)
    time = max(time, stamp.time)
  }

  stamps.map(found => found is some(stamp) and stamp.time < newest[stamp.name])
}
