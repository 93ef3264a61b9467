// Finds the cards that are replaced by a later one from the same customer, so that the other
// readers can pass over their rows as if they'd been deleted by hand.
import csv
import unicode
import ./cards { InvalidLine, is_unused_row, parse_menu, parse_scores }
import ./columns { Columns, cell_at }
import ./ranks { DishCount }
import ./times { Time, read_time }

// Who sent a complete card that has a name, and when. No other card replaces or is replaced.
data Stamp { name: Text, time: Time }

// Says of each row after the header whether its card is replaced, or returns none if no column has
// the times. It checks every card, since the other readers won't see the replaced ones.
pub fn find_replaced(text: Str, columns: Columns?, dish_limit: DishCount) -> List<Bool>? {
  chosen = try columns
  are_outdated(read_stamps(text, chosen, try chosen.latest, dish_limit))
}

fn read_stamps(text: Str, columns: Columns, latest: Size, dish_limit: DishCount) -> List<Stamp?> {
  var reader = csv.reader(text, ','), stamps = List<Stamp?>(), card = List<Int>()
  _ = reader.next()
  dishes = parse_menu(reader.row, columns, reader.line, dish_limit)
  while reader.next() {
    stamps.push(read_stamp(reader.row, reader.line, columns, latest, dishes, edit card))
  }

  stamps
}

// `card` is scratch space.
fn read_stamp(
  row: [Text],
  line: Int,
  columns: Columns,
  latest: Size,
  dishes: [Text],
  edit card: List<Int>,
) -> Stamp? {
  cells = columns.clean(row)
  if is_unused_row(cells) { return none }

  parse_scores(cells[1..], dishes, line, edit card)
  written = unicode.trim(cell_at(row, latest))
  time = read_time(written) else fail InvalidLine { line, problem: :bad_time(written) }
  name = unicode.trim(cells[0])
  if card.size == dishes.size and not name.is_empty() { Stamp { name, time } } else { none }
}

// Cards that tie for a customer's latest time all stand, and so `Cards.parse` refuses the file.
fn are_outdated(stamps: [Stamp?]) -> List<Bool> {
  var newest = Map<Text, Time>()
  for found in stamps {
    stamp = found else continue
    edit time = newest.get_or_insert(stamp.name, stamp.time)
    time = max(time, stamp.time)
  }

  stamps.map(found => found is some(stamp) and stamp.time < newest[stamp.name])
}
