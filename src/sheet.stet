// A file's text with its header read. This is the one place that goes through the rows below it,
// and cleans them down to the chosen columns.
import csv
import unicode
import ./cards { Cards, Cells, InvalidLine, csv_rows, is_csv, is_menu, is_reading }
import ./columns { Columns, cleaned_header }
import ./ranks { DishCount }

// With no `columns`, the rows need no cleaning. `menu` has the dishes and no cards.
pub type Sheet {
  pub readonly text: Str,
  pub readonly columns: Columns?,
  pub readonly menu: Cards,
  past_header: csv.Reader,
}
  claim is_reading(@past_header, @text, [@past_header.row])
  claim @menu.customers.size == 0 and @menu.incomplete == 0
  claim csv_rows(@text).size > 0
    and is_menu(@menu.dishes, cleaned_header(csv_rows(@text)[0], @columns))

// The rows below the header, as they were sent.
pub spec fn Sheet.rows(self) -> [Cells] { csv_rows(@text)[1..] }

pub fn Sheet.open(text: Str, take columns: Columns?, dish_limit: DishCount) -> Sheet {
  claim if succeeds { result.text == text and result.columns == old columns }
  claim if succeeds { result.menu.dishes.size <= dish_limit }

  var reader = csv.reader(text, ',')
  if not reader.next() { fail InvalidLine { line: 1, problem: :too_few_dishes } }
  menu = Cards(parse_menu(reader.row, columns, reader.line, dish_limit))
  Sheet { text, columns, menu, past_header: reader }
}

fn parse_menu(row: [Text], columns: Columns?, line: Int, limit: DishCount) -> List<Text> {
  claim if succeeds {
    is_menu(result, cleaned_header(row, columns)) and result.size <= limit
  }

  header: [Text] = if columns is some(chosen) { chosen.clean_header(row) } else { row }
  if header.size - 1 < 2 { fail InvalidLine { line, problem: :too_few_dishes } }
  if header.size - 1 > limit { fail InvalidLine { line, problem: :too_many_dishes(limit) } }

  var dishes = List<Text>(), seen = Set<Str>()
  for at, cell in header[1..] {
    name = unicode.trim(cell)
    column = if columns is some(chosen) { chosen.dishes[at] } else { at + 1 }
    if name.is_empty() {
      fail InvalidLine { line, problem: :unnamed_dish(column + 1) }
    }

    if not seen.add(name) { fail InvalidLine { line, problem: :repeated_dish(name) } }
    dishes.push(name)
  }

  dishes
}

// This is true with `--latest`.
pub fn Sheet.has_times(self) -> Bool { @columns?.latest is not none }

// `at` counts the rows below the header from 0. `cells` is `as_sent` after cleaning, so it has the
// customer and then the dishes.
pub data Row { at: Size, line: Size, as_sent: [Text], cells: [Text] }

pub inline fn Sheet.each_row<E>(self, visit: fn(Row) fails E) {
  @each_row_except(_ => false, visit)
}

// `is_skipped` is given each row's `at`. No time is spent on cleaning a row that it skips.
pub inline fn Sheet.each_row_except<E>(self, is_skipped: fn(Size) -> Bool, visit: fn(Row) fails E) {
  var reader = copy @past_header, at = 0
  while reader.next() {
    invariant 0 <= at < csv_rows(@text).size
      and is_reading(reader, @text, csv_rows(@text)[..at + 1])

    prove @rows()[at] == reader.row
    if not is_skipped(at) {
      cells: [Text] = if @columns is some(chosen) { chosen.clean(reader.row) } else { reader.row }
      visit(Row { at, line: reader.line, as_sent: reader.row, cells })
    }

    at += 1
  }

  prove at == @rows().size and is_csv(@text)
}
