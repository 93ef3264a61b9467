// Finds the chosen columns in a survey's export, and cleans each row as one would by hand. What's
// left is a customer and then the dishes, so the rules for cards needn't know about the rest.
import csv
import unicode
import ./cards { Cells }

// What the options say about a file's columns. With no `dishes`, every other column is one.
pub data Choices { customer: Text? = none, dishes: List<Text> = [] }

pub fn Choices.are_defaults(self) -> Bool { @customer is none and @dishes.is_empty() }

// Where the chosen columns are, counting from 0. `width` is the header's number of cells.
pub type Columns {
  pub readonly customer: Size,
  pub readonly dishes: List<Size>,
  pub readonly width: Size,
}

pub table Mismatch | reason: Str {
  missing          | "isn't in the header"
  repeated         | "is in the header more than once"
  taken            | "is chosen twice"
  taken_by_default | "has the customers, unless --customer names another"
}

pub data BadColumn { name: Text, mismatch: Mismatch }

pub fn BadColumn.message(self) -> Text { "the column \"{@name}\" {@mismatch.reason}" }

// Returns none if the text needs no cleaning, or has no header.
pub fn Columns.of_file(text: Str, choices: Choices) -> Columns? {
  var reader = csv.reader(text, ',')
  if choices.are_defaults() or not reader.next() { return none }
  Columns.find(reader.row, choices)
}

fn Columns.find(header: [Text], choices: Choices) -> Columns {
  all = List.filled_by(header.size, at => Size(at))
  by_heading = all.group_by(at => copy unicode.trim(header[at]))
  customer = if choices.customer is some(name) { only_match(by_heading, name) } else { 0 }
  var taken = Set.of([customer])
  for name in choices.dishes {
    column = only_match(by_heading, name)
    if column == customer and choices.customer is none { fail bad_column(name, :taken_by_default) }
    if not taken.add(column) { fail bad_column(name, :taken) }
  }

  dishes = all.filter(at => at != customer and (choices.dishes.is_empty() or taken.has(at)))
  Columns { customer, dishes, width: header.size }
}

fn only_match(by_heading: Map<Text, List<Size>>, name: Str) -> Size {
  matches = by_heading.get(unicode.trim(name)) else fail bad_column(name, :missing)
  [column] = matches else fail bad_column(name, :repeated)
  column
}

fn bad_column(name: Str, mismatch: Mismatch) -> BadColumn {
  BadColumn { name: unicode.trim(name), mismatch }
}

// The rule. A row keeps its customer's cell and then each dish's. It also keeps any cells past the
// header's end, so that it's still too long.
pub spec fn cleaned(row: Cells, columns: Columns?) -> Cells {
  chosen = columns else return row
  [cell_in(row, chosen.customer)]
    + chosen.dishes.map(column => cell_in(row, column))
    + row[min(chosen.width, row.size)..]
}

spec fn cell_in(row: Cells, column: Int) -> [u8] { row.get(column) else [] }

pub fn Columns.clean(self, row: [Text]) -> List<Text> {
  claim result == cleaned(row, self)

  var cells: List<Text> = [cell_at(row, @customer)]
  for column in @dishes { cells.push(cell_at(row, column)) }
  cells.extend(row[min(@width, row.size)..])
  cells
}

// A short row's missing cells are blank.
fn cell_at(row: [Text], column: Size) -> Str {
  if column < row.size { row[column] } else { "" }
}
