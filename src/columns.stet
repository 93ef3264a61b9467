// Finds the chosen columns in a survey's export, and cleans each row as one would by hand. What's
// left is a customer and then the dishes, so the rules for cards needn't know about the rest.
import csv
import unicode
import ./cards { Cells, trimmed }

// What the options say about a file's columns. With no `dishes`, every other column is one.
pub data Choices {
  customer: Text? = none,
  by: Text? = none,
  dishes: List<Text> = [],
  blanks: List<Text> = [],
}

pub fn Choices.are_defaults(self) -> Bool {
  @customer is none and @by is none and @dishes.is_empty() and @blanks.is_empty()
}

// The columns that are named, other than the customers'.
fn Choices.others(self) -> List<Text> {
  if @by is some(name) { [name] + @dishes } else { @dishes }
}

// Where the chosen columns are, counting from 0. `width` is the header's number of cells.
pub type Columns {
  pub readonly customer: Size,
  pub readonly by: Size?,
  pub readonly dishes: List<Size>,
  pub readonly width: Size,
  pub readonly blanks: List<Text>,
}

pub table Mismatch | reason: Str {
  missing          | "isn't in the header"
  repeated         | "is in the header more than once"
  taken            | "is chosen twice"
  taken_by_default | "has the customers, unless --customer names another"
}

pub data BadColumn { name: Text, mismatch: Mismatch }

pub fn BadColumn.message(self) -> Text { "the column \"{@name}\" {@mismatch.reason}" }

// Returns none if the text needs no cleaning, or has no header.
pub fn Columns.of_file(text: Str, choices: Choices) -> Columns? {
  var reader = csv.reader(text, ',')
  if choices.are_defaults() or not reader.next() { return none }
  Columns.find(reader.row, choices)
}

fn Columns.find(header: [Text], choices: Choices) -> Columns {
  all = List.filled_by(header.size, at => Size(at))
  by_heading = all.group_by(at => copy unicode.trim(header[at]))
  customer = if choices.customer is some(name) { only_match(by_heading, name) } else { 0 }
  by: Size? = if choices.by is some(name) { only_match(by_heading, name) } else { none }
  var taken = Set.of([customer])
  for name in choices.others() {
    column = only_match(by_heading, name)
    if column == customer and choices.customer is none { fail bad_column(name, :taken_by_default) }
    if not taken.add(column) { fail bad_column(name, :taken) }
  }

  dishes =
    all.filter(at => at != customer and at != by and (choices.dishes.is_empty() or taken.has(at)))
  blanks = choices.blanks.map(blank => copy unicode.trim(blank))
  Columns { customer, by, dishes, width: header.size, blanks }
}

fn only_match(by_heading: Map<Text, List<Size>>, name: Str) -> Size {
  matches = by_heading.get(unicode.trim(name)) else fail bad_column(name, :missing)
  [column] = matches else fail bad_column(name, :repeated)
  column
}

fn bad_column(name: Str, mismatch: Mismatch) -> BadColumn {
  BadColumn { name: unicode.trim(name), mismatch }
}

// The rule. A row keeps its customer's cell and then each dish's, which is emptied if it says one
// of the blanks. It also keeps any cells past the header's end, so that it's still too long.
pub spec fn cleaned(row: Cells, columns: Columns?) -> Cells {
  chosen = columns else return row
  [cell_in(row, chosen.customer)]
    + chosen.dishes.map(column => emptied(cell_in(row, column), chosen.blanks))
    + row[min(chosen.width, row.size)..]
}

// A heading is never emptied.
pub spec fn cleaned_header(header: Cells, columns: Columns?) -> Cells {
  chosen = columns else return header
  [cell_in(header, chosen.customer)] + chosen.dishes.map(column => cell_in(header, column))
}

spec fn cell_in(row: Cells, column: Int) -> [u8] { row.get(column) else [] }

spec fn emptied(cell: [u8], blanks: [Text]) -> [u8] {
  if any blank in blanks { blank == trimmed(cell) } { [] } else { cell }
}

pub fn Columns.clean(self, row: [Text]) -> List<Text> {
  claim result == cleaned(row, self)

  var cells: List<Text> = [cell_at(row, @customer)]
  for column in @dishes {
    cell = cell_at(row, column)
    cells.push(if @blanks.has(unicode.trim(cell)) { "" } else { cell })
  }

  cells.extend(row[min(@width, row.size)..])
  cells
}

pub fn Columns.clean_header(self, header: [Text]) -> List<Text> {
  claim result == cleaned_header(header, self)

  ([@customer] + @dishes).map(column => copy cell_at(header, column))
}

// A short row's missing cells are blank.
pub fn cell_at(row: [Text], column: Size) -> Str {
  if column < row.size { row[column] } else { "" }
}
