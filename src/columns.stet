// Finds the chosen columns in a survey's export, and cleans each row as one would by hand. What's
// left is a customer and then the dishes, so the rules for cards needn't know about the rest.
import csv
import unicode
import ./cards { Cells, csv_rows, trimmed }

// What the options say about a file's columns. With no `dishes`, every other column is one.
pub data Choices {
  customer: Text? = none,
  by: Text? = none,
  latest: Text? = none,
  dishes: List<Text> = [],
  blanks: List<Text> = [],
}

pub fn Choices.are_defaults(self) -> Bool {
  @customer is none
    and @by is none
    and @latest is none
    and @dishes.is_empty()
    and @blanks.is_empty()
}

// Where the chosen columns are, counting from 0. `width` is the header's number of cells.
pub type Columns {
  pub readonly customer: Size,
  pub readonly by: Size?,
  pub readonly latest: Size?,
  pub readonly dishes: List<Size>,
  pub readonly width: Size,
  pub readonly blanks: List<Text>,
}

// The rule. These are the columns that the options name, with the dishes in the file's order.
pub spec fn Columns.are_chosen(self, header: Cells, choices: Choices) -> Bool {
  has_customer = if choices.customer is some(name) {
    is_only_match(header, name, @customer)
  } else {
    @customer == 0
  }

  has_by = if choices.by is some(name) {
    @by is some(by) and by != @customer and is_only_match(header, name, by)
  } else {
    @by is none
  }

  has_latest = if choices.latest is some(name) {
    @latest is some(at) and at != @customer and at != @by and is_only_match(header, name, at)
  } else {
    @latest is none
  }

  has_dishes = every at: Size {
    is_left = at != @customer and at != @by and at != @latest
    @dishes.has(at) == (at < header.size and is_left and choices.allow_dish(header[at]))
  }

  has_customer
    and has_by
    and has_latest
    and has_dishes
    and (every at in 1..@dishes.size { @dishes[at - 1] < @dishes[at] })
    and (every name in choices.dishes {
      any column in @dishes { is_only_match(header, name, column) }
    })
    and @width == header.size
    and @blanks == choices.blanks.map(blank => trimmed(blank))
}

spec fn is_only_match(header: Cells, name: [u8], column: Int) -> Bool {
  0 <= column < header.size
    and every at, heading in header { (trimmed(heading) == trimmed(name)) == (at == column) }
}

spec fn Choices.allow_dish(self, heading: [u8]) -> Bool {
  @dishes.size == 0 or any name in @dishes { trimmed(name) == trimmed(heading) }
}

pub table Mismatch | reason: Str {
  missing          | "isn't in the header"
  repeated         | "is in the header more than once"
  taken            | "is chosen twice"
  taken_by_default | "has the customers, unless --customer names another"
}

pub data BadColumn { name: Text, mismatch: Mismatch }

pub fn BadColumn.message(self) -> Text { "the column \"{@name}\" {@mismatch.reason}" }

// Returns none if the text needs no cleaning, or has no header.
pub fn Columns.of_file(text: Str, choices: Choices) -> Columns? {
  spec rows = csv_rows(text)
  claim if succeeds {
    (result is none) == (choices.are_defaults() or rows.size == 0)
  }

  claim if succeeds and result is some(found) {
    rows.size > 0 and found.are_chosen(rows[0], choices)
  }

  var reader = csv.reader(text, ',')
  if choices.are_defaults() or not reader.next() { return none }
  Columns.find(reader.row, choices)
}

fn Columns.find(header: [Text], choices: Choices) -> Columns {
  claim if succeeds { result.are_chosen(header, choices) }

  var picker = Picker(header, choices.customer is none)
  customer = if choices.customer is some(name) { picker.pick(name) } else { 0 }
  by: Size? = if choices.by is some(name) { picker.pick(name) } else { none }
  latest: Size? = if choices.latest is some(name) { picker.pick(name) } else { none }
  var named = Set<Size>()
  for done, name in choices.dishes {
    invariant picker.header == header and picker.has_given(customer)
    invariant if by is some(column) { picker.has_given(column) }
    invariant if latest is some(column) { picker.has_given(column) }
    invariant every column in 0..header.size {
      named.has(column)
        == any at in 0..done { trimmed(choices.dishes[at]) == trimmed(header[column]) }
    }

    invariant every at in 0..done {
      any column in 0..header.size {
        is_only_match(header, choices.dishes[at], column)
          and column != customer
          and column != by
          and column != latest
      }
    }

    _ = named.add(picker.pick(name))
  }

  dishes = positions(header).filter(
    at => at != customer
      and at != by
      and at != latest
      and (choices.dishes.is_empty() or named.has(at))
  )

  // Without this step, the search for the proof is long.
  prove every name in choices.dishes {
    any column in dishes { is_only_match(header, name, column) }
  }

  blanks = choices.blanks.map(blank => copy unicode.trim(blank))
  Columns { customer, by, latest, dishes, width: header.size, blanks }
}

fn positions(header: [Text]) -> List<Size> {
  claim result == range_list(0, header.size)

  List.filled_by(header.size, at => Size(at))
}

// Gives out each of a header's columns at most once. By default, the customers have the first.
type Picker {
  header: ProofOnly<Cells>,
  by_heading: Map<Text, List<Size>>,
  has_default: Bool,
  picked: Set<Size> = Set(),
}
  claim @header.size <= Size.max_items()
  claim every name, matches in @by_heading {
    every at: Size {
      matches.has(at) == (at < @header.size and trimmed(@header[at]) == name)
    }
  }

spec fn Picker.has_given(self, column: Size) -> Bool {
  @picked.has(column) or (@has_default and column == 0)
}

fn Picker.new(header: [Text], has_default: Bool) -> Picker {
  claim result.header == header and result.has_default == has_default

  by_heading = positions(header).group_by(at => copy unicode.trim(header[at]))
  Picker { header: proof_only(header), by_heading, has_default }
}

fn Picker.pick(edit self, name: Str) -> Size {
  claim @header == old @header
  claim if succeeds {
    is_only_match(@header, name, result) and not (old self).has_given(result)
  }

  claim if succeeds {
    every column: Size {
      @has_given(column) == (column == result or (old self).has_given(column))
    }
  }

  matches = @by_heading.get(unicode.trim(name)) else fail bad_column(name, :missing)
  [column] = matches else fail bad_column(name, :repeated)
  if @has_default and column == 0 { fail bad_column(name, :taken_by_default) }
  if not @picked.add(column) { fail bad_column(name, :taken) }
  column
}

fn bad_column(name: Str, mismatch: Mismatch) -> BadColumn {
  BadColumn { name: unicode.trim(name), mismatch }
}

// The rule. A row keeps its customer's cell and then each dish's, each emptied if it says one of
// the blanks. It also keeps any cells past the header's end, so that it's still too long.
pub spec fn cleaned(row: Cells, columns: Columns?) -> Cells {
  chosen = columns else return row
  [emptied(cell_in(row, chosen.customer), chosen.blanks)]
    + chosen.dishes.map(column => emptied(cell_in(row, column), chosen.blanks))
    + row[min(chosen.width, row.size)..]
}

// A heading is never emptied.
pub spec fn cleaned_header(header: Cells, columns: Columns?) -> Cells {
  chosen = columns else return header
  [cell_in(header, chosen.customer)] + chosen.dishes.map(column => cell_in(header, column))
}

pub spec fn cell_in(row: Cells, column: Int) -> [u8] { row.get(column) else [] }

spec fn emptied(cell: [u8], blanks: [Text]) -> [u8] {
  if any blank in blanks { blank == trimmed(cell) } { [] } else { cell }
}

pub fn Columns.clean(self, row: [Text]) -> List<Text> {
  claim result == cleaned(row, self)

  var cells: List<Text> = [@unless_blank(cell_at(row, @customer))]
  for column in @dishes { cells.push(@unless_blank(cell_at(row, column))) }
  cells.extend(row[min(@width, row.size)..])
  cells
}

fn Columns.unless_blank(self, cell: Str) -> Str {
  if @blanks.has(unicode.trim(cell)) { "" } else { cell }
}

pub fn Columns.clean_header(self, header: [Text]) -> List<Text> {
  claim result == cleaned_header(header, self)

  ([@customer] + @dishes).map(column => copy cell_at(header, column))
}

// A short row's missing cells are blank.
pub fn cell_at(row: [Text], column: Size) -> Str {
  if column < row.size { row[column] } else { "" }
}
